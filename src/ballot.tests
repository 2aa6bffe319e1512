const all_for = Split { in_favor: 100 }
const divided = Split { in_favor: 10, against: 60, abstain: 30 }

fn carried_by_bo() -> Ballot {
  var ballot = Ballot { shares: 100, proxy_id: "bo" }
  expect ballot.vote_by_proxy("dividend", all_for) and ballot.vote_by_proxy("auditor", all_for)
  ballot
}

test "a holder overrules their proxy on one resolution, and leaves the other to them" {
  var ballot = carried_by_bo()
  ballot.instruct("dividend", divided)
  expect not ballot.vote_by_proxy("dividend", each(some(all_for), none))
  expect ballot.counted("dividend") == divided and ballot.counted("auditor") == all_for
}

test "an overruled vote doesn't come back when the holder withdraws theirs" {
  var ballot = carried_by_bo()
  ballot.instruct("dividend", divided)
  ballot.instruct("dividend", none)
  expect ballot.counted("dividend") is none
  expect ballot.vote_by_proxy("dividend", all_for)
}

test "a proxy's votes go when they do, but not when they're named again" {
  var ballot = carried_by_bo()
  ballot.instruct("dividend", divided)
  ballot.appoint("bo")
  expect ballot.counted("auditor") == all_for
  ballot.appoint(each(some("cy"), none))
  expect ballot.counted("auditor") is none and ballot.counted("dividend") == divided
}

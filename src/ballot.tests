import ./helpers/paper_forms { form_in_favor_of }

const all_for = Split { in_favor: 100 }
const divided = Split { in_favor: 10, against: 60, abstain: 30 }

fn carried_by_bo() -> Ballot {
  var ballot = Ballot { shares: 100, proxy_id: "bo" }
  expect ballot.vote_by_proxy("dividend", all_for) and ballot.vote_by_proxy("auditor", all_for)
  ballot
}

test "a holder overrules their proxy on one resolution, and leaves the other to them" {
  var ballot = carried_by_bo()
  ballot.instruct("dividend", divided)
  expect not ballot.vote_by_proxy("dividend", each(some(all_for), none))
  expect ballot.counted("dividend") == divided and ballot.counted("auditor") == all_for
}

test "an overruled vote doesn't come back when the holder withdraws theirs" {
  var ballot = carried_by_bo()
  ballot.instruct("dividend", divided)
  ballot.instruct("dividend", none)
  expect ballot.counted("dividend") is none
  expect ballot.vote_by_proxy("dividend", all_for)
}

test "a proxy's votes go when they do, but not when they're named again" {
  var ballot = carried_by_bo()
  ballot.instruct("dividend", divided)
  ballot.appoint("bo")
  expect ballot.counted("auditor") == all_for
  ballot.appoint(each(some("cy"), none))
  expect ballot.counted("auditor") is none and ballot.counted("dividend") == divided
}

fn on_paper(form: Form) -> Ballot { Ballot.blank(100).with_form(form) }

test "a proxy's votes stand where a new form is blank, unless it names someone else" {
  var ballot = on_paper(form_in_favor_of([], "bo"))
  expect ballot.vote_by_proxy("dividend", divided) and ballot.vote_by_proxy("auditor", divided)
  ballot = ballot.with_form(form_in_favor_of(["dividend"], "bo"))
  expect not ballot.vote_by_proxy("dividend", divided)
  expect ballot.counted("dividend") == all_for and ballot.counted("auditor") == divided

  ballot = ballot.with_form(form_in_favor_of([], "bo"))
  expect ballot.counted("dividend") is none and ballot.counted("auditor") == divided
  expect not ballot.with_form(each(some(form_in_favor_of([], "cy")), none)).took_part()
}

test "a holder overrules just one part of their form, which stays as it was entered" {
  form = form_in_favor_of(["dividend", "auditor"], "bo")
  var ballot = on_paper(form)
  vote = each(some(divided), some(all_for), none)
  ballot.instruct("dividend", vote)
  expect ballot.counted("dividend") == vote and ballot.counted("auditor") == all_for
  expect ballot.instructions_from_form == Set.of([Text("auditor")]) and ballot.is_proxy_from_form
  expect ballot.was_used_online and ballot.form == form
}

test "choosing a proxy online counts as using the ballot, and a proxy's vote doesn't" {
  var ballot = on_paper(form_in_favor_of(["dividend"], "bo"))
  expect ballot.vote_by_proxy("auditor", divided) and not ballot.was_used_online
  ballot.appoint(each(some("bo"), some("cy"), none))
  expect ballot.was_used_online and not ballot.is_proxy_from_form
  expect ballot.counted("dividend") == all_for
}

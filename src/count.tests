import ../share/shares { Split }

test "a count adds up instructions and proxies' votes, and the rest are absent" {
  var ann = Ballot { shares: 500 }, bo = Ballot { shares: 300 }, cy = Ballot { shares: 200 }
  ann.instruct("dividend", Split { in_favor: 350, against: 100, abstain: 50 })
  _ = bo.vote_by_proxy("dividend", Split { against: 300 })
  cy.instruct("auditor", Split { in_favor: 200 })
  expect tally([ann, bo, cy], "dividend")
    == Tally { in_favor: 350, against: 400, abstain: 50, absent: 200 }
  expect tally([], "dividend") == Tally {}
}

test "a quorum is rounded up to a whole share" {
  expect shares_for_quorum(1_000, 50) == 500 and shares_for_quorum(1_001, 50) == 501
  expect shares_for_quorum(3, 1) == 1 and shares_for_quorum(3, 100) == 3
}

fn passes(votes: Tally, threshold: Threshold, basis: Basis = :votes_cast) -> Bool {
  outcome(votes, Majority { threshold, basis }, has_quorum: true) is :passed
}

test "each threshold is met by its last share, and missed without it" {
  (threshold, needed) = each(
    (Threshold.over_half, 151),
    (Threshold.two_thirds, 200),
    (Threshold.three_quarters, 225),
    (Threshold.percent(90), 270),
    (Threshold.unanimous, 300),
  )
  expect passes(Tally { in_favor: needed, against: 300 - needed }, threshold)
  expect not passes(Tally { in_favor: needed - 1, against: 301 - needed }, threshold)
}

test "abstentions and absences count against a resolution only if its basis says so" {
  votes = Tally { in_favor: 40, against: 10, abstain: 20, absent: 30 }
  expect passes(votes, :three_quarters, :votes_cast)
  expect not passes(votes, :two_thirds, :shares_voted) and passes(votes, :over_half, :shares_voted)
  expect not passes(votes, :over_half, :register)
}

test "nothing passes if everyone abstains, or without a quorum" {
  expect not passes(Tally { abstain: 100 }, each(:over_half, :two_thirds, :unanimous))
  expect outcome(Tally { in_favor: 10, absent: 90 }, Majority {}, has_quorum: false) is :no_quorum
}

test "the largest register is counted to the share" {
  most = 500_000_000_000_000
  expect shares_to_pass(most, :two_thirds) == 333_333_333_333_334
  expect shares_to_pass(most, :percent(100)) == most and shares_for_quorum(most, 100) == most
}

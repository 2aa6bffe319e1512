// The arithmetic of a count. It's all in whole numbers, so no rounding can tip a result.
import ../share/majority { Basis, Majority, Threshold }
import ./ballot { Ballot }
import ./meeting { Quorum }

// Where the register's shares went on one resolution.
pub data Tally { in_favor: Size = 0, against: Size = 0, abstain: Size = 0, absent: Size = 0 }

// Counts one resolution. `ballots` has one for each holder on the register, even if it's blank.
pub fn tally(ballots: [Ballot], resolution_id: Str) -> Tally {
  claim result.in_favor == ballots.sum(it => it.counted(resolution_id)?.in_favor else 0)
  claim result.against == ballots.sum(it => it.counted(resolution_id)?.against else 0)
  claim result.abstain == ballots.sum(it => it.counted(resolution_id)?.abstain else 0)

  // No share is lost, and none is counted twice.
  claim result.in_favor + result.against + result.abstain + result.absent
    == ballots.sum(it => it.shares)

  var total = Tally {}
  for ballot in ballots {
    if ballot.counted(resolution_id) is some(vote) {
      total.in_favor += vote.in_favor
      total.against += vote.against
      total.abstain += vote.abstain
    } else {
      total.absent += ballot.shares
    }
  }

  total
}

// The fewest shares that make a quorum.
pub fn shares_for_quorum(registered: Size, quorum: Quorum) -> Int {
  claim every present: Int {
    (present >= result) == (100 * present >= quorum * registered)
  }

  (quorum * registered).ceil_div(100)
}

// How many shares the majority is measured against.
pub fn Tally.base(self, basis: Basis) -> Size {
  claim result
    == @in_favor
      + @against
      + (if basis is :votes_cast { 0 } else { @abstain })
      + (if basis is :register { @absent } else { 0 })

  match basis {
    :votes_cast => @in_favor + @against
    :shares_voted => @in_favor + @against + @abstain
    :register => @in_favor + @against + @abstain + @absent
  }
}

pub spec fn reaches(in_favor: Int, base: Int, threshold: Threshold) -> Bool {
  match threshold {
    :over_half => 2 * in_favor > base
    :two_thirds => 3 * in_favor >= 2 * base
    :three_quarters => 4 * in_favor >= 3 * base
    :unanimous => in_favor >= base
    :percent(percent) => 100 * in_favor >= percent * base
  }
}

// The fewest shares in favor that carry a resolution. It takes one even if everyone abstains.
pub fn shares_to_pass(base: Size, threshold: Threshold) -> Int {
  claim every in_favor: Int {
    (in_favor >= result) == (in_favor > 0 and reaches(in_favor, base, threshold))
  }

  least = match threshold {
    :over_half => base / 2 + 1
    :two_thirds => (2 * base).ceil_div(3)
    :three_quarters => (3 * base).ceil_div(4)
    :unanimous => base
    :percent(percent) => (percent * base).ceil_div(100)
  }

  max(least, 1)
}

pub type Outcome = passed | rejected | no_quorum

pub fn outcome(votes: Tally, majority: Majority, has_quorum: Bool) -> Outcome {
  claim (result is :no_quorum) == not has_quorum
  claim (result is :passed)
    == (has_quorum
      and votes.in_favor > 0
      and reaches(votes.in_favor, votes.base(majority.basis), majority.threshold))

  // Whatever majority the secretary asks for, a minority or a tie never binds the company.
  claim if result is :passed { votes.in_favor > votes.against }

  if not has_quorum { return :no_quorum }
  needed = shares_to_pass(votes.base(majority.basis), majority.threshold)
  if votes.in_favor >= needed { :passed } else { :rejected }
}

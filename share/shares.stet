// Numbers of shares, and how a holder divides theirs on one resolution.

const max_shares = 1_000_000_000_000

// The size of a holding.
pub type Shares = Int
  where 1 <= it <= max_shares, "Enter a whole number of shares, from 1 to a trillion."

// Some of a holding, or none of it.
pub type Portion = Int
  where 0 <= it <= max_shares, "Enter a whole number of shares, from 0 to a trillion."

pub table Choice | label: Str | after_number: Str {
  in_favor       | "For"      | "for"
  against        | "Against"  | "against"
  abstain        | "Abstain"  | "abstaining"
}

pub data Split { in_favor: Portion = 0, against: Portion = 0, abstain: Portion = 0 }

pub fn Split.total(self) -> Int { @in_favor + @against + @abstain }

pub table Split.on(self, choice: Choice) -> Int {
  _ | :in_favor => @in_favor
  _ | :against  => @against
  _ | :abstain  => @abstain
}

// Puts a whole holding on one choice.
pub fn Split.whole(choice: Choice, shares: Shares) -> Split {
  claim result.on(choice) == shares and result.total() == shares

  match choice {
    :in_favor => Split { in_favor: shares }
    :against => Split { against: shares }
    :abstain => Split { abstain: shares }
  }
}

// The choice that has all of a holding, or none if it's divided.
pub fn Split.whole_choice(self, shares: Shares) -> Choice? {
  claim if @total() == shares {
    every choice: Choice { (result == choice) == (self == Split.whole(choice, shares)) }
  }

  Choice.all.first_where(choice => @on(choice) == shares)
}

expect Split { against: 5 }.whole_choice(5) == :against
expect Split { in_favor: 4, abstain: 1 }.whole_choice(5) is none

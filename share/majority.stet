// The majority that a resolution needs.

pub type Percent = Int where 51 <= it <= 100, "Enter a percentage from 51 to 100."

pub type Threshold = over_half | two_thirds | three_quarters | unanimous | percent(Percent)

// The shares that a threshold is measured against.
pub table Basis | words: Str {
  votes_cast    | "the shares voted for or against"
  shares_voted  | "the shares voted, abstentions included"
  register      | "the shares on the register"
}

pub data Majority { threshold: Threshold = :over_half, basis: Basis = :votes_cast }

pub table Threshold.words(self) -> Text {
  :over_half        => "more than half"
  :two_thirds       => "at least two thirds"
  :three_quarters   => "at least three quarters"
  :unanimous        => "all"
  :percent(percent) => "at least {percent}%"
}

pub fn Majority.words(self) -> Text { "{@threshold.words()} of {@basis.words}" }

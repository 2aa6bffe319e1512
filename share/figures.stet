// How numbers of shares are written.
import ./shares { Choice, Split }

pub fn share_count(count: Int) -> Text {
  if count == 1 { "1 share" } else { "{count.with_commas()} shares" }
}

// This rounds down, so that a near miss never reads as 50% or 100%.
pub fn percent(part: Int, whole: Int) -> Text {
  if part <= 0 or whole <= 0 { return "0%" }
  hundredths = Int(i128(part) * 10_000 / whole)
  if hundredths == 0 { return "<0.01%" }
  (units, fraction) = (hundredths / 100, hundredths % 100)
  if fraction == 0 { return "{units}%" }
  if fraction % 10 == 0 { "{units}.{fraction / 10}%" } else { "{units}.{fraction.zero_pad(2)}%" }
}

expect share_count(1) == "1 share" and share_count(12_500) == "12,500 shares"
expect percent(1, 2) == "50%" and percent(49_999, 100_000) == "49.99%"
expect percent(305, 10_000) == "3.05%" and percent(1, 8) == "12.5%"
expect percent(0, 0) == "0%" and percent(1, 50_000) == "<0.01%"

// Such as "350 for, 100 against, 50 abstaining". A choice that got no shares is left out.
pub fn split(vote: Split) -> Text {
  chosen = Choice.all.filter(choice => vote.on(choice) > 0)
  chosen.map(choice => "{vote.on(choice).with_commas()} {choice.after_number}").join(", ")
}

expect split(Split { in_favor: 1_200, abstain: 5 }) == "1,200 for, 5 abstaining"

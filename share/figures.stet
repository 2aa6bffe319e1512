// How numbers of shares are written.
import ./shares { Choice, Split }

pub fn share_count(count: Int) -> Text {
  if count == 1 { "1 share" } else { "{count.with_commas()} shares" }
}

// This rounds down, so that a near miss never reads as 50% or 100%.
pub fn percent(part: Int, whole: Int) -> Text {
  if part <= 0 or whole <= 0 { return "0%" }
  tenths = i128(part) * 1_000 / whole
  if tenths == 0 { return "<0.1%" }
  if tenths % 10 == 0 { "{tenths / 10}%" } else { "{tenths / 10}.{tenths % 10}%" }
}

expect share_count(1) == "1 share" and share_count(12_500) == "12,500 shares"
expect percent(1, 2) == "50%" and percent(49_999, 100_000) == "49.9%"
expect percent(0, 0) == "0%" and percent(1, 5_000) == "<0.1%"

// Such as "350 for, 100 against, 50 abstaining". A choice that got no shares is left out.
pub fn split(vote: Split) -> Text {
  chosen = Choice.all.filter(choice => vote.on(choice) > 0)
  chosen.map(choice => "{vote.on(choice).with_commas()} {choice.after_number}").join(", ")
}

expect split(Split { in_favor: 1_200, abstain: 5 }) == "1,200 for, 5 abstaining"

// How numbers of shares are written.

pub fn shares(count: Int) -> Text {
  if count == 1 { "1 share" } else { "{count.with_commas()} shares" }
}

// This rounds down, so that a near miss never reads as 50% or 100%.
pub fn percent(part: Int, whole: Int) -> Text {
  if part <= 0 or whole <= 0 { return "0%" }
  tenths = i128(part) * 1_000 / whole
  if tenths == 0 { return "<0.1%" }
  if tenths % 10 == 0 { "{tenths / 10}%" } else { "{tenths / 10}.{tenths % 10}%" }
}

expect shares(1) == "1 share" and shares(12_500) == "12,500 shares"
expect percent(1, 2) == "50%" and percent(49_999, 100_000) == "49.9%"
expect percent(0, 0) == "0%" and percent(1, 5_000) == "<0.1%"

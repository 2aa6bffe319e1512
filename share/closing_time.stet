// The latest closing time. An email gives it in UTC, and has four digits for its year.

pub fn is_too_far(closes_at: Moment) -> Bool { closes_at.seconds() > 253_402_300_799 }

pub const too_far = "The voting has to close by the end of the year 9999, in UTC."

// Days are counted whole. A form shows the message that follows each `where`.
pub const max_days = 365
pub const max_days_ago = 366  // An absence that's older than this is most likely a slip.

pub type Days = Int where 0 <= it <= max_days, "Enter a whole number of days, from 0 to 365."
pub type SomeDays = Int where 1 <= it <= max_days, "Enter a whole number of days, from 1 to 365."

pub fn in_days(count: Int) -> Text { count.with_noun("day", "days") }

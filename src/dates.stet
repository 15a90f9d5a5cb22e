// The dates of absences and cutoffs.
import time { Date }
import zone

// The server doesn't know the office's time zone, so it accepts a date that would do in any.
pub fn has_begun(date: Date, now: Moment) -> Bool { date <= time.date(now + 14h) }

// Such as "Feb 1, 2027".
pub fn in_words(date: Date) -> Text { zone.format("%b %-d, %Y", date.start_of_day()) }

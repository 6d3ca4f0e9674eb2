// Dates for tests.
import time

pub fn date(text: Str) -> time.Date { time.Date.parse(text) else panic("not a date") }

// Day 0 is 2027-01-01, so even small offsets cross the end of a year.
pub fn day(offset: Int) -> time.Date {
  date("2027-01-01").plus_days(offset) else panic("the offset is small")
}

import time
import ./rules/days { Day }

// Reads "03-09" as 9 March 2027, and also takes a date with its year.
pub fn day(text: Str) -> Day {
  full = if text.size == 5 { "2027-{text}" } else { "{text}" }
  days.from_date(time.Date.parse(full) else panic("not a date")) else panic("out of range")
}

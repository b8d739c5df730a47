import time
import ./rules/compare { Comparison, compare }
import ./rules/days { Day, Period }
import ./rules/series { Series, Slot }
import ./rules/sides { Both }

// Reads "03-09" as 9 March 2027, and also takes a date with its year.
pub fn day(text: Str) -> Day {
  full = if text.size == 5 { "2027-{text}" } else { "{text}" }
  days.from_date(time.Date.parse(full) else panic("not a date")) else panic("out of range")
}

pub fn period(first: Str, last: Str) -> Period { Period { first: day(first), last: day(last) } }

pub fn hour(start: Int) -> Slot { Slot { start: start * 60, minutes: 60 } }

// A series called Sync, which meets for an hour on the weekday of its first date.
pub fn weekly(first: Str, at: Int = 9, until: Str? = none) -> Series {
  Series {
    title: "Sync",
    slot: hour(at),
    first: day(first),
    repeat: :weekly(1, [days.weekday(day(first))], :monday),
    last: until.map(text => day(text)),
  }
}

// Compares two calendars over the first half of 2027.
pub fn compared(director: List<Series>, team: List<Series>) -> Comparison {
  compare(Both { director, team }, period("01-01", "06-30"))
}

pub fn skipping(take series: Series, date: Str) -> Series {
  series.exceptions[day(date)] = :skip
  series
}

pub fn moving(take series: Series, from: Str, to: Str, at: Int = 9) -> Series {
  series.exceptions[day(from)] = :move(day(to), hour(at))
  series
}

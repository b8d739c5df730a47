import time
import ./rules/compare { compare }
import ./rules/comparison { Comparison }
import ./rules/days { Day, Period }
import ./rules/repeat
import ./rules/series { Calendars, Meeting, Series, Slot }
import ./rules/sides { Both }

// Reads "03-09" as 9 March 2027, and also takes a date with its year.
pub fn day(text: Str) -> Day {
  full = if text.size == 5 { "2027-{text}" } else { "{text}" }
  days.from_date(time.Date.parse(full) else panic("not a date")) else panic("out of range")
}

pub fn period(first: Str, last: Str) -> Period { Period { first: day(first), last: day(last) } }

pub const half_year = period("01-01", "06-30")

pub fn hour(start: Int) -> Slot { Slot { start: start * 60, minutes: 60 } }

// A series called Sync, which meets for an hour on the weekday of its first date.
pub fn weekly(first: Str, at: Int = 9, until: Str? = none) -> Series {
  Series {
    title: "Sync",
    slot: hour(at),
    first: day(first),
    repeat: :weekly(1, [days.weekday(day(first))], :monday),
    last: until.map(text => day(text)),
  }
}

// One meeting of that series.
pub fn sync(date: Str, at: Int = 9, place: Str = "") -> Meeting {
  Meeting { title: "Sync", day: day(date), slot: Slot { ..hour(at), place } }
}

// Lists meetings in order, by day of the month and hour, as in "5@9 13@14".
pub fn listing(meetings: [Meeting]) -> Text {
  meetings.sorted().map(it => "{days.date(it.day).day}@{it.slot.start / 60}").join(" ")
}

// Compares two calendars that have no event from another zone.
pub fn compared_in(calendars: Calendars, within: Period) -> Comparison {
  compare(calendars, within, "UTC")
}

// Compares two calendars over the first half of 2027.
pub fn compared(director: List<Series>, team: List<Series>) -> Comparison {
  compared_in(Both { director, team }, half_year)
}

pub fn skipping(take series: Series, date: Str) -> Series {
  series.exceptions[day(date)] = :skip
  series
}

pub fn moving(take series: Series, from: Str, to: Str, at: Int = 9) -> Series {
  series.exceptions[day(from)] = :move(day(to), hour(at))
  series
}

pub type Workday = Int where 0 <= it <= 4
pub type DayOfEveryMonth = repeat.MonthDay where it is not :date(29..=31) | :nth(5, _)

type Offset = Int where 0 <= it < 60
type Few = Int where 1 <= it <= 3
type Pattern = once | daily | weekly | twice_weekly(days.Weekday) | monthly(repeat.MonthDay)

// A generated series. Its ranges are small, so that two of them often overlap.
pub type Sketch {
  is_lunch: Bool,
  start: Few,
  first: Offset,
  weeks: Offset?,
  pattern: Pattern,
  interval: Few,
  skips: List<Offset>,
  moves: List<(Offset, Offset, Few)>,
}

pub fn Sketch.series(self) -> Series {
  first = day("2026-12-20") + @first
  var made = Series {
    title: if @is_lunch { "Lunch" } else { "Sync" },
    slot: hour(8 + @start),
    first,
    repeat: @repeat(first),
    last: if @pattern is :once { none } else { @weeks.map(weeks => first + 7 * weeks) },
  }

  planned = made.planned_days(Period { first, last: first + 250 })
  if planned.is_empty() { return made }
  for index in @skips { made.exceptions[planned[index % planned.size]] = :skip }
  for (index, shift, start) in @moves {
    from = planned[index % planned.size]
    made.exceptions[from] = :move(from + shift - 20, hour(8 + start))
  }

  made
}

fn Sketch.repeat(self, first: Day) -> repeat.Repeat {
  weekday = days.weekday(first)
  match @pattern {
    :once => :once
    :daily => :daily(@interval)
    :weekly => :weekly(@interval, [weekday], :monday)
    :twice_weekly(other) =>
      :weekly(@interval, days.Weekday.all.filter(it => it == weekday or it == other), other)
    :monthly(month_day) => :monthly(@interval, [month_day])
  }
}

pub fn drawn(sketches: [Sketch]) -> List<Series> { sketches.map(sketch => sketch.series()) }

// Dates are counted in days from 1 January 1970, so that rules about them are plain arithmetic.
import json { Json }
import time

pub const earliest = -25_567  // 1 January 1900
pub const latest = 84_005     // 31 December 2199

pub type Day = Int where earliest <= it <= latest

pub table Weekday | label: Str {
  monday          | "Monday"
  tuesday         | "Tuesday"
  wednesday       | "Wednesday"
  thursday        | "Thursday"
  friday          | "Friday"
  saturday        | "Saturday"
  sunday          | "Sunday"
}

pub Weekday is Json

pub const workdays: List<Weekday> = [:monday, :tuesday, :wednesday, :thursday, :friday]

// Both ends are included.
pub data Period is Json { first: Day, last: Day }

// Two years is as much as a timeline can show.
pub type ComparedPeriod = Period where 0 <= it.last - it.first < 731

pub const all_time = Period { first: earliest, last: latest }

pub fn Period.has(self, day: Int) -> Bool { @first <= day <= @last }

pub fn Period.length(self) -> Int { @last - @first + 1 }

pub fn Period.spans_years(self) -> Bool { date(@first).year != date(@last).year }

pub fn Period.widened(self, margin: u16) -> Period {
  Period { first: max(@first - margin, earliest), last: min(@last + margin, latest) }
}

// Stretches a period to take in some days.
pub fn Period.with_days(self, others: [Day]) -> Period {
  claim result.first <= @first and @last <= result.last
  claim every day in others { result.has(day) }

  Period { first: min(@first, others.min() else @first), last: max(@last, others.max() else @last) }
}

// Stretches a period to take in the whole of a day's month.
pub fn Period.with_month_of(self, day: Day) -> Period {
  found = date(day)
  first = day - found.day + 1
  last = day - found.day + time.days_in_month(found.year, found.month)
  Period { first: min(@first, first), last: max(@last, last) }
}

pub fn of(year: Int, month: Int, day_of_month: Int) -> Day? {
  from_date(try time.Date.of(year, month, day_of_month))
}

pub fn from_date(given: time.Date) -> Day? { Day.of(given.day_number()) }

pub fn date(day: Day) -> time.Date { time.Date.from_day_number(day) }

// Day 0 was a Thursday.
pub fn weekday(day: Day) -> Weekday { Weekday.all[(day + 3).floor_mod(7)] }

// Weeks are numbered consecutively, without starting over each year.
pub fn week_number(day: Day, week_start: Weekday) -> Int {
  (day + 3 - Int(week_start)).floor_div(7)
}

// Some people begin the week on Monday and some on Sunday, so a day is in two weeks. This returns
// the first day of each.
pub fn weeks_of(day: Day) -> List<Int> {
  [Weekday.monday, :sunday].map(start => day - (day + 3 - Int(start)).floor_mod(7))
}

pub fn share_a_week(day: Day, other: Day) -> Bool {
  weeks_of(day).any(week => weeks_of(other).has(week))
}

// Months are numbered consecutively too.
pub fn month_number(day: Day) -> Int {
  found = date(day)
  found.year * 12 + found.month
}

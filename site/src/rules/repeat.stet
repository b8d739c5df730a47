// The patterns by which an event can repeat.
import json { Json }
import time
import ./days { Day, Weekday }

pub type Interval = Int where 1 <= it <= 999, "Enter a number from 1 to 999."
pub type WeekOfMonth = Int where 1 <= it <= 5

// A month that has no such day, such as a 31st or a fifth Monday, has no meeting.
pub type MonthDay =
  | date(time.Day)
  | nth(WeekOfMonth, Weekday)
  | last(Weekday)
  | last_day
  | first_workday
  | last_workday

pub type Repeat =
  | once
  | daily(interval: Interval)
  | weekly(interval: Interval, weekdays: List<Weekday>, week_start: Weekday)
  | monthly(interval: Interval, month_days: List<MonthDay>)

pub MonthDay is Json
pub Repeat is Json

pub fn MonthDay.matches(self, day: Day) -> Bool {
  date = days.date(day)
  weekday = days.weekday(day)
  days_left = time.days_in_month(date.year, date.month) - date.day
  is_workday = weekday is not :saturday | :sunday
  match self {
    :date(wanted) => date.day == wanted
    :nth(week, wanted) => weekday == wanted and (date.day + 6) / 7 == week
    :last(wanted) => weekday == wanted and days_left < 7
    :last_day => days_left == 0
    :first_workday => (is_workday and date.day == 1) or (weekday == :monday and date.day <= 3)
    :last_workday => (is_workday and days_left == 0) or (weekday == :friday and days_left <= 2)
  }
}

// Returns every way in which a monthly repeat could name this day, the most usual first.
pub fn month_days_of(day: Day) -> List<MonthDay> {
  number = days.date(day).day
  weekday = days.weekday(day)
  names: List<MonthDay> = [
    :date(number), :nth((number + 6) / 7, weekday), :last(weekday),
    :last_day, :first_workday, :last_workday,
  ]
  names.filter(name => name.matches(day))
}

// Intervals are counted from the day, the week or the month that `first` is in.
pub fn Repeat.falls_on(self, first: Day, day: Day) -> Bool {
  if day < first { return false }
  match self {
    :once => day == first
    :daily(interval) => (day - first) % interval == 0
    :weekly(interval, weekdays, week_start) => {
      weeks = days.week_number(day, week_start) - days.week_number(first, week_start)
      weeks % interval == 0 and weekdays.has(days.weekday(day))
    }
    :monthly(interval, month_days) => {
      months = days.month_number(day) - days.month_number(first)
      months % interval == 0 and month_days.any(name => name.matches(day))
    }
  }
}

// Returns the day on which a repeat of "so many times" ends, or none if it never gets that far.
pub fn Repeat.nth_day(self, first: Day, times: Int) -> Day? {
  var seen = 0
  for day in first..=days.latest {
    if not @falls_on(first, day) { continue }
    seen += 1
    if seen == times { return day }
  }

  none
}

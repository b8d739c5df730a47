// Dates, times and repeats in English. `plain_text` reads back what these write.
import time
import ../rules/days { Day, Period, Weekday }
import ../rules/repeat { MonthDay, Repeat }
import ../rules/series { Series, Slot, minutes_a_day }

pub const week_names: List<Text> = ["first", "second", "third", "fourth", "fifth"]

pub fn month(day: Day) -> Text { time.month_names[days.date(day).month - 1] }

// As in "9 Mar".
fn day_and_month(day: Day) -> Text { "{days.date(day).day} {month(day)[..3]}" }

// As in "9 Mar 2027".
pub fn date(day: Day) -> Text { "{day_and_month(day)} {days.date(day).year}" }

// Leaves out the year if the period makes it plain.
pub fn date_in(period: Period, day: Day) -> Text {
  if period.spans_years() { date(day) } else { day_and_month(day) }
}

pub fn short_weekday(day: Day) -> Text { days.weekday(day).label[..3] }

// As in "Tue 9 Mar 2027".
pub fn full_date(day: Day) -> Text { "{short_weekday(day)} {date(day)}" }

pub fn clock(minute: Int) -> Text {
  "{(minute / 60 % 24).zero_pad(2)}:{(minute % 60).zero_pad(2)}"
}

pub fn hours(slot: Slot) -> Text {
  whole_days = slot.minutes / minutes_a_day
  if slot.is_all_day() {
    return if whole_days == 1 { "all day" } else { "all day for {whole_days} days" }
  }

  range = "{clock(slot.start)}–{clock(slot.start + slot.minutes)}"
  if whole_days == 0 { range } else { "{range} plus {whole_days.with_noun("day", "days")}" }
}

pub fn hours_and_place(slot: Slot) -> Text {
  if slot.place.is_empty() { hours(slot) } else { "{hours(slot)} in {slot.place}" }
}

// Says where a meeting was moved to, leaving out whatever is as usual.
pub fn destination(day: Day, slot: Slot, usual: Slot) -> Text {
  var text = date(day)
  if hours(slot) != hours(usual) { text += " at {hours(slot)}" }
  if slot.place == usual.place { return text }
  if slot.place.is_empty() { "{text} with no place" } else { "{text} in {slot.place}" }
}

// As in "every Monday from 4 Jan 2027 until 28 Jun 2027".
pub fn schedule(series: Series) -> Text {
  if series.repeat is :once { return "on {date(series.first)}" }
  start = "{pattern(series.repeat)} from {date(series.first)}"
  if series.last is some(last) { "{start} until {date(last)}" } else { start }
}

pub fn pattern(repeat: Repeat) -> Text {
  match repeat {
    :once => "once"
    :daily(1) => "every day"
    :daily(interval) => "every {interval} days"
    :weekly(1, weekdays, _) if weekdays == days.workdays => "every weekday"
    :weekly(1, weekdays, _) => "every {weekday_list(weekdays)}"
    :weekly(interval, weekdays, :monday) => "every {interval} weeks on {weekday_list(weekdays)}"
    :weekly(interval, weekdays, start) =>
      "every {interval} weeks on {weekday_list(weekdays)} with weeks starting {start.label}"
    :monthly(1, month_days) => "every month on {month_day_list(month_days)}"
    :monthly(interval, month_days) => "every {interval} months on {month_day_list(month_days)}"
  }
}

fn weekday_list(weekdays: [Weekday]) -> Text { list(weekdays.map(weekday => "{weekday.label}")) }

pub fn month_day_list(month_days: [MonthDay]) -> Text { list(month_days.map(month_day)) }

pub fn month_day(name: MonthDay) -> Text {
  match name {
    :date(number) => "the {number}{ordinal_suffix(number)}"
    :nth(week, weekday) => "the {week_names[week - 1]} {weekday.label}"
    :last(weekday) => "the last {weekday.label}"
    :last_day => "the last day"
    :first_workday => "the first weekday"
    :last_workday => "the last weekday"
  }
}

table ordinal_suffix(day_of_month: time.Day) -> Str {
  1 or 21 or 31 => "st"
  2 or 22       => "nd"
  3 or 23       => "rd"
  else          => "th"
}

// As in "a, b and c".
pub fn list(items: [Text]) -> Text {
  if items.size < 2 { return items.join("") }
  "{items[..items.size - 1].join(", ")} and {items[items.size - 1]}"
}

pub fn capitalized(text: Str) -> Text {
  initial = text.first_chars(1)
  initial.upper_ascii() + text[initial.size..]
}

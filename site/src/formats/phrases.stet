// Reads the English for a date, a time or a repeat. Each function takes its text in lower case.
import time
import ../rules/days { Day, Weekday }
import ../rules/repeat { Interval, MonthDay, Repeat }
import ../rules/series { MinuteOfDay, Minutes, Slot, minutes_a_day }
import ./words

// Reads "2027-03-09", "9 mar 2027" or "march 9, 2027".
pub fn date(text: Str) -> Day? {
  if time.Date.parse(text.trim()) is some(found) { return days.from_date(found) }
  parts = terms(text)
  [first, second, year] = parts else return none
  if month(first) is some(number) {
    return days.of(try year.to_int(), number, try ordinal(second))
  }

  days.of(try year.to_int(), try month(second), try ordinal(first))
}

// Splits a phrase into its words, and drops those that only join the others.
fn terms(text: Str) -> List<Text> {
  spaced = text.replace(",", " ")
  spaced.words().list().filter(word => word != "and" and word != "the").map(word => "{word}")
}

fn is_short_for(word: Str, name: Str) -> Bool {
  word.size >= 3 and name.lower_ascii().starts_with(word)
}

fn month(word: Str) -> Int? {
  (try time.month_names.find_where(name => is_short_for(word, name))) + 1
}

fn weekday(word: Str) -> Weekday? {
  Weekday.all.first_where(day => is_short_for(word, "{day.label}s"))
}

fn ordinal(word: Str) -> Int? {
  word.trim_suffix("st").trim_suffix("nd").trim_suffix("rd").trim_suffix("th").to_int()
}

pub const hours_advice = `Write hours such as "14:00-15:30", "2pm-3:30pm" or "all day".`

// Reads "9:00-10:30", "9am–1:30pm", "22:00-01:00 plus 2 days", "all day" or "all day for 3 days".
pub fn hours(text: Str) -> Slot? {
  if text == "all day" { return Slot { start: 0, minutes: minutes_a_day } }
  if text.strip_prefix("all day for ") is some(length) {
    return Slot { start: 0, minutes: try whole_days(length) }
  }

  dashed = text.replace("–", "-").replace(" to ", "-")
  (range, extra) = dashed.cut_text(" plus ")
  (from, some(to)) = range.cut('-') else return none

  // In "2:00-3:00pm", the start would be taken for the night.
  if from.trim().ends_with("m") != to.trim().ends_with("m") { return none }
  start = try clock(from.trim())
  minutes = (try clock(to.trim()) - start).floor_mod(minutes_a_day)
  more = if extra is some(length) { try whole_days(length) } else { 0 }
  Slot { start, minutes: try Minutes.of(minutes + more) }
}

fn whole_days(text: Str) -> Minutes? {
  (count, some("day" | "days")) = text.cut(' ') else return none
  (try Interval.of(try count.to_int())) * minutes_a_day
}

fn clock(text: Str) -> MinuteOfDay? {
  digits = (text.strip_suffix("am") else text.trim_suffix("pm")).trim()
  (hour_text, minute_text) = digits.cut(':')
  hour = try time.Hour.of(try hour_text.to_int())
  minute = try time.MinuteOrSecond.of(try (minute_text else "0").to_int())
  if digits == text {
    return if minute_text is none { none } else { hour * 60 + minute }
  }

  if hour is not 1..=12 { return none }
  afternoon = if text.ends_with("pm") { 12 } else { 0 }
  (hour % 12 + afternoon) * 60 + minute
}

// Reads what follows "every". A repeat that doesn't name its days takes them from `first`.
pub fn pattern(text: Str, first: Day) -> Repeat? {
  (rule, start_text) = text.cut_text(" with weeks starting ")
  week_start = try weekday(start_text else "monday")
  parts = terms(rule)
  count = if (try parts.first()) == "other" { some(2) } else { parts[0].to_int() }
  interval = try Interval.of(count else 1)
  rest = if count is none { parts[..] } else { parts[1..] }
  same_date = MonthDay.date(days.date(first).day)
  match rest {
    ["day" | "days"] => :daily(interval)
    ["week" | "weeks"] => :weekly(interval, [days.weekday(first)], week_start)
    ["week" | "weeks", "on", ..] => :weekly(interval, try weekdays(rest[2..]), week_start)
    ["month" | "months"] => :monthly(interval, [same_date])
    ["month" | "months", "on", ..] => :monthly(interval, try month_days(rest[2..]))
    ["year" | "years"] => :monthly(try Interval.of(12 * interval), [same_date])
    ["weekday"] if interval == 1 => :weekly(1, days.workdays, week_start)
    else => :weekly(interval, try weekdays(rest), week_start)
  }
}

fn weekdays(parts: [Text]) -> List<Weekday>? {
  named = parts.map(word => weekday(word))
  if named.is_empty() or named.has(none) { return none }
  Weekday.all.filter(day => named.has(day))
}

fn month_days(parts: [Text]) -> List<MonthDay>? {
  var found = List<MonthDay>(), at = 0
  while at < parts.size {
    if parts.get(at + 1) is some(noun) and named_day(parts[at], noun) is some(month_day) {
      found.push(month_day)
      at += 2
    } else {
      found.push(:date(try time.Day.of(try ordinal(parts[at]))))
      at += 1
    }
  }

  // "The 1st and 3rd Monday" must not be taken for the 1st of the month and the third Monday.
  is_ambiguous = found.any(it => it is :date(_)) and found.any(it => it is :nth(_, _) | :last(_))
  if found.is_empty() or is_ambiguous { none } else { found }
}

fn named_day(which: Str, noun: Str) -> MonthDay? {
  match (which, noun) {
    ("last", "day") => :last_day
    ("first", "weekday") => :first_workday
    ("last", "weekday") => :last_workday
    ("last", _) => :last(try weekday(noun))
    else => {
      week = ordinal(which) else (try words.week_names.find_where(name => name == which)) + 1
      :nth(try repeat.WeekOfMonth.of(week), try weekday(noun))
    }
  }
}

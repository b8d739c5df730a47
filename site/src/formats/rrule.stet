// Reads iCalendar's RRULE. One that a Repeat can't match exactly is refused, and not approximated.
import time
import ../rules/days { Day, Weekday }
import ../rules/repeat { Interval, MonthDay, Repeat, WeekOfMonth }
import ./ics_writer { code }

pub data Rule { repeat: Repeat, count: Int?, until: Text? }

// Each part is taken out as it's understood, so any that's left over isn't supported.
type Parts = Map<Text, Text>

pub fn read(text: Str, first: Day) -> Rule? {
  var parts = try split_parts(text.upper_ascii())
  interval = try Interval.of(try (parts.swap_remove("INTERVAL") else "1").to_int())
  start = try weekday(parts.swap_remove("WKST") else "MO")
  repeat: Repeat = match try parts.swap_remove("FREQ") {
    "DAILY" if interval == 1 and parts.has("BYDAY") =>
      :weekly(1, try weekdays(edit parts, first), :monday)
    "DAILY" => :daily(interval)
    "WEEKLY" => weekly(interval, try weekdays(edit parts, first), start, first)
    "MONTHLY" => :monthly(interval, try month_days(edit parts, first))
    "YEARLY" => try yearly(edit parts, first, interval)
    else => return none
  }

  count = if parts.swap_remove("COUNT") is some(given) { some(try given.to_int()) } else { none }
  until = parts.swap_remove("UNTIL")
  if count is not none and until is not none { return none }
  if parts.is_empty() and (count else 1) > 0 { Rule { repeat, count, until } } else { none }
}

fn split_parts(text: Str) -> Parts? {
  var parts: Parts = Map()
  for part in text.trim_suffix(";").split(';') {
    (name, value) = part.cut('=')
    if parts.has(name) { return none }
    parts[name] = try value
  }

  parts
}

fn weekday(text: Str) -> Weekday? { Weekday.all.first_where(day => code(day) == text) }

fn weekdays(edit parts: Parts, first: Day) -> List<Weekday>? {
  codes = parts.swap_remove("BYDAY") else return [days.weekday(first)]
  named = codes.split(',').list().map(text => weekday(text))
  if named.has(none) { none } else { Weekday.all.filter(day => named.has(day)) }
}

// Many apps start every week on Sunday, which is worth mentioning only if a Sunday is involved.
fn weekly(interval: Interval, take named: List<Weekday>, start: Weekday, first: Day) -> Repeat {
  is_moot = start == :sunday and not named.has(:sunday) and days.weekday(first) != :sunday
  :weekly(interval, named, if is_moot { :monday } else { start })
}

fn yearly(edit parts: Parts, first: Day, years: Interval) -> Repeat? {
  // Without a month, "the first Monday" would be of the year, and "the 5th" of every month.
  is_one_month = match parts.swap_remove("BYMONTH") {
    some(month) => month.to_int() == days.date(first).month
    none => not parts.has("BYDAY") and not parts.has("BYMONTHDAY")
  }

  if not is_one_month { return none }
  :monthly(try Interval.of(12 * years), try month_days(edit parts, first))
}

fn month_days(edit parts: Parts, first: Day) -> List<MonthDay>? {
  if parts.has("BYDAY") and parts.swap_remove("BYSETPOS") is some(position) {
    return [try positioned(try position.to_int(), try weekdays(edit parts, first))]
  }

  var found = List<MonthDay>()
  if parts.swap_remove("BYDAY") is some(codes) {
    for text in codes.split(',') {
      name = text.last_bytes(2)
      found.push(try positioned(try text.trim_suffix(name).to_int(), [try weekday(name)]))
    }
  } else {
    numbers = parts.swap_remove("BYMONTHDAY") else "{days.date(first).day}"
    for text in numbers.split(',') {
      found.push(if text == "-1" { :last_day } else { :date(try time.Day.of(try text.to_int())) })
    }
  }

  found
}

fn positioned(position: Int, among: [Weekday]) -> MonthDay? {
  match (position, among) {
    (-1, [only]) => :last(only)
    (_, [only]) => :nth(try WeekOfMonth.of(position), only)
    (1, _) if among == days.workdays => :first_workday
    (-1, _) if among == days.workdays => :last_workday
    else => none
  }
}

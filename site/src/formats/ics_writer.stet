// Writes a calendar as iCalendar (RFC 5545). Times at home name no zone, so a calendar app takes
// them to be in its own.
import zone
import ../rules/clipping { clipped }
import ../rules/days { Day, Weekday, all_time }
import ../rules/repeat { MonthDay, Repeat }
import ../rules/series { Series, Slot, minutes_a_day, single_event }
import ../rules/zones
import ./ics_zones
import ./words

const max_line_bytes = 75

// The name begins each UID, so that two calendars' events aren't taken for each other.
pub fn write(calendar: [Series], now: Moment, name: Str = "merged") -> Text {
  var lines: List<Text> = [
    "BEGIN:VCALENDAR",
    "VERSION:2.0",
    "PRODID:-//Repeating Calendars Compared//EN",
  ]
  events = calendar.flat_map(series => as_events(series))
  lines += ics_zones.definitions(events)
  stamp = zone.format("%Y%m%dT%H%M%SZ", now)
  for index, series in events {
    heading: List<Text> = [
      "BEGIN:VEVENT",
      "UID:{name}-{stamp}-{index + 1}",
      "DTSTAMP:{stamp}",
      "SUMMARY:{escaped(series.title)}",
    ]
    lines += heading + held_at(series.first, series.slot, series.zone) + recurrence(series)
    if series.is_canceled { lines.push("STATUS:CANCELLED") }
    lines.push("END:VEVENT")
    for planned, exception in series.exceptions {
      :move(day, slot) = exception else continue
      lines += (copy heading)
        + ["RECURRENCE-ID{start_value(planned, series.slot, series.zone)}"]
        + held_at(day, slot, series.zone)
        + ["END:VEVENT"]
    }
  }

  lines.push("END:VCALENDAR")
  lines.map(line => folded(line)).join("")
}

// Rewrites a series in the forms that apps agree about. Each event starts on one of its own dates,
// only a repeat has exceptions, and a canceled one has no move that an app could take to be held.
fn as_events(series: Series) -> List<Series> {
  if series.repeat is :once {
    meeting = series.meeting_for(series.first)
      else return [Series { ..series, exceptions: Map(), is_canceled: true }]
    return [Series { ..single_event(meeting), zone: series.zone }]
  }

  var events = one_rule_each(series).filter_map(part => clipped(part, all_time))
  if series.is_canceled {
    for edit event in events {
      event.exceptions.retain((_, exception) => exception is :skip)
    }
  }

  events
}

// One RRULE can't name days of the month in two ways. A date that both name is skipped in the
// later.
fn one_rule_each(series: Series) -> List<Series> {
  :monthly(interval, month_days) = series.repeat else return [series]
  var parts = List<Series>()
  for _, names in month_days.group_by(name => (rule_part(name).0, name == :last_workday)) {
    var part = Series { ..series, repeat: :monthly(interval, names) }
    for day in parts.flat_map(earlier => earlier.planned_days(all_time)) {
      if part.is_planned(day) { part.exceptions[day] = :skip }
    }

    parts.push(part)
  }

  parts
}

fn held_at(day: Day, slot: Slot, zone_name: Text?) -> List<Text> {
  length = if slot.is_all_day() { "P{slot.minutes / minutes_a_day}D" } else { "PT{slot.minutes}M" }
  var lines: List<Text> = ["DTSTART{start_value(day, slot, zone_name)}", "DURATION:{length}"]
  if not slot.place.is_empty() { lines.push("LOCATION:{escaped(slot.place)}") }
  lines
}

fn recurrence(series: Series) -> List<Text> {
  var rule = frequency(series.repeat) else return []
  if series.last is some(last) { rule += ";UNTIL={until(last, series)}" }
  var lines: List<Text> = ["RRULE:{rule}"]
  for day, exception in series.exceptions {
    if exception is :skip {
      lines.push("EXDATE{start_value(day, series.slot, series.zone)}")
    }
  }

  lines
}

// If a repeat names its zone, its end has to be in UTC.
fn until(last: Day, series: Series) -> Text {
  if series.zone is some(name) and not series.slot.is_all_day() {
    (day, start) = zones.convert(last, series.slot.start, zones.load(name), zones.load("UTC"))
    return "{time_of(day, start)}Z"
  }

  start_of(last, series.slot)
}

fn frequency(repeat: Repeat) -> Text? {
  match repeat {
    :once => none
    :daily(interval) => "FREQ=DAILY;INTERVAL={interval}"
    :weekly(interval, weekdays, start) =>
      "FREQ=WEEKLY;INTERVAL={interval};BYDAY={codes(weekdays)};WKST={code(start)}"
    :monthly(interval, month_days) => {
      values = Set.of(month_days.map(name => rule_part(name).1)).keys()
      "FREQ=MONTHLY;INTERVAL={interval};{rule_part(month_days[0]).0}={values.join(",")}"
    }
  }
}

// Returns the start of a rule's part, and its value.
fn rule_part(month_day: MonthDay) -> (Text, Text) {
  match month_day {
    :date(number) => ("BYMONTHDAY", "{number}")
    :nth(week, weekday) => ("BYDAY", "{week}{code(weekday)}")
    :last(weekday) => ("BYDAY", "-1{code(weekday)}")
    :last_day => ("BYMONTHDAY", "-1")
    :first_workday => ("BYDAY={codes(days.workdays)};BYSETPOS", "1")
    :last_workday => ("BYDAY={codes(days.workdays)};BYSETPOS", "-1")
  }
}

pub fn code(weekday: Weekday) -> Text { weekday.label[..2].upper_ascii() }

fn codes(weekdays: [Weekday]) -> Text { weekdays.map(code).join(",") }

fn start_value(day: Day, slot: Slot, zone_name: Text?) -> Text {
  kind = if slot.is_all_day() { ";VALUE=DATE" } else { zone_name.map(it => ";TZID={it}") else "" }
  "{kind}:{start_of(day, slot)}"
}

fn start_of(day: Day, slot: Slot) -> Text {
  if slot.is_all_day() { date_of(day) } else { time_of(day, slot.start) }
}

fn date_of(day: Day) -> Text { "{days.date(day)}".replace("-", "") }

fn time_of(day: Day, minute: Int) -> Text {
  "{date_of(day)}T{words.clock(minute).replace(":", "")}00"
}

// A control character that was pasted becomes a space, since an app may take it for a line's end.
fn escaped(text: Str) -> Text {
  var written = ""
  for char in text.chars {
    if char is '\\' | ';' | ',' { written.push('\\') }
    written.push_char(if char < ' ' or char == '\u{7f}' { ' ' } else { char })
  }

  written
}

fn folded(line: Str) -> Text {
  var rest = line, parts = List<Text>()
  while not rest.is_empty() {
    part = rest.first_bytes(max_line_bytes - 1)
    parts.push(part)
    rest = rest[part.size..]
  }

  parts.join("\r\n ") + "\r\n"
}

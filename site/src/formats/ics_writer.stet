// Writes the merged calendar as iCalendar (RFC 5545). Its times name no zone, so a calendar app
// takes them to be in its own.
import zone
import ../rules/days { Day, Weekday }
import ../rules/repeat { MonthDay, Repeat }
import ../rules/series { Series, Slot, minutes_a_day }
import ./words

const max_line_bytes = 75

// As in all that `merge` writes, each series has to start on one of its own dates, and a monthly
// one has to name just one day.
pub fn write(calendar: [Series], now: Moment) -> Text {
  var lines: List<Text> = [
    "BEGIN:VCALENDAR",
    "VERSION:2.0",
    "PRODID:-//Repeating Calendars Compared//EN",
  ]
  stamp = zone.format("%Y%m%dT%H%M%SZ", now)
  for index, series in calendar {
    heading: List<Text> = [
      "BEGIN:VEVENT",
      "UID:merged-{stamp}-{index + 1}",
      "DTSTAMP:{stamp}",
      "SUMMARY:{escaped(series.title)}",
    ]
    lines += heading + held_at(series.first, series.slot) + recurrence(series) + ["END:VEVENT"]
    for planned, exception in series.exceptions {
      :move(day, slot) = exception else continue
      lines += (copy heading)
        + ["RECURRENCE-ID{start_value(planned, series.slot)}"]
        + held_at(day, slot)
        + ["END:VEVENT"]
    }
  }

  lines.push("END:VCALENDAR")
  lines.map(line => folded(line)).join("")
}

fn held_at(day: Day, slot: Slot) -> List<Text> {
  length = if slot.is_all_day() { "P{slot.minutes / minutes_a_day}D" } else { "PT{slot.minutes}M" }
  var lines: List<Text> = ["DTSTART{start_value(day, slot)}", "DURATION:{length}"]
  if not slot.place.is_empty() { lines.push("LOCATION:{escaped(slot.place)}") }
  lines
}

fn recurrence(series: Series) -> List<Text> {
  var rule = frequency(series.repeat) else return []
  if series.last is some(last) { rule += ";UNTIL={start_of(last, series.slot)}" }
  var lines: List<Text> = ["RRULE:{rule}"]
  for day, exception in series.exceptions {
    if exception is :skip { lines.push("EXDATE{start_value(day, series.slot)}") }
  }

  lines
}

fn frequency(repeat: Repeat) -> Text? {
  match repeat {
    :once => none
    :daily(interval) => "FREQ=DAILY;INTERVAL={interval}"
    :weekly(interval, weekdays, start) =>
      "FREQ=WEEKLY;INTERVAL={interval};BYDAY={codes(weekdays)};WKST={code(start)}"
    :monthly(interval, month_days) => {
      [only] = month_days else panic("a merged series names one day of the month")
      "FREQ=MONTHLY;INTERVAL={interval};{by_month_day(only)}"
    }
  }
}

fn by_month_day(month_day: MonthDay) -> Text {
  match month_day {
    :date(number) => "BYMONTHDAY={number}"
    :nth(week, weekday) => "BYDAY={week}{code(weekday)}"
    :last(weekday) => "BYDAY=-1{code(weekday)}"
    :last_day => "BYMONTHDAY=-1"
    :first_workday => "BYDAY={codes(days.workdays)};BYSETPOS=1"
    :last_workday => "BYDAY={codes(days.workdays)};BYSETPOS=-1"
  }
}

pub fn code(weekday: Weekday) -> Text { weekday.label[..2].upper_ascii() }

fn codes(weekdays: [Weekday]) -> Text { weekdays.map(code).join(",") }

fn start_value(day: Day, slot: Slot) -> Text {
  "{if slot.is_all_day() { ";VALUE=DATE" } else { "" }}:{start_of(day, slot)}"
}

fn start_of(day: Day, slot: Slot) -> Text {
  date = "{days.date(day)}".replace("-", "")
  if slot.is_all_day() { date } else { "{date}T{words.clock(slot.start).replace(":", "")}00" }
}

// A control character that was pasted becomes a space, since an app may take it for a line's end.
fn escaped(text: Str) -> Text {
  var written = ""
  for char in text.chars {
    if char is '\\' | ';' | ',' { written.push('\\') }
    written.push_char(if char < ' ' or char == '\u{7f}' { ' ' } else { char })
  }

  written
}

fn folded(line: Str) -> Text {
  var rest = line, parts = List<Text>()
  while not rest.is_empty() {
    part = rest.first_bytes(max_line_bytes - 1)
    parts.push(part)
    rest = rest[part.size..]
  }

  parts.join("\r\n ") + "\r\n"
}

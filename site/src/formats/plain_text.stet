// Calendars as text that a person can type, with a block for each event:
//
//     Leadership sync
//       every Monday from 4 Jan 2027
//       9:00-10:00 in Boardroom
//       skip 15 Feb 2027
//       move 1 Mar 2027 to 2 Mar 2027 at 14:00-15:00
import ../rules/days { Day }
import ../rules/notices { Entry }
import ../rules/series { Exception, Series, Slot }
import ./phrases
import ./reading { Problem, Reading }
import ./words

pub fn write(calendar: [Series]) -> Text {
  calendar.map(series => ([series.title] + details(series)).join("\n  ") + "\n").join("\n")
}

fn details(series: Series) -> List<Text> {
  var lines: List<Text> = [words.schedule(series), words.hours_and_place(series.slot)]
  if series.is_canceled { lines.push("canceled") }
  lines + series.exceptions.keys().sorted().map(day => exception_line(series, day))
}

pub fn exception_line(series: Series, day: Day) -> Text {
  match series.exceptions[day] {
    :skip => "skip {words.date(day)}"
    :move(to, slot) => "move {words.date(day)} to {words.destination(to, slot, series.slot)}"
  }
}

data Line { number: Size, text: Text }

fn Line.problem(self, message: Str) -> Problem { Problem { line: @number, message } }

pub fn read(text: Str) -> Reading {
  var reading = Reading {}
  for block in blocks(text) {
    series = read_event(block[0], block[1..]) catch problem {
      reading.problems.push(problem)
      continue
    }

    reading.entries.push(Entry.typed(series))
  }

  reading
}

// A block ends at a blank line, or where the lines stop being indented.
fn blocks(text: Str) -> List<List<Line>> {
  var found = List<List<Line>>(), is_open = false, was_indented = false
  for index, raw in text.lines() {
    is_indented = raw.trim_start() != raw
    if not raw.is_blank() {
      if not is_open or (was_indented and not is_indented) { found.push([]) }
      found[found.size - 1].push(Line { number: index + 1, text: raw.trim() })
    }

    (is_open, was_indented) = (not raw.is_blank(), is_indented)
  }

  found
}

type Kind = schedule | hours | skip | move | canceled | unknown

fn Line.kind(self) -> Kind {
  lower = @text.lower_ascii()
  match lower.cut(' ').0 {
    "on" | "every" => :schedule
    "all" => :hours
    "skip" => :skip
    "move" => :move
    _ if lower is "canceled" | "cancelled" => :canceled
    else => if lower[0].is_digit() { :hours } else { :unknown }
  }
}

fn read_event(title: Line, lines: [Line]) -> Series {
  if lines.first_where(line => line.kind() == :unknown) is some(line) {
    fail line.problem(`Begin this line with "on", "every", a time, "skip" or "move".`)
  }

  when =
    only_line(title, lines, :schedule, `such as "on 4 Jan 2027" or "every Monday from 4 Jan 2027"`)
  hours = only_line(title, lines, :hours, `with its hours, such as "9:00-10:00" or "all day"`)
  var series = read_schedule(when, title.text, read_slot(hours))
  series.is_canceled = lines.any(line => line.kind() == :canceled)
  for line in lines {
    if line.kind() == :skip { read_skips(line, edit series) }
    if line.kind() == :move { read_move(line, edit series) }
  }

  series
}

fn only_line(title: Line, lines: [Line], kind: Kind, example: Str) -> Line {
  found = lines.filter(line => line.kind() == kind)
  [only] = found else fail title.problem("“{title.text}” needs just one line {example}.")
  only
}

fn read_schedule(line: Line, title: Str, slot: Slot) -> Series {
  text = line.text.lower_ascii()
  if text.strip_prefix("on ") is some(date) {
    return Series { title, slot, first: read_date(line, date) }
  }

  (pattern, some(span)) = text.trim_prefix("every ").cut_text(" from ")
    else fail line.problem(`Say when it starts, as in "every Monday from 4 Jan 2027".`)
  (bounded, until) = span.cut_text(" until ")
  (start, times) = if until is none { span.cut_text(" for ") } else { (bounded, none) }
  first = read_date(line, start)
  repeat = phrases.pattern(pattern, first) else fail line.problem(
    `Write a repeat such as "every 2 weeks on Monday" or "every month on the last Friday".`
  )

  var series = Series { title, slot, first, repeat, last: until.map(date => read_date(line, date)) }
  if times is some(count) {
    series.last = count.trim_suffix(" times").to_int().map(n => repeat.nth_day(first, n)) else none
    if series.last is none {
      fail line.problem(`Write a number of times, as in "for 10 times".`)
    }
  }

  if series.last is some(last) and last < first { fail line.problem("It ends before it starts.") }
  series
}

fn read_slot(line: Line) -> Slot {
  (hours, place) = line.text.cut_text(" in ")
  Slot { ..read_hours(line, hours.lower_ascii()), place: (place else "").trim() }
}

fn read_skips(line: Line, edit series: Series) {
  text = line.text.lower_ascii()
  for date in text.trim_prefix("skip").split_text(" and ") {
    add_exception(line, edit series, read_date(line, date), :skip)
  }
}

fn read_move(line: Line, edit series: Series) {
  (before_place, named_place) = line.text.cut_text(" in ")
  text = before_place.lower_ascii()
  place = if text.ends_with(" with no place") { "" } else { named_place else series.slot.place }
  (dates, hours) = text.trim_prefix("move").trim_suffix(" with no place").cut_text(" at ")
  (from, some(to)) = dates.cut_text(" to ")
    else fail line.problem(`Write a move such as "move 1 Mar 2027 to 2 Mar 2027 at 14:00-15:00".`)

  slot = Slot {
    ..(hours.map(given => read_hours(line, given)) else series.slot),
    place: place.trim(),
  }

  add_exception(line, edit series, read_date(line, from), :move(read_date(line, to), slot))
}

// A mistyped skip would otherwise cancel nothing, and nobody would notice.
fn add_exception(line: Line, edit series: Series, day: Day, take exception: Exception) {
  if not series.is_planned(day) {
    fail line.problem("{words.full_date(day)} isn't one of this event's dates.")
  }

  if series.exceptions.has(day) {
    fail line.problem("{words.full_date(day)} is skipped or moved already.")
  }

  series.exceptions[day] = exception
}

fn read_date(line: Line, text: Str) -> Day {
  phrases.date(text) else fail line.problem("“{text.trim()}” isn't a date such as 9 Mar 2027.")
}

fn read_hours(line: Line, text: Str) -> Slot {
  phrases.hours(text.trim()) else fail line.problem(phrases.hours_advice)
}

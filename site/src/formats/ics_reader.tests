import ../helpers { Sketch, compared, drawn, hour }
import ../rules/choices { Choices }
import ../rules/days { Period }
import ../rules/merge { merge }
import ../rules/series { Meeting, Slot, minutes_a_day }
import ../rules/zones
import ./ics_samples { Hour, Place, digits, ics, stamp }
import ./ics_writer
import ./plain_text

// Reads some revisions and changed dates of one Sync, in London.
fn reading_of(events: [Str]) -> Reading {
  blocks = events.map(lines => ics("{lines} UID:1 SUMMARY:Sync", line_end: "\r\n"))
  read(blocks.join(""), "Europe/London")
}

fn told(events: [Str]) -> Text {
  plain_text.write(reading_of(events).calendar())
    .trim()
    .replace("\n  ", "; ")
    .replace("\n\n", " | ")
}

const mondays = "DTSTART;TZID=Europe/London:20270104T090000 DURATION:PT1H RRULE:FREQ=WEEKLY"
const in_words = "Sync; every Monday from 4 Jan 2027; 09:00–10:00"

test "skips and moves that are given in UTC land on the right local dates" {
  moved = "RECURRENCE-ID:20270607T080000Z DTSTART:20270608T233000Z DTEND:20270609T000000Z"
  canceled = "RECURRENCE-ID;TZID=Europe/London:20270614T090000 STATUS:CANCELLED"
  expect told([moved, "{mondays} EXDATE:20270111T090000Z,20270118T090000Z", canceled])
    == "{in_words}; skip 11 Jan 2027; skip 18 Jan 2027; move 7 Jun 2027 to 9 Jun 2027 at 00:30–01:00; skip 14 Jun 2027"
}

test "a series ends by its count, or at the instant of its UNTIL" {
  (ending, last) = each(
    ("COUNT=3", "18 Jan"),
    ("UNTIL=20270607T080000Z", "7 Jun"),
    ("UNTIL=20270607T075959Z", "6 Jun"),
    ("UNTIL=20270607", "7 Jun"),
  )
  expect told(["{mondays};{ending}"])
    == "Sync; every Monday from 4 Jan 2027 until {last} 2027; 09:00–10:00"
}

test "extra dates and a start that's off the rule become single events, and renamed dates don't" {
  renamed = "RECURRENCE-ID:20270111T090000 DTSTART:20270111T090000 DURATION:PT90M SUMMARY:Kickoff"
  expect told(["{mondays} RDATE:20270106T120000", renamed])
    == "{in_words}; move 11 Jan 2027 to 11 Jan 2027 at 09:00–10:30 | Sync; on 6 Jan 2027; 12:00–13:00"
  expect told(["{mondays};BYDAY=FR;COUNT=3"])
    == "Sync; every Friday from 4 Jan 2027 until 15 Jan 2027; 09:00–10:00 | Sync; on 4 Jan 2027; 09:00–10:00"
}

test "folds and escapes are undone, and an alarm is passed over" {
  alarm = "BEGIN:VALARM SUMMARY:Wake DURATION:PT5M END:VALARM"
  place = `LOCATION;ALTREP="a:b":Hall\, ~\nA\\n`
  expect told(["{alarm} DTSTART;VALUE=DATE:20270104 {place}"])
    == `Sync; on 4 Jan 2027; all day in Hall, A\n`
}

test "a repeat keeps its own zone, and a single event is converted" {
  start = `DTSTART;TZID="Eastern~Standard~Time":20270104T220000`
  expect reading_of(["{start} RRULE:FREQ=DAILY"]).calendar().map(it => (it.zone, it.slot.start))
    == [(some("America/New_York"), 1320)]
  expect told([start]) == "Sync; on 5 Jan 2027; 03:00–03:00"
}

test "an event that can't be read exactly is left out and reported" {
  reading = reading_of([
    each(
      "{mondays};BYHOUR=9,10",
      "{mondays} EXRULE:FREQ=MONTHLY",
      "{mondays} EXDATE:soon",
      "DTSTART;VALUE=DATE:20270104 RRULE:FREQ=DAILY EXDATE:20270110T230000Z",
      "LOCATION:Hall",
      "DTSTART;TZID=Mars:20270104T090000",
      "DTSTART:20270104T090000 DTEND:20270104T080000",
      "{mondays} BEGIN:VALARM",
    ),
  ])
  expect reading.calendar().is_empty() and reading.problems.size == 1
}

test "a merged calendar reads back as it was written" (sketches: [Sketch; 3]) {
  calendar = merge(compared(drawn(sketches), drawn(sketches)), Choices())
  reading = read(ics_writer.write(calendar, Moment.epoch()), "Asia/Tokyo")
  expect reading.calendar() == calendar and reading.problems.is_empty()
}

test "damaged text never panics" (at: u8, junk: Text) {
  start = mondays.first_bytes(at)
  _ = reading_of([start + junk + mondays[start.size..]])
}

test "a date that's both excluded and moved stays canceled" {
  moved = "RECURRENCE-ID:20270111T090000 DTSTART:20270112T090000"
  expect told(["{mondays} EXDATE:20270111T090000", moved]) == "{in_words}; skip 11 Jan 2027"
}

test "an all-day series keeps a skip that's given as midnight in its organizer's zone" {
  skip = "EXDATE;TZID=W.~Europe~Standard~Time:20270111T000000"
  expect told(["DTSTART;VALUE=DATE:20270104 RRULE:FREQ=WEEKLY {skip}"])
    == "Sync; every Monday from 4 Jan 2027; all day; skip 11 Jan 2027"
}

test "a skip leaves an extra meeting at another hour of its day" {
  expect told(["{mondays} EXDATE:20270111T090000 RDATE:20270111T140000"])
    == "{in_words}; skip 11 Jan 2027 | Sync; on 11 Jan 2027; 14:00–15:00"
}

type DayOf2027 = Day where 20_819 <= it <= 21_183

// Returns what's left of an event when a time is excluded, or canceled by a second event.
fn without(event: Str, time: Str, is_excluded: Bool) -> Set<Meeting> {
  if is_excluded { return held_by(["{event} EXDATE{time}"]) }
  held_by([event, "RECURRENCE-ID{time} STATUS:CANCELLED"])
}

fn held_by(events: [Str]) -> Set<Meeting> {
  reading = reading_of(events)
  expect reading.problems.is_empty()
  local = reading.calendar().flat_map(it => zones.localized(it, "Europe/London", days.all_time))
  Set.of(series.expand(local, days.all_time))
}

test "canceling a time takes away just that meeting, however it's written" (
  day: DayOf2027,
  usual: Hour,
  extra: Hour,
  place: Place,
  in_utc: Bool,
  cancels_extra: Bool,
  is_excluded: Bool,
) {
  start = "DTSTART{stamp(day - 1, usual, place)}"
  event = "{start} RRULE:FREQ=DAILY;COUNT=3 RDATE{stamp(day, extra, place)}"
  time = stamp(day, if cancels_extra { extra } else { usual }, place, in_utc: in_utc)
  expect without(event, time, is_excluded)
    == held_by([event]).difference(held_by(["DTSTART{time}"]))
}

test "canceling a midnight takes away just that whole day, in whatever zone" (
  day: DayOf2027,
  place: Place,
  is_excluded: Bool,
) {
  event = "DTSTART;VALUE=DATE:{digits(day - 1)} RRULE:FREQ=DAILY;COUNT=3"
  for time in [
    stamp(day, 0, place),
    stamp(day, 0, :london, in_utc: true),
    ":{digits(day)}T000000Z",
  ] {
    expect without(event, time, is_excluded).map(it => it.day - day) == [-1, 1]
  }
}

test "an all-day series ends on the day of its last midnight, even in the west" {
  text = "BEGIN:VEVENT\nDTSTART:20270104\nRRULE:FREQ=WEEKLY;UNTIL=20270111T000000Z\nEND:VEVENT"
  expect series.expand(read(text, "America/New_York").calendar(), days.all_time).size == 2
}

test "an invitation that's pasted with its cancellation is canceled" {
  expect told([mondays, "{mondays} SEQUENCE:1 STATUS:CANCELLED"]) == "{in_words}; canceled"
}

const changed_date = "RECURRENCE-ID:20270111T090000Z"

table Revision  | lines: Str {
  plain         | mondays
  skipping      | "{mondays} EXDATE:20270118T090000Z"
  later         | "DTSTART:20270104T100000Z RRULE:FREQ=WEEKLY"
  canceled      | "{mondays} STATUS:CANCELLED"
  date_moved    | "{changed_date} DTSTART:20270112T090000Z"
  date_canceled | "{changed_date} STATUS:CANCELLED"
}

test "only the latest revision of an event or a date counts, in any order" (
  history: [Revision; 4],
  positions: [u8; 4],
) {
  events = List.filled_by(4, index => "{history[index].lines} SEQUENCE:{8 + index}")
  latest = [false, true].filter_map(
    is_date => events.last_where(it => it.starts_with(changed_date) == is_date)
  )
  pasted = [0, 1, 2, 3].sorted_by(index => positions[index]).map(index => events[index][..])
  expect reading_of(pasted) == reading_of(latest.map(it => it[..]))
}

type Few = Int where 0 <= it <= 2

// These are in order, and two are only a second apart.
const stamps = ["20261231T235959Z", "20270101T000000Z", "20270101T000001Z"]

data Sent { revision: Revision, sequence: Few, stamp: Few?, is_in_berlin: Bool }

fn Sent.is_date(self) -> Bool { @revision is :date_moved | :date_canceled }

fn Sent.lines(self) -> Text {
  id = if @is_in_berlin { "RECURRENCE-ID;TZID=Europe/Berlin:20270111T100000" } else { changed_date }
  stamped = @stamp.map(index => "DTSTAMP:{stamps[index]}") else ""
  "{@revision.lines.replace(changed_date, id)} SEQUENCE:{@sequence} {stamped}"
}

fn Sent.is_before(self, other: Sent) -> Bool {
  if @sequence != other.sequence { return @sequence < other.sequence }
  @stamp is some(own) and other.stamp is some(later) and own < later
}

test "a paste holds and cancels just what the revisions do that no other comes after" (
  history: [Sent; 5],
) {
  pasted = history.map(it => it.lines())
  latest = history
    .filter(own => not history.any(it => it.is_date() == own.is_date() and own.is_before(it)))
    .map(it => it.revision.lines)
  for events in [pasted.map(it => it[..]), pasted.reversed().map(it => it[..])] {
    expect held_by(events) == held_by(latest) and canceled_by(events) == canceled_by(latest)
  }
}

test "a date's revisions replace each other, though they write that date in different zones" {
  canceled = "{changed_date} STATUS:CANCELLED SEQUENCE:1"
  moved = "RECURRENCE-ID;TZID=Europe/Berlin:20270111T100000 DTSTART:20270112T090000Z DURATION:PT1H"
  expect told([mondays, canceled, "{moved} SEQUENCE:2"])
    == "{in_words}; move 11 Jan 2027 to 12 Jan 2027"
}

test "a second repeat, or a duration that makes no sense, is reported" {
  reading = reading_of([
    each(
      "{mondays} RRULE:FREQ=MONTHLY",
      "DTSTART:20270104T090000 DURATION:PT90",
      "DTSTART:20270104T090000 DURATION:P{"4294967295W".repeat(4000)}",
    ),
  ])
  expect reading.calendar().is_empty() and reading.problems.size == 1
}

test "whatever is given twice, in ways that disagree, is reported" {
  second = each(
    ";FREQ=DAILY",
    ";COUNT=4",
    ";UNTIL=20270105",
    " DTSTART:20270105T090000",
    " DURATION:PT2H",
    " RRULE:FREQ=DAILY",
    " STATUS:CONFIRMED STATUS:CANCELLED",
    " DTEND:20270104T100000 DTEND:20270104T110000",
    " RECURRENCE-ID:20270104 RECURRENCE-ID:20270111",
  )
  expect reading_of(["{mondays};COUNT=3 DURATION:PT1H"]).problems.is_empty()
  expect reading_of(["{mondays};COUNT=3{second}"]).problems.size == 1
}

test "a duration is read just if each of its numbers has a unit, in order" {
  pieces = [("2W", 20_160), ("3D", 4320), ("T", 0), ("4H", 240), ("5M", 5), ("60S", 1), ("7", 0)]
  chosen = [each(0..7), each(-1..7), each(-1..7), each(-1..7)].filter(index => index >= 0)
  if chosen[..chosen.size - 1].has(6) { return }  // That would only lengthen the next number.

  is_in_months = chosen.has(4) and not chosen.has(2)
  is_valid = chosen == Set.of(chosen).keys().sorted() and not chosen.has(6) and not is_in_months
  minutes = ics_times.duration("P" + chosen.map(index => pieces[index].0).join(""))
  expect minutes.map(it => Int(it))
    == if is_valid { some(chosen.sum(index => pieces[index].1)) } else { none }
}

test "a trip that's given in UTC ends at its own hour, though the clocks change" {
  expect told(["DTSTART:20270326T090000Z DTEND:20270329T160000Z"])
    == "Sync; on 26 Mar 2027; 09:00–17:00 plus 3 days"
}

test "an event reads the same in UTC as by the clock at home" (
  day: DayOf2027,
  nights: u8,
  from: Hour,
  to: Hour,
) {
  written = [false, true].map(in_utc => {
    start = stamp(day, from, :london, in_utc: in_utc)
    "DTSTART{start} DTEND{stamp(day + 1 + nights, to, :london, in_utc: in_utc)}"
  })

  expect told([written[1]]) == told([written[0]])
  expect told([mondays, "{changed_date} {written[1]}"])
    == told([mondays, "{changed_date} {written[0]}"])
}

test "a meeting in the hour that's repeated keeps its length" {
  expect told(["DTSTART:20271031T004500Z DTEND:20271031T011500Z"])
    == "Sync; on 31 Oct 2027; 01:45–02:15"
}

test "a moved date is a move, however its title is spelled" {
  summary = each("SYNC", "sync", "Sync\u{a0}")
  moved = "{changed_date} DTSTART:20270212T090000 DURATION:PT1H SUMMARY:{summary}"
  expect told([mondays, moved]) == "{in_words}; move 11 Jan 2027 to 12 Feb 2027"
}

test "a changed date without its series isn't changed again by the next" {
  first = "{changed_date} DTSTART:20270118T090000Z"
  second = "RECURRENCE-ID:20270118T090000Z DTSTART:20270125T090000Z"
  expect held_by([first, second]).size == 2
}

test "each changed date holds its own meeting, whatever the others were changed to" (
  has_series: Bool,
  is_renamed: [Bool; 3],
  is_all_day: [Bool; 3],
) {
  var events: List<Text> = if has_series { ["{mondays};COUNT=3"] } else { [] }
  var expected = Set<Meeting>()
  for week in 0..3 {
    planned = Day(20_822 + 7 * week)  // That's from 4 January.
    start = digits(planned + 7) + if is_all_day[week] { "" } else { "T090000Z" }
    summary = if is_renamed[week] { "Offsite" } else { "Sync" }
    change = "RECURRENCE-ID:{digits(planned)}T090000Z DTSTART:{start} SUMMARY:{summary}"
    title = if has_series { "Sync" } else { summary }
    expected.extend(held_by([change]).map(meeting => Meeting { ..meeting, title }))
    events.push(change)
  }

  expect held_by(events.map(it => it[..])) == expected
}

// With no place, it's midnight in UTC.
fn midnight(day: Day, place: Place?) -> Text {
  stamp(day, 0, place else return ":{digits(day)}T000000Z")
}

test "midnight to midnight in its own zone is all day, wherever an event can give a date" (
  day: DayOf2027,
  more_nights: u8,
  place: Place?,
  has_end: Bool,
) {
  nights = 1 + more_nights % 3
  (before, start, end) =
    (midnight(day - 7, place), midnight(day, place), midnight(day + nights, place))
  event = "DTSTART{start} " + if has_end { "DTEND{end}" } else { "DURATION:P{nights}D" }
  extra = "DTSTART{before} DURATION:P{nights}D RDATE{start} EXDATE{before}"
  all_day = Meeting { title: "Sync", day, slot: Slot { start: 0, minutes: nights * minutes_a_day } }
  expect held_by([event]).keys() == [all_day]
  expect held_by(["{event} RRULE:FREQ=DAILY;COUNT=1"]).keys() == [all_day]
  expect held_by([extra]).keys() == [all_day]
  expect held_by(["{changed_date} {event}"]).keys() == [all_day]
  expect held_by(["DTSTART:20270111T090000Z", "{changed_date} {event}"]).keys() == [all_day]

  // It can still be canceled by its start in UTC.
  if place is some(known) {
    expect without(event, stamp(day, 0, known, in_utc: true), has_end).is_empty()
  }
}

test "a method or a title marks a cancellation, as a status does" {
  mark = each(
    "METHOD:CANCEL",
    "SUMMARY:Canceled:~Sync",
    "SUMMARY:CANCELLED:Sync",
    "SUMMARY:Canceled:~Cancelled:~Sync",
  )
  expect told(["{mondays} {mark}"]) == "{in_words}; canceled"
  expect told([mondays, "{changed_date} {mark}"]) == "{in_words}; skip 11 Jan 2027"
}

test "a title that only mentions canceling is held" {
  summary = each("Canceled", "Canceled~orders:~review", "Not~canceled:~Sync")
  expect held_by(["DTSTART:20270104 SUMMARY:{summary}"]).map(it => it.title)
    == [summary.replace("~", " ")]
}

test "a calendar's method cancels its own events, and no others" {
  event = "BEGIN:VEVENT DTSTART:20270104 END:VEVENT"
  text = [
    "{event} BEGIN:VCALENDAR METHOD:CANCEL BEGIN:VTIMEZONE END:VTIMEZONE {event} {event}",
    "END:VCALENDAR {event} BEGIN:VCALENDAR METHOD:REQUEST {event} END:VCALENDAR",
  ].join(" ")
  expect read(text.replace(" ", "\n"), "UTC").calendar().map(it => it.is_canceled)
    == [false, true, true, false, false]
}

test "a changed date without its series keeps the date that it was planned for" {
  expect told(["{changed_date} DTSTART:20270112T140000 DURATION:PT1H"])
    == "Sync; on 11 Jan 2027; 09:00–10:00; move 11 Jan 2027 to 12 Jan 2027 at 14:00–15:00"
}

test "canceled events and changed dates are notices" {
  (events, roles): (List<Text>, List<notices.Role>) = each(
    (["{mondays} EXDATE:20270111T090000"], [:event]),
    (["{mondays} STATUS:CANCELLED", changed_date], [:notice]),
    ([changed_date], [:notice]),
    ([mondays, changed_date], [:event, :repeated_notice]),
    ([mondays, "{changed_date} SUMMARY:Kickoff"], [:event, :repeated_notice]),
  )
  expect reading_of(events.map(it => it[..])).entries.map(it => it.role) == roles
}

type DaysAway = Int where -6 <= it <= 6

table Summary | line: Str {
  missing     | "SUMMARY:"
  same        | "SUMMARY:Sync"
  respelled   | "SUMMARY:SYNC"
  longer      | "SUMMARY:Sync~(budget)"
  other       | "SUMMARY:Offsite"
}

// What a changed date says. It may also be canceled, by its status or by its title.
data Changed { summary: Summary, by: DaysAway, at: Hour, is_canceled: Bool, says_so_in_title: Bool }

fn monday(week: Int) -> Day { 20_822 + 7 * week }  // That's from 4 January.

fn Changed.lines(self, planned: Day) -> Text {
  start = stamp(planned + @by, @at, :london)
  lines = "RECURRENCE-ID{stamp(planned, 9, :london)} DTSTART{start} DURATION:PT30M LOCATION:Hall"
  if not @is_canceled { return "{lines} {@summary.line}" }
  if @says_so_in_title {
    "{lines} SUMMARY:Canceled:~{@summary.line.trim_prefix("SUMMARY:")}"
  } else {
    "{lines} {@summary.line} STATUS:CANCELLED"
  }
}

fn Changed.meeting(self, planned: Day) -> Meeting {
  slot = Slot { start: 60 * @at, minutes: 30, place: "Hall" }
  Meeting { title: "Sync", day: planned + @by, slot }
}

fn canceled_by(events: [Str]) -> Set<(Text, Day)> {
  Set.of(
    reading_of(events)
      .calendar()
      .flat_map(
        series => series.planned_days(Period { first: monday(-4), last: monday(12) })
          .filter(day => series.cancels(day))
          .map(day => (series.title, day))
      )
  )
}

test "a series holds each changed date and cancels just those that say so, whatever their titles" (
  changes: [Changed?; 4],
  stray: Changed?,
) {
  var events: List<Text> = ["{mondays};COUNT=4"]
  var held = Set<Meeting>(), canceled = Set<(Text, Day)>()

  // The last of these is for a week that the series doesn't plan.
  for week, change in changes.list() + [stray] {
    planned = monday(week)
    if change is some(made) {
      events.push(made.lines(planned))
      if made.is_canceled {
        canceled.add(("Sync", planned))
      } else {
        held.add(made.meeting(planned))
      }
    } else if week < 4 {
      held.add(Meeting { title: "Sync", day: planned, slot: hour(9) })
    }
  }

  pasted = events.map(it => it[..])
  expect held_by(pasted) == held and canceled_by(pasted) == canceled

  // Each title that's dropped is named.
  summaries = (changes.list() + [stray]).map(it => it?.summary)
  dropped =
    [(Summary.longer, "Sync (budget)"), (:other, "Offsite")].filter(it => summaries.has(it.0))
  expect reading_of(pasted).retitled
    == Set.of(dropped.map(it => Retitling { from: it.1, to: "Sync" }))
}

// A cancellation may start in any of three weeks, and repeat for fewer of them than its series.
data Cancellation { week: Few?, more_weeks: Few?, summary: Summary, is_by_method: Bool }

fn Cancellation.lines(self) -> Text {
  start = @week.map(week => "DTSTART{stamp(monday(week), 9, :london)}") else ""
  rule = @more_weeks.map(more => "RRULE:FREQ=WEEKLY;COUNT={1 + more}") else ""
  "{start} {rule} {@summary.line} {if @is_by_method { "METHOD:CANCEL" } else { "STATUS:CANCELLED" }}"
}

test "a series' latest cancellation leaves no meeting, and cancels its dates and no others" (
  cancellations: [Cancellation; 2],
  changes: [Changed?; 6],
  has_extra_date: Bool,
  was_canceled_already: Bool,
  positions: [u8; 10],
) {
  var expected = Set.of([0, 1, 2, 3, 4].map(week => monday(week)))
  var series = "{mondays};COUNT=5 SEQUENCE:1"
  if was_canceled_already { series += " STATUS:CANCELLED" }
  if has_extra_date {
    series += " RDATE{stamp(monday(1) + 2, 9, :london)}"
    expected.add(monday(1) + 2)
  }

  // The series was on Tuesdays at first. It doesn't plan the last of the changed dates.
  var events: List<Text> = [series]
  if not was_canceled_already { events.push("{mondays.replace("0104", "0105")} SEQUENCE:0") }
  for index, it in cancellations { events.push("{it.lines()} SEQUENCE:{2 + index}") }
  for week, change in changes {
    if change is some(made) {
      events.push("{made.lines(monday(week))} SEQUENCE:{week}")
      expected.add(monday(week))
    }
  }

  order = List.filled_by(events.size, index => index).sorted_by(index => positions[index])
  pasted = order.map(index => events[index][..])
  canceled = canceled_by(pasted)
  expect held_by(pasted).is_empty()
  expect Set.of(canceled.map(it => it.1)) == expected

  // If the series was never held, a stray date goes by its latest title.
  expect expected.all(
    day => canceled.has(("Sync", day)) or (was_canceled_already and day == monday(5))
  )
}

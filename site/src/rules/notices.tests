import ../formats/ics_reader
import ../formats/ics_samples { Hour, Place, digits, ics, stamp }
import ../formats/plain_text
import ../formats/preview
import ../helpers { Sketch, day, drawn, listing, period }
import ./series { expand }

const london = "Europe/London"
const year = period("01-01", "12-31")

fn pasted(events: [Text]) -> List<Entry> {
  reading = ics_reader.read(events.map(lines => ics(lines)).join(""), london)
  expect reading.problems.is_empty()
  reading.entries
}

fn adding(calendar: [Series], events: [Text]) -> List<Series> {
  add(calendar, pasted(events), london).calendar
}

fn held(calendar: [Series]) -> Set<Meeting> {
  Set.of(expand(calendar.flat_map(it => zones.localized(it, london, year)), year))
}

type Hours = at(Hour) | midnights | date

// When a meeting is, and how that's written.
data Timing { place: Place, hours: Hours }

fn Timing.start(self, date: Day, in_utc: Bool = false) -> Text {
  if @hours == :date { return ";VALUE=DATE:{digits(date)}" }
  stamp(date, if @hours is :at(hour) { hour } else { 0 }, @place, in_utc: in_utc)
}

fn Timing.on(self, date: Day) -> Text {
  "DTSTART{@start(date)} DURATION:{if @hours is :at(_) { "PT1H" } else { "P1D" }}"
}

type Round = Int where 0 <= it < 3
type Distance = Int where -9 <= it <= 9
type Deed = cancel_date | cancel_event | move(Distance, Timing)

data Sent { round: Round, deed: Deed, in_utc: Bool, is_added_twice: Bool }

fn Sent.lines(self, usual: Timing, planned: Day) -> Text {
  id = "UID:1 RECURRENCE-ID{usual.start(planned, in_utc: @in_utc)}"
  "SUMMARY:SYNC " + match @deed {
    :cancel_date => "{id} STATUS:CANCELLED"
    :cancel_event => "{usual.on(planned)} STATUS:CANCELLED"
    :move(by, timing) => "{id} {timing.on(planned + by)}"
  }
}

// One notice is either warned of and changes nothing, or its change names what goes and comes.
fn expect_previewed(before: [Series], addition: Addition) {
  (was, is_now) = (held(before), held(addition.calendar))
  (gone, come) = (was.difference(is_now), is_now.difference(was))
  match addition.effects {
    [] => expect addition.warnings.size == 1 and addition.calendar == before
    [:cancel(canceled)] => expect gone.all(it => it == canceled.meeting) and come.is_empty()
    [:move(moved, to)] =>
      expect gone.all(it => it == moved.meeting) and come.all(it => it == to) and is_now.has(to)
    else => panic("a notice names one meeting here")
  }

  expect addition.effects.size + addition.warnings.size == 1
}

type Start = Int where 10 <= it <= 300
type AFew = List<Sent> where it.size <= 5

test "notices that come one at a time leave each date canceled, or where it was last moved" (
  usual: Timing,
  start: Start,
  is_weekly: Bool,
  sent: AFew,
) {
  (gap, rule) = if is_weekly { (7, "WEEKLY") } else { (1, "DAILY") }
  dates = [0, 1, 2].map(round => Day(year.first + start + gap * round))
  repeat = "{usual.on(dates[0])} RRULE:FREQ={rule};COUNT=3"
  sync = "UID:1 SUMMARY:Sync {repeat}"

  // One of these shares its times, and the other its title and dates.
  others: List<Text> = [
    "SUMMARY:Lunch {repeat}",
    "SUMMARY:Sync DTSTART:{digits(dates[0])}T061500 RRULE:FREQ={rule}",
  ]

  var calendar = adding([], others + [sync]), deciding = Map<Round, Sent>()
  for notice in sent {
    for _ in 0..=Int(notice.is_added_twice) {
      addition = add(calendar, pasted([notice.lines(usual, dates[notice.round])]), london)
      expect_previewed(calendar, addition)
      calendar = addition.calendar
    }

    if deciding.get(notice.round)?.deed is none | some(:move(_, _)) {
      deciding[notice.round] = notice
    }
  }

  singles: List<Text> = [0, 1, 2].filter_map(round => match deciding.get(round)?.deed {
    none => some("SUMMARY:Sync {usual.on(dates[round])}")
    some(:move(by, timing)) => some("SUMMARY:Sync {timing.on(dates[round] + by)}")
    else => none
  })

  expect held(calendar) == held(listed(pasted(others + singles)))

  // So they do if they're pasted with their series, even over a calendar that has it already.
  with_series = [sync] + deciding.map((round, notice) => {
    deed: Deed = if notice.deed == :cancel_event { :cancel_date } else { notice.deed }
    Sent { ..notice, deed }.lines(usual, dates[round])
  })

  expect held(adding([], others + with_series)) == held(calendar)
  expect held(adding(adding([], others + [sync]), with_series)) == held(calendar)
}

// Returns a calendar's meetings after a notice is typed into it.
fn held_after(calendar: [Series], notice: Series) -> Set<Meeting> {
  held(add(calendar, plain_text.read(plain_text.write([notice])).entries, london).calendar)
}

test "a canceled event takes away just the meetings that were planned for its start" (
  sketches: [Sketch; 4],
  index: u8,
) {
  calendar = drawn(sketches)
  dates = calendar[0].planned_days(year)
  if dates.is_empty() { return }
  Series { title, slot, .. } = calendar[0]
  first = dates[index % dates.size]
  left = calendar.flat_map(
    series => series.occurrences(year)
      .filter(it => (series.title, series.slot.start, it.planned) != (title, slot.start, first))
  )
  expect held_after(calendar, Series { title, slot, first, is_canceled: true })
    == Set.of(left.map(it => it.meeting).filter(it => year.has(it.day)))
}

test "a canceled repeat takes away just the series that plan the same dates and start" (
  sketches: [Sketch; 3],
  sent: Sketch?,
) {
  calendar = drawn(sketches)
  notice = Series { ..(sent else sketches[0]).series(), is_canceled: true }
  if notice.repeat is :once { return }
  decade = period("2026-01-01", "2036-01-01")
  plans = calendar.map(it => (it.title, it.slot.start, it.planned_days(decade)))
  named = (notice.title, notice.slot.start, notice.planned_days(decade))
  left = [0, 1, 2].filter(index => plans[index] != named).map(index => calendar[index])
  expect held_after(calendar, notice) == held(left)
}

const mondays: Text = "SUMMARY:Sync DTSTART:20270405T090000 DURATION:PT1H RRULE:FREQ=WEEKLY;COUNT=3"
const of_12_april = "SUMMARY:Sync RECURRENCE-ID:20270412T090000"
const cancel: Text = "{of_12_april} STATUS:CANCELLED"
const move: Text = "{of_12_april} DTSTART:20270413T140000"

fn told(calendar: [Series]) -> Text { listing(held(calendar).keys()) }

// Adds these to an empty calendar, one paste each.
fn in_turn(events: [Text]) -> List<Series> {
  var calendar = List<Series>()
  for event in events { calendar = adding(calendar, [event]) }
  calendar
}

test "events in the same paste, or added afterwards, aren't canceled" {
  notice = each(cancel, "{mondays} STATUS:CANCELLED")
  expect told(adding([], [mondays, notice])) == "5@9 12@9 19@9"
  expect told(in_turn([notice, mondays])) == "5@9 12@9 19@9"
  expect told(adding(in_turn([mondays]), [notice, mondays])) == "5@9 12@9 19@9"
}

test "a series that's set up again can be moved, and the canceled one stays canceled" {
  calendar = in_turn([mondays, "{mondays} STATUS:CANCELLED", mondays, move])
  expect told(calendar) == "5@9 13@14 19@9" and told(calendar[..1]) == ""
}

test "of a move and a cancellation in one paste, the cancellation wins" {
  expect told(adding(in_turn([mondays]), each([move, cancel], [cancel, move]))) == "5@9 19@9"
}

test "a date that came without its series is moved and canceled by its planned start" {
  expect told(in_turn([move])) == "13@14"
  expect told(in_turn([move, move.replace("0413", "0414")])) == "14@14"
  expect told(in_turn([move, cancel, move])) == ""
  expect told(in_turn(["{move} STATUS:CANCELLED", move])) == ""
}

test "a move that names no meeting is held, unless it's from a canceled day or onto one" {
  an_hour_out = move.replace("T090000", "T100000")
  onto_12_april = "SUMMARY:Sync RECURRENCE-ID:20270409T090000 DTSTART:20270412T090000"
  expect told(in_turn([mondays, an_hour_out])) == "5@9 12@9 13@14 19@9"
  expect told(in_turn([mondays, cancel, each(an_hour_out, onto_12_april)])) == "5@9 19@9"
}

test "a notice for another start, title or day cancels nothing, and is listed once" {
  notice = each(
    cancel.replace("T09", "T10"),
    cancel.replace("Sync", "Lunch"),
    cancel.replace("0412", "0413"),
  )
  calendar = in_turn([mondays, notice, notice])
  expect told(calendar) == "5@9 12@9 19@9" and calendar.map(it => it.is_canceled) == [false, true]
}

test "a canceled repeat is matched by its dates and starts, however they're written" {
  (written, is_same) = each(
    ("DTSTART:20270405T090000 RRULE:FREQ=DAILY;INTERVAL=7;UNTIL=20270425", true),
    ("DTSTART:20270405T080000Z RRULE:FREQ=WEEKLY;COUNT=3 EXDATE:20270412T080000Z", true),
    ("DTSTART;TZID=Pacific/Honolulu:20270404T220000 RRULE:FREQ=WEEKLY;COUNT=3", true),
    ("DTSTART:20270405T090000Z RRULE:FREQ=WEEKLY;COUNT=3", false),
    ("DTSTART:20270405T090000 RRULE:FREQ=WEEKLY;COUNT=2", false),
    ("DTSTART:20270405T090000 RRULE:FREQ=WEEKLY", false),
    ("DTSTART:20270405T090000 RRULE:FREQ=DAILY;COUNT=3", false),
  )
  calendar = in_turn([mondays, move, "SUMMARY:Sync {written} STATUS:CANCELLED"])
  expect told(calendar) == if is_same { "" } else { "5@9 13@14 19@9" }
}

test "a whole day is named by its midnight in any zone" {
  all_day = "SUMMARY:Sync DTSTART;VALUE=DATE:20270405 RRULE:FREQ=WEEKLY;COUNT=3"
  id = each(";TZID=Europe/Berlin:20270412T000000", ":20270411T230000Z", ":20270412T000000Z")
  notice = "SUMMARY:Sync RECURRENCE-ID{id}"
  expect told(in_turn([all_day, "{notice} STATUS:CANCELLED"])) == "5@0 19@0"
  expect told(in_turn([all_day, "{notice} DTSTART:20270413T140000"])) == "5@0 13@14 19@0"
}

test "a changed date can be typed, as a single event that's skipped or moved" {
  (line, expected) = each(
    ("skip 12 Apr 2027", "5@9 19@9"),
    ("move 12 Apr 2027 to 14 Apr 2027 at 11:00-12:00", "5@9 14@11 19@9"),
  )
  entries = plain_text.read("Sync\non 12 Apr 2027\n9:00-10:00\n{line}").entries
  expect told(add(in_turn([mondays]), entries, london).calendar) == expected
}

fn warnings_of(calendar: [Series], events: [Text]) -> List<Text> {
  add(calendar, pasted(events), london).warnings.map(it => preview.warning(it.0, it.1, london))
}

test "each notice that changes nothing is warned of, by the clock at home" {
  canceled: Text = "{mondays} STATUS:CANCELLED"
  repeat = "“Sync” every Monday from 5 Apr 2027 until 19 Apr 2027 at 09:00"
  in_utc: Text =
    "SUMMARY:Sync RECURRENCE-ID:20270412T000000Z DTSTART:20270413T130000Z DURATION:PT1H"
  expect warnings_of(in_turn([canceled]), [canceled, cancel])
    == ["{repeat} is canceled already.", "“Sync” on Mon 12 Apr 2027 at 09:00 is canceled already."]
  expect warnings_of([], [canceled, in_utc]) == [
    "No repeat matches {repeat}. It would only be listed as canceled.",
    "No meeting matches “Sync” on Mon 12 Apr 2027 at 01:00. A new one would be added on Tue 13 Apr 2027, 14:00–15:00.",
  ]
}

test "a changed date that comes with its own series isn't warned of" {
  expect warnings_of([], ["UID:1 {mondays}", "UID:1 {move}"]).is_empty()
}

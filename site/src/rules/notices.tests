import ../formats/ics_reader
import ../formats/ics_times { Stamp }
import ../formats/plain_text
import ../formats/words
import ../helpers { Sketch, day, drawn, period }
import ./days { Day }
import ./series { Meeting, expand }
import ./zones

const london = "Europe/London"
const year = period("01-01", "12-31")

// Each event is given as its lines with spaces between.
fn pasted(events: [Text]) -> List<Entry> {
  text = events.map(lines => "BEGIN:VEVENT {lines} END:VEVENT ").join("").replace(" ", "\n")
  reading = ics_reader.read(text, london)
  expect reading.problems.is_empty()
  reading.entries
}

fn adding(calendar: [Series], events: [Text]) -> List<Series> {
  add(calendar, pasted(events), london)
}

fn held(calendar: [Series]) -> Set<Meeting> {
  Set.of(expand(calendar.flat_map(it => zones.localized(it, london, year)), year))
}

table Place | zone: Str {
  london    | "Europe/London"
  berlin    | "Europe/Berlin"
  new_york  | "America/New_York"
  auckland  | "Pacific/Auckland"
}

type Hour = Int where 4 <= it <= 23  // No clocks change in these hours.
type Hours = at(Hour) | midnights | date

// When a meeting is, and how that's written.
data Timing { place: Place, hours: Hours }

fn digits(date: Day) -> Text { "{days.date(date)}".replace("-", "") }

fn Timing.start(self, date: Day, in_utc: Bool = false) -> Text {
  if @hours == :date { return ";VALUE=DATE:{digits(date)}" }
  minute = if @hours is :at(hour) { 60 * hour } else { 0 }
  given = Stamp { day: date, minute, zone: @place.zone }
  shown = if in_utc { given.in_zone("UTC") } else { given }
  text = "{digits(shown.day)}T{words.clock(shown.minute else 0).replace(":", "")}00"
  if in_utc { ":{text}Z" } else { ";TZID={shown.zone}:{text}" }
}

fn Timing.on(self, date: Day) -> Text {
  "DTSTART{@start(date)} DURATION:{if @hours is :at(_) { "PT1H" } else { "P1D" }}"
}

type Round = Int where 0 <= it < 3
type Distance = Int where -9 <= it <= 9
type Deed = cancel_date | cancel_event | move(Distance, Timing)

data Sent { round: Round, deed: Deed, in_utc: Bool, is_added_twice: Bool }

fn Sent.lines(self, usual: Timing, planned: Day) -> Text {
  id = "UID:1 RECURRENCE-ID{usual.start(planned, in_utc: @in_utc)}"
  "SUMMARY:SYNC " + match @deed {
    :cancel_date => "{id} STATUS:CANCELLED"
    :cancel_event => "{usual.on(planned)} STATUS:CANCELLED"
    :move(by, timing) => "{id} {timing.on(planned + by)}"
  }
}

type Start = Int where 10 <= it <= 300
type AFew = List<Sent> where it.size <= 5

test "notices that come one at a time leave each date canceled, or where it was last moved" (
  usual: Timing,
  start: Start,
  is_weekly: Bool,
  sent: AFew,
) {
  (gap, rule) = if is_weekly { (7, "WEEKLY") } else { (1, "DAILY") }
  dates = [0, 1, 2].map(round => Day(year.first + start + gap * round))
  repeat = "{usual.on(dates[0])} RRULE:FREQ={rule};COUNT=3"
  sync = "UID:1 SUMMARY:Sync {repeat}"

  // One of these shares its times, and the other its title and dates.
  others: List<Text> = [
    "SUMMARY:Lunch {repeat}",
    "SUMMARY:Sync DTSTART:{digits(dates[0])}T061500 RRULE:FREQ={rule}",
  ]

  var calendar = adding([], others + [sync]), deciding = Map<Round, Sent>()
  for notice in sent {
    for _ in 0..=Int(notice.is_added_twice) {
      calendar = adding(calendar, [notice.lines(usual, dates[notice.round])])
    }

    if deciding.get(notice.round)?.deed is none | some(:move(_, _)) {
      deciding[notice.round] = notice
    }
  }

  singles: List<Text> = [0, 1, 2].filter_map(round => match deciding.get(round)?.deed {
    none => some("SUMMARY:Sync {usual.on(dates[round])}")
    some(:move(by, timing)) => some("SUMMARY:Sync {timing.on(dates[round] + by)}")
    else => none
  })

  expect held(calendar) == held(listed(pasted(others + singles)))

  // So they do if they're pasted with their series, even over a calendar that has it already.
  with_series = [sync] + deciding.map((round, notice) => {
    deed: Deed = if notice.deed == :cancel_event { :cancel_date } else { notice.deed }
    Sent { ..notice, deed }.lines(usual, dates[round])
  })

  expect held(adding([], others + with_series)) == held(calendar)
  expect held(adding(adding([], others + [sync]), with_series)) == held(calendar)
}

// Returns a calendar's meetings after a notice is typed into it.
fn held_after(calendar: [Series], notice: Series) -> Set<Meeting> {
  held(add(calendar, plain_text.read(plain_text.write([notice])).entries, london))
}

test "a canceled event takes away just the meetings that were planned for its start" (
  sketches: [Sketch; 4],
  index: u8,
) {
  calendar = drawn(sketches)
  dates = calendar[0].planned_days(year)
  if dates.is_empty() { return }
  Series { title, slot, .. } = calendar[0]
  first = dates[index % dates.size]
  left = calendar.flat_map(
    series => series.occurrences(year)
      .filter(it => (series.title, series.slot.start, it.planned) != (title, slot.start, first))
  )
  expect held_after(calendar, Series { title, slot, first, is_canceled: true })
    == Set.of(left.map(it => it.meeting).filter(it => year.has(it.day)))
}

test "a canceled repeat takes away just the series that plan the same dates and start" (
  sketches: [Sketch; 3],
  sent: Sketch?,
) {
  calendar = drawn(sketches)
  notice = Series { ..(sent else sketches[0]).series(), is_canceled: true }
  if notice.repeat is :once { return }
  decade = period("2026-01-01", "2036-01-01")
  plans = calendar.map(it => (it.title, it.slot.start, it.planned_days(decade)))
  named = (notice.title, notice.slot.start, notice.planned_days(decade))
  left = [0, 1, 2].filter(index => plans[index] != named).map(index => calendar[index])
  expect held_after(calendar, notice) == held(left)
}

// A notice is a canceled event or a changed date. It's written as the event that it's about, as
// that should now be: a changed date is a single event on its planned date, which is moved.
import ./days { Day, Period, all_time }
import ./series { Meeting, MinuteOfDay, Occurrence, Series }
import ./spelling { key }
import ./zones { max_days_apart, version_at_home }

pub type Role =
  | event
  | notice
  // A changed date that came with its series, which has it already. So it's never listed itself.
  | repeated_notice

// One of the things in a paste or a form.
pub data Entry { series: Series, role: Role }
  where role == :event or series.repeat is :once or series.is_canceled

// A single event that skips or moves its own date is how a changed date is typed.
pub fn Entry.typed(series: Series) -> Entry {
  is_changed_date = series.repeat is :once and series.exceptions.has(series.first)
  Entry { series, role: if series.is_canceled or is_changed_date { :notice } else { :event } }
}

// Returns the calendar that these make by themselves.
pub fn listed(entries: [Entry]) -> List<Series> {
  entries.filter(entry => entry.role != :repeated_notice).map(entry => entry.series)
}

// What a notice does to a meeting or a repeat. Meetings are by the clock at home.
pub type Change = cancel(Occurrence) | move(Occurrence, to: Meeting) | cancel_repeat(Series)

// Why a notice changes no meeting that's there.
pub type Reason = names_none | would_revive | done_already

pub data Addition {
  calendar: List<Series>,
  changes: List<Change> = [],
  warnings: List<(Series, Reason)> = [],
}

// Notices apply to what the calendar has already, and not to the other entries. One that names
// nothing there is listed as it is, unless that would bring back a canceled date.
pub fn add(calendar: [Series], entries: [Entry], home: Str) -> Addition {
  namesakes =
    List.filled_by(calendar.size, index => index).group_by(index => key(calendar[index].title))
  var addition = Addition { calendar: calendar.list() }
  for Entry { series: notice, role } in entries {
    if role == :event {
      addition.calendar.push(notice)
      continue
    }

    indexes = namesakes.get(key(notice.title)) else []
    targets = indexes.filter_map(index => (index, try target(notice, calendar[index], home)))
    var changes = List<Change>()
    for (index, found) in targets {
      if apply(notice, edit addition.calendar[index], found, home) is some(change) {
        changes.push(change)
      }
    }

    if changes.is_empty() and role == :notice {
      reason = why_idle(notice, targets, indexes, addition.calendar, home)
      addition.warnings.push((notice, reason))
      if reason == :names_none { addition.calendar.push(notice) }
    }

    addition.changes.append(changes)
  }

  addition
}

fn why_idle(
  notice: Series,
  targets: [(Int, Target)],
  namesakes: [Int],
  calendar: [Series],
  home: Str,
) -> Reason {
  if targets.is_empty() {
    is_canceled = namesakes.any(index => would_revive(notice, calendar[index], home))
    return if is_canceled { :would_revive } else { :names_none }
  }

  is_held =
    targets.any(((index, found)) => found is :date(day) and not calendar[index].cancels(day))
  if is_held or notice.meeting_for(notice.first) is none { :done_already } else { :would_revive }
}

// What a notice names in a series of its title.
type Target = date(Day) | whole

fn target(notice: Series, series: Series, home: Str) -> Target? {
  if notice.repeat is not :once {
    return if plan_alike(notice, series, home) { :whole } else { none }
  }

  near = planned_near(series, notice.first)
  :date(try near.first_where(day => start_together(notice, [notice.first], series, [day], home)))
}

// Returns the dates that could be this day in another zone.
fn planned_near(series: Series, day: Day) -> List<Day> {
  series.planned_days(Period { first: day, last: day }.widened(max_days_apart))
}

// Whether some of a notice's dates start just when some of a series' do.
fn start_together(notice: Series, named: [Day], series: Series, planned: [Day], home: Str) -> Bool {
  // Some apps name a whole day by its midnight in the organizer's zone.
  if notice.zone == series.zone or (series.slot.is_all_day() and notice.slot.start == 0) {
    return notice.slot.start == series.slot.start and named == planned
  }

  named.size == planned.size
    and starts_at_home(notice, named, home) == starts_at_home(series, planned, home)
}

fn starts_at_home(series: Series, dates: [Day], home: Str) -> List<(Day, MinuteOfDay)> {
  zone = series.zone else return dates.map(day => (day, series.slot.start))
  (from, to) = (zones.load(zone), zones.load(home))
  dates.map(day => zones.convert(day, series.slot.start, from, to))
}

// Whether they plan the same dates and starts, however those are written.
fn plan_alike(notice: Series, series: Series, home: Str) -> Bool {
  // An endless repeat's dates take a while to list, and it seldom comes to that.
  named = notice.repeat.nth_day(notice.first, 1) else return false
  planned = series.repeat.nth_day(series.first, 1) else return false
  if not start_together(notice, [named], series, [planned], home) { return false }
  is_written_alike = (notice.first, notice.repeat, notice.last, notice.zone)
    == (series.first, series.repeat, series.last, series.zone)
  is_written_alike
    or start_together(
      notice,
      notice.planned_days(all_time),
      series,
      series.planned_days(all_time),
      home,
    )
}

fn apply(notice: Series, edit series: Series, found: Target, home: Str) -> Change? {
  if series.is_canceled { return none }
  :date(planned) = found else {
    series.is_canceled = true
    return :cancel_repeat(series)
  }

  some(:held(meeting, planned_at_home)) = version_at_home(series, planned, home) else return none
  before = Occurrence { meeting, planned: planned_at_home }
  wanted = notice.meeting_for(notice.first) else {
    if series.repeat is :once {
      series.is_canceled = true
    } else {
      series.exceptions[planned] = :skip
    }

    return :cancel(before)
  }

  moved = zones.meeting_in(wanted, notice.zone else home, series.zone else home)
  after = Meeting { ..zones.meeting_in(moved, series.zone else home, home), title: series.title }
  if after == meeting { return none }
  series.exceptions[planned] = :move(moved.day, moved.slot)
  :move(before, after)
}

// Whether a notice holds a meeting that's from a day which the series cancels, or on one.
fn would_revive(notice: Series, series: Series, home: Str) -> Bool {
  some(:held(meeting, planned)) = version_at_home(notice, notice.first, home) else return false
  [planned, meeting.day].any(
    day => planned_near(series, day)
      .any(it => series.cancels(it) and version_at_home(series, it, home)?.planned() == day)
  )
}

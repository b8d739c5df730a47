// A notice is a canceled event or a changed date. It's written as the event that it's about, as
// that should now be: a changed date is a single event on its planned date, which is moved.
import ./days { Day, Period, all_time }
import ./series { Meeting, MinuteOfDay, Occurrence, Series }
import ./spelling { key }
import ./zones { max_days_apart, version_at_home }

pub type Role =
  | event
  | notice
  // A changed date that came with its series, which has it already. So it's never listed itself.
  | repeated_notice

// One of the things in a paste or a form.
pub data Entry { series: Series, role: Role }
  where role == :event or series.repeat is :once or series.is_canceled

// A single event that skips or moves its own date is how a changed date is typed.
pub fn Entry.typed(series: Series) -> Entry {
  is_changed_date = series.repeat is :once and series.exceptions.has(series.first)
  Entry { series, role: if series.is_canceled or is_changed_date { :notice } else { :event } }
}

// Returns the calendar that these make by themselves.
pub fn listed(entries: [Entry]) -> List<Series> {
  entries.filter(entry => entry.role != :repeated_notice).map(entry => entry.series)
}

// What a notice does to a meeting or a repeat. Meetings are by the clock at home.
pub type Change = cancel(Occurrence) | move(Occurrence, to: Meeting) | cancel_repeat(Series)

// Why a notice changes no meeting that's there.
pub type Reason = names_none | would_revive | done_already

pub data Addition {
  calendar: List<Series>,
  changes: List<Change> = [],
  warnings: List<(Series, Reason)> = [],
}

// Notices apply to what the calendar has already, and not to the other entries. One that names
// nothing there is listed as it is, unless that would bring back a canceled date.
pub fn add(calendar: [Series], entries: [Entry], home: Str) -> Addition {
  namesakes =
    List.filled_by(calendar.size, index => index).group_by(index => key(calendar[index].title))
  var addition = Addition { calendar: calendar.list() }
  for Entry { series: notice, role } in entries {
    if role == :event {
      addition.calendar.push(notice)
      continue
    }

    indexes = namesakes.get(key(notice.title)) else []
    targets = indexes.filter_map(index => (index, try target(notice, calendar[index], home)))
    var changes = List<Change>()
    for (index, found) in targets {
      if apply(notice, edit addition.calendar[index], found, home) is some(change) {
        changes.push(change)
      }
    }

    if changes.is_empty() and role == :notice {
      reason = why_idle(notice, targets, indexes, addition.calendar, home)
      addition.warnings.push((notice, reason))
      if reason == :names_none { addition.calendar.push(notice) }
    }

    addition.changes.append(changes)
  }

  addition
}

fn why_idle(
  notice: Series,
  targets: [(Int, Target)],
  namesakes: [Int],
  calendar: [Series],
  home: Str,
) -> Reason {
  if targets.is_empty() {
    is_canceled = namesakes.any(index => would_revive(notice, calendar[index], home))
    return if is_canceled { :would_revive } else { :names_none }
  }

  is_held =
    targets.any(((index, found)) => found is :date(day) and not calendar[index].cancels(day))
  if is_held or notice.meeting_for(notice.first) is none { :done_already } else { :would_revive }
}

// What a notice names in a series of its title.
type Target = date(Day) | whole

fn target(notice: Series, series: Series, home: Str) -> Target? {
  if notice.repeat is not :once {
    return if plan_alike(notice, series, home) { :whole } else { none }
  }

  near = Period { first: notice.first, last: notice.first }.widened(max_days_apart)
  :date(
    try series.planned_days(near)
      .first_where(day => start_together(notice, notice.first, series, day, home))
  )
}

fn start_together(notice: Series, named: Day, series: Series, planned: Day, home: Str) -> Bool {
  // Some apps name a whole day by its midnight in the organizer's zone.
  if notice.zone == series.zone or (series.slot.is_all_day() and notice.slot.start == 0) {
    return (named, notice.slot.start) == (planned, series.slot.start)
  }

  start_at_home(notice, named, home) == start_at_home(series, planned, home)
}

fn start_at_home(series: Series, day: Day, home: Str) -> (Day, MinuteOfDay) {
  zone = series.zone else return (day, series.slot.start)
  zones.convert(day, series.slot.start, zones.load(zone), zones.load(home))
}

// Whether they plan the same dates and starts, however those are written.
fn plan_alike(notice: Series, series: Series, home: Str) -> Bool {
  // An endless repeat's dates take a while to list, and the first usually decides.
  named_first = notice.repeat.nth_day(notice.first, 1) else return false
  planned_first = series.repeat.nth_day(series.first, 1) else return false
  if not start_together(notice, named_first, series, planned_first, home) { return false }
  if (notice.first, notice.repeat, notice.last, notice.zone)
      == (series.first, series.repeat, series.last, series.zone) {
    return true
  }

  (named, planned) = (notice.planned_days(all_time), series.planned_days(all_time))
  if named.size != planned.size { return false }
  for index, day in named {
    if not start_together(notice, day, series, planned[index], home) { return false }
  }

  true
}

fn apply(notice: Series, edit series: Series, found: Target, home: Str) -> Change? {
  if series.is_canceled { return none }
  :date(planned) = found else {
    series.is_canceled = true
    return :cancel_repeat(series)
  }

  some(:held(meeting, planned_at_home)) = version_at_home(series, planned, home) else return none
  before = Occurrence { meeting, planned: planned_at_home }
  wanted = notice.meeting_for(notice.first) else {
    if series.repeat is :once {
      series.is_canceled = true
    } else {
      series.exceptions[planned] = :skip
    }

    return :cancel(before)
  }

  moved = zones.meeting_in(wanted, notice.zone else home, series.zone else home)
  after = Meeting { ..zones.meeting_in(moved, series.zone else home, home), title: series.title }
  if after == meeting { return none }
  series.exceptions[planned] = :move(moved.day, moved.slot)
  :move(before, after)
}

// Whether a notice holds a meeting that's from a day which the series cancels, or on one.
fn would_revive(notice: Series, series: Series, home: Str) -> Bool {
  some(:held(meeting, planned)) = version_at_home(notice, notice.first, home) else return false
  [planned, meeting.day].any(day => {
    near = Period { first: day, last: day }.widened(max_days_apart)
    series.planned_days(near)
      .any(it => version_at_home(series, it, home) == :canceled(series.title, day))
  })
}

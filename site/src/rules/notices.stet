// A notice is a canceled event or a changed date. It's written as the event that it's about, as
// that should now be: a changed date is a single event on its planned date, which is moved.
import ./days { Day, Period, all_time }
import ./series { Meeting, MinuteOfDay, Series }
import ./spelling { key }
import ./zones { max_days_apart, version_at_home }

pub type Role =
  | event
  | notice
  // A changed date that came with its series, which has it already. So it's never listed itself.
  | repeated_notice

// One of the things in a paste or a form.
pub data Entry { series: Series, role: Role }
  where role == :event or series.repeat is :once or series.is_canceled

// A single event that skips or moves its own date is how a changed date is typed.
pub fn Entry.typed(series: Series) -> Entry {
  is_changed_date = series.repeat is :once and series.exceptions.has(series.first)
  Entry { series, role: if series.is_canceled or is_changed_date { :notice } else { :event } }
}

// Returns the calendar that these make by themselves.
pub fn listed(entries: [Entry]) -> List<Series> {
  entries.filter(entry => entry.role != :repeated_notice).map(entry => entry.series)
}

// Notices apply to what the calendar has already, and not to the other entries. One that names
// nothing there is listed as it is, unless that would bring back a canceled date.
pub fn add(calendar: [Series], entries: [Entry], home: Str) -> List<Series> {
  namesakes =
    List.filled_by(calendar.size, index => index).group_by(index => key(calendar[index].title))
  var changed = calendar.list(), added = List<Series>()
  for entry in entries {
    if entry.role == :event {
      added.push(entry.series)
      continue
    }

    notice = entry.series
    indexes = namesakes.get(key(notice.title)) else []
    targets = indexes.filter_map(index => (index, try target(notice, calendar[index], home)))
    for (index, found) in targets { apply(notice, edit changed[index], found, home) }
    if entry.role == :notice
        and targets.is_empty()
        and not indexes.any(index => would_revive(notice, changed[index], home)) {
      added.push(notice)
    }
  }

  changed + added
}

// What a notice names in a series of its title.
type Target = date(Day) | whole

fn target(notice: Series, series: Series, home: Str) -> Target? {
  if notice.repeat is not :once {
    return if plan_alike(notice, series, home) { :whole } else { none }
  }

  near = Period { first: notice.first, last: notice.first }.widened(max_days_apart)
  :date(
    try series.planned_days(near)
      .first_where(day => start_together(notice, notice.first, series, day, home))
  )
}

fn start_together(notice: Series, named: Day, series: Series, planned: Day, home: Str) -> Bool {
  // Some apps name a whole day by its midnight in the organizer's zone.
  if notice.zone == series.zone or (series.slot.is_all_day() and notice.slot.start == 0) {
    return (named, notice.slot.start) == (planned, series.slot.start)
  }

  start_at_home(notice, named, home) == start_at_home(series, planned, home)
}

fn start_at_home(series: Series, day: Day, home: Str) -> (Day, MinuteOfDay) {
  zone = series.zone else return (day, series.slot.start)
  zones.convert(day, series.slot.start, zones.load(zone), zones.load(home))
}

// Whether they plan the same dates and starts, however those are written.
fn plan_alike(notice: Series, series: Series, home: Str) -> Bool {
  // An endless repeat's dates take a while to list, and the first usually decides.
  named_first = notice.repeat.nth_day(notice.first, 1) else return false
  planned_first = series.repeat.nth_day(series.first, 1) else return false
  if not start_together(notice, named_first, series, planned_first, home) { return false }
  if (notice.first, notice.repeat, notice.last, notice.zone)
      == (series.first, series.repeat, series.last, series.zone) {
    return true
  }

  (named, planned) = (notice.planned_days(all_time), series.planned_days(all_time))
  if named.size != planned.size { return false }
  for index, day in named {
    if not start_together(notice, day, series, planned[index], home) { return false }
  }

  true
}

fn apply(notice: Series, edit series: Series, found: Target, home: Str) {
  :date(planned) = found else {
    series.is_canceled = true
    return
  }

  held = series.meeting_for(planned) else return
  match notice.meeting_for(notice.first) {
    none if series.repeat is :once => series.is_canceled = true
    none => series.exceptions[planned] = :skip
    some(wanted) => {
      Meeting { day, slot, .. } =
        zones.meeting_in(wanted, notice.zone else home, series.zone else home)
      if (day, slot) != (held.day, held.slot) { series.exceptions[planned] = :move(day, slot) }
    }
  }
}

// Whether a notice holds a meeting that's from a day which the series cancels, or on one.
fn would_revive(notice: Series, series: Series, home: Str) -> Bool {
  some(:held(meeting, planned)) = version_at_home(notice, notice.first, home) else return false
  [planned, meeting.day].any(day => {
    near = Period { first: day, last: day }.widened(max_days_apart)
    series.planned_days(near)
      .any(it => version_at_home(series, it, home) == :canceled(series.title, day))
  })
}

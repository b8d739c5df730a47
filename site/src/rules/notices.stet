// A notice is a canceled event or a changed date. It's written as the event that it's about, as
// that should now be: a changed date is a single event on its planned date, which is moved.
import ./days { Day, Period, all_time }
import ./series { Meeting, MinuteOfDay, Occurrence, Series }
import ./spelling { key }
import ./zones { max_days_apart, version_at_home }

pub type Role =
  | event
  | notice
  // A changed date that came with its series, which has it already. So it's never listed itself.
  | repeated_notice

// One of the things in a paste or a form.
pub data Entry { series: Series, role: Role }
  where role == :event or series.repeat is :once or series.is_canceled

// A single event that skips or moves its own date is how a changed date is typed.
pub fn Entry.typed(series: Series) -> Entry {
  is_changed_date = series.repeat is :once and series.exceptions.has(series.first)
  Entry { series, role: if series.is_canceled or is_changed_date { :notice } else { :event } }
}

// Returns the calendar that these make by themselves.
pub fn listed(entries: [Entry]) -> List<Series> {
  entries.filter(entry => entry.role != :repeated_notice).map(entry => entry.series)
}

// What a notice does to a meeting or a repeat. Meetings are by the clock at home.
pub type Effect = cancel(Occurrence) | move(Occurrence, to: Meeting) | cancel_repeat(Series)

// Why a notice changes no meeting that's there.
pub type Reason = names_none | day_is_canceled | done_already

pub data Addition {
  calendar: List<Series>,
  effects: List<Effect>,
  warnings: List<(Series, Reason)>,
}

// Notices apply to what the calendar has already, and not to the other entries. One that names
// nothing there is listed as it is, unless that would bring back a canceled date.
pub fn add(calendar: [Series], entries: [Entry], home: Str) -> Addition {
  claim result.calendar.size >= calendar.size
  claim every index in 0..calendar.size {
    obeys(calendar[index], result.calendar[index], entries, home)
  }

  // The events are added as they are, and so is anything else that's added.
  claim every entry in entries {
    if entry.role == :event { result.calendar[calendar.size..].has(entry.series) }
  }

  claim every series in result.calendar[calendar.size..] {
    any entry in entries { entry.series == series }
  }

  by_title = indexes_by_title(calendar)
  var changed = calendar.list(), added = List<Series>()
  var effects = List<Effect>(), warnings = List<(Series, Reason)>()
  for done, entry in entries {
    invariant every index in 0..calendar.size {
      obeys(calendar[index], changed[index], entries[..done], home)
    }

    if entry.role == :event {
      added.push(entry.series)
      continue
    }

    notice = entry.series
    namesakes = by_title.get(key(notice.title)) else []
    targets = namesakes.filter_map(index => (index, try target(notice, calendar[index], home)))
    made = apply_all(notice, edit changed, targets, home)
    if made.is_empty() and entry.role == :notice {
      reason = why_idle(notice, targets, namesakes, changed, home)
      warnings.push((notice, reason))
      if reason == :names_none { added.push(notice) }
    }

    effects.append(made)
  }

  Addition { calendar: changed + added, effects, warnings }
}

spec fn obeys(before: Series, after: Series, entries: [Entry], home: Str) -> Bool {
  has_same_plan(before, after) and every day: Day {
    // No canceled date comes back, and one that a cancellation names is canceled.
    is_canceled = before.cancels(day) or any entry in entries {
      names(entry, before, day, home) and is_cancellation(entry.series)
    }

    // Nothing changes that no notice names.
    is_named = any entry in entries { names(entry, before, day, home) }
    after.cancels(day) == is_canceled
      and (is_named or after.meeting_for(day) == before.meeting_for(day))
  }
}

spec fn has_same_plan(a: Series, b: Series) -> Bool {
  (a.title, a.slot, a.first, a.repeat, a.last, a.zone)
    == (b.title, b.slot, b.first, b.repeat, b.last, b.zone)
}

spec fn names(entry: Entry, series: Series, day: Day, home: Str) -> Bool {
  entry.role != :event
    and key(entry.series.title) == key(series.title)
    and series.is_planned(day)
    and target(entry.series, series, home) is some(found)
    and found.has(day)
}

fn is_cancellation(notice: Series) -> Bool { notice.meeting_for(notice.first) is none }

fn indexes_by_title(calendar: [Series]) -> Map<Text, List<Int>> {
  claim every index in 0..calendar.size {
    result.get(key(calendar[index].title)) is some(indexes) and indexes.has(index)
  }

  claim every name, indexes in result {
    every index in indexes {
      0 <= index < calendar.size and key(calendar[index].title) == name
    }
  }

  var found = Map<Text, List<Int>>()
  for index, series in calendar { found.get_or_insert(key(series.title), []).push(index) }
  found
}

fn apply_all(
  notice: Series,
  edit calendar: List<Series>,
  targets: [(Int, Target)],
  home: Str,
) -> List<Effect> {
  proved require every pair in targets {
    0 <= pair.0 < calendar.size and (pair.1 != :whole or is_cancellation(notice))
  }

  claim calendar.size == old calendar.size
  claim every index in 0..calendar.size {
    is_applied(notice, (old calendar)[index], calendar[index], index, targets)
  }

  var effects = List<Effect>()
  for done, (index, found) in targets {
    invariant every at in 0..calendar.size {
      is_applied(notice, (old calendar)[at], calendar[at], at, targets[..done])
    }

    if apply(notice, edit calendar[index], found, home) is some(effect) { effects.push(effect) }
  }

  effects
}

spec fn is_applied(
  notice: Series,
  before: Series,
  after: Series,
  index: Int,
  targets: [(Int, Target)],
) -> Bool {
  has_same_plan(before, after) and every day: Day {
    is_named = before.is_planned(day)
      and any pair in targets { pair.0 == index and pair.1.has(day) }
    after.cancels(day) == (before.cancels(day) or (is_named and is_cancellation(notice)))
      and (is_named or after.meeting_for(day) == before.meeting_for(day))
  }
}

fn why_idle(
  notice: Series,
  targets: [(Int, Target)],
  namesakes: [Int],
  calendar: [Series],
  home: Str,
) -> Reason {
  if targets.is_empty() {
    is_canceled = namesakes.any(index => uses_canceled_day(notice, calendar[index], home))
    return if is_canceled { :day_is_canceled } else { :names_none }
  }

  is_held =
    targets.any(((index, found)) => found is :date(day) and not calendar[index].cancels(day))
  if is_held or is_cancellation(notice) { :done_already } else { :day_is_canceled }
}

// What a notice names in a series of its title.
type Target = date(Day) | whole

spec fn Target.has(self, day: Day) -> Bool { self == :whole or self == :date(day) }

fn target(notice: Series, series: Series, home: Str) -> Target? {
  if notice.repeat is not :once {
    return if plan_alike(notice, series, home) { :whole } else { none }
  }

  near = planned_near(series, notice.first)
  :date(try near.first_where(day => start_together(notice, [notice.first], series, [day], home)))
}

// Returns the dates that could be this day in another zone.
fn planned_near(series: Series, day: Day) -> List<Day> {
  series.planned_days(Period { first: day, last: day }.widened(max_days_apart))
}

// Whether some of a notice's dates start just when some of a series' do.
fn start_together(notice: Series, named: [Day], series: Series, planned: [Day], home: Str) -> Bool {
  // Some apps name a whole day by its midnight in the organizer's zone.
  if notice.zone == series.zone or (series.slot.is_all_day() and notice.slot.start == 0) {
    return notice.slot.start == series.slot.start and named == planned
  }

  named.size == planned.size
    and starts_at_home(notice, named, home) == starts_at_home(series, planned, home)
}

fn starts_at_home(series: Series, dates: [Day], home: Str) -> List<(Day, MinuteOfDay)> {
  zone = series.zone else return dates.map(day => (day, series.slot.start))
  (from, to) = (zones.load(zone), zones.load(home))
  dates.map(day => zones.convert(day, series.slot.start, from, to))
}

// Whether they plan the same dates and starts, however those are written.
fn plan_alike(notice: Series, series: Series, home: Str) -> Bool {
  // An endless repeat's dates take a while to list, and it seldom comes to that.
  named = notice.repeat.nth_day(notice.first, 1) else return false
  planned = series.repeat.nth_day(series.first, 1) else return false
  if not start_together(notice, [named], series, [planned], home) { return false }
  is_written_alike = (notice.first, notice.repeat, notice.last, notice.zone)
    == (series.first, series.repeat, series.last, series.zone)
  is_written_alike
    or start_together(
      notice,
      notice.planned_days(all_time),
      series,
      series.planned_days(all_time),
      home,
    )
}

fn apply(notice: Series, edit series: Series, found: Target, home: Str) -> Effect? {
  proved require found != :whole or is_cancellation(notice)
  claim has_same_plan(old series, series)
  claim every day: Day {
    series.cancels(day)
      == ((old series).cancels(day)
        or (series.is_planned(day) and found.has(day) and is_cancellation(notice)))
  }

  claim every day: Day {
    found.has(day) or series.meeting_for(day) == (old series).meeting_for(day)
  }

  if series.is_canceled { return none }
  :date(planned) = found else {
    series.is_canceled = true
    return :cancel_repeat(series)
  }

  some(:held(meeting, planned_at_home)) = version_at_home(series, planned, home) else return none
  before = Occurrence { meeting, planned: planned_at_home }
  wanted = notice.meeting_for(notice.first) else {
    if series.repeat is :once {
      series.is_canceled = true
    } else {
      series.exceptions[planned] = :skip
    }

    return :cancel(before)
  }

  moved = zones.meeting_in(wanted, notice.zone else home, series.zone else home)
  after = Meeting { ..zones.meeting_in(moved, series.zone else home, home), title: series.title }
  if after == meeting { return none }
  series.exceptions[planned] = :move(moved.day, moved.slot)
  :move(before, after)
}

// Whether a notice holds a meeting that's from a day which the series cancels, or on one.
fn uses_canceled_day(notice: Series, series: Series, home: Str) -> Bool {
  some(:held(meeting, planned)) = version_at_home(notice, notice.first, home) else return false
  [planned, meeting.day].any(day => zones.cancels_on(series, day, home))
}

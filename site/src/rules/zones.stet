// Meetings are compared by the clock on the wall in one home zone. A series that repeats in
// another zone has to be converted date by date, since the two may change their clocks weeks apart.
import time
import tzdata
import zone { Zone }
import ./days { Day, Period }
import ./dispute { Version, says }
import ./series { Meeting, MinuteOfDay, Series, Slot, single_event }

// Two zones' clocks can be 26 hours apart.
pub const max_days_apart = 2

fn is_near(day: Day, other: Day) -> Bool { (other - day).abs() <= max_days_apart }

pub fn convert(day: Day, minute: MinuteOfDay, from: Zone, to: Zone) -> (Day, MinuteOfDay) {
  claim is_near(day, result.0)

  wall = zone.LocalTime {
    date: days.date(day),
    time: time.TimeOfDay.from_ms_since_midnight(minute * 60_000),
  }

  // RFC 5545 says which to take when the clocks change.
  moment = match from.to_moment(wall) {
    :unique(found) | :ambiguous(found, _) | :skipped(_, found) => found
  }

  local = to.to_local(moment)
  local_day = days.from_date(local.date) else day
  if not is_near(day, local_day) { panic("no two zones are that far apart") }
  (local_day, local.time.hour * 60 + local.time.minute)
}

// What a series says about one of its planned dates, by the clock at home. This is the definition
// of a series from another zone.
pub fn version_at_home(series: Series, planned: Day, home: Str) -> Version? {
  // A meeting stays a meeting and a cancellation a cancellation, and neither goes far.
  claim match result {
    some(:held(meeting, day)) => series.meeting_for(planned) is some(written)
      and is_near(written.day, meeting.day)
      and is_near(planned, day)
    some(:canceled(_, day)) => series.cancels(planned) and is_near(planned, day)
    some(:absent) => false
    none => not series.is_planned(planned)
  }

  // Its title and its place stay as they're written.
  claim if result is some(version) {
    version.title() == series.title
      and version.meeting()?.slot.place == series.meeting_for(planned)?.slot.place
  }

  if not series.is_planned(planned) { return none }
  name = series.zone else return Version.of(series, planned)
  local_version(series, planned, load(name), load(home))
}

fn local_version(series: Series, planned: Day, from: Zone, to: Zone) -> Version? {
  local_day = local_meeting(series.title, planned, series.slot, from, to).day
  match series.meeting_for(planned) {
    some(held) => :held(local_meeting(held.title, held.day, held.slot, from, to), local_day)
    none => :canceled(series.title, local_day)
  }
}

// Returns what a series says about each date that it plans in a window. It loads its zone just
// once.
pub fn versions_at_home(series: Series, window: Period, home: Str) -> List<(Day, Version)> {
  claim every found in result {
    window.has(found.0) and version_at_home(series, found.0, home) == found.1
  }

  claim every day: Day {
    if window.has(day) and version_at_home(series, day, home) is some(version) {
      result.has((day, version))
    }
  }

  dates = series.planned_days(window)
  name = series.zone else return dates.map(day => (day, Version.of(series, day)))
  if dates.is_empty() { return [] }
  (from, to) = (load(name), load(home))
  dates.filter_map(day => (day, try local_version(series, day, from, to)))
}

// Whether a series cancels a meeting on this day at home.
pub fn cancels_on(series: Series, day: Day, home: Str) -> Bool {
  series.planned_days(Period { first: day, last: day }.widened(max_days_apart))
    .any(it => series.cancels(it) and version_at_home(series, it, home)?.planned() == day)
}

// Replaces a series of another zone with an event at home for each date in the window.
pub fn localized(series: Series, home: Str, window: Period) -> List<Series> {
  // No date in the window is lost, and no skip or move anywhere.
  claim every planned: Day {
    if version_at_home(series, planned, home) is some(version)
        and (window.has(planned) or series.exceptions.has(planned)) {
      says(result, version)
    }
  }

  // Nothing is added.
  claim every version: Version {
    if version != :absent and says(result, version) {
      any planned: Day { version_at_home(series, planned, home) == version }
    }
  }

  name = series.zone else return [series]
  (from, to) = (load(name), load(home))
  far = series.exceptions.keys().filter(day => not window.has(day) and series.is_planned(day))
  dates = series.planned_days(window) + far
  prove every day: Day {
    dates.has(day) == (series.is_planned(day) and (window.has(day) or series.exceptions.has(day)))
  }

  prove every day in dates {
    version_at_home(series, day, home) == local_version(series, day, from, to)
  }

  local_events(series, dates, from, to)
}

fn local_events(series: Series, dates: [Day], from: Zone, to: Zone) -> List<Series> {
  proved require every day in dates { series.is_planned(day) }
  claim every day in dates {
    local_version(series, day, from, to) is some(version) and says(result, version)
  }

  claim every version: Version {
    if version != :absent and says(result, version) {
      any day in dates { local_version(series, day, from, to) == version }
    }
  }

  dates.map(day => local_event(series, day, from, to))
}

pub fn load(name: Str) -> Zone {
  tzdata.load(name) else panic("a zone's name is checked as it comes in")
}

pub fn is_known(name: Str) -> Bool { tzdata.load(name) is not none }

fn local_event(series: Series, planned: Day, from: Zone, to: Zone) -> Series {
  proved require series.is_planned(planned)
  claim local_version(series, planned, from, to) == Version.of(result, result.first)
  claim every day: Day { result.is_planned(day) == (day == result.first) }

  var event = single_event(local_meeting(series.title, planned, series.slot, from, to))

  // Pairing tells a repeat's dates from single events, so this is a repeat with just one date.
  event.repeat = match series.repeat {
    :once => :once
    :daily(_) | :weekly(_, _, _) => :daily(1)
    :monthly(_, _) => :monthly(1, [:date(days.date(event.first).day)])
  }

  event.last = event.first
  event.is_canceled = series.cancels(planned)
  if series.exceptions.get(planned) is some(:move(day, slot)) {
    moved = local_meeting(series.title, day, slot, from, to)
    event.exceptions[event.first] = :move(moved.day, moved.slot)
  }

  event
}

pub fn meeting_in(meeting: Meeting, from: Str, to: Str) -> Meeting {
  if from == to { return meeting }
  local_meeting(meeting.title, meeting.day, meeting.slot, load(from), load(to))
}

fn local_meeting(title: Str, day: Day, slot: Slot, from: Zone, to: Zone) -> Meeting {
  if slot.is_all_day() { return Meeting { title, day, slot } }
  (local_day, start) = convert(day, slot.start, from, to)
  Meeting { title, day: local_day, slot: Slot { ..slot, start } }
}

// Meetings are compared by the clock on the wall in one home zone. A series that repeats in
// another zone has to be converted date by date, since the two may change their clocks weeks apart.
import time
import tzdata
import zone { Zone }
import ./days { Day, Period }
import ./series { Meeting, MinuteOfDay, Series, Slot, single_event }

// Two zones' clocks can be 26 hours apart.
pub const max_days_apart = 2

pub fn convert(day: Day, minute: MinuteOfDay, from: Zone, to: Zone) -> (Day, MinuteOfDay) {
  wall = zone.LocalTime {
    date: days.date(day),
    time: time.TimeOfDay.from_ms_since_midnight(minute * 60_000),
  }

  // RFC 5545 says which to take when the clocks change.
  moment = match from.to_moment(wall) {
    :unique(found) | :ambiguous(found, _) | :skipped(_, found) => found
  }

  local = to.to_local(moment)
  (days.from_date(local.date) else day, local.time.hour * 60 + local.time.minute)
}

// Replaces each series of another zone with an event at home for each date in the window.
pub fn localized(calendar: [Series], home: Str, window: Period) -> List<Series> {
  calendar.flat_map(series => {
    name = series.zone else return [series]
    (from, to) = (load(name), load(home))
    far = series.exceptions.keys().filter(day => not window.has(day) and series.is_planned(day))
    (series.planned_days(window) + far).map(day => local_event(series, day, from, to))
  })
}

pub fn load(name: Str) -> Zone {
  tzdata.load(name) else panic("a zone's name is checked as it comes in")
}

pub fn is_known(name: Str) -> Bool { tzdata.load(name) is not none }

fn local_event(series: Series, planned: Day, from: Zone, to: Zone) -> Series {
  var event = single_event(local_meeting(series.title, planned, series.slot, from, to))

  // Pairing tells a repeat's dates from single events, so this is a repeat with just one date.
  event.repeat = match series.repeat {
    :once => :once
    :daily(_) | :weekly(_, _, _) => :daily(1)
    :monthly(_, _) => :monthly(1, [:date(days.date(event.first).day)])
  }

  event.last = event.first
  event.is_canceled = series.cancels(planned)
  if series.exceptions.get(planned) is some(:move(day, slot)) {
    moved = local_meeting(series.title, day, slot, from, to)
    event.exceptions[event.first] = :move(moved.day, moved.slot)
  }

  event
}

fn local_meeting(title: Str, day: Day, slot: Slot, from: Zone, to: Zone) -> Meeting {
  if slot.is_all_day() { return Meeting { title, day, slot } }
  (local_day, start) = convert(day, slot.start, from, to)
  Meeting { title, day: local_day, slot: Slot { ..slot, start } }
}

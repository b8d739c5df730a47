// Two calendars by the clock at home. A series from another zone may never end, so only as much of
// it is converted as comparing a period could look at.
import ./days { Day, Period }
import ./dispute { Version, is_canceled_in, says }
import ./pairing/months
import ./pairing/window { window_for }
import ./series { Calendars, Meeting, Series, produces }
import ./sides { Both, Side }
import ./zones { max_days_apart, version_at_home }

// These three say what a calendar means, with no window or period.
pub spec fn says_at_home(calendar: [Series], version: Version, home: Str) -> Bool {
  opaque

  any series in calendar {
    any planned: Day { version_at_home(series, planned, home) == version }
  }
}

pub spec fn holds_at_home(calendar: [Series], meeting: Meeting, home: Str) -> Bool {
  any planned: Day { says_at_home(calendar, :held(meeting, planned), home) }
}

// Whether it cancels a meeting's date, or the date that it was moved from.
pub spec fn cancels_at_home(calendar: [Series], version: Version, home: Str) -> Bool {
  :held(meeting, planned) = version else return false
  says_at_home(calendar, :canceled(meeting.title, planned), home)
    or says_at_home(calendar, :canceled(meeting.title, meeting.day), home)
}

pub spec fn adds_nothing(local: [Series], calendar: [Series], home: Str) -> Bool {
  every version: Version {
    if version != :absent and says(local, version) { says_at_home(calendar, version, home) }
  }
}

pub spec fn loses_nothing(local: [Series], calendar: [Series], period: Period, home: Str) -> Bool {
  every version: Version {
    if version.touches(period) and says_at_home(calendar, version, home) { says(local, version) }
  }
}

pub fn converted(calendars: Calendars, period: Period, home: Str) -> Calendars {
  claim every side: Side { adds_nothing(result.of(side), calendars.of(side), home) }
  claim every side: Side {
    loses_nothing(result.of(side), calendars.of(side), period, home)
  }

  // Nor is a cancellation lost outside the period, if the other calendar has a move between them.
  claim every side: Side {
    every version: Version {
      if version.touches(period)
          and says_at_home(calendars.of(side.other()), version, home)
          and cancels_at_home(calendars.of(side), version, home) {
        is_canceled_in(result.of(side), version)
      }
    }
  }

  paired = window_for(calendars, period.widened(max_days_apart)).widened(max_days_apart)
  moves = ends_of_moves(calendars.director, paired) + ends_of_moves(calendars.team, paired)

  // A move's date may shift one way, and the date that cancels it the other.
  with_moves = paired.with_days(moves).widened(2 * max_days_apart)
  prove every side: Side {
    every version: Version {
      if version is :held(meeting, planned)
          and version.touches(period)
          and says_at_home(calendars.of(side), version, home) {
        surrounds(with_moves, meeting.day) and surrounds(with_moves, planned)
      }
    }
  }

  Both {
    director: localized(calendars.director, paired, with_moves, home),
    team: localized(calendars.team, paired, with_moves, home),
  }
}

// This puts those claims in the terms that `Comparison.of` uses.
pub proof fn means_the_same(local: [Series], calendar: [Series], period: Period, home: Str) {
  require adds_nothing(local, calendar, home) and loses_nothing(local, calendar, period, home)
  claim every meeting: Meeting {
    if period.has(meeting.day) {
      produces(local, meeting) == holds_at_home(calendar, meeting, home)
    }
  }

  claim every version: Version {
    if is_canceled_in(local, version) { cancels_at_home(calendar, version, home) }
  }
}

// Whether a window has every date that could be this day in another zone.
pub spec fn surrounds(window: Period, day: Day) -> Bool {
  window.first <= max(day - max_days_apart, days.earliest)
    and min(day + max_days_apart, days.latest) <= window.last
}

fn localized(calendar: [Series], paired: Period, with_moves: Period, home: Str) -> List<Series> {
  proved require with_moves.first <= paired.first and paired.last <= with_moves.last
  claim adds_nothing(result, calendar, home)
  claim every version: Version {
    if says_at_home(calendar, version, home) and is_within(version, paired, with_moves) {
      says(result, version)
    }
  }

  calendar.flat_map(series => localized_series(series, paired, with_moves, home))
}

fn localized_series(series: Series, paired: Period, with_moves: Period, home: Str) -> List<Series> {
  claim every planned: Day {
    if version_at_home(series, planned, home) is some(version)
        and is_within(version, paired, with_moves) {
      says(result, version)
    }
  }

  claim every version: Version {
    if version != :absent and says(result, version) {
      any planned: Day { version_at_home(series, planned, home) == version }
    }
  }

  window = if series.is_canceled { with_moves } else { paired }
  is_monthly = series.repeat is :monthly(_, _)
  zones.localized(series, home, window.widened(if is_monthly { months.horizon } else { 0 }))
}

spec fn is_within(version: Version, paired: Period, with_moves: Period) -> Bool {
  match version {
    :held(meeting, planned) => surrounds(paired, meeting.day) or surrounds(paired, planned)
    :canceled(_, day) => surrounds(with_moves, day)
    :absent => false
  }
}

// Returns both dates of each move into a window or out of it.
fn ends_of_moves(calendar: [Series], window: Period) -> List<Day> {
  claim every series in calendar {
    every planned, exception in series.exceptions {
      if exception is :move(day, _) and (window.has(planned) or window.has(day)) {
        result.has(planned) and result.has(day)
      }
    }
  }

  var found = List<Day>()
  for series in calendar {
    for planned, exception in series.exceptions {
      :move(day, _) = exception else continue
      if window.has(planned) or window.has(day) { found.extend([planned, day]) }
    }
  }

  found
}

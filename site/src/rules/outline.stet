// All of a calendar's meetings, in a form that's quick to compare though its repeats may never end.
import ./clipping
import ./days { Day, Period, all_time }
import ./home_time { holds_at_home }
import ./series { Meeting, Series, SeriesSet, single_event }
import ./zones { version_at_home }

// `meetings` are those that are planned for some window, and the rest are left as series.
pub data Outline { before: List<Series>, meetings: Set<Meeting>, after: List<Series> }

pub spec fn Outline.has(self, meeting: Meeting, home: Str) -> Bool {
  @meetings.has(meeting) or meets(@before, meeting, home) or meets(@after, meeting, home)
}

// Whether a calendar holds a meeting, by the clock at home.
pub spec fn meets(calendar: [Series], meeting: Meeting, home: Str) -> Bool {
  plans(calendar, days.earliest, days.latest, meeting, home)
}

pub proof fn is_held_at_home(calendar: [Series], meeting: Meeting, home: Str) {
  claim meets(calendar, meeting, home) == holds_at_home(calendar, meeting, home)
}

pub proof fn has_its_title(calendar: [Series], meeting: Meeting, home: Str) {
  claim every series in calendar {
    if gives(series, days.earliest, days.latest, meeting, home) { series.title == meeting.title }
  }
}

// Whether it holds it for a date that's planned from one day to another.
pub spec fn plans(calendar: [Series], from: Int, to: Int, meeting: Meeting, home: Str) -> Bool {
  any series in calendar { gives(series, from, to, meeting, home) }
}

pub spec fn gives(series: Series, from: Int, to: Int, meeting: Meeting, home: Str) -> Bool {
  opaque

  any planned: Day {
    from <= planned <= to
      and version_at_home(series, planned, home) is some(:held(held, _))
      and held == meeting
  }
}

proof fn part_gives(
  part: Series?,
  series: Series,
  from: Int,
  to: Int,
  meeting: Meeting,
  home: Str,
) {
  require clipping.is_part(part, series, from, to)
  claim gives(series, from, to, meeting, home)
    == (part is some(found) and gives(found, days.earliest, days.latest, meeting, home))

  prove every day: Day {
    if part is some(found) {
      version_at_home(found, day, home)
        == if from <= day <= to { version_at_home(series, day, home) } else { none }
    }
  }
}

fn parts_before(calendar: [Series], day: Day, home: Str) -> List<Series> {
  claim every meeting: Meeting {
    meets(result, meeting, home) == plans(calendar, days.earliest, day - 1, meeting, home)
  }

  parts = calendar.filter_map(series => clipping.before(series, day))
  prove every series in calendar {
    every meeting: Meeting {
      gives(series, days.earliest, day - 1, meeting, home)
        == (clipping.before(series, day) is some(part)
          and gives(part, days.earliest, days.latest, meeting, home))
    }
  } by {
    part_gives(clipping.before(series, day), series, days.earliest, day - 1, meeting, home)
  }

  parts
}

fn parts_after(calendar: [Series], day: Day, home: Str) -> List<Series> {
  claim every meeting: Meeting {
    meets(result, meeting, home) == plans(calendar, day + 1, days.latest, meeting, home)
  }

  parts = calendar.filter_map(series => clipping.after(series, day))
  prove every series in calendar {
    every meeting: Meeting {
      gives(series, day + 1, days.latest, meeting, home)
        == (clipping.after(series, day) is some(part)
          and gives(part, days.earliest, days.latest, meeting, home))
    }
  } by {
    part_gives(clipping.after(series, day), series, day + 1, days.latest, meeting, home)
  }

  parts
}

pub fn Outline.of(calendar: [Series], window: Period, home: Str) -> Outline {
  claim every meeting: Meeting {
    meets(result.before, meeting, home)
        == plans(calendar, days.earliest, window.first - 1, meeting, home)
      and result.meetings.has(meeting) == plans(calendar, window.first, window.last, meeting, home)
      and meets(result.after, meeting, home)
        == plans(calendar, window.last + 1, days.latest, meeting, home)
  }

  claim every meeting: Meeting { result.has(meeting, home) == meets(calendar, meeting, home) }

  prove every series in calendar {
    every meeting: Meeting {
      gives(series, days.earliest, days.latest, meeting, home)
        == (gives(series, days.earliest, window.first - 1, meeting, home)
          or gives(series, window.first, window.last, meeting, home)
          or gives(series, window.last + 1, days.latest, meeting, home))
    }
  }

  Outline {
    before: parts_before(calendar, window.first, home),
    meetings: Set.of(meetings_planned(calendar, window, home)),
    after: parts_after(calendar, window.last, home),
  }
}

pub fn meetings_planned(calendar: [Series], window: Period, home: Str) -> List<Meeting> {
  claim every meeting: Meeting {
    result.has(meeting) == plans(calendar, window.first, window.last, meeting, home)
  }

  calendar.flat_map(series => meetings_given(series, window, home))
}

fn meetings_given(series: Series, window: Period, home: Str) -> List<Meeting> {
  claim every meeting: Meeting {
    result.has(meeting) == gives(series, window.first, window.last, meeting, home)
  }

  versions = zones.versions_at_home(series, window, home)
  prove every found in versions {
    if found.1 is :held(meeting, _) { gives(series, window.first, window.last, meeting, home) }
  } by {
    prove version_at_home(series, found.0, home) == found.1
  }

  versions.filter_map(it => it.1.meeting())
}

// Whether they have the same meetings. It's nearly always enough to leave out the series that both
// have, and those take a while to expand.
pub fn Outline.matches(self, other: Outline, home: Str) -> Bool {
  claim every meeting: Meeting {
    if result { @has(meeting, home) == other.has(meeting, home) }
  }

  theirs = SeriesSet.of(other.before + other.after)
  shared = (@before + @after).filter(series => theirs.has(series))
  @apart_from(shared, home) == other.apart_from(shared, home)
    or @apart_from([], home) == other.apart_from([], home)
}

fn Outline.apart_from(self, shared: [Series], home: Str) -> Set<Meeting> {
  proved require every series in shared { (@before + @after).has(series) }
  claim every meeting: Meeting {
    @has(meeting, home) == (result.has(meeting) or meets(shared, meeting, home))
  }

  repeats = @before + @after
  left_out = SeriesSet.of(shared)
  rest = repeats.filter(series => not left_out.has(series))
  prove every meeting: Meeting {
    meets(repeats, meeting, home) == (meets(rest, meeting, home) or meets(shared, meeting, home))
  } by {
    // Each series is either expanded or shared.
    prove every a in repeats {
      (any b in rest { identical(a, b) }) or any b in shared { a == b }
    }

    prove every a in repeats {
      every b in shared {
        if a == b {
          gives(a, days.earliest, days.latest, meeting, home)
            == gives(b, days.earliest, days.latest, meeting, home)
        }
      }
    } by {
      prove every day: Day {
        version_at_home(a, day, home) == version_at_home(b, day, home)
      }
    }
  }

  Set.of(@meetings.keys() + meetings_planned(rest, all_time, home))
}

// Writes the window's meetings one by one.
pub fn Outline.calendar(self, home: Str) -> List<Series> {
  claim every meeting: Meeting { meets(result, meeting, home) == @has(meeting, home) }

  @before + @meetings.keys().map(meeting => single_event(meeting)) + @after
}

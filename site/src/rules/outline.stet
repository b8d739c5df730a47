// All of a calendar's meetings, in a form that's quick to compare though its repeats may never end.
import ./clipping
import ./days { Period, all_time }
import ./series { Meeting, Series, SeriesSet, single_event }
import ./zones

// `meetings` are those that are planned for some window, and the rest are left as series.
pub data Outline { before: List<Series>, meetings: Set<Meeting>, after: List<Series> }

pub fn Outline.of(calendar: [Series], window: Period, home: Str) -> Outline {
  Outline {
    before: calendar.filter_map(series => clipping.before(series, window.first)),
    meetings: Set.of(meetings_planned(calendar, window, home)),
    after: calendar.filter_map(series => clipping.after(series, window.last)),
  }
}

pub fn meetings_planned(calendar: [Series], window: Period, home: Str) -> List<Meeting> {
  calendar.flat_map(
    series => zones.versions_at_home(series, window, home).filter_map(it => it.1.meeting())
  )
}

// Whether they have the same meetings. It's nearly always enough to leave out the series that both
// have, and those take a while to expand.
pub fn Outline.matches(self, other: Outline, home: Str) -> Bool {
  (mine, theirs) = (SeriesSet.of(@repeats()), SeriesSet.of(other.repeats()))
  nothing = SeriesSet.of([])
  @apart_from(theirs, home) == other.apart_from(mine, home)
    or @apart_from(nothing, home) == other.apart_from(nothing, home)
}

fn Outline.repeats(self) -> List<Series> { @before + @after }

fn Outline.apart_from(self, shared: SeriesSet, home: Str) -> Set<Meeting> {
  rest = @repeats().filter(series => not shared.has(series))
  Set.of(@meetings.keys() + meetings_planned(rest, all_time, home))
}

// Writes the window's meetings one by one.
pub fn Outline.calendar(self) -> List<Series> {
  @before + @meetings.keys().map(meeting => single_event(meeting)) + @after
}

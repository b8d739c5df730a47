// All of a calendar's meetings, in a form that's quick to compare though its repeats may never end.
import ./clipping
import ./days { Period, all_time }
import ./series { Meeting, Series, SeriesSet, single_event }
import ./zones

// `meetings` are those that are planned for some window, and the rest are left as series.
pub data Outline { before: List<Series>, meetings: Set<Meeting>, after: List<Series> }

pub fn Outline.of(calendar: [Series], window: Period, home: Str) -> Outline {
  Outline {
    before: calendar.filter_map(series => clipping.before(series, window.first)),
    meetings: Set.of(meetings_planned(calendar, window, home)),
    after: calendar.filter_map(series => clipping.after(series, window.last)),
  }
}

pub fn meetings_planned(calendar: [Series], window: Period, home: Str) -> List<Meeting> {
  calendar.flat_map(series => zones.versions_at_home(series, window, home).filter_map(it => it.1.meeting()))
}

// If this is true, they have the same meetings. A series that both have needn't be expanded.
pub fn Outline.matches(self, other: Outline, home: Str) -> Bool {
  (own, others) = (@before + @after, other.before + other.after)
  (mine, theirs) = (SeriesSet.of(own), SeriesSet.of(others))
  left = @meetings.keys() + meetings_planned(own.filter(it => not theirs.has(it)), all_time, home)
  right = other.meetings.keys() + meetings_planned(others.filter(it => not mine.has(it)), all_time, home)
  Set.of(left) == Set.of(right)
}

// Writes the window's meetings one by one.
pub fn Outline.calendar(self) -> List<Series> {
  @before + @meetings.keys().map(meeting => single_event(meeting)) + @after
}

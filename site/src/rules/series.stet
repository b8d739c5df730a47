// An event as it's written in a calendar, and the meetings that it really produces.
import json { Json }
import ./days { Day, Period }
import ./repeat { Repeat }
import ./sides { Both }

pub const minutes_a_day = 1440

pub type MinuteOfDay = Int where 0 <= it < minutes_a_day
pub type Minutes = Int where 0 <= it < 1000 * minutes_a_day

// When in the day a meeting is held, for how long, and where.
pub data Slot is Json { start: MinuteOfDay, minutes: Minutes, place: Text = "" }

pub fn Slot.is_all_day(self) -> Bool {
  @start == 0 and @minutes > 0 and @minutes % minutes_a_day == 0
}

// A meeting knows nothing of the repeat that it came from, so equal meetings are simply `==`.
pub data Meeting is Json { day: Day, slot: Slot, title: Text }

pub Slot is Ordered
pub Meeting is Ordered

// `planned` is the date that the repeat gave the meeting, before any move.
pub data Occurrence { meeting: Meeting, planned: Day }

pub fn Occurrence.days_moved(self) -> Int { @meeting.day - @planned }

pub type Exception = skip | move(day: Day, slot: Slot)
pub Exception is Json

pub data Series is Json {
  title: Text,
  slot: Slot,
  first: Day,
  repeat: Repeat = :once,
  last: Day? = none,
  exceptions: Map<Day, Exception> = Map(),
  is_canceled: Bool = false,
  // If its dates and times are in another zone, `zones.localized` converts them before they're
  // used.
  zone: Text? = none,
}

pub type Calendars = Both<List<Series>>

// Whether the repeat names this day, before skips and moves.
pub fn Series.is_planned(self, day: Day) -> Bool {
  @first <= day <= @final_day() and @repeat.falls_on(@first, day)
}

pub fn Series.final_day(self) -> Day {
  if @repeat is :once { @first } else { @last else days.latest }
}

pub fn Series.is_endless(self) -> Bool { @repeat is not :once and @last is none }

pub fn Series.planned_days(self, period: Period) -> List<Day> {
  claim every day: Day { result.has(day) == (period.has(day) and @is_planned(day)) }

  var found = List<Day>()
  for day in max(@first, period.first)..=min(@final_day(), period.last) {
    if @repeat.falls_on(@first, day) { found.push(day) }
  }

  found
}

// What becomes of the meeting that's planned for a day. This is the definition of a series.
pub fn Series.meeting_for(self, planned: Day) -> Meeting? {
  if @is_canceled or not @is_planned(planned) { return none }
  match @exceptions.get(planned) {
    none => Meeting { day: planned, slot: @slot, title: @title }
    some(:move(day, slot)) => Meeting { day, slot, title: @title }
    some(:skip) => none
  }
}

pub fn Series.cancels(self, day: Day) -> Bool {
  @is_planned(day) and (@is_canceled or @exceptions.get(day) is some(:skip))
}

// Returns the days that its dates are moved from, and those that they're moved to.
pub fn Series.moved_days(self) -> List<Day> {
  claim every planned, exception in @exceptions { exception == :skip or result.has(planned) }

  @exceptions.keys().flat_map(planned => match @exceptions[planned] {
    :move(day, _) => [planned, day]
    :skip => []
  })
}

// Returns the meetings that are held in a period or were planned for it. So it includes those that
// were moved into it, and those that were moved out.
pub fn Series.occurrences(self, period: Period) -> List<Occurrence> {
  claim every found in result { @meeting_for(found.planned) == found.meeting }
  claim every planned: Day {
    if @meeting_for(planned) is some(meeting) and (period.has(meeting.day) or period.has(planned)) {
      result.has(Occurrence { meeting, planned })
    }
  }

  candidates = @planned_days(period) + @exceptions.keys().filter(day => not period.has(day))
  candidates.filter_map(planned => @occurrence(planned, period))
}

fn Series.occurrence(self, planned: Day, period: Period) -> Occurrence? {
  meeting = try @meeting_for(planned)
  if period.has(meeting.day) or period.has(planned) {
    Occurrence { meeting, planned }
  } else {
    none
  }
}

pub spec fn produces(calendar: [Series], meeting: Meeting) -> Bool {
  any series in calendar {
    any planned: Day { series.meeting_for(planned) == meeting }
  }
}

pub fn holds(calendar: [Series], meeting: Meeting) -> Bool {
  claim result == produces(calendar, meeting)

  that_day = Period { first: meeting.day, last: meeting.day }
  calendar.any(series => series.title == meeting.title and series.meetings(that_day).has(meeting))
}

// Returns every meeting that a calendar holds in a period.
pub fn expand(calendar: [Series], period: Period) -> List<Meeting> {
  claim every meeting: Meeting {
    result.has(meeting) == (period.has(meeting.day) and produces(calendar, meeting))
  }

  calendar.flat_map(series => series.meetings(period))
}

pub fn Series.meetings(self, period: Period) -> List<Meeting> {
  @occurrences(period).map(found => found.meeting).filter(meeting => period.has(meeting.day))
}

pub fn single_event(meeting: Meeting) -> Series {
  claim result.meeting_for(meeting.day) == meeting

  Series { title: meeting.title, slot: meeting.slot, first: meeting.day }
}

// A Series holds a Map, so it can't go in a Set.
pub type SeriesSet { by_start: Map<(Text, Day), List<Series>> }

pub fn SeriesSet.of(calendar: [Series]) -> SeriesSet {
  claim every series: Series { result.has(series) == calendar.has(series) }

  SeriesSet { by_start: calendar.group_by(series => (copy series.title, series.first)) }
}

pub fn SeriesSet.has(self, series: Series) -> Bool {
  @by_start.get((series.title, series.first)) is some(alike) and alike.has(series)
}

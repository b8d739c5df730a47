// One title's events in one calendar, while they're being rewritten.
import ../changes { Change }
import ../days { Day, Period, all_time }
import ../dispute { Version }
import ../goal { Goal }
import ../outline { Outline, meetings_planned }
import ../revivals { Revival }
import ../series { Meeting, Series }
import ../zones
import ./tracks { Date, Track }

// Meetings are those of the goal's window. A tail is the part of a series that comes after it.
pub data Work {
  // `Work.new` fills these, and the steps only read them.
  home: Text,
  wanted: Set<Meeting>,
  wanted_tails: List<Series> = [],
  // What the other calendar has in place of this one's disputed versions.
  partners: Map<Version, List<Version>> = Map(),
  // This calendar's meetings that the other has canceled.
  canceled_there: Set<Meeting> = Set(),
  // The other's meetings that this one has canceled, with the date that it canceled.
  canceled_here: Map<Meeting, Day> = Map(),

  // `Work.new` fills these too. Each step changes the calendar's own events, and takes what it has
  // written out of what's missing. Only lasting.stet writes a tail.
  own: List<Track>,
  missing: Set<Meeting>,
  missing_tails: List<Series> = [],

  // The missing meetings that a repeat's date can be moved to. lasting.stet fills it after its
  // first pass, so that rounds.stet leaves those for single_dates.stet.
  to_move: Set<Meeting> = Set(),

  // Each step adds its new events here, and says what it did.
  added: List<Series> = [],
  changes: List<Change> = [],
}

pub fn Work.new(goal: Goal, window: Period, wanted: Outline) -> Work {
  own = goal.own().map(series => Track.of(series, window, goal.home))
  held = Set.of(own.flat_map(track => track.dates.filter_map(date => date.meeting())))
  missing = Set.of(wanted.meetings.keys().filter(meeting => not held.has(meeting)))
  var work = Work { home: goal.home, own, wanted: wanted.meetings, missing }
  (side, other) = (goal.side, goal.side.other())
  for dispute in goal.disputes + goal.later_needing_yes {
    work.partners.get_or_insert(dispute.versions.of(side), []).push(dispute.versions.of(other))
    if dispute.needs_yes.of(side) and dispute.meeting(side) is some(meeting) {
      work.canceled_there.add(meeting)
    }

    if dispute.needs_yes.of(other) and dispute.meeting(other) is some(meeting) {
      work.canceled_here[meeting] = Revival.of(dispute, other, goal.own(), goal.home).canceled
    }
  }

  tails = work.own.filter_map(track => track.tail)
  work.wanted_tails = if are_alike(tails, wanted.after, window, goal.home) {
    tails
  } else {
    wanted.after
  }

  work.missing_tails = work.wanted_tails.filter(tail => not tails.has(tail))
  if goal.is_following { work.pair_later_dates(goal, window) }
  work
}

// Listing every meeting takes a while, and a year is nearly always enough to tell two apart.
fn are_alike(own: [Series], other: [Series], window: Period, home: Str) -> Bool {
  own == other
    or [window.widened(366), all_time].all(
      span => Set.of(meetings_planned(own, span, home))
        == Set.of(meetings_planned(other, span, home))
    )
}

// After the period, a meeting that has to go stands for whatever the other planned for that day.
fn Work.pair_later_dates(edit self, goal: Goal, window: Period) {
  versions = goal.other().flat_map(series => zones.versions_at_home(series, window, @home))
  by_day = versions.map(it => it.1).group_by(version => version.planned())
  for date in @own.flat_map(track => track.dates) {
    :held(meeting, planned) = date.version else continue
    if @wanted.has(meeting) or not goal.follows(meeting) { continue }
    others = by_day.get(planned) else continue
    @partners.get_or_insert(date.version, [])
      .extend(others.filter(it => it.meeting().map(held => goal.follows(held)) else true))
    if others.any(it => it is :canceled(_, _)) { @canceled_there.add(meeting) }
  }
}

pub fn Work.loses_tail(self, track: Track) -> Bool {
  track.tail is some(tail) and not track.is_tail_cut and not @wanted_tails.has(tail)
}

pub fn Work.lacks_tail(self, track: Track) -> Bool {
  track.tail is some(tail) and @missing_tails.has(tail)
}

// Returns a date's meeting, unless that has to go.
pub fn Work.kept(self, date: Date) -> Meeting? {
  meeting = try date.meeting()
  if @wanted.has(meeting) { meeting } else { none }
}

pub fn Work.loses(self, date: Date) -> Bool { date.meeting() is not none and @kept(date) is none }

// Returns the meeting of one of the other calendar's dates, if it has yet to be written.
pub fn Work.lacking(self, date: Date) -> Meeting? {
  meeting = try date.meeting()
  if @missing.has(meeting) { meeting } else { none }
}

pub fn Work.partners_of(self, date: Date) -> List<Version> { @partners.get(date.version) else [] }

// Returns the missing meeting that was chosen in place of a date's own.
pub fn Work.replacement(self, date: Date) -> Meeting? {
  if @kept(date) is not none { return none }
  meetings = @partners_of(date).filter_map(version => version.meeting())
  meetings.first_where(meeting => @missing.has(meeting))
}

// Looks for the changes that a person would make to reach a goal. `correction` checks the outcome.
import ./changes { Change, Rewrite }
import ./days { Day, Period, all_time }
import ./dispute { Version }
import ./goal { Goal }
import ./lasting
import ./outline { Outline, meetings_planned }
import ./revivals { Revival }
import ./series { Meeting, Series, single_event }
import ./tracks { Date, Track, hold }
import ./zones

pub fn propose(goal: Goal, window: Period, wanted: Outline) -> Rewrite {
  var work = Work(goal, window, wanted)
  lasting.write(edit work, goal, window)
  work.change_dates()
  for meeting in work.missing.keys().sorted() {
    work.added.push(single_event(meeting))
    work.changes.push(work.addition(meeting))
  }

  work.name_later_cancellations(goal)
  fresh = work.own.flat_map(track => track.events()) + work.added
  Rewrite {
    events: fresh.sorted_by(series => series.first),
    changes: work.changes.sorted_by(change => change.day()),
  }
}

pub data Work {
  home: Text,
  own: List<Track>,
  wanted: Set<Meeting>,
  // Those of the wanted meetings that have yet to be written.
  missing: Set<Meeting>,
  // Those of them that a repeat's date can be moved to, once no lasting change has taken it.
  to_move: Set<Meeting> = Set(),
  // The same two, for the parts of series that come after the window.
  wanted_tails: List<Series> = [],
  missing_tails: List<Series> = [],
  // What the other calendar has in place of this one's disputed versions.
  partners: Map<Version, List<Version>> = Map(),
  // This calendar's meetings that the other has canceled.
  canceled_there: Set<Meeting> = Set(),
  // The other's meetings that this one has canceled, with the date that it canceled.
  canceled_here: Map<Meeting, Day> = Map(),
  added: List<Series> = [],
  changes: List<Change> = [],
}

fn Work.new(goal: Goal, window: Period, wanted: Outline) -> Work {
  own = goal.own().map(series => Track.of(series, window, goal.home))
  held = Set.of(own.flat_map(track => track.dates.filter_map(date => date.meeting())))
  missing = Set.of(wanted.meetings.keys().filter(meeting => not held.has(meeting)))
  var work = Work { home: goal.home, own, wanted: wanted.meetings, missing }
  (side, other) = (goal.side, goal.side.other())
  for dispute in goal.disputes + goal.later_needing_yes {
    work.partners.get_or_insert(dispute.versions.of(side), []).push(dispute.versions.of(other))
    if dispute.needs_yes.of(side) and dispute.meeting(side) is some(meeting) {
      work.canceled_there.add(meeting)
    }

    if dispute.needs_yes.of(other) and dispute.meeting(other) is some(meeting) {
      work.canceled_here[meeting] = Revival.of(dispute, other, goal.own(), goal.home).canceled
    }
  }

  tails = work.own.filter_map(track => track.tail)
  work.wanted_tails = if are_alike(tails, wanted.after, window, goal.home) {
    tails
  } else {
    wanted.after
  }

  work.missing_tails = work.wanted_tails.filter(tail => not tails.has(tail))
  if goal.is_following { work.pair_later_dates(goal, window) }
  work
}

// Listing every meeting takes a while, and a year is nearly always enough to tell two apart.
fn are_alike(own: [Series], other: [Series], window: Period, home: Str) -> Bool {
  own == other
    or [window.widened(366), all_time].all(
      span => Set.of(meetings_planned(own, span, home))
        == Set.of(meetings_planned(other, span, home))
    )
}

// After the period, a meeting that has to go stands for whatever the other planned for that day.
fn Work.pair_later_dates(edit self, goal: Goal, window: Period) {
  versions = goal.other().flat_map(series => zones.versions_at_home(series, window, @home))
  by_day = versions.map(it => it.1).group_by(version => version.planned())
  for date in @own.flat_map(track => track.dates) {
    :held(meeting, planned) = date.version else continue
    if @wanted.has(meeting) or not goal.follows(meeting) { continue }
    others = by_day.get(planned) else continue
    @partners.get_or_insert(date.version, [])
      .extend(others.filter(it => it.meeting().map(held => goal.follows(held)) else true))
    if others.any(it => it is :canceled(_, _)) { @canceled_there.add(meeting) }
  }
}

// Each of them gets a line, unless it's one of a lasting change's exceptions.
fn Work.name_later_cancellations(edit self, goal: Goal) {
  exceptions = @changes.flat_map(change => if change is :lasting(it) { it.exceptions } else { [] })
  named = Set.of(exceptions.filter(it => it is :keep_canceled(_, _)).map(it => it.day()))
  for meeting in goal.later_needing_yes.filter_map(dispute => dispute.meeting(goal.side.other())) {
    day = @canceled_here[meeting]
    if not named.has(day) { @changes.push(:keep_canceled(day, meeting.day)) }
  }
}

pub fn Work.loses_tail(self, track: Track) -> Bool {
  track.tail is some(tail) and not track.is_tail_cut and not @wanted_tails.has(tail)
}

pub fn Work.lacks_tail(self, track: Track) -> Bool {
  track.tail is some(tail) and @missing_tails.has(tail)
}

// Returns a date's meeting, unless that has to go.
pub fn Work.kept(self, date: Date) -> Meeting? {
  meeting = try date.meeting()
  if @wanted.has(meeting) { meeting } else { none }
}

pub fn Work.loses(self, date: Date) -> Bool { date.meeting() is not none and @kept(date) is none }

// Returns the meeting of one of the other calendar's dates, if it has yet to be written.
pub fn Work.lacking(self, date: Date) -> Meeting? {
  meeting = try date.meeting()
  if @missing.has(meeting) { meeting } else { none }
}

pub fn Work.counterparts(self, date: Date) -> List<Version> { @partners.get(date.version) else [] }

// Returns the missing meeting that was chosen in place of a date's own.
pub fn Work.replacement(self, date: Date) -> Meeting? {
  if @kept(date) is not none { return none }
  meetings = @counterparts(date).filter_map(version => version.meeting())
  meetings.first_where(meeting => @missing.has(meeting))
}

pub fn Work.addition(self, meeting: Meeting) -> Change {
  if @canceled_here.get(meeting) is some(day) { :bring_back(day, meeting) } else { :add(meeting) }
}

// A date whose usual meeting is missing gets that back before any other date can be moved to it.
fn Work.change_dates(edit self) {
  for is_usual in [true, false] {
    for index in 0..@own.size {
      for date in @own[index].remaining() {
        if @kept(date) is not none { continue }
        meeting = if is_usual { some(date.usual) } else { @replacement(date) }
        if meeting is some(wanted) and @missing.has(wanted) and @replace(index, date, wanted) {
          continue
        }

        if not is_usual and date.meeting() is some(unwanted) { @drop(index, date, unwanted) }
      }
    }
  }
}

fn Work.replace(edit self, index: Int, date: Date, meeting: Meeting) -> Bool {
  edit track = @own[index]
  if track.series.repeat is :once {
    track.series = single_event(meeting)
  } else if track.series.is_canceled or not hold(edit track.series, date, meeting, @home) {
    return false
  }

  track.dates.retain(other => other.planned != date.planned)
  @missing.swap_remove(meeting)
  @changes.push(match date.version {
    :held(before, _) => :move(before, meeting)
    else => :bring_back(date.usual.day, meeting)
  })

  true
}

fn Work.drop(edit self, index: Int, date: Date, meeting: Meeting) {
  edit track = @own[index]
  if track.series.repeat is not :once {
    track.series.exceptions[date.planned] = :skip
  } else if @canceled_there.has(meeting) {
    track.series.is_canceled = true
  } else {
    track.cut.add(date.planned)
  }

  @changes.push(:cancel(meeting))
}

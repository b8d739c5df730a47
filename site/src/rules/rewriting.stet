// Looks for the changes that a person would make to reach a goal. `correction` checks the outcome.
import ./changes { Change, Rewrite }
import ./days { Day, Period }
import ./dispute { Version }
import ./goal { Goal }
import ./lasting
import ./outline { Outline }
import ./revivals { Revival }
import ./series { Meeting, Series, single_event }
import ./tracks { Date, Track, hold }

pub fn propose(goal: Goal, window: Period, wanted: Outline) -> Rewrite {
  var work = Work(goal, window, wanted)
  lasting.write(edit work, goal, window)
  work.change_dates()
  for meeting in work.missing.keys().sorted() {
    work.added.push(single_event(meeting))
    work.changes.push(work.addition(meeting))
  }

  fresh = work.own.flat_map(track => track.events()) + work.added
  Rewrite {
    events: fresh.sorted_by(series => series.first),
    changes: work.changes.sorted_by(change => change.day()),
  }
}

pub data Work {
  home: Text,
  own: List<Track>,
  wanted: Set<Meeting>,
  // Those of the wanted meetings that have yet to be written.
  missing: Set<Meeting>,
  // Those of them that a repeat's date can be moved to, once no lasting change has taken it.
  to_move: Set<Meeting> = Set(),
  // What the other calendar has in place of this one's disputed versions.
  partners: Map<Version, List<Version>> = Map(),
  // This calendar's meetings that the other has canceled.
  canceled_there: Set<Meeting> = Set(),
  // The other's meetings that this one has canceled, with the date that it canceled.
  canceled_here: Map<Meeting, Day> = Map(),
  added: List<Series> = [],
  changes: List<Change> = [],
}

fn Work.new(goal: Goal, window: Period, wanted: Outline) -> Work {
  own = goal.own().map(series => Track.of(series, window, goal.home))
  held = Set.of(own.flat_map(track => track.dates.filter_map(date => date.meeting())))
  missing = Set.of(wanted.meetings.keys().filter(meeting => not held.has(meeting)))
  var work = Work { home: goal.home, own, wanted: wanted.meetings, missing }
  (side, other) = (goal.side, goal.side.other())
  for dispute in goal.disputes {
    work.partners.get_or_insert(dispute.versions.of(side), []).push(dispute.versions.of(other))
    if dispute.is_revival.of(side) and dispute.meeting(side) is some(meeting) {
      work.canceled_there.add(meeting)
    }

    if dispute.is_revival.of(other) and dispute.meeting(other) is some(meeting) {
      work.canceled_here[meeting] = Revival.of(dispute, other, goal.own(), goal.home).canceled
    }
  }

  work
}

// Returns a date's meeting, unless that has to go.
pub fn Work.kept(self, date: Date) -> Meeting? {
  meeting = try date.meeting()
  if @wanted.has(meeting) { meeting } else { none }
}

pub fn Work.loses(self, date: Date) -> Bool { date.meeting() is not none and @kept(date) is none }

// Returns the meeting of one of the other calendar's dates, if it has yet to be written.
pub fn Work.lacking(self, date: Date) -> Meeting? {
  meeting = try date.meeting()
  if @missing.has(meeting) { meeting } else { none }
}

pub fn Work.counterparts(self, date: Date) -> List<Version> { @partners.get(date.version) else [] }

// Returns the missing meeting that was chosen in place of a date's own.
pub fn Work.replacement(self, date: Date) -> Meeting? {
  if @kept(date) is not none { return none }
  meetings = @counterparts(date).filter_map(version => version.meeting())
  meetings.first_where(meeting => @missing.has(meeting))
}

pub fn Work.addition(self, meeting: Meeting) -> Change {
  if @canceled_here.get(meeting) is some(day) { :bring_back(day, meeting) } else { :add(meeting) }
}

// A date whose usual meeting is missing gets that back before any other date can be moved to it.
fn Work.change_dates(edit self) {
  for is_usual in [true, false] {
    for index in 0..@own.size {
      for date in @own[index].remaining() {
        if @kept(date) is not none { continue }
        meeting = if is_usual { some(date.usual) } else { @replacement(date) }
        if meeting is some(wanted) and @missing.has(wanted) and @replace(index, date, wanted) { continue }
        if not is_usual and date.meeting() is some(unwanted) { @drop(index, date, unwanted) }
      }
    }
  }
}

fn Work.replace(edit self, index: Int, date: Date, meeting: Meeting) -> Bool {
  edit track = @own[index]
  if track.series.repeat is :once {
    track.series = single_event(meeting)
  } else if track.series.is_canceled or not hold(edit track.series, date, meeting, @home) {
    return false
  }

  track.dates.retain(other => other.planned != date.planned)
  @missing.swap_remove(meeting)
  @changes.push(match date.version {
    :held(before, _) => :move(before, meeting)
    else => :bring_back(date.usual.day, meeting)
  })
  true
}

fn Work.drop(edit self, index: Int, date: Date, meeting: Meeting) {
  edit track = @own[index]
  if track.series.repeat is not :once {
    track.series.exceptions[date.planned] = :skip
  } else if @canceled_there.has(meeting) {
    track.series.is_canceled = true
  } else {
    track.cut.add(date.planned)
  }

  @changes.push(:cancel(meeting))
}

// Writes what no lasting change took, one date at a time.
import ../goal { Goal }
import ../series { Meeting, single_event }
import ./tracks { Date, hold }
import ./work { Work }

// Gives each date its usual meeting back, if that's missing.
pub fn restore_usual(edit work: Work) {
  for (index, date) in unkept_dates(work) {
    if work.missing.has(date.usual) { _ = replace_date(edit work, index, date, date.usual) }
  }
}

// Moves each date to the meeting that was chosen in its place, or else drops the one that it has.
pub fn move_or_drop(edit work: Work) {
  for (index, date) in unkept_dates(work) {
    is_moved =
      work.replacement(date) is some(meeting) and replace_date(edit work, index, date, meeting)
    if not is_moved and date.meeting() is some(unwanted) {
      drop_date(edit work, index, date, unwanted)
    }
  }
}

// Returns the dates that are canceled or whose meeting has to go, each with its event's index.
fn unkept_dates(work: Work) -> List<(Int, Date)> {
  var found = List<(Int, Date)>()
  for index, track in work.own {
    for date in track.remaining() {
      if work.kept(date) is none { found.push((index, date)) }
    }
  }

  found
}

// Returns false if the event has no way to hold that meeting.
fn replace_date(edit work: Work, index: Int, date: Date, meeting: Meeting) -> Bool {
  edit track = work.own[index]
  if track.series.repeat is :once {
    track.series = single_event(meeting)
  } else if track.series.is_canceled or not hold(edit track.series, date, meeting, work.home) {
    return false
  }

  track.dates.retain(other => other.planned != date.planned)
  work.missing.swap_remove(meeting)
  work.changes.push(match date.version {
    :held(before, _) => :move(before, meeting)
    else => :bring_back(date.usual.day, meeting)
  })

  true
}

fn drop_date(edit work: Work, index: Int, date: Date, meeting: Meeting) {
  edit track = work.own[index]
  if track.series.repeat is not :once {
    track.series.exceptions[date.planned] = :skip
  } else if work.canceled_there.has(meeting) {
    track.series.is_canceled = true
  } else {
    track.cut.add(date.planned)
  }

  work.changes.push(:cancel(meeting))
}

// Writes each meeting that's still missing as a single event.
pub fn add_missing(edit work: Work) {
  for meeting in work.missing.keys().sorted() {
    work.added.push(single_event(meeting))
    work.changes.push(match work.canceled_here.get(meeting) {
      some(day) => :bring_back(day, meeting)
      none => :add(meeting)
    })
  }
}

// Gives a line to each cancellation that following leaves, unless a lasting change names it
// already.
pub fn name_later_cancellations(edit work: Work, goal: Goal) {
  exceptions =
    work.changes.flat_map(change => if change is :lasting(it) { it.exceptions } else { [] })
  named = Set.of(exceptions.filter(it => it is :keep_canceled(_, _)).map(it => it.day()))
  for meeting in goal.later_needing_yes.filter_map(dispute => dispute.meeting(goal.side.other())) {
    day = work.canceled_here[meeting]
    if not named.has(day) { work.changes.push(:keep_canceled(day, meeting.day)) }
  }
}

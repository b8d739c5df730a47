// Looks for the changes that a person would make to reach a goal. `correction` checks the outcome.
//
// The steps are in rewriting/, and share a Work. That holds the calendar's events as Tracks, whose
// dates can be changed one by one, and the meetings that are still missing from them.
import ./changes { Rewrite }
import ./days { Period }
import ./goal { Goal }
import ./outline { Outline }
import ./rewriting/lasting
import ./rewriting/single_dates
import ./rewriting/work { Work }

pub fn propose(goal: Goal, window: Period, wanted: Outline) -> Rewrite {
  var work = Work(goal, window, wanted)

  // A lasting change says many dates in one line, so those get the first pick.
  lasting.write(edit work, goal, window)

  // A date gets its usual meeting back before any other date can be moved to that meeting.
  single_dates.restore_usual(edit work)
  single_dates.move_or_drop(edit work)

  // A new event is the last resort, for a meeting that no date could take.
  single_dates.add_missing(edit work)
  single_dates.name_later_cancellations(edit work, goal)

  events = work.own.flat_map(track => track.events()) + work.added
  Rewrite {
    events: events.sorted_by(series => series.first),
    changes: work.changes.sorted_by(change => change.day()),
  }
}

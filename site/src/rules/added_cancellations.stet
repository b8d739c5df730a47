// Adds canceled events to the corrected calendars, so that a date that needed a yes still does.
//
// A yes may be needed only because of how two dates were paired, and correcting can change that.
// The calendar that canceled is then given a canceled event on the meeting's own day.
import ./changes { Change, Rewrite }
import ./compare { compare }
import ./days { Period }
import ./dispute { Dispute }
import ./outline { meets }
import ./series { Calendars, Meeting, Series, single_event }
import ./sides { Both, Side }

// Takes one title's corrected events and open disputes. Returns the meetings for each side to
// cancel.
pub fn needed(
  take events: Calendars,
  open: [Dispute],
  period: Period,
  home: Str,
) -> Both<List<Meeting>> {
  var waiting = meetings_where(open, needs_yes: true)
  var found: Both<List<Meeting>> = Both { director: [], team: [] }
  while not waiting.is_empty() {
    disputes = compare(events, period, home).disputes
    needing_none = Set.of(meetings_where(disputes, needs_yes: false))
    lost = waiting.filter(it => needing_none.has(it))
    if lost.is_empty() { break }
    for (side, meeting) in lost {
      found.of(side.other()).push(meeting)
      events.of(side.other()).push(canceled_event(meeting))
    }

    waiting.retain(it => not needing_none.has(it))
  }

  found
}

fn meetings_where(disputes: [Dispute], needs_yes: Bool) -> List<(Side, Meeting)> {
  disputes.flat_map(
    dispute => Side.all
      .filter(side => dispute.needs_yes.of(side) == needs_yes)
      .filter_map(side => (side, try dispute.meeting(side)))
  )
}

fn canceled_event(meeting: Meeting) -> Series {
  Series { ..single_event(meeting), is_canceled: true }
}

pub fn added_to(rewrite: Rewrite, meetings: [Meeting]) -> Rewrite {
  claim every meeting: Meeting {
    every home: Text {
      meets(result.events, meeting, home) == meets(rewrite.events, meeting, home)
    }
  }

  notes = meetings.map(meeting => Change.keep_canceled(meeting.day, meeting.day))
  Rewrite {
    events: rewrite.events + meetings.map(meeting => canceled_event(meeting)),
    changes: (rewrite.changes + notes).sorted_by(change => change.day()),
  }
}

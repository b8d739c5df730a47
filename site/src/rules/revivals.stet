// Which canceled date a meeting that needs a yes would bring back.
import ./days { Day }
import ./dispute { Dispute }
import ./series { Series }
import ./sides { Side }
import ./spelling { key }
import ./zones

// The two days differ if the meeting was moved, or if its series is on another day.
pub data Revival { canceled: Day, held: Day }
pub Revival is Ordered

// Takes the side whose meeting needs the yes, and the other side's calendar.
pub fn Revival.of(dispute: Dispute, side: Side, canceling: [Series], home: Str) -> Revival {
  :held(meeting, planned) = dispute.versions.of(side) else panic("only a meeting needs a yes")
  held = meeting.day
  if dispute.versions.of(side.other()) is :canceled(_, canceled) {
    return Revival { canceled, held }
  }

  is_moved_from_it = planned != held
    and canceling.any(
      it => key(it.title) == key(dispute.title) and zones.cancels_on(it, planned, home)
    )
  Revival { canceled: if is_moved_from_it { planned } else { held }, held }
}

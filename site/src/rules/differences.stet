// Gathers disputes into differences, so that a shifted series is one change and not one a date.
import ./comparison { Comparison }
import ./days { Day }
import ./dispute { Dispute }
import ./repeat { MonthDay, month_days_of }
import ./series { Meeting }
import ./sides { Both, Side }

// How the team's date differs from the director's.
pub type DayChange = later_by(Int) | monthly(Both<MonthDay>)

// Each number is the team's less the director's, in minutes.
pub data SlotChange { later_by: Int, longer_by: Int, places: Both<Text>? }

// What the disputes of one difference have in common.
pub type Kind = only_in(Side) | canceled_by(Side) | altered(DayChange, SlotChange)

pub data Difference { kind: Kind, disputes: List<Dispute> }

// All that the two calendars hold under one title.
pub data Subject {
  key title: Text,
  agreed: List<Meeting> = [],
  disputes: List<Dispute> = [],
  differences: List<Difference> = [],
  // This is its part of the Comparison's.
  moved_from: Map<Meeting, Day> = Map(),
}

// Those with a dispute come first, in the order of their first disputes.
pub fn subjects(comparison: Comparison) -> List<Subject> {
  var found = Map<Text, Subject>()
  for dispute in comparison.disputes {
    found.get_or_insert(dispute.title, Subject { title: dispute.title }).disputes.push(dispute)
  }

  for meeting in comparison.agreed {
    found.get_or_insert(meeting.title, Subject { title: meeting.title }).agreed.push(meeting)
  }

  for meeting, day in comparison.moved_from {
    if edit found.get(meeting.title) is some(subject) { subject.moved_from[meeting] = day }
  }

  found.map((_, subject) => Subject { ..subject, differences: gather(subject.disputes) })
}

fn gather(disputes: [Dispute]) -> List<Difference> {
  moved_monthly = monthly_change(disputes)
  groups = disputes.group_by(dispute => kind_of(dispute, moved_monthly))
  groups.map((kind, group) => Difference { kind, disputes: group })
}

fn kind_of(dispute: Dispute, moved_monthly: Both<MonthDay>?) -> Kind {
  match (dispute.versions.director, dispute.versions.team) {
    (:held(director, _), :held(team, _)) =>
      :altered(day_change(director, team, moved_monthly), slot_change(director, team))
    (:canceled(_, _), _) => :canceled_by(:director)
    (_, :canceled(_, _)) => :canceled_by(:team)
    (_, :absent) => :only_in(:director)
    (:absent, _) => :only_in(:team)
  }
}

fn day_change(director: Meeting, team: Meeting, moved_monthly: Both<MonthDay>?) -> DayChange {
  if moved_monthly is some(names)
      and names.director.matches(director.day)
      and names.team.matches(team.day) {
    return :monthly(names)
  }

  :later_by(team.day - director.day)
}

fn slot_change(from: Meeting, to: Meeting) -> SlotChange {
  places = Both { director: from.slot.place, team: to.slot.place }
  SlotChange {
    later_by: to.slot.start - from.slot.start,
    longer_by: to.slot.minutes - from.slot.minutes,
    places: if places.director == places.team { none } else { places },
  }
}

// A series that goes from the 15th to the third Tuesday moves by a different number of days each
// month. This finds two such days of the month, if they explain more than any fixed shift does.
fn monthly_change(disputes: [Dispute]) -> Both<MonthDay>? {
  var by_names = Map<Both<MonthDay>, Int>(), by_shift = Map<Int, Int>()
  for dispute in disputes {
    from = dispute.meeting(:director)?.day else continue
    to = dispute.meeting(:team)?.day else continue
    by_shift.increment(to - from)
    for director in month_days_of(from) {
      for team in month_days_of(to) {
        if director != team { by_names.increment(Both { director, team }) }
      }
    }
  }

  best = try by_names.keys().min_by(names => -by_names[names])
  if by_shift.all((_, count) => count < by_names[best]) { best } else { none }
}

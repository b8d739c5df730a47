// How disputes are settled, and which meetings that leaves.
import json { Json }
import ./comparison { Comparison }
import ./days { Day, Period }
import ./dispute { Dispute }
import ./series { Meeting }
import ./sides { Side }
import ./spelling { Respelling }

// Whose meeting to keep. Choosing a calendar that has no meeting keeps none.
pub type Choice = director | team | both | neither
pub Choice is Json

pub fn Choice.of(side: Side) -> Choice {
  if side == :director { :director } else { :team }
}

pub table keeps(choice: Choice?, side: Side) -> Bool {
  some(:both)     | _         => true
  some(:director) | :director => true
  some(:team)     | :team     => true
  _               | _         => false
}

pub table Scope | label: Str {
  date          | "This date"
  following     | "This and following"
  series        | "Whole series"
}

pub data Selection { dispute: Dispute, scope: Scope }

pub fn Selection.covers(self, other: Dispute) -> Bool {
  match @scope {
    :date => other == @dispute
    :following => other.title == @dispute.title and other.day() >= @dispute.day()
    :series => other.title == @dispute.title
  }
}

// A choice is filed under all that the two calendars said. So if either changes its mind about a
// date, as by canceling it, that date is open again, and the other choices stand.
pub type Choices { made: Map<Dispute, Choice> }
  // Nothing else brings a canceled meeting back, even a method that's added later. `respell` only
  // files the same choices under new spellings.
  claim every method except [revive, respell] {
    every dispute: Dispute { not (old self).would_revive(dispute, @get(dispute)) }
  }
  // A new choice is the only one about its meetings, so no period can bring back an older one.
  claim every method except [respell] {
    every dispute: Dispute {
      every other: Dispute {
        is_new = @get(dispute) is not none and @get(dispute) != (old self).get(dispute)
        if is_new and dispute.overlaps(other) { @get(other) is none }
      }
    }
  }

pub Choices is Json

pub fn Choices.new() -> Choices { Choices { made: Map() } }

pub fn Choices.get(self, dispute: Dispute) -> Choice? { @made.get(dispute) }

pub fn Choices.settled(self) -> List<Dispute> {
  claim every dispute: Dispute { result.has(dispute) == (@get(dispute) is not none) }

  @made.keys()
}

pub fn Choices.count_open(self, disputes: [Dispute]) -> Int {
  disputes.count(dispute => @get(dispute) is none)
}

// Counts the settled dates that are in a new period too, and that it shows as open.
pub fn Choices.count_reopened(self, before: Comparison, after: Comparison, period: Period) -> Int {
  open = Held.among(after.disputes.filter(it => @get(it) is none))
  settled = before.disputes.filter(it => @get(it) is not none)
  settled.count(it => open.has_one_of(it) and it.meetings().any(meeting => period.has(meeting.day)))
}

// Whether this choice would bring back a canceled meeting that isn't kept already.
pub fn Choices.would_revive(self, dispute: Dispute, choice: Choice?) -> Bool {
  revives(dispute, :director, @get(dispute), choice)
    or revives(dispute, :team, @get(dispute), choice)
}

// Returns the sides whose canceled meetings this choice would bring back.
pub fn Choices.revived_by(self, dispute: Dispute, choice: Choice) -> List<Side> {
  Side.all
    .filter(side => revives(dispute, side, @get(dispute), choice))
    .filter(side => dispute.meeting(side) is not none)
}

fn revives(dispute: Dispute, side: Side, before: Choice?, after: Choice?) -> Bool {
  dispute.needs_yes.of(side) and keeps(after, side) and not keeps(before, side)
}

// Makes a choice for the selected dates, or reopens them if it's none. A date on which that would
// bring back a canceled meeting stays as it was, since only `revive` may do that.
pub fn Choices.settle(edit self, comparison: Comparison, selection: Selection, choice: Choice?) {
  claim every dispute: Dispute {
    is_settled = comparison.disputes.has(dispute)
      and selection.covers(dispute)
      and not (old self).would_revive(dispute, choice)
    is_replaced = any it in comparison.disputes {
      selection.covers(it) and not (old self).would_revive(it, choice) and it.overlaps(dispute)
    }

    @get(dispute)
      == if is_settled { choice } else if is_replaced { none } else { (old self).get(dispute) }
  }

  // Unless the whole series is settled, no meeting before the selected date comes or goes.
  claim every meeting: Meeting {
    if selection.scope != :series and meeting.day < selection.dispute.day() {
      is_chosen(self, comparison, meeting) == is_chosen(old self, comparison, meeting)
    }
  }

  // No canceled meeting comes back.
  claim every dispute: Dispute {
    every side: Side {
      if dispute.needs_yes.of(side) and keeps(@get(dispute), side) {
        keeps((old self).get(dispute), side)
      }
    }
  }

  settled = comparison.disputes.filter(
    dispute => selection.covers(dispute) and not @would_revive(dispute, choice)
  )
  put(edit @made, settled, choice)
}

// Files a choice for some disputes, in place of all the older ones about their meetings.
fn put(edit made: Map<Dispute, Choice>, disputes: [Dispute], choice: Choice?) {
  claim every other: Dispute {
    made.get(other)
      == if disputes.has(other) {
        choice
      } else if any it in disputes { it.overlaps(other) } {
        none
      } else {
        (old made).get(other)
      }
  }

  (own, held) = (Set.of(disputes), Held.among(disputes))
  prove every other: Dispute {
    if not own.has(other) {
      held.has_one_of(other) == any it in disputes { it.overlaps(other) }
    }
  }

  made.retain((other, _) => own.has(other) or not held.has_one_of(other))
  spec kept = made
  for done, dispute in disputes {
    invariant every other: Dispute {
      made.get(other) == if disputes[..done].has(other) { choice } else { kept.get(other) }
    }

    if choice is some(it) { made[dispute] = it } else { made.swap_remove(dispute) }
  }
}

// Each calendar's meetings in some disputes.
type Held { director: Set<Meeting>, team: Set<Meeting> }

fn Held.among(disputes: [Dispute]) -> Held {
  claim every meeting: Meeting {
    result.director.has(meeting) == (any it in disputes { it.meeting(:director) == meeting })
      and result.team.has(meeting) == any it in disputes { it.meeting(:team) == meeting }
  }

  Held {
    director: Set.of(disputes.filter_map(it => it.meeting(:director))),
    team: Set.of(disputes.filter_map(it => it.meeting(:team))),
  }
}

fn Held.has_one_of(self, dispute: Dispute) -> Bool {
  (dispute.versions.director is :held(own, _) and @director.has(own))
    or (dispute.versions.team is :held(other, _) and @team.has(other))
}

// The open dates that have a meeting on some day or later, by what settling the rest does to them.
pub data Rest {
  due: List<Dispute>,
  // These stay open, since they'd bring back a canceled meeting.
  needing_yes: List<Dispute>,
  // So do these, since they also have a meeting before that day.
  reaching_back: List<Dispute>,
}

pub fn Choices.rest(self, comparison: Comparison, side: Side, from: Day) -> Rest {
  open = comparison.disputes.filter(it => @get(it) is none)
  later = open.filter(it => it.day() >= from)
  Rest {
    due: later.filter(it => not @would_revive(it, Choice.of(side))),
    needing_yes: later.filter(it => @would_revive(it, Choice.of(side))),
    reaching_back: open.filter(
      it => it.day() < from and it.meetings().any(meeting => meeting.day >= from)
    ),
  }
}

// Settles the open dates from a day on for one calendar. Returns false, and settles none, if those
// aren't the dates that were announced.
pub fn Choices.settle_rest(
  edit self,
  comparison: Comparison,
  side: Side,
  from: Day,
  announced: [Dispute],
) -> Bool {
  claim result == (announced == (old self).rest(comparison, side, from).due)
  claim every dispute: Dispute {
    is_settled = result
      and comparison.disputes.has(dispute)
      and (old self).get(dispute) is none
      and dispute.day() >= from
      and not dispute.needs_yes.of(side)
    if is_settled {
      keeps(@get(dispute), side) and not keeps(@get(dispute), side.other())
    } else if result and any it in announced { it.overlaps(dispute) } {
      @get(dispute) is none
    } else {
      @get(dispute) == (old self).get(dispute)
    }
  }

  // No choice that's in force is replaced.
  claim every dispute in comparison.disputes {
    if (old self).get(dispute) is not none { @get(dispute) == (old self).get(dispute) }
  }

  // Just as many dates are settled as were announced.
  claim (old self).count_open(comparison.disputes) - @count_open(comparison.disputes)
    == if result { announced.size } else { 0 }

  // No meeting before that day comes or goes.
  claim every meeting: Meeting {
    if meeting.day < from {
      is_chosen(self, comparison, meeting) == is_chosen(old self, comparison, meeting)
    }
  }

  if announced != @rest(comparison, side, from).due { return false }
  put(edit @made, announced, Choice.of(side))
  proof count_same(
    comparison.disputes,
    it => (old self).get(it) is none and @get(it) is not none,
    it => (old self).get(it) is none
      and it.day() >= from
      and not (old self).would_revive(it, Choice.of(side)),
  )
  proof fewer_are_open(old self, self, comparison.disputes)
  true
}

proof fn fewer_are_open(before: Choices, after: Choices, disputes: [Dispute]) {
  require every dispute in disputes {
    if after.get(dispute) is none { before.get(dispute) is none }
  }

  claim before.count_open(disputes) - after.count_open(disputes)
    == disputes.count(it => before.get(it) is none and after.get(it) is not none)

  if disputes.size > 0 { fewer_are_open(before, after, disputes[..disputes.size - 1]) }
}

// Makes a choice for one date, even if that brings back a canceled meeting.
pub fn Choices.revive(edit self, dispute: Dispute, choice: Choice) {
  claim every other: Dispute {
    @get(other)
      == if other == dispute {
        some(choice)
      } else if dispute.overlaps(other) {
        none
      } else {
        (old self).get(other)
      }
  }

  put(edit @made, [dispute], choice)
}

pub fn Choices.forget(edit self, disputes: Set<Dispute>) {
  claim every dispute: Dispute {
    @get(dispute) == if disputes.has(dispute) { none } else { (old self).get(dispute) }
  }

  @made.retain((dispute, _) => not disputes.has(dispute))
}

pub fn Choices.respell(edit self, respelling: Respelling) {
  claim every dispute: Dispute {
    if (old self).get(dispute) is not none { @get(respelling.of(dispute)) is not none }
  }

  claim every dispute: Dispute {
    if @get(dispute) is not none {
      any earlier: Dispute {
        respelling.of(earlier) == dispute and (old self).get(earlier) == @get(dispute)
      }
    }
  }

  @made = Map.of(@settled(), dispute => (respelling.of(dispute), @made[dispute]))
}

pub spec fn is_chosen(choices: Choices, comparison: Comparison, meeting: Meeting) -> Bool {
  comparison.agreed.has(meeting) or any dispute in comparison.disputes {
    any side: Side {
      keeps(choices.get(dispute), side) and dispute.meeting(side) == meeting
    }
  }
}

// Returns the meetings that were agreed or chosen. A date that's still open has none.
pub fn Choices.chosen(self, comparison: Comparison) -> List<Meeting> {
  claim every meeting: Meeting { result.has(meeting) == is_chosen(self, comparison, meeting) }

  comparison.agreed + comparison.disputes.flat_map(dispute => @kept(dispute))
}

pub fn Choices.kept(self, dispute: Dispute) -> List<Meeting> {
  claim every meeting: Meeting {
    result.has(meeting) == any side: Side {
      keeps(@get(dispute), side) and dispute.meeting(side) == meeting
    }
  }

  Side.all.filter(side => keeps(@get(dispute), side)).filter_map(side => dispute.meeting(side))
}

// What two calendars agree and disagree about, by the meetings that they produce. They have to be
// by one clock already, which `compare` sees to.
import ./days { Day, Period }
import ./dispute { Dispute, Version, cancels, hold_the_same, is_canceled_in, says }
import ./duplicates
import ./pairing { Proposal }
import ./pairing/weeks { LongRunning }
import ./pairing/window { window_for }
import ./series { Calendars, Meeting, Series, Slot, expand, produces }
import ./sides { Both, Side }

pub type Comparison {
  pub readonly agreed: List<Meeting>,
  pub readonly disputes: List<Dispute>,
  // If both calendars move a date by a skip and a single event, this is that date for each event.
  pub readonly moved_from: Map<Meeting, Day>,
}
  // No meeting is offered twice, so settling one dispute never reopens another.
  claim every a in @disputes {
    every b in @disputes { not a.overlaps(b) }
  }

spec fn is_only_in(calendars: Calendars, side: Side, meeting: Meeting) -> Bool {
  produces(calendars.of(side), meeting) and not produces(calendars.of(side.other()), meeting)
}

pub fn Comparison.of(
  calendars: Calendars,
  period: Period,
  long_running: LongRunning,
) -> Comparison {
  // The agreed meetings are those that both calendars produce.
  claim every meeting: Meeting {
    result.agreed.has(meeting)
      == (period.has(meeting.day)
        and produces(calendars.director, meeting)
        and produces(calendars.team, meeting))
  }

  // Each of the others is in a dispute, on the side that produces it, and nothing else is.
  claim every side: Side {
    every meeting: Meeting {
      if period.has(meeting.day) {
        is_only_in(calendars, side, meeting)
          == any found in result.disputes { found.meeting(side) == meeting }
      }
    }
  }

  claim every found in result.disputes { is_held_in(found.versions, period) }

  // A meeting needs a yes if the other calendar cancels its date, or the date that it was moved
  // from, unless both may have moved that date.
  claim every found in result.disputes {
    every side: Side {
      if is_canceled_in(calendars.of(side.other()), found.versions.of(side)) {
        found.needs_yes.of(side) or may_both_have_moved(side, found.versions, calendars)
      }
    }
  }

  // What a dispute shows is what the calendars say, and a yes is needed only for a cancellation.
  claim every found in result.disputes {
    found.is_titled_by_first_version() and every side: Side { is_true_of(side, found, calendars) }
  }

  window = window_for(calendars, period)
  director = Set.of(expand(calendars.director, window))
  team = Set.of(expand(calendars.team, window))
  agreed = director.keys().filter(meeting => period.has(meeting.day) and team.has(meeting))

  unmatched = Both {
    director: unmatched_versions(calendars.director, calendars.team, team, window),
    team: unmatched_versions(calendars.team, calendars.director, director, window),
  }

  Proposal { partners, both_moved } =
    pairing.propose(calendars, unmatched, window, period, long_running)
  disputes = disputes_among(pair_up(unmatched, partners), both_moved.excused, calendars, period)
  Comparison { agreed: agreed.sorted(), disputes, moved_from: both_moved.from }
}

// However two calendars are written, they have no disputes exactly if they hold the same meetings.
pub proof fn equal_however_written(
  calendars: Calendars,
  period: Period,
  long_running: LongRunning,
) {
  claim if Comparison.of(calendars, period, long_running) returns comparison {
    comparison.disputes.is_empty() == every meeting: Meeting {
      if period.has(meeting.day) {
        produces(calendars.director, meeting) == produces(calendars.team, meeting)
      }
    }
  }

  // Any dispute holds a meeting that tells the two apart.
  if Comparison.of(calendars, period, long_running) returns comparison
      and comparison.disputes.first() is some(found) {
    side: Side = if found.versions.director.is_held_in(period) { :director } else { :team }
    if found.meeting(side) is some(meeting) { prove is_only_in(calendars, side, meeting) }
  }
}

// Returns a calendar's cancellations, and those of its meetings that aren't among `others`, which
// are the other calendar's.
fn unmatched_versions(
  calendar: [Series],
  other: [Series],
  others: Set<Meeting>,
  window: Period,
) -> List<Version> {
  claim every meeting: Meeting {
    if window.has(meeting.day) {
      (produces(calendar, meeting) and not others.has(meeting))
        == any version in result { version.meeting() == meeting }
    }
  }

  claim every version in result { says(calendar, version) }
  claim holds_each_once(result)

  held_versions(meetings_with_dates(calendar, other, window), others)
    + cancellations(calendar, window)
}

spec fn holds_each_once(versions: [Version]) -> Bool {
  every later in 0..versions.size {
    every earlier in 0..later { not hold_the_same(versions[earlier], versions[later]) }
  }
}

fn held_versions(planned: Map<Meeting, Day>, others: Set<Meeting>) -> List<Version> {
  claim holds_each_once(result)
  claim every meeting, day in planned { others.has(meeting) or result.has(:held(meeting, day)) }
  claim every version in result {
    version is :held(meeting, day) and planned.get(meeting) == day and not others.has(meeting)
  }

  meetings = planned.keys().filter(meeting => not others.has(meeting)).sorted()
  prove meetings.all_distinct(it => it)
  meetings.map(meeting => Version.held(meeting, planned[meeting]))
}

// A meeting that's written twice has just one entry.
fn meetings_with_dates(calendar: [Series], other: [Series], window: Period) -> Map<Meeting, Day> {
  claim every meeting: Meeting {
    if window.has(meeting.day) { result.has(meeting) == produces(calendar, meeting) }
  }

  claim every meeting, day in result { says(calendar, :held(meeting, day)) }

  occurrences = calendar.flat_map(series => series.occurrences(window))
  prove every meeting: Meeting {
    if window.has(meeting.day) and produces(calendar, meeting) {
      any found in occurrences { found.meeting == meeting }
    }
  }

  duplicates.planned_days(occurrences, it => cancels(other, it.meeting.title, it.planned))
}

// A day is listed once for each meeting that's canceled on it.
fn cancellations(calendar: [Series], window: Period) -> List<Version> {
  claim every version in result { version is :canceled(_, _) and says(calendar, version) }

  var found = Set<(Version, Slot)>()
  for series in calendar {
    for day in series.planned_days(window) {
      if series.cancels(day) { found.add((:canceled(series.title, day), series.slot)) }
    }
  }

  found.keys().map(it => it.0)
}

// Puts each version in a pair, with its proposed partner if that one is still free. Only a
// cancellation can be in several.
fn pair_up(
  unmatched: Both<List<Version>>,
  take partners: Map<Version, List<Version>>,
) -> List<Both<Version>> {
  proved require holds_each_once(unmatched.director) and holds_each_once(unmatched.team)
  claim every side: Side {
    every version in unmatched.of(side) {
      any pair in result { pair.of(side) == version }
    }
  }

  claim every side: Side {
    every pair in result {
      pair.of(side) == :absent or unmatched.of(side).has(pair.of(side))
    }
  }

  claim are_apart(result)

  var free = Set.of(unmatched.team), pairs = List<Both<Version>>()
  for done, director in unmatched.director {
    invariant every version in unmatched.director[..done] {
      any pair in pairs { pair.director == version }
    }

    invariant every version in unmatched.team {
      free.has(version) or any pair in pairs { pair.team == version }
    }

    invariant every version in free { unmatched.team.has(version) }
    invariant every pair in pairs {
      unmatched.director[..done].has(pair.director)
        and (pair.team == :absent or unmatched.team.has(pair.team))
        and not (pair.team is :held(_, _) and free.has(pair.team))
    }

    invariant are_apart(pairs)

    partner = partners.get_or_insert(director, []).pop() else Version.absent
    is_free =
      free.swap_remove(partner) or (partner is :canceled(_, _) and unmatched.team.has(partner))
    pairs.push(Both { director, team: if is_free { partner } else { :absent } })
  }

  pairs + free.keys().map(team => Both { director: Version.absent, team })
}

spec fn are_apart(pairs: [Both<Version>]) -> Bool {
  every a in pairs {
    every b in pairs {
      a == b or not (hold_the_same(a.director, b.director) or hold_the_same(a.team, b.team))
    }
  }
}

// Returns the disputes in order of date, leaving out the pairs that hold no meeting in the period.
fn disputes_among(
  pairs: [Both<Version>],
  excused: Set<Meeting>,
  calendars: Calendars,
  period: Period,
) -> List<Dispute> {
  claim every pair in pairs {
    if is_held_in(pair, period) {
      any found in result { found.versions == pair }
    }
  }

  claim every found in result {
    pairs.has(found.versions)
      and is_held_in(found.versions, period)
      and found == dispute_over(found.versions, excused, calendars)
  }

  in_period = pairs.filter(pair => is_held_in(pair, period))
  in_period.map(pair => dispute_over(pair, excused, calendars)).sorted_by(found => found.day())
}

fn is_held_in(pair: Both<Version>, period: Period) -> Bool {
  pair.director.is_held_in(period) or pair.team.is_held_in(period)
}

fn dispute_over(versions: Both<Version>, excused: Set<Meeting>, calendars: Calendars) -> Dispute {
  Dispute {
    title: versions.director.title() else versions.team.title() else "",
    versions,
    needs_yes: Both {
      director: needs_yes(:director, versions, excused, calendars),
      team: needs_yes(:team, versions, excused, calendars),
    },
  }
}

fn needs_yes(
  side: Side,
  versions: Both<Version>,
  excused: Set<Meeting>,
  calendars: Calendars,
) -> Bool {
  is_excused = versions.of(side).meeting() is some(meeting)
    and excused.has(meeting)
    and may_both_have_moved(side, versions, calendars)
  not is_excused and is_canceled_by_other(side, versions, calendars)
}

// Whether a meeting is on a date that its own calendar cancels, and has a meeting for its partner.
fn may_both_have_moved(side: Side, versions: Both<Version>, calendars: Calendars) -> Bool {
  (:held(meeting, planned), :held(_, _)) =
    (versions.of(side), versions.of(side.other())) else return false
  meeting.day == planned and cancels(calendars.of(side), meeting.title, planned)
}

fn is_canceled_by_other(side: Side, versions: Both<Version>, calendars: Calendars) -> Bool {
  versions.of(side.other()) is :canceled(_, _)
    or is_canceled_in(calendars.of(side.other()), versions.of(side))
}

// Whether a calendar says what a dispute shows for it, and it's right about needing a yes.
pub fn is_true_of(side: Side, dispute: Dispute, calendars: Calendars) -> Bool {
  is_due = is_canceled_by_other(side, dispute.versions, calendars)
  says(calendars.of(side), dispute.versions.of(side))
    and if dispute.needs_yes.of(side) {
      is_due
    } else {
      not is_due or may_both_have_moved(side, dispute.versions, calendars)
    }
}

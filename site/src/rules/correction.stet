// Makes the choices in each of the two calendars, and leaves the rest of them as they are.
import ./added_cancellations
import ./changes { Change, Rewrite }
import ./choices { Choices, is_chosen }
import ./compare { comparison_of }
import ./days { ComparedPeriod }
import ./dispute { Dispute, Version }
import ./following { Followers, cancels_nothing, only_follower_cancels }
import ./goal { Goal, is_in, is_kept, is_settled }
import ./home_time { holds_at_home, says_at_home }
import ./outline { Outline, meets }
import ./rewriting
import ./series { Calendars, Meeting, Series }
import ./sides { Both, Side }
import ./spelling

// It lists changes for just those titles that have some.
pub data Correction { calendar: List<Series>, changes: Map<Text, List<Change>> }

// What the calendars are corrected by.
pub data Decisions { period: ComparedPeriod, home: Text, choices: Choices, followers: Followers }

pub fn correct(calendars: Calendars, decisions: Decisions) -> Both<Correction> {
  // Apart from spelling, they're the calendars that the claims below are about.
  claim every side: Side {
    spelling.is_respelled(
      corrected(calendars, decisions).of(side).calendar,
      result.of(side).calendar,
    )
  }

  spelled = spelling.unified(calendars)
  Both { director, team } = corrected(calendars, decisions)
  Both {
    director: Correction {
      ..director,
      calendar: spelling.restored(director.calendar, calendars.director, spelled.director),
    },
    team: Correction {
      ..team,
      calendar: spelling.restored(team.calendar, calendars.team, spelled.team),
    },
  }
}

fn corrected(calendars: Calendars, decisions: Decisions) -> Both<Correction> {
  spec before = spelling.unified(calendars)
  spec shown = comparison_of(calendars, decisions.period, decisions.home)
  spec choices = decisions.choices

  // Once all is settled, both have just the merged meetings within the period.
  claim every side: Side {
    every meeting: Meeting {
      if decisions.period.has(meeting.day)
          and every dispute in shown.disputes { choices.get(dispute) is not none } {
        meets(result.of(side).calendar, meeting, decisions.home)
          == is_chosen(choices, shown, meeting)
      }
    }
  }

  // No meeting comes or goes, however early or late, unless it's settled or its calendar follows.
  claim every side: Side {
    every meeting: Meeting {
      meets(result.of(side).calendar, meeting, decisions.home)
          == meets(before.of(side), meeting, decisions.home)
        or is_settled(choices, shown.disputes, meeting)
        or may_follow(side, meeting, decisions)
    }
  }

  // A new meeting was chosen, with a yes if it needs one, or else it revives nothing.
  claim every side: Side {
    every meeting: Meeting {
      if meets(result.of(side).calendar, meeting, decisions.home)
          and not meets(before.of(side), meeting, decisions.home) {
        is_kept(choices, shown.disputes, meeting)
          or (may_follow(side, meeting, decisions)
            and not only_follower_cancels(before, side, meeting, decisions.home))
      }
    }
  }

  spelled = spelling.unified(calendars)
  comparison = comparison_of(calendars, decisions.period, decisions.home)
  found = by_disputes(spelled, comparison.disputes, decisions)
  prove every side: Side {
    every meeting: Meeting {
      if decisions.period.has(meeting.day)
          and every dispute in comparison.disputes { choices.get(dispute) is not none } {
        meets(found.of(side).calendar, meeting, decisions.home)
          == is_chosen(choices, comparison, meeting)
      }
    }
  } by {
    outline.is_held_at_home(spelled.of(side), meeting, decisions.home)
    prove is_right(
      meets(found.of(side).calendar, meeting, decisions.home),
      meeting,
      side,
      spelled,
      comparison.disputes,
      decisions,
    )
    prove is_chosen(choices, comparison, meeting)
      == (comparison.agreed.has(meeting) or is_kept(choices, comparison.disputes, meeting))
    prove if is_kept(choices, comparison.disputes, meeting) {
      is_settled(choices, comparison.disputes, meeting)
    }

    prove if comparison.agreed.has(meeting) {
      meets(spelled.of(side), meeting, decisions.home) and not is_in(comparison.disputes, meeting)
    }

    prove if meets(spelled.of(side), meeting, decisions.home) {
      comparison.agreed.has(meeting) or is_in(comparison.disputes, meeting)
    }
  }

  found
}

spec fn may_follow(side: Side, meeting: Meeting, decisions: Decisions) -> Bool {
  decisions.followers.get(spelling.key(meeting.title)) == side
    and meeting.day > decisions.period.last
}

fn by_disputes(
  calendars: Calendars,
  disputes: [Dispute],
  decisions: Decisions,
) -> Both<Correction> {
  require disputes.all(dispute => dispute.meetings_have_its_title())

  claim every side: Side {
    every meeting: Meeting {
      is_right(
        meets(result.of(side).calendar, meeting, decisions.home),
        meeting,
        side,
        calendars,
        disputes,
        decisions,
      )
    }
  }

  rewritten = rewrites(calendars, disputes, decisions)
  found = Both {
    director: assembled(:director, calendars.director, rewritten, decisions.home),
    team: assembled(:team, calendars.team, rewritten, decisions.home),
  }

  found
}

// Whether it's right that a side's corrected calendar holds a meeting, or that it doesn't.
spec fn is_right(
  is_held: Bool,
  meeting: Meeting,
  side: Side,
  calendars: Calendars,
  disputes: [Dispute],
  decisions: Decisions,
) -> Bool {
  opaque

  Decisions { home, choices, .. } = decisions
  is_followed = may_follow(side, meeting, decisions)
    and not is_in(disputes, meeting)
    and any dispute in disputes { dispute.title == meeting.title }
  if is_followed {
    is_there = meets(calendars.of(side.other()), meeting, home)
    (not is_held or (is_there and not only_follower_cancels(calendars, side, meeting, home)))
      and if cancels_nothing(titled(calendars.of(side), meeting.title)) { is_held == is_there }
  } else if is_settled(choices, disputes, meeting) {
    is_held == is_kept(choices, disputes, meeting)
  } else {
    is_held == meets(calendars.of(side), meeting, home)
  }
}

spec fn titled(calendar: [Series], title: Str) -> [Series] {
  calendar.filter(series => series.title == title)
}

spec fn is_touched(title: Str, disputes: [Dispute], decisions: Decisions) -> Bool {
  any dispute in disputes {
    dispute.title == title
      and (decisions.choices.get(dispute) is not none
        or decisions.followers.has(spelling.key(title)))
  }
}

// Whether these are the right events of a title for a side, and have no other title's meetings.
spec fn are_right(
  events: [Series],
  title: Str,
  side: Side,
  calendars: Calendars,
  disputes: [Dispute],
  decisions: Decisions,
) -> Bool {
  opaque

  every meeting: Meeting {
    is_held = meets(events, meeting, decisions.home)
    if meeting.title == title {
      is_right(is_held, meeting, side, calendars, disputes, decisions)
    } else {
      not is_held
    }
  }
}

// Rewrites each title that has a settled date, or that a calendar follows.
fn rewrites(
  calendars: Calendars,
  disputes: [Dispute],
  decisions: Decisions,
) -> Map<Text, Both<Rewrite>> {
  proved require every dispute in disputes { dispute.meetings_have_its_title() }
  claim every title: Text {
    if is_touched(title, disputes, decisions) { result.has(title) }
  }

  claim every title, both in result {
    every side: Side {
      are_right(both.of(side).events, title, side, calendars, disputes, decisions)
    }
  }

  director = calendars.director.group_by(series => series.title)
  team = calendars.team.group_by(series => series.title)
  by_title = disputes.group_by(dispute => dispute.title)
  touched = disputes.filter(
    dispute => decisions.choices.get(dispute) is not none
      or decisions.followers.has(spelling.key(dispute.title))
  )
  titles = Set.of(touched.map(dispute => dispute.title)).keys()
  var found = Map<Text, Both<Rewrite>>()
  for done, title in titles {
    invariant every earlier in titles[..done] { found.has(earlier) }
    invariant every earlier, both in found {
      every side: Side {
        are_right(both.of(side).events, earlier, side, calendars, disputes, decisions)
      }
    }

    events: Calendars = Both {
      director: director.get(title) else [],
      team: team.get(title) else [],
    }

    prove identical(events.director[..], titled(calendars.director, title))
    prove identical(events.team[..], titled(calendars.team, title))
    both = rewrite(title, events, by_title[title], decisions)
    prove every side: Side {
      are_right(both.of(side).events, title, side, calendars, disputes, decisions)
    } by {
      holds_for_all(
        both.of(side).events,
        title,
        side,
        events,
        by_title[title],
        calendars,
        disputes,
        decisions,
      )
    }

    found[title] = both
  }

  found
}

// What's right for a title by its own events and disputes is right by all of them.
proof fn holds_for_all(
  events: [Series],
  title: Str,
  side: Side,
  own_calendars: Calendars,
  own_disputes: [Dispute],
  calendars: Calendars,
  disputes: [Dispute],
  decisions: Decisions,
) {
  require are_right(events, title, side, own_calendars, own_disputes, decisions)
  require every dispute in disputes { dispute.meetings_have_its_title() }
  require identical(own_disputes, disputes.filter(dispute => dispute.title == title))
  require every each_side: Side {
    identical(own_calendars.of(each_side)[..], titled(calendars.of(each_side), title))
  }

  claim are_right(events, title, side, calendars, disputes, decisions)

  prove every meeting: Meeting {
    if meeting.title == title {
      is_right(
        meets(events, meeting, decisions.home),
        meeting,
        side,
        calendars,
        disputes,
        decisions,
      )
    }
  } by {
    says_the_same_of(calendars.director, meeting, decisions.home)
    says_the_same_of(calendars.team, meeting, decisions.home)
    prove is_in(own_disputes, meeting) == is_in(disputes, meeting)
    prove is_settled(decisions.choices, own_disputes, meeting)
      == is_settled(decisions.choices, disputes, meeting)
    prove is_kept(decisions.choices, own_disputes, meeting)
      == is_kept(decisions.choices, disputes, meeting)
    prove only_follower_cancels(own_calendars, side, meeting, decisions.home)
      == only_follower_cancels(calendars, side, meeting, decisions.home)
    prove cancels_nothing(titled(own_calendars.of(side), title))
      == cancels_nothing(titled(calendars.of(side), title))
    prove is_right(
      meets(events, meeting, decisions.home),
      meeting,
      side,
      own_calendars,
      own_disputes,
      decisions,
    )
  }
}

// Only the events of a meeting's own title say anything about it.
proof fn says_the_same_of(calendar: [Series], meeting: Meeting, home: Str) {
  spec own = titled(calendar, meeting.title)
  spec canceled = Version.canceled(meeting.title, meeting.day)
  claim meets(own, meeting, home) == meets(calendar, meeting, home)
  claim holds_at_home(own, meeting, home) == holds_at_home(calendar, meeting, home)
  claim says_at_home(own, canceled, home) == says_at_home(calendar, canceled, home)

  outline.has_its_title(calendar, meeting, home)
}

// Takes one title's events and disputes.
fn rewrite(
  title: Str,
  calendars: Calendars,
  disputes: [Dispute],
  decisions: Decisions,
) -> Both<Rewrite> {
  proved require are_all_of(title, calendars, disputes)
  claim every side: Side {
    are_right(result.of(side).events, title, side, calendars, disputes, decisions)
  }

  director = rewrite_side(:director, title, calendars, disputes, decisions)
  team = rewrite_side(:team, title, calendars, disputes, decisions)
  open = disputes.filter(dispute => decisions.choices.get(dispute) is none)
  lost = added_cancellations.needed(
    Both { director: director.events, team: team.events },
    open,
    decisions.period,
    decisions.home,
  )
  Both {
    director: added_cancellations.added_to(director, lost.director),
    team: added_cancellations.added_to(team, lost.team),
  }
}

spec fn are_all_of(title: Str, calendars: Calendars, disputes: [Dispute]) -> Bool {
  not disputes.is_empty()
    and (every dispute in disputes { dispute.title == title and dispute.meetings_have_its_title() })
    and every side: Side {
      every series in calendars.of(side) { series.title == title }
    }
}

fn rewrite_side(
  side: Side,
  title: Str,
  calendars: Calendars,
  disputes: [Dispute],
  decisions: Decisions,
) -> Rewrite {
  proved require are_all_of(title, calendars, disputes)
  claim are_right(result.events, title, side, calendars, disputes, decisions)

  is_following = decisions.followers.get(spelling.key(title)) == side
  goal = Goal(
    side, calendars, decisions.period, decisions.home, disputes, decisions.choices, is_following,
  )
  prove every meeting: Meeting {
    if goal.wants(meeting) { meeting.title == title }
  } by {
    outline.has_its_title(calendars.director, meeting, decisions.home)
    outline.has_its_title(calendars.team, meeting, decisions.home)
  }

  prove every meeting: Meeting {
    if meeting.title == title {
      is_right(goal.wants(meeting), meeting, side, calendars, disputes, decisions)
    }
  } by {
    prove disputes[0].title == title
  }

  reach(goal)
}

fn assembled(
  side: Side,
  calendar: [Series],
  rewritten: Map<Text, Both<Rewrite>>,
  home: Str,
) -> Correction {
  claim every meeting: Meeting {
    meets(result.calendar, meeting, home)
      == ((meets(calendar, meeting, home) and not rewritten.has(meeting.title))
        or any _, both in rewritten { meets(both.of(side).events, meeting, home) })
  }

  untouched = calendar.filter(series => not rewritten.has(series.title))
  prove every meeting: Meeting {
    meets(untouched, meeting, home)
      == (meets(calendar, meeting, home) and not rewritten.has(meeting.title))
  } by {
    outline.has_its_title(calendar, meeting, home)
  }

  changed = rewritten.keys().filter(title => not rewritten[title].of(side).changes.is_empty())
  Correction {
    calendar: untouched + rewritten.values().flat_map(it => it.of(side).events),
    changes: Map.of(changed, title => (title, rewritten[title].of(side).changes)),
  }
}

// The rewriting isn't trusted. If it should miss a meeting or add one, at whatever date, the
// meetings in and around the period are written one by one.
fn reach(goal: Goal) -> Rewrite {
  claim every meeting: Meeting {
    meets(result.events, meeting, goal.home) == goal.wants(meeting)
  }

  window = goal.window()
  wanted = goal.outline(window)
  proposal = rewriting.propose(goal, window, wanted)
  if Outline.of(proposal.events, window, goal.home).matches(wanted, goal.home) { return proposal }
  Rewrite {
    events: wanted.calendar(goal.home),
    changes: changes.between(Outline.of(goal.own(), window, goal.home), wanted),
  }
}

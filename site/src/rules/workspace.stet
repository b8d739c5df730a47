// All that the page keeps. The rest is worked out from this.
import json { Json }
import ./choices { Choices }
import ./compare { comparison_of }
import ./correction { Decisions, correct }
import ./days { ComparedPeriod, Day, Period }
import ./dispute { Dispute }
import ./following { Followers, events_named }
import ./grounds { ended, has_grounds, is_true }
import ./series { Calendars, Series }
import ./sides { Both, Side }
import ./spelling { Respelling, is_same_dispute }

pub type Workspace {
  // Other files have to go through `set_calendar`, so that no edit leaves a yes behind.
  pub readonly calendars: Calendars,
  pub readonly period: ComparedPeriod,
  pub choices: Choices = Choices(),
  pub readonly followers: Followers = Map(),
  // The device's zone is kept once there are events, so that traveling doesn't move any.
  pub readonly home_zone: Text? = none,
}

pub Workspace is Json

pub fn Workspace.new(take calendars: Calendars, period: ComparedPeriod) -> Workspace {
  Workspace { calendars, period }
}

// Two empty calendars, to be compared over the six months from the start of this one.
pub fn Workspace.blank(today: Day) -> Workspace {
  start = days.date(today).with_day(1)
  end = start.plus_months(6) else panic("a Day is far from the year 9999")
  Workspace {
    calendars: Both { director: [], team: [] },
    period: Period { first: start.day_number(), last: min(end.day_number() - 1, days.latest) },
  }
}

pub fn Workspace.set_period(edit self, period: ComparedPeriod) {
  claim @period == period and identical(@calendars, old @calendars)
  claim if period == old @period { @followers == old @followers } else { @followers.is_empty() }

  if period != @period { @followers.clear() }
  @period = period
}

// Has one calendar follow the other after the period, or neither. Returns false if it may not.
pub fn Workspace.follow(edit self, title: Str, follower: Side?) -> Bool {
  name = spelling.key(title)
  side = follower else {
    @followers.swap_remove(name)
    return true
  }

  // Each of its dates would stay canceled, without end.
  if events_named(@calendars.of(side), name).any(it => it.is_canceled and it.is_endless()) {
    return false
  }

  @followers[name] = side
  true
}

// The choices for disputes that the change ends are forgotten, in the period or out of it.
// Otherwise a meeting that was once brought back would come back unasked if it were canceled again.
pub fn Workspace.set_calendar(edit self, side: Side, take calendar: List<Series>, home: Str) {
  spec was = spelling.unified(old @calendars)
  claim identical(@calendars.of(side), old calendar) and @period == old @period
  claim identical(@calendars.of(side.other()), old @calendars.of(side.other()))

  // A calendar goes on following for just those titles whose events are as they were.
  claim every name: Text {
    is_same = events_named(old @calendars.of(side), name) == events_named(old calendar, name)
    @followers.get(name) == if is_same { (old @followers).get(name) } else { none }
  }

  // No yes outlives its cancellation.
  claim every dispute: Dispute {
    if @choices.get(dispute) is not none { is_true(dispute, spelling.unified(@calendars), home) }
  }

  // No choice is made or changed, and none from earlier counts for a new cancellation.
  claim every dispute: Dispute {
    if @choices.get(dispute) is not none {
      any earlier: Dispute {
        (old @choices).get(earlier) == @choices.get(dispute)
          and is_same_dispute(earlier, dispute)
          and is_true(earlier, was, home)
          and lasts(earlier, old @calendars, dispute, @calendars, @period, home)
      }
    }
  }

  // A dispute that the edit leaves exactly as it was keeps its choice, or stays open.
  claim every dispute: Dispute {
    if lasts(dispute, old @calendars, dispute, @calendars, @period, home) {
      @choices.get(dispute) == (old @choices).get(dispute)
    }
  }

  // So does one that lasts, and is now spelled another way.
  claim every earlier: Dispute {
    dispute = Respelling.between(old @calendars, @calendars).of(earlier)
    if (old @choices).get(earlier) is not none
        and lasts(earlier, old @calendars, dispute, @calendars, @period, home) {
      @choices.get(dispute) == (old @choices).get(earlier)
    }
  }

  @home_zone = home
  before = copy @calendars
  @calendars.of(side) = calendar
  @followers = following.after_edit(@followers, before.of(side), @calendars.of(side))
  respelling = Respelling.between(before, @calendars)
  @choices.forget(ended_by_edit(@choices.settled(), before, @calendars, respelling, @period, home))
  prove every dispute: Dispute {
    if lasts(dispute, before, dispute, @calendars, @period, home) {
      is_true(dispute, was, home) and respelling.of(dispute) == dispute
    }
  } by {
    is_spelled_in(dispute, spelling.unified(@calendars), home)
    spelling.keeps_spelling(dispute, before, @calendars)
  }

  // No two choices end up under one dispute.
  prove every a: Dispute {
    every b: Dispute {
      if is_true(a, was, home) and is_true(b, was, home) and is_same_dispute(a, b) { a == b }
    }
  } by {
    is_spelled_in(a, was, home)
    is_spelled_in(b, was, home)
    spelling.has_one_spelling(a, b, before)
  }

  prove every a: Dispute {
    if @choices.get(a) is not none {
      lasts(a, before, respelling.of(a), @calendars, @period, home)
    }
  }

  prove every a: Dispute {
    if @choices.get(a) is not none { is_true(a, was, home) }
  }

  prove every a: Dispute {
    every b: Dispute {
      if respelling.of(a) == respelling.of(b) { is_same_dispute(a, b) }
    }
  } by {
    spelling.are_same_through(a, b, respelling.of(a))
  }

  @choices.respell(respelling)
}

// Replaces both calendars with the corrected ones. Whatever still differs is open.
pub fn Workspace.apply_corrections(edit self, home: Str) {
  claim @period == old @period and @followers.is_empty()
  claim every dispute in comparison_of(@calendars, @period, home).disputes {
    @choices.get(dispute) is none
  }

  corrected = correct(@calendars, Decisions {
    period: @period,
    home,
    choices: @choices,
    followers: @followers,
  })

  @set_calendar(:director, corrected.director.calendar, home)
  @set_calendar(:team, corrected.team.calendar, home)
  @choices.forget(Set.of(comparison_of(@calendars, @period, home).disputes))
  @followers.clear()
}

proof fn is_spelled_in(dispute: Dispute, calendars: Calendars, home: Str) {
  require is_true(dispute, calendars, home)
  claim spelling.is_spelled_as_in(dispute, calendars)
}

fn ended_by_edit(
  disputes: [Dispute],
  before: Calendars,
  after: Calendars,
  respelling: Respelling,
  period: Period,
  home: Str,
) -> Set<Dispute> {
  claim every dispute in disputes {
    result.has(dispute) != lasts(dispute, before, respelling.of(dispute), after, period, home)
  }

  claim every earlier: Dispute {
    every later: Dispute {
      if lasts(earlier, before, later, after, period, home) {
        is_true(earlier, spelling.unified(before), home)
          and is_true(later, spelling.unified(after), home)
      }
    }
  }

  was_shown = Set.of(comparison_of(before, period, home).disputes)
  is_shown = Set.of(comparison_of(after, period, home).disputes)
  unseen = disputes.filter(dispute => not was_shown.has(dispute))

  // A yes can come after another tab has ended its dispute, and this edit may start that again.
  was_over = ended(unseen, before, home)
  is_over = ended(unseen.map(dispute => respelling.of(dispute)), after, home)
  Set.of(disputes.filter(dispute => {
    later = respelling.of(dispute)
    if was_shown.has(dispute) {
      not is_shown.has(later)
    } else {
      was_over.has(dispute) or is_over.has(later)
    }
  }))
}

// Whether a dispute from before an edit goes on as one after it, in the period or out of it.
spec fn lasts(
  earlier: Dispute,
  before: Calendars,
  later: Dispute,
  after: Calendars,
  period: Period,
  home: Str,
) -> Bool {
  opaque

  if comparison_of(before, period, home).disputes.has(earlier) {
    comparison_of(after, period, home).disputes.has(later)
  } else {
    has_grounds(earlier, spelling.unified(before), home)
      and has_grounds(later, spelling.unified(after), home)
  }
}

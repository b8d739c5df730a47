// All that the page keeps. The rest is worked out from this.
import json { Json }
import ./choices { Choices }
import ./compare { Calendars, Comparison, compare, is_canceled_in, stands }
import ./days { Day, Period }
import ./dispute { Dispute, says }
import ./home_time { cancels_at_home, holds_at_home, says_at_home }
import ./series { Meeting, Series }
import ./sides { Both, Side }
import ./spelling

// Two years is as much as a timeline can show.
pub type ComparedPeriod = Period where 0 <= it.last - it.first < 731

pub type Workspace {
  // Other files have to go through `set_calendar`, so that no edit leaves a yes behind.
  pub readonly calendars: Calendars,
  pub period: ComparedPeriod,
  pub choices: Choices = Choices(),
  // The device's zone is kept once there are events, so that traveling doesn't move any.
  pub readonly home_zone: Text? = none,
}

pub Workspace is Json

pub fn Workspace.new(take calendars: Calendars, period: ComparedPeriod) -> Workspace {
  Workspace { calendars, period }
}

// Two empty calendars, to be compared over the six months from the start of this one.
pub fn Workspace.blank(today: Day) -> Workspace {
  start = days.date(today).with_day(1)
  end = start.plus_months(6) else panic("a Day is far from the year 9999")
  Workspace {
    calendars: Both { director: [], team: [] },
    period: Period { first: start.day_number(), last: min(end.day_number() - 1, days.latest) },
  }
}

// The choices for disputes that the change ends are forgotten, in the period or out of it.
// Otherwise a meeting that was once brought back would come back unasked if it were canceled again.
pub fn Workspace.set_calendar(edit self, side: Side, take calendar: List<Series>, home: Str) {
  spec was = spelling.unified(old @calendars)
  claim identical(@calendars.of(side), old calendar) and @period == old @period
  claim identical(@calendars.of(side.other()), old @calendars.of(side.other()))

  // No yes outlives its cancellation, and none from earlier counts for a new one.
  claim every dispute: Dispute {
    if @choices.get(dispute) is not none {
      is_true(dispute, was, home) and is_true(dispute, spelling.unified(@calendars), home)
    }
  }

  // The choices for the disputes that last are kept, and none is made or changed.
  claim every dispute: Dispute {
    lasts = if comparison_of(old @calendars, @period, home).disputes.has(dispute) {
      comparison_of(@calendars, @period, home).disputes.has(dispute)
    } else {
      has_grounds(dispute, was, home) and has_grounds(dispute, spelling.unified(@calendars), home)
    }

    @choices.get(dispute) == if lasts { (old @choices).get(dispute) } else { none }
  }

  @home_zone = home
  before = Set.of(comparison_of(@calendars, @period, home).disputes)
  unseen = @choices.settled().filter(dispute => not before.has(dispute))

  // A yes can come after another tab has ended its dispute, and this change may start that again.
  @choices.forget(ended(unseen, @calendars, home))
  @calendars.of(side) = calendar
  @choices.forget(ended(unseen, @calendars, home))
  @choices.forget(before.difference(Set.of(comparison_of(@calendars, @period, home).disputes)))
}

// Returns those of the disputes that the calendars give no grounds for.
fn ended(disputes: [Dispute], calendars: Calendars, home: Str) -> Set<Dispute> {
  spec spelled = spelling.unified(calendars)
  claim every dispute: Dispute {
    result.has(dispute) == (disputes.has(dispute) and not has_grounds(dispute, spelled, home))
  }

  if disputes.is_empty() { return Set() }
  first = disputes[0].day()
  span = Period { first, last: first }.with_days(disputes.flat_map(dispute => dispute.dates()))
  local = home_time.converted(spelling.unified(calendars), span, home)
  prove every dispute in disputes {
    stands(dispute, local) == has_grounds(dispute, spelled, home)
  } by {
    prove every day in dispute.dates() { span.has(day) }
    stands_at_home(dispute, local, spelled, span, home)
  }

  Set.of(disputes.filter(dispute => not stands(dispute, local)))
}

// This is what the page shows. Its claims are those of `compare`, about the calendars as entered.
pub fn comparison_of(calendars: Calendars, period: Period, home: Str) -> Comparison {
  spec spelled = spelling.unified(calendars)

  // The agreed meetings are those that both calendars hold.
  claim every meeting: Meeting {
    result.agreed.has(meeting)
      == (period.has(meeting.day)
        and holds_at_home(spelled.director, meeting, home)
        and holds_at_home(spelled.team, meeting, home))
  }

  // Each of the others is in a dispute, on the side that holds it, and nothing else is.
  claim every side: Side {
    every meeting: Meeting {
      is_only_here = holds_at_home(spelled.of(side), meeting, home)
        and not holds_at_home(spelled.of(side.other()), meeting, home)
      if period.has(meeting.day) {
        is_only_here == any found in result.disputes { found.meeting(side) == meeting }
      }
    }
  }

  // One of the period's meetings is marked if the other calendar cancels it, in whatever zone.
  claim every found in result.disputes {
    every side: Side {
      version = found.versions.of(side)
      if version.touches(period) and cancels_at_home(spelled.of(side.other()), version, home) {
        found.is_revival.of(side)
      }
    }
  }

  claim every found in result.disputes { is_true(found, spelled, home) }

  local = home_time.converted(spelling.unified(calendars), period, home)
  proof home_time.means_the_same(local.director, spelled.director, period, home)
  proof home_time.means_the_same(local.team, spelled.team, period, home)
  compare(local, period)
}

// Whether the calendars say what a dispute shows, and have a cancellation for each of its marks.
spec fn is_true(dispute: Dispute, calendars: Calendars, home: Str) -> Bool {
  every side: Side {
    version = dispute.versions.of(side)
    (version == :absent or says_at_home(calendars.of(side), version, home))
      and if dispute.is_revival.of(side) { needs_yes(side, dispute, calendars, home) }
  }
}

spec fn needs_yes(side: Side, dispute: Dispute, calendars: Calendars, home: Str) -> Bool {
  dispute.versions.of(side.other()) is :canceled(_, _)
    or cancels_at_home(calendars.of(side.other()), dispute.versions.of(side), home)
}

// This is what `stands` says, by the clock at home.
spec fn has_grounds(dispute: Dispute, calendars: Calendars, home: Str) -> Bool {
  is_true(dispute, calendars, home) and every side: Side {
    is_agreed = dispute.meeting(side) is some(meeting)
      and holds_at_home(calendars.of(side.other()), meeting, home)
    not is_agreed and dispute.is_revival.of(side) == needs_yes(side, dispute, calendars, home)
  }
}

proof fn stands_at_home(
  dispute: Dispute,
  local: Calendars,
  calendars: Calendars,
  span: Period,
  home: Str,
) {
  require every day in dispute.dates() { span.has(day) }
  require every side: Side {
    home_time.adds_nothing(local.of(side), calendars.of(side), home)
      and home_time.loses_nothing(local.of(side), calendars.of(side), span, home)
  }

  claim stands(dispute, local) == has_grounds(dispute, calendars, home)

  home_time.means_the_same(local.director, calendars.director, span, home)
  home_time.means_the_same(local.team, calendars.team, span, home)
  prove every side: Side {
    if dispute.versions.of(side) is :held(meeting, planned) {
      span.has(meeting.day) and span.has(planned)
    }
  }

  prove every side: Side {
    version = dispute.versions.of(side)
    is_canceled_in(local.of(side.other()), version)
      == cancels_at_home(calendars.of(side.other()), version, home)
  }
}

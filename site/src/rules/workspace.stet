// All that the page keeps. The rest is worked out from this.
import json { Json }
import ./choices { Choices }
import ./compare { Calendars, Comparison, compare, stands }
import ./days { Day, Period }
import ./dispute { Dispute }
import ./home_time { cancels_at_home, holds_at_home, says_at_home }
import ./series { Meeting, Series }
import ./sides { Both, Side }
import ./spelling

// Two years is as much as a timeline can show.
pub type ComparedPeriod = Period where 0 <= it.last - it.first < 731

pub data Workspace is Json {
  calendars: Calendars,
  period: ComparedPeriod,
  choices: Choices = Choices(),
  // The device's zone is kept once there are events, so that traveling doesn't move any.
  home_zone: Text? = none,
}

// Two empty calendars, to be compared over the six months from the start of this one.
pub fn Workspace.blank(today: Day) -> Workspace {
  start = days.date(today).with_day(1)
  end = start.plus_months(6) else panic("a Day is far from the year 9999")
  Workspace {
    calendars: Both { director: [], team: [] },
    period: Period { first: start.day_number(), last: min(end.day_number() - 1, days.latest) },
  }
}

// The choices for disputes that the change ends are forgotten, in the period or out of it.
// Otherwise a meeting that was once brought back would come back unasked if it were canceled again.
pub fn Workspace.set_calendar(edit self, side: Side, take calendar: List<Series>, home: Str) {
  @home_zone = home
  before = Set.of(comparison_of(@calendars, @period, home).disputes)
  unseen = @choices.settled().filter(dispute => not before.has(dispute))

  // A yes can come after another tab has ended its dispute, and this change may start that again.
  @choices.forget(ended(unseen, @calendars, home))
  @calendars.of(side) = calendar
  @choices.forget(ended(unseen, @calendars, home))
  @choices.forget(before.difference(Set.of(comparison_of(@calendars, @period, home).disputes)))
}

// Returns those of the disputes that the calendars give no grounds for.
fn ended(disputes: [Dispute], calendars: Calendars, home: Str) -> Set<Dispute> {
  dates = disputes.flat_map(dispute => dispute.dates())
  first = dates.first() else return Set()
  local = home_time.converted(
    spelling.unified(calendars),
    Period { first, last: first }.with_days(dates),
    home,
  )
  Set.of(disputes.filter(dispute => not stands(dispute, local)))
}

// This is what the page shows. Its claims are those of `compare`, about the calendars as entered.
pub fn comparison_of(calendars: Calendars, period: Period, home: Str) -> Comparison {
  spec spelled = spelling.unified(calendars)

  // The agreed meetings are those that both calendars hold.
  claim every meeting: Meeting {
    result.agreed.has(meeting)
      == (period.has(meeting.day)
        and holds_at_home(spelled.director, meeting, home)
        and holds_at_home(spelled.team, meeting, home))
  }

  // Each of the others is in a dispute, on the side that holds it, and nothing else is.
  claim every side: Side {
    every meeting: Meeting {
      is_only_here = holds_at_home(spelled.of(side), meeting, home)
        and not holds_at_home(spelled.of(side.other()), meeting, home)
      if period.has(meeting.day) {
        is_only_here == any found in result.disputes { found.meeting(side) == meeting }
      }
    }
  }

  // One of the period's meetings is marked if the other calendar cancels it, in whatever zone.
  claim every found in result.disputes {
    every side: Side {
      version = found.versions.of(side)
      if version.touches(period) and cancels_at_home(spelled.of(side.other()), version, home) {
        found.is_revival.of(side)
      }
    }
  }

  claim every found in result.disputes { is_true(found, spelled, home) }

  local = home_time.converted(spelling.unified(calendars), period, home)
  proof home_time.means_the_same(local.director, spelled.director, period, home)
  proof home_time.means_the_same(local.team, spelled.team, period, home)
  compare(local, period)
}

// Whether the calendars say what a dispute shows, and have a cancellation for each of its marks.
spec fn is_true(dispute: Dispute, calendars: Calendars, home: Str) -> Bool {
  every side: Side {
    version = dispute.versions.of(side)
    (version == :absent or says_at_home(calendars.of(side), version, home))
      and if dispute.is_revival.of(side) { needs_yes(side, dispute, calendars, home) }
  }
}

spec fn needs_yes(side: Side, dispute: Dispute, calendars: Calendars, home: Str) -> Bool {
  dispute.versions.of(side.other()) is :canceled(_, _)
    or cancels_at_home(calendars.of(side.other()), dispute.versions.of(side), home)
}

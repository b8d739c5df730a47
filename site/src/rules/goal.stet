// Which meetings of one title a corrected calendar has to have.
import ./choices { Choices, keeps }
import ./days { ComparedPeriod, Period }
import ./dispute { Dispute }
import ./following { cancels_nothing, only_follower_cancels }
import ./home_time { surrounds }
import ./outline { Outline, meets, plans }
import ./series { Calendars, Meeting, Series }
import ./sides { Side }
import ./zones { max_days_apart }

// The calendars and the disputes are just that title's.
pub type Goal {
  pub readonly side: Side,
  pub readonly calendars: Calendars,
  pub readonly period: ComparedPeriod,
  pub readonly home: Text,
  pub readonly disputes: List<Dispute>,
  // The meetings of the settled disputes, and those of them that were chosen.
  pub readonly settled: Set<Meeting>,
  pub readonly kept: Set<Meeting>,
  // Those of all the disputes, which following leaves alone.
  pub readonly disputed: Set<Meeting>,
  pub readonly is_following: Bool,
  // The disputes after the period that would need a yes. Following leaves their meetings out.
  pub readonly later_needing_yes: List<Dispute>,
}
  claim every meeting in @settled { @disputed.has(meeting) }
  claim every meeting in @disputed { is_in(@disputes, meeting) }

pub spec fn is_in(disputes: [Dispute], meeting: Meeting) -> Bool {
  any dispute in disputes { dispute.has(meeting) }
}

pub spec fn is_settled(choices: Choices, disputes: [Dispute], meeting: Meeting) -> Bool {
  any dispute in disputes { dispute.has(meeting) and choices.get(dispute) is not none }
}

pub spec fn is_kept(choices: Choices, disputes: [Dispute], meeting: Meeting) -> Bool {
  any dispute in disputes {
    any side: Side {
      keeps(choices.get(dispute), side) and dispute.meeting(side) == meeting
    }
  }
}

pub spec fn Goal.wants(self, meeting: Meeting) -> Bool {
  @kept.has(meeting)
    or if @follows(meeting) {
      meets(@calendars.of(@side.other()), meeting, @home) and not @needs_later_yes(meeting)
    } else {
      meets(@calendars.of(@side), meeting, @home) and not @settled.has(meeting)
    }
}

pub spec fn Goal.needs_later_yes(self, meeting: Meeting) -> Bool {
  any dispute in @later_needing_yes { dispute.meeting(@side.other()) == meeting }
}

pub fn Goal.new(
  side: Side,
  calendars: Calendars,
  period: ComparedPeriod,
  home: Str,
  disputes: [Dispute],
  choices: Choices,
  is_following: Bool,
) -> Goal {
  claim (result.side, result.period, result.is_following) == (side, period, is_following)
  claim result.home == home and identical(result.calendars, calendars)
  claim every meeting: Meeting {
    result.disputed.has(meeting) == is_in(disputes, meeting)
      and result.settled.has(meeting) == is_settled(choices, disputes, meeting)
      and result.kept.has(meeting) == is_kept(choices, disputes, meeting)
  }

  claim every meeting: Meeting {
    if result.follows(meeting) and only_follower_cancels(calendars, side, meeting, home) {
      result.needs_later_yes(meeting)
    }
  }

  claim if cancels_nothing(calendars.of(side)) { result.later_needing_yes.is_empty() }

  disputed = Set.of(disputes.flat_map(dispute => dispute.meetings()))
  later = if is_following { following.needing_yes(calendars, side, period, home) } else { [] }
  settled = disputes.filter(dispute => choices.get(dispute) is not none)
  Goal {
    side,
    calendars,
    period,
    home,
    disputes,
    settled: Set.of(settled.flat_map(dispute => dispute.meetings())),
    kept: Set.of(disputes.flat_map(dispute => choices.kept(dispute))),
    disputed,
    is_following,
    later_needing_yes: later.filter(
      it => it.meeting(side.other()) is some(meeting) and not disputed.has(meeting)
    ),
  }
}

pub fn Goal.own(self) -> read List<Series> { @calendars.of(@side) }
pub fn Goal.other(self) -> read List<Series> { @calendars.of(@side.other()) }

// Whether it's the other calendar that decides about a meeting.
pub fn Goal.follows(self, meeting: Meeting) -> Bool {
  @is_following and meeting.day > @period.last and not @disputed.has(meeting)
}

// Outside these dates, nothing is disputed, needs a yes or is moved. If the calendar follows,
// neither has anything after them but endless repeats with no exceptions.
pub fn Goal.window(self) -> Period {
  claim @fits_in(result)

  later = (@calendars.director + @calendars.team)
    .flat_map(it => [it.first, it.last else it.first] + it.exceptions.keys())
    .filter(day => @is_following and day > @period.last)
  disputed = stretched_over(stretched_over(@period.with_days(later), @disputes), @later_needing_yes)
  moved = with_moves(with_moves(disputed, @calendars.director), @calendars.team)
  moved.widened(max_days_apart)
}

fn stretched_over(period: Period, disputes: [Dispute]) -> Period {
  claim result.first <= period.first and period.last <= result.last
  claim every dispute in disputes {
    every side: Side {
      if dispute.meeting(side) is some(meeting) { result.has(meeting.day) }
    }
  }

  period.with_days(disputes.flat_map(dispute => dispute.dates()))
}

fn with_moves(period: Period, calendar: [Series]) -> Period {
  claim result.first <= period.first and period.last <= result.last
  claim has_moves_in(calendar, result)

  period.with_days(calendar.flat_map(series => series.moved_days()))
}

pub spec fn Goal.fits_in(self, window: Period) -> Bool {
  surrounds(window, @period.last)
    and (every meeting in @disputed { surrounds(window, meeting.day) })
    and (every dispute in @later_needing_yes {
      if dispute.meeting(@side.other()) is some(meeting) { surrounds(window, meeting.day) }
    })
    and every side: Side { has_moves_in(@calendars.of(side), window) }
}

spec fn has_moves_in(calendar: [Series], window: Period) -> Bool {
  every series in calendar {
    every planned, exception in series.exceptions { exception == :skip or window.has(planned) }
  }
}

// A meeting that's planned outside such a window is held near its planned date.
proof fn stays_outside(calendar: [Series], window: Period, meeting: Meeting, home: Str) {
  require has_moves_in(calendar, window)
  claim if plans(calendar, days.earliest, window.first - 1, meeting, home) {
    days.earliest < window.first and meeting.day < window.first + max_days_apart
  }

  claim if plans(calendar, window.last + 1, days.latest, meeting, home) {
    window.last < days.latest and meeting.day > window.last - max_days_apart
  }
}

pub fn Goal.outline(self, window: Period) -> Outline {
  proved require @fits_in(window)
  claim every meeting: Meeting { result.has(meeting, @home) == @wants(meeting) }

  prove every side: Side {
    every meeting: Meeting {
      is_early = plans(@calendars.of(side), days.earliest, window.first - 1, meeting, @home)
      is_late = plans(@calendars.of(side), window.last + 1, days.latest, meeting, @home)
      if is_early or is_late {
        not @disputed.has(meeting)
          and not @needs_later_yes(meeting)
          and (not is_early or meeting.day < @period.last)
          and (not is_late or meeting.day > @period.last)
      }
    }
  } by {
    stays_outside(@calendars.of(side), window, meeting, @home)
  }

  own = Outline.of(@own(), window, @home)
  staying =
    own.meetings.keys().filter(meeting => not @settled.has(meeting) and not @follows(meeting))
  if not @is_following {
    return Outline { ..own, meetings: Set.of(staying + @kept.keys()) }
  }

  other = Outline.of(@other(), window, @home)
  canceled = Set.of(@later_needing_yes.filter_map(dispute => dispute.meeting(@side.other())))
  prove every meeting: Meeting { canceled.has(meeting) == @needs_later_yes(meeting) }
  taken = other.meetings.keys().filter(meeting => @follows(meeting) and not canceled.has(meeting))
  prove every meeting: Meeting {
    taken.has(meeting)
        == (other.meetings.has(meeting) and @follows(meeting) and not @needs_later_yes(meeting))
      and staying.has(meeting)
        == (own.meetings.has(meeting) and not @settled.has(meeting) and not @follows(meeting))
  }

  prove every meeting: Meeting {
    meets(@calendars.of(@side), meeting, @home) == own.has(meeting, @home)
      and meets(@calendars.of(@side.other()), meeting, @home) == other.has(meeting, @home)
  }

  prove every meeting: Meeting {
    (if meets(own.before, meeting, @home) or meets(other.before, meeting, @home) {
      not @follows(meeting) and not @settled.has(meeting)
    })
      and if meets(own.after, meeting, @home) or meets(other.after, meeting, @home) {
        @follows(meeting) and not @needs_later_yes(meeting)
      }
  }

  Outline {
    before: own.before,
    meetings: Set.of(staying + @kept.keys() + taken),
    after: other.after,
  }
}

// Which meetings of one title a corrected calendar has to have.
import ./choices { Choices }
import ./compare { Calendars }
import ./days { Day, Period }
import ./dispute { Dispute }
import ./following
import ./outline { Outline }
import ./series { Meeting, Series }
import ./sides { Side }
import ./zones { max_days_apart }

// The calendars and the disputes are just that title's.
pub data Goal {
  side: Side,
  calendars: Calendars,
  period: Period,
  home: Text,
  disputes: List<Dispute>,
  // The meetings of the settled disputes, and those of them that were chosen.
  settled: Set<Meeting>,
  kept: Set<Meeting>,
  // Those of all the disputes, which following leaves alone.
  disputed: Set<Meeting>,
  is_following: Bool,
  // The later disputes over meetings that following mustn't bring back.
  held_back: List<Dispute>,
}

pub fn Goal.new(
  side: Side,
  calendars: Calendars,
  period: Period,
  home: Str,
  disputes: [Dispute],
  choices: Choices,
  is_following: Bool,
) -> Goal {
  disputed = Set.of(disputes.flat_map(dispute => dispute.meetings()))
  later = if is_following { following.held_back(calendars, side, period, home) } else { [] }
  settled = disputes.filter(dispute => choices.get(dispute) is not none)
  Goal {
    side,
    calendars,
    period,
    home,
    disputes,
    settled: Set.of(settled.flat_map(dispute => dispute.meetings())),
    kept: Set.of(disputes.flat_map(dispute => choices.kept(dispute))),
    disputed,
    is_following,
    held_back: later.filter(
      it => it.meeting(side.other()) is some(meeting) and not disputed.has(meeting)
    ),
  }
}

pub fn Goal.own(self) -> read List<Series> { @calendars.of(@side) }
pub fn Goal.other(self) -> read List<Series> { @calendars.of(@side.other()) }

// Whether it's the other calendar that decides about a meeting.
pub fn Goal.follows(self, meeting: Meeting) -> Bool {
  @is_following and meeting.day > @period.last and not @disputed.has(meeting)
}

// Outside these dates, nothing is disputed, held back or moved. If the calendar follows, neither
// has anything after them but endless repeats with no exceptions.
pub fn Goal.window(self) -> Period {
  disputed = (@disputes + @held_back).flat_map(dispute => dispute.dates())
  events = @calendars.director + @calendars.team
  moved = events.flat_map(series => series.moved_days())
  later = events
    .flat_map(it => [it.first, it.last else it.first] + it.exceptions.keys())
    .filter(day => @is_following and day > @period.last)
  @period.with_days(disputed + moved + later).widened(max_days_apart)
}

pub fn Goal.outline(self, window: Period) -> Outline {
  own = Outline.of(@own(), window, @home)
  staying =
    own.meetings.keys().filter(meeting => not @settled.has(meeting) and not @follows(meeting))
  if not @is_following {
    return Outline { ..own, meetings: Set.of(staying + @kept.keys()) }
  }

  other = Outline.of(@other(), window, @home)
  canceled = Set.of(@held_back.filter_map(dispute => dispute.meeting(@side.other())))
  taken = other.meetings.keys().filter(meeting => @follows(meeting) and not canceled.has(meeting))
  Outline {
    before: own.before,
    meetings: Set.of(staying + @kept.keys() + taken),
    after: other.after,
  }
}

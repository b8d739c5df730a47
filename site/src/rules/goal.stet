// Which meetings of one title a corrected calendar has to have.
import ./choices { Choices }
import ./compare { Calendars }
import ./days { Day, Period }
import ./dispute { Dispute }
import ./outline { Outline }
import ./series { Meeting, Series }
import ./sides { Side }
import ./zones { max_days_apart }

// The calendars and the disputes are just that title's.
pub data Goal {
  side: Side,
  calendars: Calendars,
  period: Period,
  home: Text,
  disputes: List<Dispute>,
  // The meetings of the settled disputes, and those of them that were chosen.
  settled: Set<Meeting>,
  kept: Set<Meeting>,
}

pub fn Goal.new(
  side: Side,
  calendars: Calendars,
  period: Period,
  home: Str,
  disputes: [Dispute],
  choices: Choices,
) -> Goal {
  settled = disputes.filter(dispute => choices.get(dispute) is not none)
  Goal {
    side,
    calendars,
    period,
    home,
    disputes,
    settled: Set.of(settled.flat_map(dispute => dispute.meetings())),
    kept: Set.of(disputes.flat_map(dispute => choices.kept(dispute))),
  }
}

pub fn Goal.own(self) -> read List<Series> { @calendars.of(@side) }
pub fn Goal.other(self) -> read List<Series> { @calendars.of(@side.other()) }

// Outside these dates, nothing is disputed and nothing is moved.
pub fn Goal.window(self) -> Period {
  disputed = @disputes.flat_map(dispute => dispute.dates())
  moved = (@calendars.director + @calendars.team).flat_map(series => series.moved_days())
  @period.with_days(disputed + moved).widened(max_days_apart)
}

pub fn Goal.outline(self, window: Period) -> Outline {
  own = Outline.of(@own(), window, @home)
  staying = own.meetings.keys().filter(meeting => not @settled.has(meeting))
  Outline { ..own, meetings: Set.of(staying + @kept.keys()) }
}

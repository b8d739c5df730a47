import ../helpers { Sketch, day, drawn, period }
import ./choices { Choice, Scope, Selection }
import ./compare { Comparison }
import ./home_time
import ./series { Meeting, expand }
import ./workspace { comparison_of }

const home = "Europe/London"
const half_year = period("01-01", "06-30")

// A workspace in the making, over the first half of 2027.
data Case { calendars: Calendars, comparison: Comparison, choices: Choices = Choices() }

fn Case.new(director: List<Series>, team: List<Series>) -> Case {
  calendars = Both { director, team }
  Case { calendars, comparison: comparison_of(calendars, half_year, home) }
}

fn Case.corrected(self) -> Both<Correction> {
  correct(@calendars, half_year, home, @comparison.disputes, @choices)
}

// This goes by the code that comparing uses, which correcting doesn't.
fn held(calendar: [Series], within: Period) -> Set<Meeting> {
  local = home_time.converted(Both { director: calendar.list(), team: [] }, within, home)
  Set.of(expand(local.director, within))
}

type Where = at_home | new_york | auckland
type Drawn { sketch: Sketch, place: Where, fate: u8 }
type Step { date: u8, scope: Scope, choice: Choice, says_yes: Bool }

fn Drawn.series(self) -> Series {
  zone: Text? = match @place {
    :at_home => none
    :new_york => "America/New_York"
    :auckland => "Pacific/Auckland"
  }

  Series { ..@sketch.series(), zone, is_canceled: @fate % 8 == 7 }
}

fn Case.generated(shared: [Drawn], own: Both<[Drawn; 2]>, steps: [Step]) -> Case {
  calendars = own.map(events => (shared + events).map(it => it.series()))
  var case = Case(calendars.director, calendars.team)
  for step in steps {
    if case.comparison.disputes.is_empty() { break }
    dispute = case.comparison.disputes[step.date % case.comparison.disputes.size]
    case.choices.settle(case.comparison, Selection { dispute, scope: step.scope }, step.choice)
    if step.says_yes { case.choices.revive(dispute, step.choice) }
  }

  case
}

const years = period("2026-10-01", "2029-06-30")

test "a settled date has just what was chosen, and every other meeting is as before" (
  shared: [Drawn; 1],
  own: Both<[Drawn; 2]>,
  steps: [Step; 3],
) {
  set_time_limit(120s)
  case = Case.generated(shared, own, steps)
  corrected = case.corrected()
  for side in Side.all {
    var expected = held(case.calendars.of(side), years)
    for dispute in case.comparison.disputes.filter(it => case.choices.get(it) is not none) {
      for meeting in dispute.meetings() { expected.swap_remove(meeting) }
    }

    for dispute in case.comparison.disputes { expected.extend(case.choices.kept(dispute)) }
    expect held(corrected.of(side).calendar, years) == expected
  }
}

test "with nothing settled, each calendar is as entered" (own: Both<[Drawn; 2]>) {
  case = Case.generated([], own, [])
  expect case.corrected().map(it => it.calendar) == case.calendars
}

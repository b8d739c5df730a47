import ../helpers { Sketch, day, hour, moving, period, skipping, weekly }
import ./choices { Choice, Scope, Selection }
import ./compare { Comparison }
import ./home_time
import ./series { Meeting, Slot, expand, single_event }
import ./workspace { comparison_of }

const home = "Europe/London"
const half_year = period("01-01", "06-30")

// A workspace in the making, over the first half of 2027.
data Case { calendars: Calendars, comparison: Comparison, choices: Choices = Choices() }

fn Case.new(director: List<Series>, team: List<Series>) -> Case {
  calendars = Both { director, team }
  Case { calendars, comparison: comparison_of(calendars, half_year, home) }
}

fn Case.corrected(self) -> Both<Correction> {
  correct(@calendars, half_year, home, @comparison.disputes, @choices)
}

// Settles the dispute that's dated by a day, and says yes if it's just that one.
fn Case.settle(edit self, date: Str, choice: Choice, scope: Scope = :date) {
  dispute = @comparison.disputes.first_where(it => it.day() == day(date)) else panic("no dispute")
  @choices.settle(@comparison, Selection { dispute, scope }, choice)
  if scope == :date { @choices.revive(dispute, choice) }
}

fn Case.calendar(self, side: Side) -> List<Series> { @corrected().of(side).calendar }

fn Case.changes(self, side: Side) -> List<Change> {
  @corrected().of(side).changes.values().flatten()
}

fn sync(date: Str, at: Int = 9) -> Meeting {
  Meeting { title: "Sync", day: day(date), slot: hour(at) }
}

const mondays = weekly("2026-09-07")

// This goes by the code that comparing uses, which correcting doesn't.
fn held(calendar: [Series], within: Period) -> Set<Meeting> {
  local = home_time.converted(Both { director: calendar.list(), team: [] }, within, home)
  Set.of(expand(local.director, within))
}

type Where = at_home | new_york | auckland
type Drawn { sketch: Sketch, place: Where, fate: u8 }
type Step { date: u8, scope: Scope, choice: Choice, says_yes: Bool }

fn Drawn.series(self) -> Series {
  zone: Text? = match @place {
    :at_home => none
    :new_york => "America/New_York"
    :auckland => "Pacific/Auckland"
  }

  Series { ..@sketch.series(), zone, is_canceled: @fate % 8 == 7 }
}

fn Case.generated(shared: [Drawn], own: Both<[Drawn; 2]>, steps: [Step]) -> Case {
  calendars = own.map(events => (shared + events).map(it => it.series()))
  var case = Case(calendars.director, calendars.team)
  for step in steps {
    if case.comparison.disputes.is_empty() { break }
    dispute = case.comparison.disputes[step.date % case.comparison.disputes.size]
    case.choices.settle(case.comparison, Selection { dispute, scope: step.scope }, step.choice)
    if step.says_yes { case.choices.revive(dispute, step.choice) }
  }

  case
}

const years = period("2026-10-01", "2029-06-30")

test "a settled date has just what was chosen, and every other meeting is as before" (
  shared: [Drawn; 1],
  own: Both<[Drawn; 2]>,
  steps: [Step; 3],
) {
  set_time_limit(120s)
  case = Case.generated(shared, own, steps)
  corrected = case.corrected()
  for side in Side.all {
    var expected = held(case.calendars.of(side), years)
    for dispute in case.comparison.disputes.filter(it => case.choices.get(it) is not none) {
      for meeting in dispute.meetings() { expected.swap_remove(meeting) }
    }

    for dispute in case.comparison.disputes { expected.extend(case.choices.kept(dispute)) }
    expect held(corrected.of(side).calendar, years) == expected
  }
}

test "with nothing settled, each calendar is as entered" (own: Both<[Drawn; 2]>) {
  case = Case.generated([], own, [])
  expect case.corrected().map(it => it.calendar) == case.calendars
}

fn Case.goals(self) -> List<Goal> {
  spelled = spelling.unified(@calendars)
  @comparison.disputes
    .group_by(it => it.title)
    .map((title, own) => {
      events: Calendars = spelled.map(calendar => calendar.filter(it => it.title == title))
      Side.all.map(side => Goal(side, events, half_year, home, own, @choices))
    })
    .flatten()
}

test "the rewriting is exact, so the fallback isn't needed" (
  shared: [Drawn; 1],
  own: Both<[Drawn; 2]>,
  steps: [Step; 3],
) {
  set_time_limit(120s)
  for goal in Case.generated(shared, own, steps).goals() {
    expect reach(goal) == rewriting.propose(goal, goal.window(), goal.outline(goal.window()))
  }
}

test "a change to one date is a skip or a move in its repeat" {
  var case = Case([skipping(mondays, "04-12")], [moving(mondays, "04-19", "04-20", at: 14)])
  case.settle("04-12", :director)
  case.settle("04-19", :team)
  for side in Side.all {
    expect case.calendar(side) == [moving(skipping(mondays, "04-12"), "04-19", "04-20", at: 14)]
  }

  expect case.changes(:team) == [:cancel(sync("04-12"))]
  expect case.changes(:director) == [:move(sync("04-19"), sync("04-20", at: 14))]

  case.settle("04-12", :team)
  case.settle("04-19", :both)
  expect case.calendar(:director) == [mondays, single_event(sync("04-20", at: 14))]
  expect case.changes(:director)
    == [:bring_back(day("04-12"), sync("04-12")), :add(sync("04-20", at: 14))]
  expect case.changes(:team) == [:add(sync("04-19"))]
}

test "a single event is kept as canceled just if the other calendar canceled it" {
  event = single_event(sync("04-12"))
  canceled = Series { ..event, is_canceled: true }
  (other, expected) = each<(List<Series>, List<Series>)>(([canceled], [canceled]), ([], []))
  var case = Case([event], other)
  case.settle("04-12", :team)
  expect case.calendar(:director) == expected
    and case.changes(:director) == [:cancel(sync("04-12"))]
}

test "a move in a repeat from another zone is by that zone's clock" {
  call = Series { ..mondays, zone: "America/New_York" }
  var case = Case([call], [moving(call, "03-15", "03-16", at: 11)])
  case.settle("03-15", :team)
  expect case.calendar(:director) == case.calendars.team
  expect case.changes(:director) == [:move(sync("03-15", at: 13), sync("03-16", at: 15))]
}

test "a corrected calendar keeps its own spelling and its order" {
  lunch = Series { ..weekly("01-05", at: 12), title: "Lunch" }
  loud = Series { ..mondays, title: "SYNC", slot: Slot { ..hour(9), place: "HALL" } }
  quiet = Series { ..mondays, slot: Slot { ..hour(9), place: "Hall" } }
  var case = Case([lunch, skipping(quiet, "04-12")], [loud, Series { ..lunch, title: "lunch" }])
  case.settle("04-12", :director)
  expect case.calendar(:team) == [skipping(loud, "04-12"), case.calendars.team[1]]
}

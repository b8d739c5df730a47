import ../helpers { Sketch, day, hour, moving, period, skipping, weekly }
import ./changes { Lasting }
import ./choices { Choice, Scope, Selection }
import ./compare { Comparison }
import ./home_time
import ./series { Meeting, Slot, expand, single_event }
import ./workspace { comparison_of }

const home = "Europe/London"
const half_year = period("01-01", "06-30")

// A workspace in the making, over the first half of 2027.
data Case { calendars: Calendars, comparison: Comparison, choices: Choices = Choices() }

fn Case.new(director: List<Series>, team: List<Series>) -> Case {
  calendars = Both { director, team }
  Case { calendars, comparison: comparison_of(calendars, half_year, home) }
}

fn Case.corrected(self) -> Both<Correction> {
  correct(@calendars, half_year, home, @comparison.disputes, @choices)
}

// Settles the dispute that's dated by a day, and says yes if it's just that one.
fn Case.settle(edit self, date: Str, choice: Choice, scope: Scope = :date) {
  dispute = @comparison.disputes.first_where(it => it.day() == day(date)) else panic("no dispute")
  @choices.settle(@comparison, Selection { dispute, scope }, choice)
  if scope == :date { @choices.revive(dispute, choice) }
}

fn Case.calendar(self, side: Side) -> List<Series> { @corrected().of(side).calendar }

fn Case.changes(self, side: Side) -> List<Change> {
  @corrected().of(side).changes.values().flatten()
}

fn sync(date: Str, at: Int = 9) -> Meeting {
  Meeting { title: "Sync", day: day(date), slot: hour(at) }
}

const mondays = weekly("2026-09-07")

// This goes by the code that comparing uses, which correcting doesn't.
fn held(calendar: [Series], within: Period) -> Set<Meeting> {
  local = home_time.converted(Both { director: calendar.list(), team: [] }, within, home)
  Set.of(expand(local.director, within))
}

type Where = at_home | new_york | auckland
type Drawn { sketch: Sketch, place: Where, fate: u8 }
type Step { date: u8, scope: Scope, choice: Choice, says_yes: Bool }

fn Drawn.series(self) -> Series {
  zone: Text? = match @place {
    :at_home => none
    :new_york => "America/New_York"
    :auckland => "Pacific/Auckland"
  }

  Series { ..@sketch.series(), zone, is_canceled: @fate % 8 == 7 }
}

fn Case.generated(shared: [Drawn], own: Both<[Drawn; 2]>, steps: [Step]) -> Case {
  calendars = own.map(events => (shared + events).map(it => it.series()))
  var case = Case(calendars.director, calendars.team)
  for step in steps {
    if case.comparison.disputes.is_empty() { break }
    dispute = case.comparison.disputes[step.date % case.comparison.disputes.size]
    case.choices.settle(case.comparison, Selection { dispute, scope: step.scope }, step.choice)
    if step.says_yes { case.choices.revive(dispute, step.choice) }
  }

  case
}

const years = period("2026-10-01", "2029-06-30")

test "a settled date has just what was chosen, and every other meeting is as before" (
  shared: [Drawn; 1],
  own: Both<[Drawn; 2]>,
  steps: [Step; 3],
) {
  set_time_limit(120s)
  case = Case.generated(shared, own, steps)
  corrected = case.corrected()
  for side in Side.all {
    var expected = held(case.calendars.of(side), years)
    for dispute in case.comparison.disputes.filter(it => case.choices.get(it) is not none) {
      for meeting in dispute.meetings() { expected.swap_remove(meeting) }
    }

    for dispute in case.comparison.disputes { expected.extend(case.choices.kept(dispute)) }
    expect held(corrected.of(side).calendar, years) == expected
  }
}

test "with nothing settled, each calendar is as entered" (own: Both<[Drawn; 2]>) {
  case = Case.generated([], own, [])
  expect case.corrected().map(it => it.calendar) == case.calendars
}

fn Case.goals(self) -> List<Goal> {
  spelled = spelling.unified(@calendars)
  @comparison.disputes
    .group_by(it => it.title)
    .map((title, own) => {
      events: Calendars = spelled.map(calendar => calendar.filter(it => it.title == title))
      Side.all.map(side => Goal(side, events, half_year, home, own, @choices))
    })
    .flatten()
}

test "the rewriting is exact, so the fallback isn't needed" (
  shared: [Drawn; 1],
  own: Both<[Drawn; 2]>,
  steps: [Step; 3],
) {
  set_time_limit(120s)
  for goal in Case.generated(shared, own, steps).goals() {
    expect reach(goal) == rewriting.propose(goal, goal.window(), goal.outline(goal.window()))
  }
}

test "a change to one date is a skip or a move in its repeat" {
  var case = Case([skipping(mondays, "04-12")], [moving(mondays, "04-19", "04-20", at: 14)])
  case.settle("04-12", :director)
  case.settle("04-19", :team)
  for side in Side.all {
    expect case.calendar(side) == [moving(skipping(mondays, "04-12"), "04-19", "04-20", at: 14)]
  }

  expect case.changes(:team) == [:cancel(sync("04-12"))]
  expect case.changes(:director) == [:move(sync("04-19"), sync("04-20", at: 14))]

  case.settle("04-12", :team)
  case.settle("04-19", :both)
  expect case.calendar(:director) == [mondays, single_event(sync("04-20", at: 14))]
  expect case.changes(:director)
    == [:bring_back(day("04-12"), sync("04-12")), :add(sync("04-20", at: 14))]
  expect case.changes(:team) == [:add(sync("04-19"))]
}

test "a single event is kept as canceled just if the other calendar canceled it" {
  event = single_event(sync("04-12"))
  canceled = Series { ..event, is_canceled: true }
  (other, expected) = each<(List<Series>, List<Series>)>(([canceled], [canceled]), ([], []))
  var case = Case([event], other)
  case.settle("04-12", :team)
  expect case.calendar(:director) == expected
    and case.changes(:director) == [:cancel(sync("04-12"))]
}

test "a move in a repeat from another zone is by that zone's clock" {
  call = Series { ..mondays, zone: "America/New_York" }
  var case = Case([call], [moving(call, "03-15", "03-16", at: 11)])
  case.settle("03-15", :team)
  expect case.calendar(:director) == case.calendars.team
  expect case.changes(:director) == [:move(sync("03-15", at: 13), sync("03-16", at: 15))]
}

test "a corrected calendar keeps its own spelling and its order" {
  lunch = Series { ..weekly("01-05", at: 12), title: "Lunch" }
  loud = Series { ..mondays, title: "SYNC", slot: Slot { ..hour(9), place: "HALL" } }
  quiet = Series { ..mondays, slot: Slot { ..hour(9), place: "Hall" } }
  var case = Case([lunch, skipping(quiet, "04-12")], [loud, Series { ..lunch, title: "lunch" }])
  case.settle("04-12", :director)
  expect case.calendar(:team) == [skipping(loud, "04-12"), case.calendars.team[1]]
}

const winter = weekly("2026-09-07", until: "02-22")

test "a lasting change ends the repeat and starts another, and the old one resumes afterwards" {
  var case = Case([mondays], [winter, weekly("03-01", at: 10)])
  case.settle("03-01", :team, scope: :following)
  later = weekly("03-01", at: 10, until: "06-28")
  expect case.calendar(:director) == [winter, later, weekly("07-05")]
  expect case.changes(:director) == [
    :lasting(Lasting { before: [weekly("03-01", until: "06-28")], after: later, exceptions: [] }),
  ]
  expect case.calendar(:team) == case.calendars.team and case.changes(:team).is_empty()
}

test "a shift is one change, however the other calendar writes it" {
  dates = weekly("03-01", until: "06-28").planned_days(half_year)
  var moved = mondays
  for date in dates { moved.exceptions[date] = :move(date, hour(10)) }
  singles = dates.map(date => single_event(Meeting { ..sync("03-01", at: 10), day: date }))
  var case = Case([mondays], each<List<Series>>([moved], [winter] + singles))
  case.settle("03-01", :team, scope: :series)
  expect case.calendar(:director)
    == [winter, weekly("03-01", at: 10, until: "06-28"), weekly("07-05")]
  expect case.changes(:director).size == 1

  case.settle("03-01", :director, scope: :series)
  expect held(case.calendar(:team), half_year) == held([mondays], half_year)
  expect case.changes(:team).size == 1
}

test "a shift runs through open dates, cancellations and dates that keep both" {
  var case = Case([skipping(mondays, "04-12")], [winter, skipping(weekly("03-03"), "05-05")])
  case.settle("03-01", :team, scope: :series)
  case.choices.settle(
    case.comparison,
    Selection { dispute: case.comparison.disputes[1], scope: :date },
    none,
  )
  case.settle("06-07", :both)
  wednesdays =
    moving(skipping(skipping(weekly("03-03", until: "06-30"), "04-14"), "05-05"), "03-10", "03-08")
  expect case.calendar(:director)
    == [winter, wednesdays, single_event(sync("06-07")), weekly("07-05")]
  [:lasting(shift)] = case.changes(:director) else panic("it isn't one change")
  expect shift.exceptions == [
    :move(sync("03-10"), sync("03-08")),
    :keep_canceled(day("04-12"), day("04-14")),
    :cancel(sync("05-05")),
    :keep(sync("06-07")),
  ]
}

test "dates of a shift that are settled here and there are moves" {
  var case = Case([mondays], [winter, weekly("03-01", at: 10)])
  for date in ["03-01", "03-15", "06-28"] { case.settle(date, :team) }
  expect case.calendar(:director).size == 1
  expect case.changes(:director).all(change => change is :move(_, _))
}

test "a repeat that's thinned out, ended or canceled for a while is one change" {
  fortnightly = Series { ..weekly("03-01"), repeat: :weekly(2, [:monday], :monday) }
  canceled = Series { ..weekly("03-01"), is_canceled: true }
  (other, expected) = each<(List<Series>, List<Series>)>(
    (
      [fortnightly],
      [
        weekly("2026-09-07", until: "03-01"),
        Series { ..fortnightly, first: day("03-15"), last: day("06-21") },
      ],
    ),
    ([], [winter]),
    ([canceled], [winter, Series { ..canceled, last: day("06-28") }]),
  )
  var case = Case([mondays], [winter] + other)
  case.settle("06-28", :team, scope: :series)
  expect case.calendar(:director) == expected + [weekly("07-05")]
  expect case.changes(:director).size == 1
}

test "an added weekday is a repeat of its own, and leaves the old one as written" {
  twice = Series { ..mondays, repeat: :weekly(1, [:monday, :thursday], :monday) }
  var case = Case([mondays], [twice])
  case.settle("01-07", :team, scope: :series)
  expect case.calendar(:director) == [mondays, weekly("01-07", until: "06-24")]
}

test "two meetings a day that both shift are each paired with their own" {
  var case =
    Case([mondays, weekly("01-04", at: 15)], [weekly("01-04", at: 16), weekly("01-04", at: 10)])
  case.settle("01-04", :team, scope: :series)
  hours = case.changes(:director).filter_map(it => if it is :lasting(shift) {
    some((shift.before[0].slot, try shift.after?.slot))
  } else {
    none
  })

  expect hours.sorted() == [(hour(9), hour(10)), (hour(15), hour(16))]
}

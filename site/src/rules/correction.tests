import ../helpers { Sketch, day, half_year, hour, moving, period, skipping, sync, weekly }
import ./changes { Lasting }
import ./choices { Choice, Scope, Selection }
import ./compare { comparison_of }
import ./comparison { Comparison }
import ./days { Period }
import ./dispute { cancels }
import ./home_time
import ./merge
import ./repeat { Repeat }
import ./series { Meeting, Slot, expand, single_event }
import ./workspace { Workspace }

const home = "Europe/London"

// A workspace in the making, over the first half of 2027.
data Case {
  calendars: Calendars,
  comparison: Comparison,
  choices: Choices = Choices(),
  followers: Followers = Map(),
}

fn Case.new(director: List<Series>, team: List<Series>) -> Case {
  calendars = Both { director, team }
  Case { calendars, comparison: comparison_of(calendars, half_year, home) }
}

fn Case.corrected(self) -> Both<Correction> {
  correct(@calendars, Decisions {
    period: half_year,
    home,
    choices: @choices,
    followers: @followers,
  })
}

// Settles the dispute that's dated by a day, and says yes if it's just that one.
fn Case.settle(edit self, date: Str, choice: Choice, scope: Scope = :date) {
  dispute = @comparison.disputes.first_where(it => it.day() == day(date)) else panic("no dispute")
  @choices.settle(@comparison, Selection { dispute, scope }, choice)
  if scope == :date { @choices.revive(dispute, choice) }
}

// A calendar with a canceled endless repeat isn't allowed to follow.
fn Case.follow(edit self, side: Side) {
  if @calendars.of(side).any(it => it.title == "Sync" and it.is_canceled and it.is_endless()) {
    return
  }

  if @comparison.disputes.any(it => it.title == "Sync") { @followers[spelling.key("Sync")] = side }
}

fn Case.calendar(self, side: Side) -> List<Series> { @corrected().of(side).calendar }

fn Case.changes(self, side: Side) -> List<Change> {
  @corrected().of(side).changes.values().flatten()
}

const mondays = weekly("2026-09-07")

// This goes by the code that comparing uses, which correcting doesn't.
fn held(calendar: [Series], within: Period) -> Set<Meeting> {
  local = home_time.converted(Both { director: calendar.list(), team: [] }, within, home)
  Set.of(expand(local.director, within))
}

type Where = at_home | new_york | auckland
type Week = Int where 0 <= it < 45
type Nudge = Int where -3 <= it <= 3
type Mishap = skip | move(Nudge) | skip_and_add(Nudge)
type Pace = weekly | fortnightly | monthly | twice_weekly

// What a calendar makes of a series that both began with. It may change it from some week on.
type Story {
  turn: (Week, Nudge, Pace, Bool)?,
  mishaps: [(Week, Mishap); 4],
  end: Week?,
  fate: u8,
  extra: Sketch?,
}

type World { pace: Pace, place: Where, stories: Both<Story>, steps: [Step; 4] }
type Step { date: u8, scope: Scope, choice: Choice, says_yes: Bool }

fn paced(pace: Pace, first: days.Day, at: Int, place: Where) -> Series {
  weekday = days.weekday(first)
  repeat: Repeat = match pace {
    :weekly => :weekly(1, [weekday], :monday)
    :fortnightly => :weekly(2, [weekday], :monday)
    :twice_weekly => :weekly(1, [weekday, days.weekday(first + 2)], :monday)
    :monthly => :monthly(1, [:nth(min((days.date(first).day + 6) / 7, 4), weekday)])
  }

  zone: Text? = match place {
    :at_home => none
    :new_york => "America/New_York"
    :auckland => "Pacific/Auckland"
  }

  Series { title: "Sync", slot: hour(at), first, repeat, zone }
}

fn Story.calendar(self, pace: Pace, place: Where) -> List<Series> {
  start = day("2026-12-09")
  var events: List<Series> = [paced(pace, start, 9, place)]
  if @turn is some((week, nudge, new_pace, is_later)) {
    events[0].last = start + 7 * week + 3
    first = start + 7 * week + 7 + nudge
    events.push(
      paced(if @fate % 2 == 0 { pace } else { new_pace }, first, 9 + Int(is_later), place)
    )
  }

  edit latest = events[events.size - 1]
  if @end is some(week) and @fate % 3 == 0 { latest.last = latest.first + 7 * week }
  latest.is_canceled = @fate % 16 == 15
  for (week, mishap) in @mishaps {
    within = Period { first: start + 7 * week, last: start + 7 * week + 6 }
    index = events.find_where(it => not it.planned_days(within).is_empty()) else continue
    planned = events[index].planned_days(within)[0]
    events[index].exceptions[planned] = if mishap is :move(nudge) {
      :move(planned + nudge, hour(14))
    } else {
      :skip
    }

    if mishap is :skip_and_add(nudge) {
      events.push(single_event(Meeting { ..sync("01-01", at: 14), day: planned + nudge }))
    }
  }

  events + [@extra].filter_map(sketch => sketch?.series())
}

fn World.case(self) -> Case {
  calendars = @stories.map(story => story.calendar(@pace, @place))
  var case = Case(calendars.director, calendars.team)
  for step in @steps {
    if case.comparison.disputes.is_empty() { break }
    dispute = case.comparison.disputes[step.date % case.comparison.disputes.size]
    case.choices.settle(case.comparison, Selection { dispute, scope: step.scope }, step.choice)
    if step.says_yes { case.choices.revive(dispute, step.choice) }
  }

  case
}

const years = period("2026-10-01", "2029-06-30")

test "a settled date has just what was chosen, and every other meeting is as before" (
  world: World,
) {
  set_time_limit(120s)
  case = world.case()
  corrected = case.corrected()
  for side in Side.all {
    var expected = held(case.calendars.of(side), years)
    for dispute in case.comparison.disputes.filter(it => case.choices.get(it) is not none) {
      for meeting in dispute.meetings() { expected.swap_remove(meeting) }
    }

    for dispute in case.comparison.disputes { expected.extend(case.choices.kept(dispute)) }
    expect held(corrected.of(side).calendar, years) == expected
  }
}

test "with nothing settled, each calendar is as entered" (world: World) {
  case = Case { ..world.case(), choices: Choices() }
  expect case.corrected().map(it => it.calendar) == case.calendars
}

fn Case.goals(self) -> List<Goal> {
  spelled = spelling.unified(@calendars)
  @comparison.disputes
    .group_by(it => it.title)
    .map((title, own) => {
      events: Calendars = spelled.map(calendar => calendar.filter(it => it.title == title))
      Side.all.map(
        side => Goal(
          side,
          events,
          half_year,
          home,
          own,
          @choices,
          @followers.get(spelling.key(title)) == side,
        )
      )
    })
    .flatten()
}

test "the rewriting is exact, so the fallback isn't needed" (world: World, follower: Side?) {
  set_time_limit(120s)
  var case = world.case()
  if follower is some(side) { case.follow(side) }
  for goal in case.goals() {
    expect reach(goal) == rewriting.propose(goal, goal.window(), goal.outline(goal.window()))
  }
}

test "a change to one date is a skip or a move in its repeat" {
  var case = Case([skipping(mondays, "04-12")], [moving(mondays, "04-19", "04-20", at: 14)])
  case.settle("04-12", :director)
  case.settle("04-19", :team)
  for side in Side.all {
    expect case.calendar(side) == [moving(skipping(mondays, "04-12"), "04-19", "04-20", at: 14)]
  }

  expect case.changes(:team) == [:cancel(sync("04-12"))]
  expect case.changes(:director) == [:move(sync("04-19"), sync("04-20", at: 14))]

  case.settle("04-12", :team)
  case.settle("04-19", :both)
  expect case.calendar(:director) == [mondays, single_event(sync("04-20", at: 14))]
  expect case.changes(:director)
    == [:bring_back(day("04-12"), sync("04-12")), :add(sync("04-20", at: 14))]
  expect case.changes(:team) == [:add(sync("04-19"))]
}

test "a single event is kept as canceled just if the other calendar canceled it" {
  event = single_event(sync("04-12"))
  canceled = Series { ..event, is_canceled: true }
  (other, expected) = each<(List<Series>, List<Series>)>(([canceled], [canceled]), ([], []))
  var case = Case([event], other)
  case.settle("04-12", :team)
  expect case.calendar(:director) == expected
    and case.changes(:director) == [:cancel(sync("04-12"))]
}

test "a move in a repeat from another zone is by that zone's clock" {
  call = Series { ..mondays, zone: "America/New_York" }
  var case = Case([call], [moving(call, "03-15", "03-16", at: 11)])
  case.settle("03-15", :team)
  expect case.calendar(:director) == case.calendars.team
  expect case.changes(:director) == [:move(sync("03-15", at: 13), sync("03-16", at: 15))]
}

test "a corrected calendar keeps its own spelling and its order" {
  lunch = Series { ..weekly("01-05", at: 12), title: "Lunch" }
  loud = Series { ..mondays, title: "SYNC", slot: Slot { ..hour(9), place: "HALL" } }
  quiet = Series { ..mondays, slot: Slot { ..hour(9), place: "Hall" } }
  var case = Case([lunch, skipping(quiet, "04-12")], [loud, Series { ..lunch, title: "lunch" }])
  case.settle("04-12", :director)
  expect case.calendar(:team) == [skipping(loud, "04-12"), case.calendars.team[1]]
}

const winter = weekly("2026-09-07", until: "02-22")

test "a lasting change ends the repeat and starts another, and the old one resumes afterwards" {
  var case = Case([mondays], [winter, weekly("03-01", at: 10)])
  case.settle("03-01", :team, scope: :following)
  later = weekly("03-01", at: 10, until: "06-28")
  expect case.calendar(:director) == [winter, later, weekly("07-05")]
  expect case.changes(:director) == [
    :lasting(Lasting { before: [weekly("03-01", until: "06-28")], after: later, exceptions: [] }),
  ]
  expect case.calendar(:team) == case.calendars.team and case.changes(:team).is_empty()
}

test "a shift is one change, however the other calendar writes it" {
  dates = weekly("03-01", until: "06-28").planned_days(half_year)
  var moved = mondays
  for date in dates { moved.exceptions[date] = :move(date, hour(10)) }
  singles = dates.map(date => single_event(Meeting { ..sync("03-01", at: 10), day: date }))
  var case = Case([mondays], each<List<Series>>([moved], [winter] + singles))
  case.settle("03-01", :team, scope: :series)
  expect case.calendar(:director)
    == [winter, weekly("03-01", at: 10, until: "06-28"), weekly("07-05")]
  expect case.changes(:director).size == 1

  case.settle("03-01", :director, scope: :series)
  expect held(case.calendar(:team), half_year) == held([mondays], half_year)
  expect case.changes(:team).size == 1
}

test "a shift runs through open dates, cancellations and dates that keep both" {
  var case = Case([skipping(mondays, "04-12")], [winter, skipping(weekly("03-03"), "05-05")])
  case.settle("03-01", :team, scope: :series)
  case.choices.settle(
    case.comparison,
    Selection { dispute: case.comparison.disputes[1], scope: :date },
    none,
  )
  case.settle("06-07", :both)
  wednesdays =
    moving(skipping(skipping(weekly("03-03", until: "06-30"), "04-14"), "05-05"), "03-10", "03-08")
  expect case.calendar(:director)
    == [winter, wednesdays, single_event(sync("06-07")), weekly("07-05")]
  [:lasting(shift)] = case.changes(:director) else panic("it isn't one change")
  expect shift.exceptions == [
    :move(sync("03-10"), sync("03-08")),
    :keep_canceled(day("04-12"), day("04-14")),
    :cancel(sync("05-05")),
    :keep(sync("06-07")),
  ]
}

test "dates of a shift that are settled here and there are moves" {
  var case = Case([mondays], [winter, weekly("03-01", at: 10)])
  for date in ["03-01", "03-15", "06-28"] { case.settle(date, :team) }
  expect case.calendar(:director).size == 1
  expect case.changes(:director).all(change => change is :move(_, _))
}

test "a repeat that's thinned out, ended or canceled for a while is one change" {
  fortnightly = Series { ..weekly("03-01"), repeat: :weekly(2, [:monday], :monday) }
  canceled = Series { ..weekly("03-01"), is_canceled: true }
  (other, expected) = each<(List<Series>, List<Series>)>(
    (
      [fortnightly],
      [
        weekly("2026-09-07", until: "03-01"),
        Series { ..fortnightly, first: day("03-15"), last: day("06-21") },
      ],
    ),
    ([], [winter]),
    ([canceled], [winter, Series { ..canceled, last: day("06-28") }]),
  )
  var case = Case([mondays], [winter] + other)
  case.settle("06-28", :team, scope: :series)
  expect case.calendar(:director) == expected + [weekly("07-05")]
  expect case.changes(:director).size == 1
}

test "an added weekday is a repeat of its own, and leaves the old one as written" {
  twice = Series { ..mondays, repeat: :weekly(1, [:monday, :thursday], :monday) }
  var case = Case([mondays], [skipping(twice, "04-08")])
  case.settle("01-07", :team, scope: :series)
  expect case.calendar(:director) == [mondays, skipping(weekly("01-07", until: "06-24"), "04-08")]
}

test "two meetings a day that both shift are each paired with their own" {
  var case =
    Case([mondays, weekly("01-04", at: 15)], [weekly("01-04", at: 16), weekly("01-04", at: 10)])
  case.settle("01-04", :team, scope: :series)
  hours = case.changes(:director).filter_map(it => if it is :lasting(shift) {
    some((shift.before[0].slot, try shift.after?.slot))
  } else {
    none
  })

  expect hours.sorted() == [(hour(9), hour(10)), (hour(15), hour(16))]
}

test "a follower has the other's later meetings, but none on or from a date that it canceled" (
  world: World,
  side: Side,
) {
  set_time_limit(120s)
  var case = world.case()
  before = case.corrected()
  case.follow(side)
  if case.followers.is_empty() { return }
  after = case.corrected()
  expect held(after.of(side.other()).calendar, years)
    == held(before.of(side.other()).calendar, years)

  disputed = Set.of(case.comparison.disputes.flat_map(it => it.meetings()))
  local = home_time.converted(case.calendars, years, home)
  (was, is_now) = (held(before.of(side).calendar, years), held(after.of(side).calendar, years))
  leaders = held(case.calendars.of(side.other()), years)
  canceled = Set.of(
    local.of(side)
      .filter(it => it.title == "Sync")
      .flat_map(it => it.planned_days(years).filter(day => it.cancels(day)))
  )
  for meeting in was.keys() + is_now.keys() + leaders.keys() {
    if meeting.title != "Sync" or meeting.day <= half_year.last or disputed.has(meeting) {
      expect is_now.has(meeting) == was.has(meeting)
    } else if is_now.has(meeting) {
      expect leaders.has(meeting)
    } else if leaders.has(meeting) {
      // A date is moved by up to 40 days, and may stand for any in its month.
      expect not was.has(meeting) and canceled.any(day => (day - meeting.day).abs() <= 72)
    }
  }

  for found in local.of(side.other()).flat_map(it => it.occurrences(half_year.widened(500))) {
    is_new = is_now.has(found.meeting) and not was.has(found.meeting)
    if is_new and not cancels(local.of(side.other()), "Sync", found.meeting.day) {
      expect not canceled.has(found.planned) and not canceled.has(found.meeting.day)
    }
  }
}

test "a shift that's followed is one endless change" {
  var case = Case([mondays], [winter, weekly("03-01", at: 10)])
  case.follow(:director)
  expect case.calendar(:director) == [weekly("2026-09-07", until: "06-28"), weekly("07-05", at: 10)]
  case.settle("03-01", :team, scope: :following)
  expect case.calendar(:director) == case.calendars.team and case.changes(:director).size == 1
}

test "a later cancellation is carried through a change of day, however far off" {
  (canceled, new_day) =
    each(("08-30", "09-01"), ("2036-01-07", "2036-01-09"), ("2150-01-05", "2150-01-07"))
  var case = Case([skipping(mondays, canceled)], [winter, weekly("03-03")])
  case.settle("03-01", :team, scope: :series)
  case.follow(:director)
  expect case.calendar(:director) == [winter, skipping(weekly("03-03"), new_day)]
  [:lasting(shift)] = case.changes(:director) else panic("it isn't one change")
  expect shift.exceptions == [:keep_canceled(day(canceled), day(new_day))]
}

test "for ten years, a change of day across a weekend is read as it is within the period" {
  (canceled, new_day) =
    each(("2028-08-25", "2028-08-28"), ("2036-08-22", "2036-08-25"), ("2040-08-24", "2040-08-20"))
  var case =
    Case([skipping(weekly("01-01"), canceled)], [weekly("01-01", until: "02-26"), weekly("03-08")])
  case.settle("03-05", :team, scope: :series)
  case.follow(:director)
  expect case.calendar(:director)[1] == skipping(weekly("03-08"), new_day)
}

test "a cancellation at the period's end keeps a meeting after it from being followed" {
  var case = Case([skipping(weekly("01-05"), "06-29")], [weekly("01-07")])
  case.settle("01-05", :team, scope: :series)
  case.follow(:director)
  expect held(case.calendar(:director), period("06-25", "07-10")).keys() == [sync("07-08")]
}

test "a difference that reaches past the period goes by its own choice" {
  var case = Case([weekly("01-05")], [weekly("01-07")])
  case.follow(:director)
  expect held(case.calendar(:director), period("06-25", "07-10")).keys().sorted()
    == [sync("06-29"), sync("07-08")]
}

test "following a repeat that's the same but for some dates only changes those" {
  every_seven_days = Series { ..mondays, repeat: :daily(7) }
  team = moving(skipping(skipping(every_seven_days, "04-12"), "08-02"), "08-09", "08-10")
  var case = Case([skipping(mondays, "08-30")], [team])
  case.follow(:director)
  expect case.calendar(:director)
    == [moving(skipping(skipping(mondays, "08-30"), "08-02"), "08-09", "08-10")]
  expect case.changes(:director) == [
    :cancel(sync("08-02")),
    :move(sync("08-09"), sync("08-10")),
    :keep_canceled(day("08-30"), day("08-30")),
  ]
}

test "a follower takes the other's zone, and its end" {
  abroad = Series { ..weekly("03-01", until: "2031-03-03"), zone: "America/New_York" }
  var case = Case([mondays], [winter, abroad])
  case.settle("03-01", :team, scope: :series)
  case.follow(:director)
  expect case.calendar(:director) == [winter, abroad] and case.changes(:director).size == 1
}

test "a follower that only writes its later meetings twice keeps them as written" {
  twice = Series { ..mondays, repeat: :weekly(1, [:monday, :friday], :monday) }
  var case = Case([twice, weekly("01-08")], [skipping(twice, "04-12")])
  case.follow(:director)
  expect case.calendar(:director) == case.calendars.director
}

fn Case.applied(self) -> Workspace {
  var workspace = Workspace(@calendars, half_year)
  workspace.choices = @choices
  if @followers.values().first() is some(side) { expect workspace.follow("Sync", side) }
  workspace.apply_corrections(home)
  workspace
}

// Returns each meeting in the period that's disputed, with its side, and whether it needs a yes.
fn offered(disputes: [Dispute]) -> Map<(Side, Meeting), Bool> {
  var found = Map<(Side, Meeting), Bool>()
  for dispute in disputes {
    for side in Side.all {
      meeting = dispute.meeting(side) else continue
      if half_year.has(meeting.day) { found[(side, meeting)] = dispute.needs_yes.of(side) }
    }
  }

  found
}

test "after applying, just the open dates differ, and those that needed a yes still do" (
  world: World,
  follower: Side?,
) {
  set_time_limit(120s)
  var case = world.case()
  if follower is some(side) { case.follow(side) }
  workspace = case.applied()
  disputes = comparison_of(workspace.calendars, half_year, home).disputes
  before = offered(case.comparison.disputes.filter(it => case.choices.get(it) is none))
  after = offered(disputes)
  expect Set.of(after.keys()) == Set.of(before.keys())
  expect before.all((meeting, needs_yes) => after[meeting] or not needs_yes)
  expect workspace.choices.count_open(disputes) == disputes.size and workspace.followers.is_empty()
}

test "once all is settled, both calendars have just the merged meetings in the period" (
  world: World,
  rest: Choice,
  follower: Side?,
) {
  set_time_limit(120s)
  var case = world.case()
  if follower is some(side) { case.follow(side) }
  for dispute in case.comparison.disputes {
    if case.choices.get(dispute) is none { case.choices.revive(dispute, rest) }
  }

  merged = held(merge.merge(case.comparison, case.choices), half_year)
  for side in Side.all { expect held(case.calendar(side), half_year) == merged }
}

test "a date that needed a yes still does when all around it is gone" {
  var case =
    Case([skipping(weekly("01-01"), "05-07")], [weekly("01-01", until: "02-26"), weekly("03-08")])
  case.settle("03-05", each(Choice.director, :team, :both, :neither), scope: :series)
  canceled = case.comparison.disputes.filter(it => it.needs_yes.team)
  case.choices.forget(Set.of(canceled))
  disputes = comparison_of(case.applied().calendars, half_year, home).disputes
  expect offered(disputes) == Map.of_pairs([((Side.team, sync("05-10")), true)])
}

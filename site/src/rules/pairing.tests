import ../helpers {
  DayOfEveryMonth, Workday, compared, compared_in, day, half_year, hour, moving, period, skipping,
  weekly,
}
import ./compare { comparison_of }
import ./comparison { Comparison }
import ./days { Day }
import ./differences
import ./dispute { Dispute }
import ./repeat { MonthDay }
import ./series { Series }
import ./sides { Side }

// A week or a month, with the date that each calendar plans in it, and whether it cancels that.
data Round { planned: Both<Day>, is_canceled: Both<Bool> }

// A dispute's planned dates, and whether each needs a yes.
type Pair = (Day?, Day?, Both<Bool>)

fn pairs_in(comparison: Comparison) -> Set<Pair> {
  Set.of(
    comparison.disputes.map(
      it => (it.versions.director.planned(), it.versions.team.planned(), it.needs_yes)
    )
  )
}

// A round's two dates stand for each other, and one needs a yes just if the other was canceled.
fn pairs_of(rounds: [Round], within: Period) -> Set<Pair> {
  var pairs = Set<Pair>()
  for Round { planned, is_canceled } in rounds {
    is_held = Side.all.any(side => within.has(planned.of(side)) and not is_canceled.of(side))
    is_agreed = planned.director == planned.team and is_canceled.director == is_canceled.team
    needs_yes = Both { director: is_canceled.team, team: is_canceled.director }
    if is_held and not is_agreed { pairs.put((planned.director, planned.team, needs_yes)) }
  }

  pairs
}

fn with_skips(take calendar: List<Series>, side: Side, rounds: [Round]) -> List<Series> {
  for edit event in calendar {
    for round in rounds {
      if round.is_canceled.of(side) { event.exceptions[round.planned.of(side)] = :skip }
    }
  }

  calendar
}

// Writes each of a calendar's dates as a single event, which is canceled if the date was.
fn listed(calendar: [Series]) -> List<Series> {
  calendar.flat_map(series => {
    dates = series.planned_days(period("2026-11-01", "12-31"))
    dates.map(first => Series {
      title: series.title,
      slot: series.slot,
      first,
      is_canceled: series.cancels(first),
    })
  })
}

fn written(calendars: Both<List<Series>>, is_listed: Both<Bool>) -> Both<List<Series>> {
  Both {
    director: if is_listed.director { listed(calendars.director) } else { calendars.director },
    team: if is_listed.team { listed(calendars.team) } else { calendars.team },
  }
}

const as_repeats = Both { director: false, team: false }

// Counts the differences other than cancellations.
fn change_count(comparison: Comparison) -> Int {
  differences.subjects(comparison)
    .sum(subject => subject.differences.count(it => it.kind is not :canceled_by(_)))
}

// The rounds that both calendars cancel, and those that one does.
data Skips<T> { both: List<T> = [], director: List<T> = [], team: List<T> = [] }

fn canceling<T: Equal>(skips: Skips<T>, round: T) -> Both<Bool> {
  Both {
    director: skips.both.has(round) or skips.director.has(round),
    team: skips.both.has(round) or skips.team.has(round),
  }
}

type Week = Int where -5 <= it <= 25  // Week 0 begins on 4 January, and week 25 on 28 June.

// The team goes to another workday in the week `since`. Both stop after June if `ends` is set.
data WeeklyChange {
  from: Workday,
  to: Workday,
  since: Week,
  ends: Bool,
  skips: Skips<Week>,
  is_listed: Both<Bool> = as_repeats,
}

fn in_week(week: Int, workday: Int) -> Day { day("01-04") + 7 * week + workday }

fn every_week(first: Day, last: Day? = none) -> Series {
  Series { ..weekly("01-04"), first, last, repeat: :weekly(1, [days.weekday(first)], :monday) }
}

fn expect_paired_by_week(change: WeeklyChange) {
  WeeklyChange { from, to, since, ends, skips, is_listed } = change

  // One or two single events are no series, and may be moves, which moves.tests checks.
  if is_listed.team and ends and since >= 24 { return }
  rounds = List.filled_by(31, index => {
    week = Week(index - 5)
    team = in_week(week, if week < since { from } else { to })
    Round {
      planned: Both { director: in_week(week, from), team },
      is_canceled: canceling(skips, week),
    }
  })

  last: Day? = if ends { day("07-04") } else { none }
  director = [every_week(in_week(-5, from), last: last)]
  team = [
    every_week(in_week(-5, from), last: in_week(since - 1, from)),
    every_week(in_week(since, to), last: last),
  ]

  calendars = Both {
    director: with_skips(director.list(), :director, rounds),
    team: with_skips(team.list(), :team, rounds),
  }

  found = compared_in(written(calendars, is_listed), half_year)
  expect pairs_in(found) == pairs_of(rounds, half_year)
  expect change_count(found) <= 1
}

test "a change of workday is paired week by week, whoever cancels which" (change: WeeklyChange) {
  expect_paired_by_week(change)
}

test "every change of workday survives a week off before it, at it, within it or at the end" {
  (from, to, off) = (each(0..=4), each(0..=4), each(7, 8, 14, 25))
  skips = Skips<Week> { both: [off], director: [18] }
  expect_paired_by_week(WeeklyChange { from, to, since: 8, ends: false, skips })
}

type WeekInPeriod = Week where it >= 0

test "a series that runs for only some of the other's weeks is paired week by week" (
  workdays: Both<Workday>,
  shorter: Side,
  start: WeekInPeriod,
  length: WeekInPeriod?,
  is_fortnightly: Bool,
  is_listed: Both<Bool>,
  skips: Skips<Week>,
) {
  interval: repeat.Interval = if is_fortnightly { 2 } else { 1 }

  // One or two single events are no series, and stand for the nearest dates.
  if is_listed.of(shorter) and length is some(weeks) and weeks < 2 * interval { return }
  var series = workdays.map(workday => Series {
    ..every_week(in_week(start - 40, workday)),
    repeat: :weekly(interval, [days.workdays[workday]], :monday),
  })

  series.of(shorter).first = in_week(start, 0)
  series.of(shorter).last = length.map(weeks => in_week(start + weeks, 4))
  for side in Side.all {
    for week in -5..=25 {
      if canceling(skips, week).of(side) {
        series.of(side).exceptions[in_week(week, workdays.of(side))] = :skip
      }
    }
  }

  calendars = written(Both { director: [series.director], team: [series.team] }, is_listed)
  for dispute in compared_in(calendars, half_year).disputes {
    own = dispute.versions.of(shorter).planned() else continue
    expect dispute.versions.of(shorter.other()).planned()
      == own + workdays.of(shorter.other()) - workdays.of(shorter)
  }
}

test "of several meetings a day, just those that were canceled need a yes on another" (
  workdays: Both<Workday>,
  is_later: Bool,
  week: WeekInPeriod,
  skips: Both<[Bool; 3]>,
) {
  // On one day, the claims have a cancellation ask for a yes on all of that title's meetings.
  if workdays.director == workdays.team { return }
  var calendars: Both<List<Series>> = Both { director: [], team: [] }
  var expected = Set<series.Meeting>()
  for side in Side.all {
    for index, start in [15, 9, 12] {
      slot = hour(start + 2 * Int(is_later and side == :team))
      date = in_week(week, workdays.of(side))
      var event = Series { ..every_week(in_week(-5, workdays.of(side))), slot }
      if skips.of(side)[index] {
        event.exceptions[date] = :skip
      } else if skips.of(side.other())[index] and half_year.has(date) {
        expected.add(series.Meeting { title: "Sync", day: date, slot })
      }

      calendars.of(side).push(event)
    }
  }

  found = compared_in(calendars, half_year).disputes.flat_map(
    it => Side.all.filter(side => it.needs_yes.of(side)).filter_map(side => it.meeting(side))
  )
  expect Set.of(found) == expected
}

test "a shift into another week is one difference, if both calendars cancel the same meeting" {
  shift = each(-6..=6)
  var director = weekly("01-06"), team = every_week(day("03-03") + shift)
  director.exceptions[day("04-14")] = :skip
  team.exceptions[day("04-14") + shift] = :skip
  team.slot = hour(10)
  found = compared([director], [weekly("01-06", until: "02-24"), team])
  expect differences.subjects(found)[0].differences.size == 1
}

test "a week off in both leaves the other pairs as they were, even if they span two weeks" {
  // These take a Wednesday to a workday in its own week, the one before or the one after.
  shift = each(-6, -5, -2, -1, 1, 2, 5, 6, 8, 9)
  (director, winter) = (weekly("01-06"), weekly("01-06", until: "02-24"))
  shifted = every_week(day("03-03") + shift)
  week_off = ["04-12", "04-13", "04-14", "04-15", "04-16"]
  var resting = Both { director, team: shifted }
  for date in week_off {
    resting = Both {
      director: skipping(resting.director, date),
      team: skipping(resting.team, date),
    }
  }

  others = pairs_in(compared([director], [winter, shifted]))
    .filter(pair => week_off.all(date => pair.0 != day(date) and pair.1 != day(date)))
  expect others.size >= 15
  expect pairs_in(compared([resting.director], [winter, resting.team])).has_all(others)
}

// Returns the days of the team's meetings that need a yes.
fn needing_yes(director: List<Series>, team: List<Series>) -> List<Day> {
  found = compared(director, team).disputes.filter(it => it.needs_yes.team)
  found.filter_map(it => it.meeting(:team)?.day)
}

test "a cancellation keeps to its week if both series stop midweek" {
  director = skipping(weekly("01-04", until: "06-30"), "05-10")
  team: List<Series> = [weekly("01-04", until: "02-22"), weekly("03-05", until: "06-30")]
  expect needing_yes([director], team) == [day("05-14")]
}

test "a cancellation keeps to its week if the new day starts after a gap" {
  team: List<Series> = [weekly("01-04", until: "02-22"), weekly("03-10")]
  expect needing_yes([skipping(weekly("01-04"), "03-01")], team) == []
  expect needing_yes([skipping(weekly("01-04"), "05-10")], team) == [day("05-12")]
}

test "no other week of a repeat needs a yes for a week off in both" {
  mondays = skipping(weekly("01-04"), "04-12")
  expect needing_yes([Series { ..mondays, last: day("04-12") }], [mondays]) == []
  expect needing_yes([mondays], [mondays, skipping(weekly("01-08"), "04-16")]) == []
}

test "what takes the place of a meeting that both canceled needs a yes, even as a repeat" {
  mondays = skipping(weekly("01-04"), "04-12")
  expect needing_yes([mondays], [mondays, Series { ..weekly("04-20"), repeat: :once }])
    == [day("04-20")]
  expect needing_yes([mondays], [Series { ..mondays, last: day("04-12") }, weekly("04-14")])
    == [day("04-14")]
}

test "a repeat from another zone is paired as one at home is" {
  director: List<Series> = [skipping(weekly("01-04"), "02-22")]
  team: List<Series> = [skipping(weekly("01-04", until: "02-22"), "02-22"), weekly("03-03")]
  expect compared_from_iceland(director, team, half_year) == compared(director, team)
}

// Iceland's clocks show UTC all year.
fn compared_from_iceland(director: [Series], team: [Series], within: Period) -> Comparison {
  calendars = Both {
    director: director.map(it => Series { ..it, zone: "Atlantic/Reykjavik" }),
    team: team.map(it => Series { ..it, zone: "Atlantic/Reykjavik" }),
  }

  comparison_of(calendars, within, "UTC")
}

fn monthly(first: Day, name: MonthDay, last: Day? = none) -> Series {
  Series { ..weekly("01-04"), first, last, repeat: :monthly(1, [name]) }
}

type Month = Int where 1 <= it <= 8
type Margin = Int where 0 <= it <= 85

// The team goes to another day in the month `since`. Both stop after June if `ends` is set, and the
// margins are cut from the period.
data MonthlyChange {
  from: DayOfEveryMonth,
  to: DayOfEveryMonth,
  since: Month,
  ends: Bool,
  skips: Skips<Month>,
  margins: (Margin, Margin) = (0, 0),
  is_listed: Both<Bool> = as_repeats,
}

fn in_month(month: Int, name: MonthDay) -> Day {
  dates = List.filled_by(31, index => days.of(2027, month, index + 1)).filter_map(it => it)
  dates.first_where(it => name.matches(it)) else panic("the month has no such day")
}

fn expect_paired_by_month(change: MonthlyChange) {
  MonthlyChange { from, to, since, ends, skips, margins, is_listed } = change
  rounds = List.filled_by(8, index => {
    month = Month(index + 1)
    planned = Both {
      director: in_month(month, from),
      team: in_month(month, if month < since { from } else { to }),
    }

    Round { planned, is_canceled: canceling(skips, month) }
  })

  // A single event this near its own calendar's cancellation is a move, which moves.tests checks.
  is_move = rounds.any(
    off => off.is_canceled.team
      and rounds.any(
        held => not held.is_canceled.team and (held.planned.team - off.planned.team).abs() <= 14
      )
  )
  if is_listed.team and is_move { return }

  last: Day? = if ends { day("06-30") } else { none }
  changed = in_month(since, :date(1))
  director: List<Series> = [monthly(day("01-01"), from, last: last)]
  team: List<Series> = [
    monthly(day("01-01"), from, last: changed - 1),
    monthly(changed, to, last: last),
  ]
  within = Period { first: half_year.first + margins.0, last: half_year.last - margins.1 }
  calendars = Both {
    director: with_skips(director, :director, rounds),
    team: with_skips(team, :team, rounds),
  }

  found = compared_in(written(calendars, is_listed), within)
  expect pairs_in(found) == pairs_of(rounds, within)
  expect change_count(found) <= 1
}

// Whether one day of the month is always the same few days before another in the next month.
fn is_just_before(early: MonthDay, late: MonthDay, count: Int) -> Bool {
  gaps = List.filled_by(count - 1, index => in_month(index + 2, late) - in_month(index + 1, early))
  gaps.all(gap => gap == gaps[0] and gap < 7)
}

test "a monthly change is paired month by month, whoever cancels which" (change: MonthlyChange) {
  // The rule's exception has its own tests. It applies here only if the period leaves out January.
  count = if change.ends { 6 } else { 12 }
  is_shift =
    is_just_before(change.from, change.to, count) or is_just_before(change.to, change.from, count)
  if is_shift and change.since == 1 and change.margins.0 >= 31 { return }
  expect_paired_by_month(change)
}

const usual_days: List<MonthDay> =
  days.workdays.flat_map(it => [MonthDay.nth(1, it), :nth(2, it), :nth(3, it), :last(it)])

test "each change between a month's first, second, third and last workdays is paired by month" {
  (from, ends) = (each(0..usual_days.size), each(false, true))
  skips = Skips<Month> { both: [4], director: [5] }
  for to in usual_days {
    expect_paired_by_month(MonthlyChange { from: usual_days[from], to, since: 3, ends, skips })
  }
}

test "a series that's always a day away is that shift, wherever either starts or stops" {
  first = each("2026-01-01", "02-01", "03-01")
  ends: List<Day?> = [none, day("04-30"), day("06-30")]
  director = monthly(day(each("2026-01-31", "01-31")), :last_day, last: ends[each(0..3)])
  team = monthly(day(first), :date(1), last: ends[each(0..3)])
  expect needing_yes([skipping(director, "03-31")], [team]) == [day("04-01")]
  expect needing_yes([skipping(team, "04-01")], [director]) == [day("03-31")]
}

test "two series that start in the same month of the period are paired by month" {
  (from, to) = each((MonthDay.nth(1, :tuesday), MonthDay.last(:wednesday)), (:last_day, :date(2)))
  expect_paired_by_month(MonthlyChange {
    from,
    to,
    since: 1,
    ends: true,
    skips: Skips {},
    margins: (5, 0),
  })
}

test "a monthly series counts as a shift if it's always six days away, but not seven" {
  (date, expected) = each((2, "04-02"), (6, "04-06"), (7, "03-07"))
  director = skipping(monthly(day("2026-01-01"), :last_day), "03-31")
  expect needing_yes([director], [monthly(day("2026-01-01"), :date(date))]) == [day(expected)]
}

test "a series that's six days away only for now is paired by month" {
  // The first Tuesday is six days after the last Wednesday until September.
  director = skipping(monthly(day("2026-01-01"), :last(:wednesday)), "04-28")
  expect needing_yes([director], [monthly(day("2026-01-01"), :nth(1, :tuesday))]) == [day("04-06")]
}

const first_mondays = monthly(day("01-04"), :nth(1, :monday))
const third_thursdays = monthly(day("01-21"), :nth(3, :thursday))

test "a moved meeting stands for the month that it was planned in" {
  (canceled, planned) = each(("05-03", "05-20"), ("10-04", "10-21"))

  // The director holds another month's meeting on 7 June.
  team = moving(third_thursdays, planned, "06-07", at: 14)
  expect needing_yes([skipping(first_mondays, canceled)], [team]) == [day("06-07")]
}

test "a single event needs a yes for a month that both cancel, but no other month does" {
  director = skipping(monthly(day("01-29"), :last(:friday), last: day("04-30")), "04-30")
  team = skipping(first_mondays, "04-05")
  expect needing_yes([director], [team]) == []
  expect needing_yes([director], [team, Series { ..weekly("04-28"), repeat: :once }])
    == [day("04-28")]
}

test "a monthly repeat from another zone is paired as one at home is" {
  (director, team) = each(
    (skipping(first_mondays, "10-04"), moving(third_thursdays, "10-21", "03-10")),
    (skipping(monthly(day("01-31"), :last_day), "10-31"), monthly(day("02-01"), :date(1))),
    (monthly(day("01-27"), :last(:wednesday)), monthly(day("02-02"), :nth(1, :tuesday))),
  )
  within = period("01-20", "05-04")
  expect compared_from_iceland([director], [team], within)
    == compared_in(Both { director: [director], team: [team] }, within)
}

test "a series that only begins in March keeps to its weeks" {
  expect needing_yes([skipping(weekly("01-08"), "05-07")], [weekly("03-01")]) == [day("05-03")]
  expect needing_yes([skipping(weekly("03-03"), "03-03")], [weekly("01-04")]) == [day("03-01")]
}

test "a canceled week needs a yes in a calendar that lists each week" {
  mondays = listed([weekly("03-01", until: "04-19")])
  expect needing_yes([skipping(weekly("01-08"), "04-09")], mondays) == [day("04-05")]
}

test "a date after the period doesn't take another week's meeting" {
  (director, team) = (skipping(weekly("06-24"), "06-24"), skipping(weekly("01-08"), "06-25"))
  expect compared([director], [team]).disputes.all(it => it.versions.director is :absent)
}

test "of two meetings a day, each that was canceled needs a yes on its new day" {
  team: List<Series> = [weekly("01-05"), weekly("01-05", at: 16)]
  director = [weekly("01-04"), weekly("01-04", at: 16)].map(it => skipping(it, "04-12"))
  expect needing_yes(director, team) == [day("04-13"), day("04-13")]
}

test "occasional single events aren't taken for a monthly meeting" {
  director =
    listed([skipping(weekly("03-30", until: "03-30"), "03-30"), weekly("04-20", until: "04-20")])
  team = listed([weekly("04-01", until: "04-01"), weekly("06-01", until: "06-01")])
  expect needing_yes(director, team) == [day("04-01")]
}

test "two lists are paired by month just if each has three months in a row" (
  has_month: Both<[Bool; 6]>,
) {
  var calendars: Both<List<Series>> = Both { director: [], team: [] }
  for (side, date) in [(Side.director, 1), (:team, 16)] {
    for index, is_held in has_month.of(side) {
      first = in_month(index + 7, :date(date))
      if is_held {
        calendars.of(side).push(Series { title: "Sync", slot: hour(9), first })
      }
    }
  }

  is_monthly =
    Side.all.all(side => [0, 1, 2, 3].any(at => not has_month.of(side)[at..at + 3].has(false)))
  shared = [0, 1, 2, 3, 4, 5].count(index => has_month.director[index] and has_month.team[index])
  pairs = pairs_in(compared_in(calendars, period("07-01", "12-31")))
  expect pairs.count(pair => pair.0 is not none and pair.1 is not none)
    == if is_monthly { shared } else { 0 }
}

type Few = Int where 1 <= it <= 6
type DayOfYear = Int where 0 <= it < 365
type Distance = Int where -45 <= it <= 45

table Clock | zone: Str?         | start: Int {
  home      | none               | 9
  home_late | none               | 15
  // Its day in London changes in the weeks when only America has changed its clocks.
  new_york  | "America/New_York" | 19
  auckland  | "Pacific/Auckland" | 9
}

// A weekly repeat that has run since 2025. It may end three months after 2027.
data Weekly {
  weekdays: [days.Weekday; 3],
  interval: Few,
  is_rare: Bool,
  week_start: days.Weekday,
  first: DayOfYear,
  ends: Bool,
  clock: Clock,
}

fn Weekly.series(self) -> Series {
  interval = if @is_rare { 7 + 3 * @interval } else { @interval }
  Series {
    title: "Sync",
    slot: hour(@clock.start),
    first: day("2025-10-01") + @first,
    repeat: :weekly(interval, Set.of(@weekdays).keys(), @week_start),
    last: if @ends { day("2028-03-31") } else { none },
    zone: @clock.zone.map(it => "{it}"),
  }
}

// Each change skips one of the dates in and around 2027, or moves it by some days.
fn changed(take series: Series, changes: [(u8, Distance?)]) -> Series {
  planned = series.planned_days(period("2026-11-01", "2028-02-29"))
  for (index, by) in changes {
    from = planned[index % planned.size]
    series.exceptions[from] = if by is some(days) { :move(from + days, series.slot) } else { :skip }
  }

  series
}

fn part_of_2027(ends: [DayOfYear; 2]) -> Period {
  Period { first: day("01-01") + min(ends[0], ends[1]), last: day("01-01") + max(ends[0], ends[1]) }
}

fn disputes_of(repeats: Both<Series>, within: Period) -> List<Dispute> {
  calendars: Both<List<Series>> = repeats.map(it => [it])
  comparison_of(calendars, within, "Europe/London").disputes
}

test "two long-running weekly repeats have the same pairs, and need the same yeses, in any period" (
  repeats: Both<Weekly>,
  changes: Both<List<(u8, Distance?)>>,
  periods: [[DayOfYear; 2]; 3],
) {
  calendars = Both {
    director: changed(repeats.director.series(), changes.director),
    team: changed(repeats.team.series(), changes.team),
  }

  whole = disputes_of(calendars, period("01-01", "12-31"))
  for within in periods.map(ends => part_of_2027(ends)) {
    expect Set.of(disputes_of(calendars, within))
      == Set.of(whole.filter(it => it.meetings().any(meeting => within.has(meeting.day))))
  }
}

fn share_a_week(a: Day, b: Day) -> Bool { days.weeks_of(a).any(it => days.weeks_of(b).has(it)) }

test "a long-running repeat's meeting stays in its week while one there has no partner" (
  repeats: Both<Weekly>,
  ends: [DayOfYear; 2],
) {
  disputes =
    disputes_of(repeats.map(it => Weekly { ..it, clock: :home }.series()), part_of_2027(ends))
  planned = disputes.map(dispute => dispute.versions.map(it => it.planned()))
  others = planned.filter(it => match (it.director, it.team) {
    (some(director), some(team)) => not share_a_week(director, team)
    else => true
  })

  for director in others.filter_map(it => it.director) {
    expect not others.any(it => it.team is some(team) and share_a_week(director, team))
  }
}

test "if a day earlier and a day later fit equally well, the team's is the later" {
  middle = day("2026-09-07") + each(0..7)
  (one, two) = (every_week(middle), [middle - 1, middle + 1].map(it => days.weekday(it)))
  around = Series { ..one, repeat: :weekly(1, two.list(), :monday) }
  repeats = each(Both { director: one, team: around }, Both { director: around, team: one })
  for length in 7..21 {
    disputes = disputes_of(repeats, Period { first: day("03-01"), last: day("03-01") + length })
    shifts =
      disputes.filter_map(it => (try it.meeting(:team)).day - (try it.meeting(:director)).day)
    expect Set.of(shifts).keys() == [1]
  }
}

test "a less frequent series keeps to its weeks even if it starts in the period" (
  workdays: Both<Workday>,
  rarer: Side,
  is_every_third: Bool,
  start: Few,
  length: u8,
) {
  var repeats = workdays.map(workday => every_week(in_week(-20, workday)))
  repeats.of(rarer).first = in_week(start, 0)
  repeats.of(rarer).repeat =
    :weekly(if is_every_third { 3 } else { 2 }, [days.workdays[workdays.of(rarer)]], :monday)
  for dispute in disputes_of(repeats, Period { first: day("01-01"), last: day("03-31") + length }) {
    own = dispute.versions.of(rarer).planned() else continue
    expect dispute.versions.of(rarer.other()).planned()
      == own + workdays.of(rarer.other()) - workdays.of(rarer)
  }
}

const old_mondays = weekly("2026-09-07")

test "a meeting that's moved far onto one that both calendars hold has no partner in any period" {
  repeats = Both { director: moving(old_mondays, "03-22", "06-07"), team: old_mondays }
  disputes = disputes_of(repeats, period("01-01", each("03-31", "06-30")))
  expect disputes.map(it => (it.versions.director, it.day())) == [(:absent, day("03-22"))]
}

test "a meeting that takes a canceled date's place leaves its own week's needing a yes" {
  director = skipping(moving(old_mondays, "04-12", "04-19"), "04-19")
  expect needing_yes([director], [old_mondays]) == [day("04-12")]
}

test "beside two long-running repeats, a single event stands for the nearest date that's left" {
  director = skipping(skipping(old_mondays, "03-29"), "04-12")
  tuesdays = Series { ..weekly("2026-09-15"), repeat: :weekly(2, [:tuesday], :monday) }
  team: List<Series> = [skipping(tuesdays, "04-13"), Series { ..weekly("04-14"), repeat: :once }]
  expect needing_yes([director], team) == [day("03-30"), day("04-14")]
  expect needing_yes(
    [skipping(old_mondays, "04-05")],
    [tuesdays, Series { ..weekly("04-07"), repeat: :once }],
  ) == [day("04-07")]
}

test "two fortnightly repeats in opposite weeks are one shift, however they're written" {
  every_other = each(repeat.Repeat.weekly(2, [:monday], :sunday), :daily(14))
  repeats = Both { director: old_mondays, team: weekly("2026-09-14") }.map(it => Series {
    ..it,
    repeat: every_other,
  })

  for dispute in disputes_of(repeats, period("01-01", each("03-31", "04-07", "04-14"))) {
    expect dispute.meeting(:team)?.day == dispute.meeting(:director).map(it => Day(it.day + 7))
  }
}

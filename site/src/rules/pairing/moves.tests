import ../../formats/summary
import ../../helpers { DayOfEveryMonth, Workday, compared, day, half_year, hour, skipping, weekly }
import ../differences
import ../repeat { MonthDay }
import ../series { single_event }
import ../sides { Both, Side }

// One of a series' dates, and the meeting that it's moved to.
data Move { from: Day, to: Meeting }

fn move(from: Day, to: Day, at: Int = 9) -> Move {
  Move { from, to: Meeting { title: "Sync", day: to, slot: hour(at) } }
}

fn as_moves(take series: Series, moves: [Move]) -> List<Series> {
  for Move { from, to } in moves { series.exceptions[from] = :move(to.day, to.slot) }
  [series]
}

fn as_singles(take series: Series, moves: [Move]) -> List<Series> {
  for Move { from, .. } in moves { series.exceptions[from] = :skip }
  moves.map(it => single_event(it.to)) + [series]
}

// Returns each of `own`'s meetings that needs a yes, with the cancellation that's shown beside it.
fn needing_yes(side: Side, own: List<Series>, other: List<Series>) -> Map<Meeting, Day?> {
  comparison = if side == :director { compared(own, other) } else { compared(other, own) }
  var found = Map<Meeting, Day?>()
  for dispute in comparison.disputes.filter(it => it.needs_yes.of(side)) {
    meeting = dispute.meeting(side) else panic("only a meeting needs a yes")
    found[meeting] = if dispute.versions.of(side.other()) is :canceled(_, date) {
      date
    } else {
      none
    }
  }

  found
}

type Rhythm = weeks(Workday, Workday) | months(DayOfEveryMonth, DayOfEveryMonth)

// Returns two series that start in the same week or month.
fn Rhythm.series(self) -> (Series, Series) {
  match self {
    :weeks(own, other) => (every_week(own), every_week(other))
    :months(own, other) => (every_month(own), every_month(other))
  }
}

fn every_week(workday: Workday) -> Series {
  Series { ..weekly("01-04"), repeat: :weekly(1, [days.workdays[workday]], :monday) }
}

fn every_month(name: MonthDay) -> Series {
  Series { ..weekly("01-01"), repeat: :monthly(1, [name]) }
}

fn nth_date(series: Series, round: Int) -> Day {
  series.repeat.nth_day(series.first, round) else panic("it never ends")
}

type Round = Int where 2 <= it <= 5
type Distance = Int where -30 <= it <= 30

// One calendar moves its meeting in a week or a month, which the other may have canceled.
data Case { side: Side, rhythm: Rhythm, round: Round, by: Distance, is_canceled: Bool }

fn expect_same_yes(case: Case) {
  var (own, other) = case.rhythm.series()
  (from, canceled) = (nth_date(own, case.round), nth_date(other, case.round))
  moved = move(from, from + case.by, at: 14)
  var expected = Map<Meeting, Day?>()
  if case.is_canceled {
    other.exceptions[canceled] = :skip
    if half_year.has(moved.to.day) { expected[moved.to] = canceled }
  }

  expect needing_yes(case.side, as_moves(own, [moved]), [other]) == expected

  // Beyond this, README.md doesn't count a single event as a move.
  keeps_month = case.rhythm is :months(_, _) and month_number(moved.to.day) == month_number(from)
  if case.by.abs() <= 14 or keeps_month {
    expect needing_yes(case.side, as_singles(own, [moved]), [other]) == expected
  }
}

test "a move needs the same yes, however it's written" (case: Case) { expect_same_yes(case) }

test "each move of up to 14 days between any two workdays needs the same yes in both forms" {
  (side, rhythm) = (each(Side.director, :team), Rhythm.weeks(each(0..=4), each(0..=4)))
  for by in -14..=14 {
    expect_same_yes(Case { side, rhythm, round: 4, by, is_canceled: true })
  }
}

test "each move of a monthly meeting, in its month or out, needs the same yes in both forms" {
  (early, late) = (MonthDay.nth(1, :monday), MonthDay.last(:friday))
  rhythm = each(Rhythm.months(late, early), :months(early, late), :months(early, early))
  (side, is_canceled) = (each(Side.director, :team), each(true, false))
  for by in -30..=30 {
    expect_same_yes(Case { side, rhythm, round: 4, by, is_canceled })
  }
}

type DayOfPeriod = Int where 0 <= it <= 180

test "a move into the period needs a yes just if its round was canceled, however far off" (
  side: Side,
  rhythm: Rhythm,
  seed: u8,
  to: DayOfPeriod,
  is_canceled: [Bool; 3],
) {
  var (own, other) = rhythm.series()
  (own.first, other.first) = (day("2026-06-01"), day("2026-06-01"))

  // The other calendar may cancel that week or month, and those on each side of it.
  round = 2 + Int(seed) % (if rhythm is :weeks(_, _) { 80 } else { 20 })
  for index in 0..3 {
    if is_canceled[index] { other.exceptions[nth_date(other, round + index - 1)] = :skip }
  }

  moved = move(nth_date(own, round), day("01-01") + to, at: 14)

  // The monthly rule's exception has its own tests.
  is_shift = [-1, 1].any(step => (nth_date(other, round + step) - moved.from).abs() < 7)
  if rhythm is :months(_, _) and is_shift { return }
  expect needing_yes(side, as_moves(own, [moved]), [other]).has(moved.to)
    == (is_canceled[1] or other.cancels(moved.to.day))
}

type AnyRound = Int where 1 <= it <= 6

test "beside a move, each meeting of a canceled week or month needs a yes" (
  case: Case,
  own_skips: List<AnyRound>,
  other_skips: List<AnyRound>,
) {
  var (own, other) = case.rhythm.series()
  from = nth_date(own, case.round)
  moved = move(from, from + case.by % 15, at: 14)
  if moved.to.day < day("01-01") { return }

  var expected = Set.of([moved.to])
  for round in other_skips + [case.round] { other.exceptions[nth_date(other, round)] = :skip }
  for round in 1..=6 {
    if round == case.round { continue }

    // A single event counts as a move from the nearest skip.
    date = nth_date(own, round)
    if own_skips.has(round) and (moved.to.day - date).abs() > (moved.to.day - from).abs() {
      own.exceptions[date] = :skip
    } else if other_skips.has(round) {
      expected.add(Meeting { title: "Sync", day: date, slot: hour(9) })
    }
  }

  for written in [as_moves(own, [moved]), as_singles(own, [moved])] {
    expect Set.of(needing_yes(case.side, written, [other]).keys()) == expected
  }
}

test "of two moves in a row, just the canceled week's needs a yes" {
  // 16 April is nearer to the second skip than to its own.
  moves = [move(day("04-12"), day("04-16")), move(day("04-19"), day("04-23"))]
  team = each(as_moves(weekly("01-04"), moves), as_singles(weekly("01-04"), moves))
  (canceled, index) = each(("04-13", 0), ("04-20", 1))
  expect needing_yes(:team, team, [skipping(weekly("01-05"), canceled)]).keys() == [moves[index].to]
}

test "a move onto a canceled date leaves that week's own meeting needing a yes too" {
  moves = [move(day("04-07"), day("04-12"))]
  team = each(as_moves(weekly("01-06"), moves), as_singles(weekly("01-06"), moves))
  found = needing_yes(:team, team, [skipping(weekly("01-04"), "04-12")])
  expect found.keys().map(it => it.day).sorted() == [day("04-12"), day("04-14")]
}

test "a canceled month's single event needs a yes even if no skip goes with it" {
  (fridays, mondays) = Rhythm.months(:last(:friday), :nth(1, :monday)).series()
  april = move(day("04-30"), day("04-29")).to
  around: List<Series> = [
    Series { ..fridays, last: day("03-31") },
    Series { ..fridays, first: day("05-01") },
  ]
  found = needing_yes(each(:director, :team), around + [single_event(april)], [
    skipping(mondays, "04-05"),
  ])
  expect found == Map.of_pairs([(april, some(day("04-05")))])
}

test "a single event in another month, over 14 days from a month off, is no move" {
  (team, director) = Rhythm.months(:last(:friday), :nth(1, :monday)).series()
  singles = as_singles(team, [move(day("04-30"), day("05-15"))])
  expect needing_yes(:team, singles, [skipping(director, "04-05")]).is_empty()
}

test "a date that both move to one day, by a skip and a single event, needs no yes" {
  director = as_singles(weekly("01-04"), [move(day("04-12"), day("04-13"))])
  team = as_singles(weekly("01-04", at: 10), [move(day("04-12"), day("04-13"), at: 10)])
  expect needing_yes(:team, team, director).is_empty()
  expect needing_yes(:director, director, team).is_empty()
}

test "a meeting that's moved in from a canceled week needs a yes, though the weekdays differ" {
  team = as_moves(weekly("01-06"), [move(day("07-21"), day("06-25"))])
  expect needing_yes(:team, team, [skipping(weekly("01-04"), "07-19")]).values()
    == [some(day("07-19"))]
}

test "two dates that are moved to one meeting need a yes if the nearer was canceled" {
  team = as_moves(weekly("01-04"), ["04-12", "04-19"].map(from => move(day(from), day("04-14"))))
  expect needing_yes(:team, team, [skipping(weekly("01-04"), "04-12")]).size == 1
}

test "a meeting that several dates were moved to needs a yes if any of them was canceled" (
  side: Side,
  rounds: [AnyRound; 3],
  canceled: AnyRound,
  to: DayOfPeriod,
) {
  var (own, other) = Rhythm.weeks(0, 0).series()
  other.exceptions[nth_date(other, canceled)] = :skip
  moves = rounds.map(round => move(nth_date(own, round), day("01-01") + to, at: 14))
  expect needing_yes(side, as_moves(own, moves), [other]).has(moves[0].to)
    == (rounds.has(canceled) or other.cancels(moves[0].to.day))
}

// Returns the sentences, and each dispute's meetings with whether they need a yes.
fn shown(calendars: Both<List<Series>>) -> (List<Text>, List<(Both<Meeting?>, Both<Bool>)>) {
  comparison = compared(calendars.director, calendars.team)
  sentences = differences.subjects(comparison)
    .flat_map(subject => subject.differences.map(it => summary.describe(it, subject, half_year)))
  (sentences, comparison.disputes.map(it => (it.versions.map(own => own.meeting()), it.needs_yes)))
}

fn expect_both_moved_alike(series: Both<Series>, moves: Both<List<Move>>) {
  expected = shown(Both {
    director: as_moves(series.director, moves.director),
    team: as_moves(series.team, moves.team),
  })

  found = shown(Both {
    director: as_singles(series.director, moves.director),
    team: as_singles(series.team, moves.team),
  })

  expect found == expected
}

test "a date that both move reads the same as single events, wherever each moves it" {
  (from, director_by, at) = (day("04-12"), each(-14..=14), each(14, 15))
  for team_by in -14..=14 {
    expect_both_moved_alike(
      Both { director: weekly("01-04"), team: weekly("01-04") },
      Both {
        director: [move(from, from + director_by, at: 14)],
        team: [move(from, from + team_by, at: at)],
      },
    )
  }
}

type Near = Int where -3 <= it <= 3

// What the calendars do with one week's or month's meeting.
type Fate = held | canceled(Side) | canceled_by_both | moved(Both<Near>)

test "several dates that both move read the same as single events, among cancellations" (
  fates: [Fate; 5],
  is_monthly: Bool,
) {
  usual = if is_monthly { every_month(:nth(2, :monday)) } else { every_week(0) }
  var series = Both { director: usual, team: usual }
  var moves: Both<List<Move>> = Both { director: [], team: [] }
  for index, fate in fates {
    from = nth_date(usual, index + 2)
    for side in Side.all {
      if fate is :moved(by) {
        moves.of(side).push(move(from, from + by.of(side), at: 14 + Int(side)))
      } else if fate == :canceled_by_both or fate == :canceled(side) {
        series.of(side).exceptions[from] = :skip
      }
    }
  }

  expect_both_moved_alike(series, moves)
}

test "a date that both move still needs a yes on a day that the other calendar really canceled" {
  (from, side) = (day("04-12"), each(Side.director, :team))
  (to, canceled) = each(
    (from, skipping(weekly("04-12", at: 16, until: "04-12"), "04-12")),
    (day("04-13"), skipping(weekly("04-13", at: 16, until: "04-13"), "04-13")),
  )
  moved = move(from, to, at: 14)
  other = as_singles(weekly("01-04"), [move(from, day("04-11"))]) + [canceled]
  expect needing_yes(side, as_singles(weekly("01-04"), [moved]), other).keys() == [moved.to]
}

test "repeats that are set up again on dates that both canceled are no moves" {
  canceled = Series { ..weekly("01-04"), is_canceled: true }
  found =
    needing_yes(:team, [canceled, weekly("01-04", at: 11)], [canceled, weekly("01-04", at: 10)])
  expect found.size == 26
}

// Works out which of one calendar's unmatched meetings stands for which of the other's. Monthly
// repeats and long-running weekly ones have rules, and the rest is a guess. A Comparison offers
// every meeting whatever the answer, but a wrong one asks for a yes on the wrong date.
import ./days { Day, Period }
import ./dispute { Version }
import ./pairing/months
import ./pairing/moves
import ./pairing/pool { Pool, by_planned_day, shifted_day }
import ./pairing/weeks { LongRunning }
import ./pairing/window { reach }
import ./series { Calendars, Meeting, Series }
import ./sides { Both, Side }

fn monthly_repeats(calendar: [Series]) -> List<Series> {
  calendar.filter(it => it.repeat is :monthly(_, _))
}

pub data Proposal {
  // A partner from the team's calendar for some of the director's versions. A day's cancellation
  // may have one for each meeting that was canceled.
  partners: Map<Version, List<Version>> = Map(),
  // If both calendars move a date by a skip and a single event, this is that date for each event.
  moved_from: Map<Meeting, Day> = Map(),
  // Those of the events that are on such a date, where the other calendar's skip is just its move.
  excused: Set<Meeting> = Set(),
}

pub fn propose(
  calendars: Calendars,
  unmatched: Both<List<Version>>,
  within: Period,
  period: Period,
  long_running: LongRunning,
) -> Proposal {
  var proposal = Proposal {}
  by_title = calendars.map(calendar => calendar.group_by(series => some(series.title)))
  team_by_title = unmatched.team.group_by(version => version.title())
  for title, director in unmatched.director.group_by(version => version.title()) {
    team = team_by_title.get(title) else continue
    events: Both<List<Series>> = by_title.map(it => it[title])
    monthly = events.map(it => monthly_repeats(it))
    listed = events.map(it => months.listed(it))
    counterparts = months.counterparts(monthly, listed, within, period)
    singles = meetings_of(events.map(it => moves.single_events(it)))
    weekly = if long_running.by_title.get(title) is some(repeats) {
      some(weeks.counterparts(repeats, within, long_running.home))
    } else {
      none
    }

    var pool = Pool { free: Both { director, team }, events, singles }
    by_month = meetings_of(listed)
    var origins = Both {
      director: moves.origins(director, singles, monthly.director),
      team: moves.origins(team, singles, monthly.team),
    }

    pair_both_moved(edit pool, edit origins, edit proposal)
    pair_as_if_moved(edit pool, origins, counterparts, by_month, weekly, period)
    pair_all(edit pool, counterparts, by_month, weekly, period)
    pair_canceled_months(edit pool, monthly)
    for (left, right) in pool.pairs { proposal.partners.get_or_insert(left, []).push(right) }
  }

  proposal
}

fn meetings_of(singles: Both<List<Series>>) -> Set<Meeting> {
  Set.of((singles.director + singles.team).filter_map(it => it.meeting_for(it.first)))
}

// Pairs the single events that are moves from the same date, and takes them out of `origins`. Their
// skips are then no cancellations.
fn pair_both_moved(
  edit pool: Pool,
  edit origins: Both<Map<Meeting, Day>>,
  edit proposal: Proposal,
) {
  by_day = origins.map(own => Map.of(own.keys(), meeting => (own[meeting], meeting)))
  shared = by_day.director.keys().filter(day => by_day.team.has(day))
  for day in shared {
    events = by_day.map(own => own[day])
    pool.pairs.push(
      (
        take_move(edit pool, :director, events.director, day),
        take_move(edit pool, :team, events.team, day),
      )
    )
  }

  for side in Side.all {
    others = pool.free.of(side.other())
    for day in shared {
      event = by_day.of(side)[day]
      origins.of(side).swap_remove(event)
      proposal.moved_from[event] = day
      if shared.has(event.day) and not others.has(:canceled(event.title, event.day)) {
        proposal.excused.add(event)
      }
    }
  }
}

// Takes out a single event and its skip, and returns the event's version.
fn take_move(edit pool: Pool, side: Side, event: Meeting, from: Day) -> Version {
  edit own = pool.free.of(side)
  own.remove(own.find(:canceled(event.title, from)) else panic("an origin is canceled"))
  own.remove(own.find_where(it => it.meeting() == event) else panic("a moved event is held"))
}

// A move may be written as a skip and a single event. So this tries the pairing with those written
// as moves, and keeps the partners that the other cancellations get there.
fn pair_as_if_moved(
  edit pool: Pool,
  origins: Both<Map<Meeting, Day>>,
  counterparts: Map<Day, Day>,
  listed: Set<Meeting>,
  weekly: weeks.Counterparts?,
  period: Period,
) {
  if origins.director.is_empty() and origins.team.is_empty() { return }
  var trial = Pool {
    free: Both {
      director: moves.rewritten(pool.free.director, origins.director),
      team: moves.rewritten(pool.free.team, origins.team),
    },
    events: pool.events,
    singles: pool.singles,
    moved: Set.of(origins.director.keys() + origins.team.keys()),
  }

  pair_all(edit trial, counterparts, listed, weekly, period)
  for (left, right) in trial.pairs {
    if left is :held(_, _) and right is :held(_, _) { continue }
    director = withdraw(edit pool, :director, left, origins.director)
    team = withdraw(edit pool, :team, right, origins.team)
    pool.pairs.push((director, team))
  }
}

// Takes out a version of the trial's, and returns it as it's really written. If that's as a single
// event, its skip is left in a week or a month that both calendars cancel.
fn withdraw(edit pool: Pool, side: Side, tried: Version, origins: Map<Meeting, Day>) -> Version {
  meeting = tried.meeting()
  if meeting is some(held) and origins.get(held) is some(day) {
    pool.time_off.add(:canceled(held.title, day))
  }

  edit own = pool.free.of(side)
  index = own.find_where(it => it == tried or (it is :held(written, _) and meeting == written))
  own.remove(index else panic("the trial has the same meetings"))
}

// The surest clues come first.
fn pair_all(
  edit pool: Pool,
  counterparts: Map<Day, Day>,
  listed: Set<Meeting>,
  weekly: weeks.Counterparts?,
  period: Period,
) {
  held = pool.all_free().filter(version => version.is_held_in(period))
  near = period.with_days(held.filter_map(version => version.planned())).widened(reach)
  if weekly is some(rule) {
    pool.free.director.retain(version => not rule.spare.has(version))
    pool.free.team.retain(version => not rule.spare.has(version))
  } else {
    pool.free.director.retain(version => is_in_play(version, near, counterparts.keys()))
    pool.free.team.retain(version => is_in_play(version, near, counterparts.values()))
  }

  pool.pair_alike(version => (try version.planned(), (try version.meeting()).slot.start))
  pair_busy_days(edit pool, 0)
  pool.pair_alike(version => if version is :held(_, planned) { some(planned) } else { none })
  pair_months(edit pool, counterparts, listed)
  pair_singles_by_day(edit pool)
  pair_shifted(edit pool, 0)
  find_weeks_off(edit pool)
  if weekly is some(rule) {
    pair_weekly(edit pool, rule.team_day)
    pair_extra_events(edit pool)
  } else {
    while best_shift(pool, period, near) is some(shift) { pair_shifted(edit pool, shift) }
  }

  // This comes last, since a meeting may have been moved onto the day of another week's.
  pool.pair_alike(version => version.meeting()?.day)
}

// A single event doesn't say what date it was planned for, so its day is the best clue to it.
fn pair_singles_by_day(edit pool: Pool) {
  dates = Set.of(pool.all_free().filter(it => pool.is_single(it)).map(it => it.meeting()?.day))
  pool.pair_alike(it => if dates.has(it.meeting()?.day) { it.meeting()?.day } else { none })
}

fn pair_weekly(edit pool: Pool, team_day: Map<Day, Day>) {
  singles = pool.free_singles()
  pool.pair_by(
    it => if singles.has(it) { none } else { team_day.get(try it.planned()) },
    it => if singles.has(it) { none } else { it.planned() },
  )
}

// An event that's written beside a long-running repeat goes by the nearest date that's left, since
// a shift's votes would depend on the period.
fn pair_extra_events(edit pool: Pool) {
  events = (pool.events.director + pool.events.team).filter(it => it.repeat is :once)
  extras = Set.of(events.map(it => Version.of(it, it.first)))
  if extras.is_empty() { return }
  team_by_day = by_planned_day(pool.free.team)
  var candidates = List<(Version, Version, Int)>()
  for left in pool.free.director {
    for shift in -reach..=reach {
      for right in team_by_day.get(shifted_day(left, shift)) else continue {
        if (extras.has(left) or extras.has(right)) and pool.may_pair(left, right) {
          candidates.push((left, right, shift))
        }
      }
    }
  }

  candidates.sort_by(
    ((left, right, shift)) => (not pool.keeps_week(left, right), shift.abs(), -shift)
  )
  for (left, right, _) in candidates { pool.pair(left, right) }
}

// Only the monthly rule looks further than a guess reaches.
fn is_in_play(version: Version, near: Period, monthly_days: [Day]) -> Bool {
  planned = version.planned() else return false
  near.has(planned) or version.is_held_in(near) or monthly_days.has(planned)
}

fn pair_months(edit pool: Pool, counterparts: Map<Day, Day>, listed: Set<Meeting>) {
  for director_day, team_day in counterparts {
    left = pool.free.director.first_where(it => is_monthly_on(pool, listed, it, director_day))
      else continue
    right =
      pool.free.team.first_where(it => is_monthly_on(pool, listed, it, team_day)) else continue
    if pool.may_pair(left, right) {
      pool.pair(left, right)
    } else {
      pool.time_off.extend([left, right])
    }
  }
}

fn is_monthly_on(pool: Pool, listed: Set<Meeting>, version: Version, day: Day) -> Bool {
  if version.planned() != day { return false }
  not pool.is_single(version) or (version is :held(meeting, _) and listed.has(meeting))
}

// A single event that's still alone may be the meeting of a month that the other calendar canceled,
// even if its own calendar has no skip to say so.
fn pair_canceled_months(edit pool: Pool, monthly: Both<List<Series>>) {
  alone = pool.free_singles()
  pool.pair_by(it => month_canceled(it, monthly.director), it => month_held(it, alone))
  pool.pair_by(it => month_held(it, alone), it => month_canceled(it, monthly.team))
}

fn month_canceled(version: Version, monthly: [Series]) -> Int? {
  :canceled(_, day) = version else return none
  if monthly.any(series => series.cancels(day)) { days.month_number(day) } else { none }
}

fn month_held(version: Version, among: Set<Version>) -> Int? {
  if among.has(version) { days.month_number((try version.meeting()).day) } else { none }
}

// A week is off if each calendar cancels a date in it, and no repeat has a meeting left there.
fn find_weeks_off(edit pool: Pool) {
  versions = pool.all_free()
  canceled = pool.free.map(own => weeks_with(own, it => it is :canceled(_, _)))
  busy = weeks_with(versions, it => it is :held(_, _) and not pool.is_single(it))
  for version in versions.filter(it => it is :canceled(_, _)) {
    own = weeks_of(version)
    is_shared = Side.all.all(side => own.any(week => canceled.of(side).has(week)))
    if is_shared and not own.any(week => busy.has(week)) { pool.time_off.add(version) }
  }
}

fn weeks_with(versions: [Version], is_wanted: fn(Version) -> Bool) -> Set<Int> {
  Set.of(versions.filter(it => is_wanted(it)).flat_map(it => weeks_of(it)))
}

fn weeks_of(version: Version) -> List<Int> { days.weeks_of(version.planned() else return []) }

fn pair_shifted(edit pool: Pool, shift: Int) {
  pair_busy_days(edit pool, shift)
  pool.pair_by(version => shifted_day(version, shift), version => version.planned())
}

// If repeats plan several meetings on two days, as many on each, they're paired in order.
fn pair_busy_days(edit pool: Pool, shift: Int) {
  repeating = pool.free.map(own => own.filter(it => not pool.is_single(it)))
  team_by_day = by_planned_day(repeating.team)
  for day, director in repeating.director.group_by(version => shifted_day(version, shift)) {
    team = team_by_day.get(day) else continue
    if director.size == 1 or director.size != team.size { continue }
    partners = by_hour(team, pool.events.team)
    for index, left in by_hour(director, pool.events.director) {
      right = partners.get(index) else break
      if pool.may_pair(left, right) { pool.pair(left, right) }
    }
  }
}

// Sorts one day's versions. A cancellation doesn't say its hour, so that comes from the events.
fn by_hour(versions: [Version], events: [Series]) -> List<Version> {
  day = versions[0].planned() else panic("an absent meeting is never paired")
  plans = Set.of(events.map(series => (series.slot, Version.of(series, day))))
  plans.keys().sorted_by(plan => plan.0).map(plan => plan.1).filter(it => versions.has(it))
}

// `dates` is how many dates a shift explains, and `keeps_week` is whether it leaves a repeat's
// meetings in their weeks. A shift that only lines up cancellations makes no pair.
data Support { dates: Int = 0, keeps_week: Bool = false, makes_pair: Bool = false }

// Returns the shift, in days, that explains the most dates in the period, so that a series that
// went from Mondays to Fridays is paired as a whole, and not by nearest dates. Dates that mayn't be
// paired count as if they were held, or a week off would favor any shift but the true one.
fn best_shift(pool: Pool, period: Period, near: Period) -> Int? {
  director_by_day = by_planned_day(pool.free.director)
  team_by_day = by_planned_day(pool.free.team)

  // These are canceled on the same day in both. If they were held, they'd speak for no shift.
  unshifted = Set.of(pool.free.director).intersection(Set.of(pool.free.team))
  var found = Map<Int, Support>()
  for version in pool.free.director {
    for shift in -reach..=reach {
      candidates = team_by_day.get(shifted_day(version, shift)) else continue
      partner = candidates.first_where(it => pool.may_pair(version, it)) else candidates[0]
      makes_pair = pool.may_pair(version, partner)
      if not makes_pair and (unshifted.has(version) or unshifted.has(partner)) { continue }
      votes = Int(has_vote(pool, version, shift, director_by_day, period))
        + Int(has_vote(pool, partner, -shift, team_by_day, period))

      edit support = found.get_or_insert(shift, Support {})
      support.dates += votes
      support.makes_pair = support.makes_pair or makes_pair
      support.keeps_week = support.keeps_week or pool.keeps_week(version, partner)
    }
  }

  found.retain((_, support) => support.makes_pair)
  ranked = found.keys()
    .sorted_by(shift => (found[shift].dates, found[shift].keeps_week, -shift.abs(), shift))
  best = try ranked.last()

  // If one series runs longer, a shift can explain more dates just by reaching further into it.
  in_week =
    ranked.last_where(shift => (shift - best) % 7 == 0 and found[shift].keeps_week) else return best
  if loose_ends(pool, best, near) < loose_ends(pool, in_week, near) { best } else { in_week }
}

fn loose_ends(pool: Pool, shift: Int, near: Period) -> Int {
  planned = pool.free.map(own => Set.of(own.filter_map(it => Int(try it.planned()))))
  loose_ends_of(planned.director, planned.team, shift, near)
    + loose_ends_of(planned.team, planned.director, -shift, near)
}

// Counts the ends of a run of paired dates at which more are left over, on the same weekdays.
fn loose_ends_of(own: Set<Int>, others: Set<Int>, shift: Int, near: Period) -> Int {
  paired = own.keys().filter(day => others.has(day + shift))
  (some(first), some(last)) = (paired.min(), paired.max()) else panic("the shift makes a pair")
  weekdays = Set.of(paired.map(day => day.floor_mod(7)))
  due = own.keys().filter(day => weekdays.has(day.floor_mod(7)) and near.has(day + shift))

  // Against a less frequent series, dates are left over all along, wherever the period is cut.
  between = due.count(day => first < day < last and not others.has(day + shift))
  if 2 * between >= paired.size { return 0 }
  Int(due.any(day => day < first)) + Int(due.any(day => day > last))
}

// A date that one calendar cancels has no vote for a shift past that calendar's next week, which
// would ask for a yes on the wrong one.
fn has_vote(
  pool: Pool,
  version: Version,
  shift: Int,
  own_by_day: Map<Day?, List<Version>>,
  period: Period,
) -> Bool {
  :canceled(_, day) = version else return version.is_held_in(period)
  passes_a_week = shift.abs() > 7 and own_by_day.has(shifted_day(version, 7 * shift.sign()))
  period.has(day) and (not passes_a_week or pool.time_off.has(version))
}

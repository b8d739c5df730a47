// Works out which of one calendar's unmatched meetings stands for which of the other's. Monthly
// repeats and long-running weekly ones have rules, and the rest is a guess. A Comparison offers
// every meeting whatever the answer, but a wrong one asks for a yes on the wrong date.
import ./days { Day, Period }
import ./dispute { Version }
import ./pairing/guess
import ./pairing/months
import ./pairing/moves
import ./pairing/pool { Pool, by_planned_day, shifted_day }
import ./pairing/shifts
import ./pairing/weeks { LongRunning }
import ./pairing/weeks_off
import ./pairing/window { reach }
import ./series { Calendars, Meeting, Series }
import ./sides { Both, Side }

fn monthly_repeats(calendar: [Series]) -> List<Series> {
  calendar.filter(it => it.repeat is :monthly(_, _))
}

pub data Proposal {
  // A partner from the team's calendar for some of the director's versions. A day's cancellation
  // may have one for each meeting that was canceled.
  partners: Map<Version, List<Version>> = Map(),
  // If both calendars move a date by a skip and a single event, this is that date for each event.
  moved_from: Map<Meeting, Day> = Map(),
  // Those of the events that are on such a date, where the other calendar's skip is just its move.
  excused: Set<Meeting> = Set(),
}

pub fn propose(
  calendars: Calendars,
  unmatched: Both<List<Version>>,
  within: Period,
  period: Period,
  long_running: LongRunning,
) -> Proposal {
  var proposal = Proposal {}
  by_title = calendars.map(calendar => calendar.group_by(series => some(series.title)))
  team_by_title = unmatched.team.group_by(version => version.title())
  for title, director in unmatched.director.group_by(version => version.title()) {
    team = team_by_title.get(title) else continue
    events: Both<List<Series>> = by_title.map(it => it[title])
    monthly = events.map(it => monthly_repeats(it))
    listed = events.map(it => months.listed(it))
    counterparts = months.counterparts(monthly, listed, within, period)
    singles = meetings_of(events.map(it => moves.single_events(it)))
    weekly = if long_running.by_title.get(title) is some(repeats) {
      some(weeks.counterparts(repeats, within, long_running.home))
    } else {
      none
    }

    var pool = Pool { free: Both { director, team }, events, singles }
    by_month = meetings_of(listed)
    var origins = Both {
      director: moves.origins(director, singles, monthly.director),
      team: moves.origins(team, singles, monthly.team),
    }

    pair_both_moved(edit pool, edit origins, edit proposal)
    pair_as_if_moved(edit pool, origins, counterparts, by_month, weekly, period)
    pair_all(edit pool, counterparts, by_month, weekly, period)
    pair_canceled_months(edit pool, monthly)
    for (left, right) in pool.pairs { proposal.partners.get_or_insert(left, []).push(right) }
  }

  proposal
}

fn meetings_of(singles: Both<List<Series>>) -> Set<Meeting> {
  Set.of((singles.director + singles.team).filter_map(it => it.meeting_for(it.first)))
}

// Pairs the single events that are moves from the same date, and takes them out of `origins`. Their
// skips are then no cancellations.
fn pair_both_moved(
  edit pool: Pool,
  edit origins: Both<Map<Meeting, Day>>,
  edit proposal: Proposal,
) {
  by_day = origins.map(own => Map.of(own.keys(), meeting => (own[meeting], meeting)))
  shared = by_day.director.keys().filter(day => by_day.team.has(day))
  for day in shared {
    events = by_day.map(own => own[day])
    pool.pairs.push(
      (
        take_move(edit pool, :director, events.director, day),
        take_move(edit pool, :team, events.team, day),
      )
    )
  }

  for side in Side.all {
    others = pool.free.of(side.other())
    for day in shared {
      event = by_day.of(side)[day]
      origins.of(side).swap_remove(event)
      proposal.moved_from[event] = day
      if shared.has(event.day) and not others.has(:canceled(event.title, event.day)) {
        proposal.excused.add(event)
      }
    }
  }
}

// Takes out a single event and its skip, and returns the event's version.
fn take_move(edit pool: Pool, side: Side, event: Meeting, from: Day) -> Version {
  edit own = pool.free.of(side)
  own.remove(own.find(:canceled(event.title, from)) else panic("an origin is canceled"))
  own.remove(own.find_where(it => it.meeting() == event) else panic("a moved event is held"))
}

// A move may be written as a skip and a single event. So this tries the pairing with those written
// as moves, and keeps the partners that the other cancellations get there.
fn pair_as_if_moved(
  edit pool: Pool,
  origins: Both<Map<Meeting, Day>>,
  counterparts: Map<Day, Day>,
  listed: Set<Meeting>,
  weekly: weeks.Counterparts?,
  period: Period,
) {
  if origins.director.is_empty() and origins.team.is_empty() { return }
  var trial = Pool {
    free: Both {
      director: moves.rewritten(pool.free.director, origins.director),
      team: moves.rewritten(pool.free.team, origins.team),
    },
    events: pool.events,
    singles: pool.singles,
    moved: Set.of(origins.director.keys() + origins.team.keys()),
  }

  pair_all(edit trial, counterparts, listed, weekly, period)
  for (left, right) in trial.pairs {
    if left is :held(_, _) and right is :held(_, _) { continue }
    director = withdraw(edit pool, :director, left, origins.director)
    team = withdraw(edit pool, :team, right, origins.team)
    pool.pairs.push((director, team))
  }
}

// Takes out a version of the trial's, and returns it as it's really written. If that's as a single
// event, its skip is left in a week or a month that both calendars cancel.
fn withdraw(edit pool: Pool, side: Side, tried: Version, origins: Map<Meeting, Day>) -> Version {
  meeting = tried.meeting()
  if meeting is some(held) and origins.get(held) is some(day) {
    pool.time_off.add(:canceled(held.title, day))
  }

  edit own = pool.free.of(side)
  index = own.find_where(it => it == tried or (it is :held(written, _) and meeting == written))
  own.remove(index else panic("the trial has the same meetings"))
}

// The surest clues come first.
fn pair_all(
  edit pool: Pool,
  counterparts: Map<Day, Day>,
  listed: Set<Meeting>,
  weekly: weeks.Counterparts?,
  period: Period,
) {
  near = guess.near_period(pool, period)
  if weekly is some(rule) {
    pool.free.director.retain(version => not rule.spare.has(version))
    pool.free.team.retain(version => not rule.spare.has(version))
  } else {
    guess.drop_far_dates(edit pool, near, counterparts)
  }

  pool.pair_alike(version => (try version.planned(), (try version.meeting()).slot.start))
  shifts.pair_busy_days(edit pool, 0)
  pool.pair_alike(version => if version is :held(_, planned) { some(planned) } else { none })
  pair_months(edit pool, counterparts, listed)
  pair_singles_by_day(edit pool)
  shifts.pair(edit pool, 0)
  weeks_off.find(edit pool)
  if weekly is some(rule) {
    pair_weekly(edit pool, rule.team_day)
    pair_extra_events(edit pool)
  } else {
    guess.pair(edit pool, period, near)
  }

  // This comes last, since a meeting may have been moved onto the day of another week's.
  pool.pair_alike(version => version.meeting()?.day)
}

// A single event doesn't say what date it was planned for, so its day is the best clue to it.
fn pair_singles_by_day(edit pool: Pool) {
  dates = Set.of(pool.all_free().filter(it => pool.is_single(it)).map(it => it.meeting()?.day))
  pool.pair_alike(it => if dates.has(it.meeting()?.day) { it.meeting()?.day } else { none })
}

fn pair_weekly(edit pool: Pool, team_day: Map<Day, Day>) {
  singles = pool.free_singles()
  pool.pair_by(
    it => if singles.has(it) { none } else { team_day.get(try it.planned()) },
    it => if singles.has(it) { none } else { it.planned() },
  )
}

// An event that's written beside a long-running repeat goes by the nearest date that's left, since
// a shift's votes would depend on the period.
fn pair_extra_events(edit pool: Pool) {
  events = (pool.events.director + pool.events.team).filter(it => it.repeat is :once)
  extras = Set.of(events.map(it => Version.of(it, it.first)))
  if extras.is_empty() { return }
  team_by_day = by_planned_day(pool.free.team)
  var candidates = List<(Version, Version, Int)>()
  for left in pool.free.director {
    for shift in -reach..=reach {
      for right in team_by_day.get(shifted_day(left, shift)) else continue {
        if (extras.has(left) or extras.has(right)) and pool.may_pair(left, right) {
          candidates.push((left, right, shift))
        }
      }
    }
  }

  candidates.sort_by(
    ((left, right, shift)) => (not pool.keeps_week(left, right), shift.abs(), -shift)
  )
  for (left, right, _) in candidates { pool.pair(left, right) }
}

fn pair_months(edit pool: Pool, counterparts: Map<Day, Day>, listed: Set<Meeting>) {
  for director_day, team_day in counterparts {
    left = pool.free.director.first_where(it => is_monthly_on(pool, listed, it, director_day))
      else continue
    right =
      pool.free.team.first_where(it => is_monthly_on(pool, listed, it, team_day)) else continue
    if pool.may_pair(left, right) {
      pool.pair(left, right)
    } else {
      pool.time_off.extend([left, right])
    }
  }
}

fn is_monthly_on(pool: Pool, listed: Set<Meeting>, version: Version, day: Day) -> Bool {
  if version.planned() != day { return false }
  not pool.is_single(version) or (version is :held(meeting, _) and listed.has(meeting))
}

// A single event that's still alone may be the meeting of a month that the other calendar canceled,
// even if its own calendar has no skip to say so.
fn pair_canceled_months(edit pool: Pool, monthly: Both<List<Series>>) {
  alone = pool.free_singles()
  pool.pair_by(it => month_canceled(it, monthly.director), it => month_held(it, alone))
  pool.pair_by(it => month_held(it, alone), it => month_canceled(it, monthly.team))
}

fn month_canceled(version: Version, monthly: [Series]) -> Int? {
  :canceled(_, day) = version else return none
  if monthly.any(series => series.cancels(day)) { days.month_number(day) } else { none }
}

fn month_held(version: Version, among: Set<Version>) -> Int? {
  if among.has(version) { days.month_number((try version.meeting()).day) } else { none }
}

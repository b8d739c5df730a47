// Two weekly repeats that both run well past the period are paired by their patterns, which come
// round together every so many weeks. So the period has no say in which dates stand for each other.
import ../days { Day, Period }
import ../dispute { Version }
import ../duplicates
import ../series { Calendars, Meeting, Occurrence, Series }
import ../sides { Both, Side }
import ../zones
import ./pool { Pool, by_planned_day, shifted_day }
import ./window { reach }

// The two repeats of each title that has just one in each calendar, if they're weekly and have no
// end near the period. They're as written, since converting a repeat loses its pattern.
pub type LongRunning { by_title: Map<Text?, Both<Series>>, home: Text }

pub fn LongRunning.of(calendars: Calendars, period: Period, home: Str) -> LongRunning {
  around = period.widened(2 * reach)
  repeats = calendars.map(own => own.filter(it => it.repeat is not :once).group_by(it => it.title))
  var by_title = Map<Text?, Both<Series>>()
  for title, own in repeats.director {
    [director] = own else continue
    some([team]) = repeats.team.get(title) else continue
    if runs_weekly(director, around) and runs_weekly(team, around) {
      by_title[title] = Both { director, team }
    }
  }

  LongRunning { by_title, home }
}

pub fn LongRunning.rule_for(self, title: Text?, window: Period) -> WeeklyRule? {
  WeeklyRule.of(try @by_title.get(title), window, @home)
}

fn runs_weekly(series: Series, within: Period) -> Bool {
  cycle_of(series) is not none
    and series.first <= within.first
    and within.last <= series.final_day()
}

// How many days it takes to come round, if that's in whole weeks.
fn cycle_of(series: Series) -> Int? {
  match series.repeat {
    :weekly(interval, _, _) => 7 * interval
    :daily(interval) if interval % 7 == 0 => interval
    else => none
  }
}

// Which of two such repeats' dates stand for each other, by the clock at home.
pub type WeeklyRule {
  // The team's date for some of the director's.
  team_day: Map<Day, Day>,
  // The meetings that both calendars hold, or one has twice, which the window may be too short to
  // show. They take no partner.
  spare: Set<Version>,
}

pub fn WeeklyRule.drop_spare_meetings(self, edit pool: Pool) {
  for side in Side.all {
    pool.free.of(side).retain(version => not @spare.has(version))
  }
}

// The repeats' own dates go first, and the title's single events get what they leave.
pub fn WeeklyRule.pair(self, edit pool: Pool) {
  singles = pool.free_singles()
  pool.pair_by(
    it => if singles.has(it) { none } else { @team_day.get(try it.planned()) },
    it => if singles.has(it) { none } else { it.planned() },
  )
  pair_extra_events(edit pool)
}

// An event that's written beside a long-running repeat goes by the nearest date that's left, since
// a shift's votes would depend on the period.
fn pair_extra_events(edit pool: Pool) {
  events = (pool.events.director + pool.events.team).filter(it => it.repeat is :once)
  extras = Set.of(events.map(it => Version.of(it, it.first)))
  if extras.is_empty() { return }
  team_by_day = by_planned_day(pool.free.team)
  var candidates = List<(Version, Version, Int)>()
  for left in pool.free.director {
    for shift in -reach..=reach {
      for right in team_by_day.get(shifted_day(left, shift)) else continue {
        if (extras.has(left) or extras.has(right)) and pool.may_pair(left, right) {
          candidates.push((left, right, shift))
        }
      }
    }
  }

  candidates.sort_by(
    ((left, right, shift)) => (not pool.keeps_week(left, right), shift.abs(), -shift)
  )
  for (left, right, _) in candidates { pool.pair(left, right) }
}

fn WeeklyRule.of(repeats: Both<Series>, window: Period, home: Str) -> WeeklyRule {
  // A move can change two dates' partners, however far from the window it was made.
  span = window.with_days(repeats.director.moved_days() + repeats.team.moved_days()).widened(reach)
  versions = repeats.map(it => zones.versions_at_home(it, span, home))
  at_home = versions.map(own => Map.of(own, it => (Int(it.0), planned_day(it.1))))
  patterns = repeats.map(it => Pattern.of(it, home))
  shifts = Shifts.between(patterns)

  var links = Links {}
  for written, director in at_home.director {
    day = written + patterns.director.ahead
    shift = shifts.by_day.get(day.floor_mod(shifts.cycle)) else continue
    links.join(director, at_home.team.get(day + shift - patterns.team.ahead) else continue)
  }

  // When the clocks change, a date from another zone can fall on another day.
  team_days = Set.of(at_home.team.values())
  for _, day in at_home.director {
    if team_days.has(day) { links.join(day, day) }
  }

  dates = versions.map(own => own.map(it => it.1))
  held = Both {
    director: held_for(dates.director, dates.team),
    team: held_for(dates.team, dates.director),
  }

  for meeting, director in held.director {
    if held.team.get(meeting) is some(team) { links.join(director, team) }
  }

  links.team_day.retain((director, team) => (team - director).abs() <= reach)
  spare = Side.all.flat_map(
    side => dates.of(side).filter(
      it => it is :held(meeting, planned)
        and (held.of(side)[meeting] != planned or held.of(side.other()).has(meeting))
    )
  )
  WeeklyRule { team_day: links.team_day, spare: Set.of(spare) }
}

fn planned_day(version: Version) -> Day { version.planned() else panic("it's of a planned date") }

// Returns the date that each meeting counts as planned for.
fn held_for(own: [Version], others: [Version]) -> Map<Meeting, Day> {
  canceled = Set.of(others.filter(it => it is :canceled(_, _)).map(it => planned_day(it)))
  held = own.filter_map(it => Occurrence { meeting: try it.meeting(), planned: planned_day(it) })
  duplicates.planned_days(held, it => canceled.has(it.planned))
}

// Which dates stand for each other, from each side.
type Links { team_day: Map<Day, Day> = Map(), director_day: Map<Day, Day> = Map() }

// If both dates had other partners, those now stand for each other.
fn Links.join(edit self, director: Day, team: Day) {
  if @team_day.get(director) == team { return }
  (left, right) = (@director_day.swap_remove(team), @team_day.swap_remove(director))
  if left is some(day) { @team_day.swap_remove(day) }
  if right is some(day) { @director_day.swap_remove(day) }
  (@team_day[director], @director_day[team]) = (team, director)
  if left is some(from) and right is some(to) { @join(from, to) }
}

// A repeat's days in one of its cycles. They're by the clock at home, which is `ahead` days ahead.
type Pattern { cycle: Int, days: List<Int>, ahead: Int }

fn Pattern.of(series: Series, home: Str) -> Pattern {
  cycle = cycle_of(series) else panic("it's a weekly repeat")
  first = Meeting { title: series.title, day: series.first, slot: series.slot }
  ahead = zones.meeting_in(first, series.zone else home, home).day - series.first
  once_round = Period { first: series.first, last: min(series.first + cycle - 1, days.latest) }
  Pattern { cycle, days: series.planned_days(once_round).map(day => day + ahead), ahead }
}

// Returns where its days fall in a longer cycle.
fn Pattern.days_in(self, cycle: Int) -> Set<Int> {
  Set.of(
    @days.flat_map(
      day => List.filled_by(cycle / @cycle, turn => (day + turn * @cycle).floor_mod(cycle))
    )
  )
}

// How many days later the team's date is, for the director's days in the cycle that both share.
type Shifts { cycle: Int, by_day: Map<Int, Int> }

// The same day comes first, and then the same week. Among those it's the shift that pairs the most
// dates, then the shorter, and then the later.
fn Shifts.between(patterns: Both<Pattern>) -> Shifts {
  (one, other) = (patterns.director.cycle, patterns.team.cycle)
  cycle = one / one.gcd(other) * other
  var free = patterns.map(it => it.days_in(cycle)), by_day = Map<Int, Int>()
  loop {
    var fitting = Map<(Int, Bool), List<Int>>()
    for day in free.director {
      for shift in -reach..=reach {
        if free.team.has((day + shift).floor_mod(cycle)) {
          fitting.get_or_insert((shift, keeps_week(day, shift)), []).push(day)
        }
      }
    }

    best = fitting.keys().min_by(it => (it.0 != 0, not it.1, -fitting[it].size, it.0.abs(), -it.0))
      else return Shifts { cycle, by_day }
    for day in fitting[best] {
      by_day[day] = best.0
      free.director.swap_remove(day)
      free.team.swap_remove((day + best.0).floor_mod(cycle))
    }
  }
}

fn keeps_week(day: Int, shift: Int) -> Bool { days.share_a_week(day % 7, day % 7 + shift) }

// Where no rule applies, each date votes for the shifts that would give it a partner. Only the
// period's dates have votes, so another period may give another answer.
import ../days { Day, Period }
import ../dispute { Version }
import ./pool { Pool, by_planned_day, shifted_day }
import ./shifts
import ./window { reach }

// Returns the days on which a guess may find a partner for one of the period's meetings.
pub fn near_period(pool: Pool, period: Period) -> Period {
  held = pool.all_free().filter(version => version.is_held_in(period))
  period.with_days(held.filter_map(version => version.planned())).widened(reach)
}

// Leaves the dates that are near, and those of the monthly rule, which alone looks further.
pub fn drop_far_dates(edit pool: Pool, near: Period, monthly_team_day: Map<Day, Day>) {
  (director_days, team_days) = (monthly_team_day.keys(), monthly_team_day.values())
  pool.free.director.retain(version => is_in_play(version, near, director_days))
  pool.free.team.retain(version => is_in_play(version, near, team_days))
}

fn is_in_play(version: Version, near: Period, monthly_days: [Day]) -> Bool {
  planned = version.planned() else return false
  near.has(planned) or version.is_held_in(near) or monthly_days.has(planned)
}

// The best shift takes its pairs, and the dates that it leaves vote again.
pub fn pair(edit pool: Pool, period: Period, near: Period) {
  while best_shift(pool, period, near) is some(shift) { shifts.pair(edit pool, shift) }
}

// `dates` is how many dates a shift explains, and `keeps_week` is whether it leaves a repeat's
// meetings in their weeks. A shift that only lines up cancellations makes no pair.
data Support { dates: Int = 0, keeps_week: Bool = false, makes_pair: Bool = false }

// Returns the shift, in days, that explains the most dates in the period, so that a series that
// went from Mondays to Fridays is paired as a whole, and not by nearest dates. Dates that mayn't be
// paired count as if they were held, or a week off would favor any shift but the true one.
fn best_shift(pool: Pool, period: Period, near: Period) -> Int? {
  director_by_day = by_planned_day(pool.free.director)
  team_by_day = by_planned_day(pool.free.team)

  // These are canceled on the same day in both. If they were held, they'd speak for no shift.
  unshifted = Set.of(pool.free.director).intersection(Set.of(pool.free.team))
  var found = Map<Int, Support>()
  for version in pool.free.director {
    for shift in -reach..=reach {
      candidates = team_by_day.get(shifted_day(version, shift)) else continue
      partner = candidates.first_where(it => pool.may_pair(version, it)) else candidates[0]
      makes_pair = pool.may_pair(version, partner)
      if not makes_pair and (unshifted.has(version) or unshifted.has(partner)) { continue }
      votes = Int(has_vote(pool, version, shift, director_by_day, period))
        + Int(has_vote(pool, partner, -shift, team_by_day, period))

      edit support = found.get_or_insert(shift, Support {})
      support.dates += votes
      support.makes_pair = support.makes_pair or makes_pair
      support.keeps_week = support.keeps_week or pool.keeps_week(version, partner)
    }
  }

  found.retain((_, support) => support.makes_pair)
  ranked = found.keys()
    .sorted_by(shift => (found[shift].dates, found[shift].keeps_week, -shift.abs(), shift))
  best = try ranked.last()

  // If one series runs longer, a shift can explain more dates just by reaching further into it.
  in_week =
    ranked.last_where(shift => (shift - best) % 7 == 0 and found[shift].keeps_week) else return best
  if loose_ends(pool, best, near) < loose_ends(pool, in_week, near) { best } else { in_week }
}

fn loose_ends(pool: Pool, shift: Int, near: Period) -> Int {
  planned = pool.free.map(own => Set.of(own.filter_map(it => Int(try it.planned()))))
  loose_ends_of(planned.director, planned.team, shift, near)
    + loose_ends_of(planned.team, planned.director, -shift, near)
}

// Counts the ends of a run of paired dates at which more are left over, on the same weekdays.
fn loose_ends_of(own: Set<Int>, others: Set<Int>, shift: Int, near: Period) -> Int {
  paired = own.keys().filter(day => others.has(day + shift))
  (some(first), some(last)) = (paired.min(), paired.max()) else panic("the shift makes a pair")
  weekdays = Set.of(paired.map(day => day.floor_mod(7)))
  due = own.keys().filter(day => weekdays.has(day.floor_mod(7)) and near.has(day + shift))

  // Against a less frequent series, dates are left over all along, wherever the period is cut.
  between = due.count(day => first < day < last and not others.has(day + shift))
  if 2 * between >= paired.size { return 0 }
  Int(due.any(day => day < first)) + Int(due.any(day => day > last))
}

// A date that one calendar cancels has no vote for a shift past that calendar's next week, which
// would ask for a yes on the wrong one.
fn has_vote(
  pool: Pool,
  version: Version,
  shift: Int,
  own_by_day: Map<Day?, List<Version>>,
  period: Period,
) -> Bool {
  :canceled(_, day) = version else return version.is_held_in(period)
  passes_a_week = shift.abs() > 7 and own_by_day.has(shifted_day(version, 7 * shift.sign()))
  period.has(day) and (not passes_a_week or pool.time_off.has(version))
}

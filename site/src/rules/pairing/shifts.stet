// Pairs the director's dates with the team's that are planned some number of days later.
import ../dispute { Version }
import ../series { Series }
import ./pool { Pool, by_planned_day, shifted_day }

pub fn pair(edit pool: Pool, shift: Int) {
  pair_busy_days(edit pool, shift)
  pool.pair_by(version => shifted_day(version, shift), version => version.planned())
}

// If repeats plan several meetings on two days, as many on each, they're paired in order.
pub fn pair_busy_days(edit pool: Pool, shift: Int) {
  repeating = pool.free.map(own => own.filter(it => not pool.is_single(it)))
  team_by_day = by_planned_day(repeating.team)
  for day, director in repeating.director.group_by(version => shifted_day(version, shift)) {
    team = team_by_day.get(day) else continue
    if director.size == 1 or director.size != team.size { continue }
    partners = by_hour(team, pool.events.team)
    for index, left in by_hour(director, pool.events.director) {
      right = partners.get(index) else break
      if pool.may_pair(left, right) { pool.pair(left, right) }
    }
  }
}

// Sorts one day's versions. A cancellation doesn't say its hour, so that comes from the events.
fn by_hour(versions: [Version], events: [Series]) -> List<Version> {
  day = versions[0].planned() else panic("an absent meeting is never paired")
  plans = Set.of(events.map(series => (series.slot, Version.of(series, day))))
  plans.keys().sorted_by(plan => plan.0).map(plan => plan.1).filter(it => versions.has(it))
}

// Between monthly repeats of one title, the dates that are planned for the same month stand for
// each other, unless one calendar's are always a few days from the other's.
import ../days { Day, Period, month_number }
import ../dispute { Version }
import ../series { Calendars, Meeting, Series }
import ../sides { Both, Side }
import ./pool { Pool }

const max_shift = 6

// "Always" is judged over this many days on each side of the period. A shorter look is misled, as
// the first Tuesday can be six days after the last Wednesday for over a year.
pub const horizon = 366

pub type MonthlyRule {
  // One title's monthly repeats.
  pub readonly repeats: Calendars,
  // The meetings of its single events that have a month to themselves.
  listed: Set<Meeting>,
  // The team's date for some of the director's.
  pub readonly team_day: Map<Day, Day>,
}

// Takes one title's events. The window has to be of whole months.
pub fn MonthlyRule.of(events: Calendars, window: Period, period: Period) -> MonthlyRule {
  repeats: Calendars = events.map(own => own.filter(it => it.repeat is :monthly(_, _)))
  listed = events.map(own => listed_events(own))
  MonthlyRule {
    team_day: team_days(repeats, listed, window, period),
    repeats,
    listed: Set.of((listed.director + listed.team).filter_map(it => it.meeting_for(it.first))),
  }
}

// If both calendars cancel a month, that's time off.
pub fn MonthlyRule.pair(self, edit pool: Pool) {
  for director_day, team_day in @team_day {
    director = pool.free.director.first_where(it => @is_on(director_day, it, pool)) else continue
    team = pool.free.team.first_where(it => @is_on(team_day, it, pool)) else continue
    if pool.may_pair(director, team) {
      pool.pair(director, team)
    } else {
      pool.time_off.extend([director, team])
    }
  }
}

// Whether a version is the monthly date on this day, and not some other single event.
fn MonthlyRule.is_on(self, day: Day, version: Version, pool: Pool) -> Bool {
  if version.planned() != day { return false }
  not pool.is_single(version) or (version is :held(meeting, _) and @listed.has(meeting))
}

// A single event that's still alone may be the meeting of a month that the other calendar canceled,
// even if its own calendar has no skip to say so.
pub fn MonthlyRule.pair_canceled(self, edit pool: Pool) {
  alone = pool.free_singles()
  pool.pair_by(it => month_canceled(it, @repeats.director), it => month_held(it, alone))
  pool.pair_by(it => month_held(it, alone), it => month_canceled(it, @repeats.team))
}

fn month_canceled(version: Version, monthly: [Series]) -> Int? {
  :canceled(_, day) = version else return none
  if monthly.any(series => series.cancels(day)) { month_number(day) } else { none }
}

fn month_held(version: Version, among: Set<Version>) -> Int? {
  if among.has(version) { month_number((try version.meeting()).day) } else { none }
}

// A calendar may list a monthly meeting date by date. This takes one title's events, and returns
// the single ones that have a month to themselves.
fn listed_events(calendar: [Series]) -> List<Series> {
  singles = calendar.filter(it => it.repeat is :once).group_by(it => month_number(it.first))
  repeats = calendar.filter(it => it.repeat is not :once)
  singles.values().filter_map(events => {
    [event] = events else return none
    month = Period { first: event.first, last: event.first }.with_month_of(event.first)
    if repeats.all(it => it.planned_days(month).is_empty()) { some(event) } else { none }
  })
}

// Takes one title's monthly repeats and listed events, and returns the team's date for some of the
// director's.
fn team_days(
  repeats: Calendars,
  events: Calendars,
  window: Period,
  period: Period,
) -> Map<Day, Day> {
  var found = matched(repeats, window, period)
  is_monthly = Side.all.any(side => not repeats.of(side).is_empty())
    or Side.all.all(side => has_three_in_a_row(events.of(side)))
  if not is_monthly or Side.all.all(side => events.of(side).is_empty()) { return found }

  // The repeats keep their partners, so that one stray event can't undo a steady shift.
  all = Both { director: repeats.director + events.director, team: repeats.team + events.team }
  taken = Set.of(found.values())
  for director, team in matched(all, window, period) {
    if not found.has(director) and not taken.has(team) { found[director] = team }
  }

  found
}

fn has_three_in_a_row(events: [Series]) -> Bool {
  months = Set.of(events.map(event => month_number(event.first)))
  months.any(month => months.has(month + 1) and months.has(month + 2))
}

fn matched(repeats: Calendars, window: Period, period: Period) -> Map<Day, Day> {
  planned = planned_days(repeats, window)
  shift = steady_shift(repeats, period) else return by_month(planned)
  shifted = planned.director.filter(day => planned.team.any(it => it == day + shift))
  Map.of(shifted, day => (day, Day(day + shift)))
}

// Leaves out a month in which either calendar plans several dates.
fn by_month(planned: Both<List<Day>>) -> Map<Day, Day> {
  team_by_month = planned.team.group_by(day => month_number(day))
  var found = Map<Day, Day>()
  for month, dates in planned.director.group_by(day => month_number(day)) {
    if dates is [director] and team_by_month.get(month) is some([team]) { found[director] = team }
  }

  found
}

// A meeting that's written twice counts once.
fn planned_days(repeats: Calendars, within: Period) -> Both<List<Day>> {
  repeats.map(calendar => {
    plans = calendar.flat_map(series => series.planned_days(within).map(day => (day, series.slot)))
    Set.of(plans).map(plan => plan.0)
  })
}

// Returns how many days later the team's dates always are, if that takes one across a month's end.
fn steady_shift(repeats: Calendars, period: Period) -> Int? {
  planned = planned_days(repeats, period.widened(max_shift))
  var shifts = Set<Int>()
  for director in planned.director {
    for team in planned.team {
      if (team - director).abs() <= max_shift and month_number(team) != month_number(director) {
        shifts.add(team - director)
      }
    }
  }

  if shifts.is_empty() { return none }
  judged = planned_days(repeats, period.widened(horizon))
  shifts.keys().first_where(shift => is_always_away(judged, shift, period))
}

// Whether each date that the calendars don't share has its partner, wherever both are running.
fn is_always_away(planned: Both<List<Day>>, shift: Int, period: Period) -> Bool {
  running = planned.map(dates => dates.map(day => month_number(day)))
  start = running.director.min() else return false

  // If both start in one month of the period, neither's first date may be left alone.
  start_together = running.team.min() == start and start >= month_number(period.first)
  Side.all.all(side => {
    (own, others) = (planned.of(side), planned.of(side.other()))
    own.filter(day => not others.has(day)).all(day => {
      partner = if side == :director { day + shift } else { day - shift }
      if not period.widened(horizon).has(partner) { return true }
      is_due = running.of(side.other()).has(month_number(partner))
        or (start_together and month_number(day) == start)
      not is_due or (others.has(partner) and not own.has(partner))
    })
  })
}

// A move can be written as a skip and a single event. This finds which of those belong together,
// and pairs them as it would a move.
import ../days { Day, Period, month_number }
import ../dispute { Version }
import ../series { Calendars, Meeting, Series }
import ../sides { Both, Side }
import ./pool { Pool }
import ./window { reach }

// Takes one title's events, and returns the meetings that are written as single ones.
pub fn single_meetings(events: Calendars) -> Set<Meeting> {
  found = single_events(events.director) + single_events(events.team)
  Set.of(found.filter_map(it => it.meeting_for(it.first)))
}

// Three or more that are alike, and a week or two apart, are left out as a repeat that's listed
// date by date, unless they may be another's moves.
fn single_events(calendar: [Series]) -> List<Series> {
  (events, repeats) =
    (calendar.filter(it => it.repeat is :once), calendar.filter(it => it.repeat is not :once))
  plans = Set.of(events.map(it => (Int(it.first), it.slot)))
  events.filter(event => {
    is_listed = other_two.any(gaps => gaps.all(gap => plans.has((event.first + gap, event.slot))))
    near = Period { first: event.first, last: event.first }.widened(reach)
    not is_listed
      or repeats.any(series => series.planned_days(near).any(day => series.cancels(day)))
  })
}

// How many days from one of three such events the others may be.
const other_two = [[-14, -7], [-7, 7], [7, 14], [-28, -14], [-14, 14], [14, 28]]

// The canceled date that each of a calendar's single events takes the place of, if one is near.
pub type Origins = Map<Meeting, Day>

// Takes the title's monthly repeats too, since their moves may go further.
pub fn find_origins(pool: Pool, monthly: Calendars) -> Both<Origins> {
  Both {
    director: origins_in(pool.free.director, pool.singles, monthly.director),
    team: origins_in(pool.free.team, pool.singles, monthly.team),
  }
}

fn origins_in(versions: [Version], singles: Set<Meeting>, monthly: [Series]) -> Origins {
  events = versions.filter_map(it => it.meeting()).filter(it => singles.has(it))
  var candidates = List<(Int, Day, Int)>()
  for version in versions {
    :canceled(_, day) = version else continue
    is_monthly = monthly.any(series => series.cancels(day))
    for index, event in events {
      distance = (event.day - day).abs()
      if distance <= reach or (is_monthly and month_number(event.day) == month_number(day)) {
        candidates.push((distance, day, index))
      }
    }
  }

  var canceled = Set<Day>(), moved = Set<Meeting>()
  for (_, day, index) in candidates.sorted() {
    if not canceled.has(day) and moved.add(events[index]) { canceled.add(day) }
  }

  // Meetings that were moved in neighboring weeks are taken to have kept their order.
  from = canceled.keys().sorted()
  var found = Map<Meeting, Day>()
  for index, meeting in moved.keys().sorted() { found[meeting] = from[index] }
  found
}

// What's found where both calendars move a date by a skip and a single event.
pub data BothMoved {
  // That date, for each event.
  from: Map<Meeting, Day> = Map(),
  // Those of the events that are on such a date, where the other calendar's skip is just its move.
  excused: Set<Meeting> = Set(),
}

// Pairs the single events that are moves from the same date, and takes them out of `origins`. Their
// skips are then no cancellations.
pub fn pair_both_moved(edit pool: Pool, edit origins: Both<Origins>, edit found: BothMoved) {
  by_day = origins.map(own => Map.of(own.keys(), meeting => (own[meeting], meeting)))
  shared = by_day.director.keys().filter(day => by_day.team.has(day))
  for day in shared {
    director = take_move(edit pool, :director, by_day.director[day], day)
    team = take_move(edit pool, :team, by_day.team[day], day)
    pool.pairs.push((director, team))
  }

  for side in Side.all {
    others = pool.free.of(side.other())
    for day in shared {
      event = by_day.of(side)[day]
      origins.of(side).swap_remove(event)
      found.from[event] = day
      if shared.has(event.day) and not others.has(:canceled(event.title, event.day)) {
        found.excused.add(event)
      }
    }
  }
}

// Takes out a single event and its skip, and returns the event's version.
fn take_move(edit pool: Pool, side: Side, event: Meeting, from: Day) -> Version {
  edit own = pool.free.of(side)
  own.remove(own.find(:canceled(event.title, from)) else panic("an origin is canceled"))
  own.remove(own.find_where(it => it.meeting() == event) else panic("a moved event is held"))
}

// Tries the pairing with the single events written as moves, and keeps the partners that the other
// cancellations get there.
pub fn pair_as_if_moved(edit pool: Pool, origins: Both<Origins>, pair_dates: fn(edit Pool)) {
  if origins.director.is_empty() and origins.team.is_empty() { return }
  var trial = Pool {
    free: Both {
      director: rewritten(pool.free.director, origins.director),
      team: rewritten(pool.free.team, origins.team),
    },
    events: pool.events,
    singles: pool.singles,
    moved: Set.of(origins.director.keys() + origins.team.keys()),
  }

  pair_dates(edit trial)
  for (left, right) in trial.pairs {
    if left is :held(_, _) and right is :held(_, _) { continue }
    director = withdraw(edit pool, :director, left, origins.director)
    team = withdraw(edit pool, :team, right, origins.team)
    pool.pairs.push((director, team))
  }
}

// Takes out a version of the trial's, and returns it as it's really written. If that's as a single
// event, its skip is left in a week or a month that both calendars cancel.
fn withdraw(edit pool: Pool, side: Side, tried: Version, origins: Origins) -> Version {
  meeting = tried.meeting()
  if meeting is some(held) and origins.get(held) is some(day) {
    pool.time_off.add(:canceled(held.title, day))
  }

  edit own = pool.free.of(side)
  index = own.find_where(it => it == tried or (it is :held(written, _) and meeting == written))
  own.remove(index else panic("the trial has the same meetings"))
}

// Returns the versions that the calendar would have if it had written these as moves.
fn rewritten(versions: [Version], origins: Origins) -> List<Version> {
  replaced = Set.of(origins.values())
  versions.filter_map(version => match version {
    :held(meeting, planned) => some(Version.held(meeting, origins.get(meeting) else planned))
    :canceled(_, day) if replaced.has(day) => none
    else => some(version)
  })
}

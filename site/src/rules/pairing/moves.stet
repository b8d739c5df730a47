// A move can be written as a skip and a single event. This finds which of those belong together.
import ../days { Day, Period, month_number }
import ../dispute { Version }
import ../series { Meeting, Series }
import ./window { reach }

// Takes one title's events, and returns the single ones. Three or more that are alike, and a week
// or two apart, are left out as a repeat that's listed date by date, unless they may be another's
// moves.
pub fn single_events(calendar: [Series]) -> List<Series> {
  (events, repeats) =
    (calendar.filter(it => it.repeat is :once), calendar.filter(it => it.repeat is not :once))
  plans = Set.of(events.map(it => (Int(it.first), it.slot)))
  events.filter(event => {
    is_listed = other_two.any(gaps => gaps.all(gap => plans.has((event.first + gap, event.slot))))
    near = Period { first: event.first, last: event.first }.widened(reach)
    not is_listed
      or repeats.any(series => series.planned_days(near).any(day => series.cancels(day)))
  })
}

// How many days from one of three such events the others may be.
const other_two = [[-14, -7], [-7, 7], [7, 14], [-28, -14], [-14, 14], [14, 28]]

// Takes one calendar's versions of a title, and its monthly repeats of that title. Returns the
// canceled date that each single event takes the place of, if there's one near enough.
pub fn origins(versions: [Version], singles: Set<Meeting>, monthly: [Series]) -> Map<Meeting, Day> {
  events = versions.filter_map(it => it.meeting()).filter(it => singles.has(it))
  var candidates = List<(Int, Day, Int)>()
  for version in versions {
    :canceled(_, day) = version else continue
    is_monthly = monthly.any(series => series.cancels(day))
    for index, event in events {
      distance = (event.day - day).abs()
      if distance <= reach or (is_monthly and month_number(event.day) == month_number(day)) {
        candidates.push((distance, day, index))
      }
    }
  }

  var canceled = Set<Day>(), moved = Set<Meeting>()
  for (_, day, index) in candidates.sorted() {
    if not canceled.has(day) and moved.add(events[index]) { canceled.add(day) }
  }

  // Meetings that were moved in neighboring weeks are taken to have kept their order.
  from = canceled.keys().sorted()
  var found = Map<Meeting, Day>()
  for index, meeting in moved.keys().sorted() { found[meeting] = from[index] }
  found
}

// Returns the versions that the calendar would have if it had written these as moves.
pub fn rewritten(versions: [Version], moved_from: Map<Meeting, Day>) -> List<Version> {
  replaced = Set.of(moved_from.values())
  versions.filter_map(version => match version {
    :held(meeting, planned) => some(Version.held(meeting, moved_from.get(meeting) else planned))
    :canceled(_, day) if replaced.has(day) => none
    else => some(version)
  })
}

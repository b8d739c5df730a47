// A move can be written as a skip and a single event. This finds which of those belong together.
import ./days { Day, month_number }
import ./dispute { Version }
import ./pairing { reach }
import ./series { Meeting, Series }

// Takes one calendar's versions of a title, and its monthly repeats of that title. Returns the
// canceled date that each single event takes the place of, if there's one near enough.
pub fn origins(versions: [Version], singles: Set<Meeting>, monthly: [Series]) -> Map<Meeting, Day> {
  events = versions.filter_map(it => it.meeting()).filter(it => singles.has(it))
  var candidates = List<(Int, Day, Int)>()
  for version in versions {
    :canceled(_, day) = version else continue
    is_monthly = monthly.any(series => series.cancels(day))
    for index, event in events {
      distance = (event.day - day).abs()
      if distance <= reach or (is_monthly and month_number(event.day) == month_number(day)) {
        candidates.push((distance, day, index))
      }
    }
  }

  var canceled = Set<Day>(), moved = Set<Meeting>()
  for (_, day, index) in candidates.sorted() {
    if not canceled.has(day) and moved.add(events[index]) { canceled.add(day) }
  }

  // Meetings that were moved in neighboring weeks are taken to have kept their order.
  from = canceled.keys().sorted()
  var found = Map<Meeting, Day>()
  for index, meeting in moved.keys().sorted() { found[meeting] = from[index] }
  found
}

// Returns the versions that the calendar would have if it had written these as moves.
pub fn rewritten(versions: [Version], moved_from: Map<Meeting, Day>) -> List<Version> {
  replaced = Set.of(moved_from.values())
  versions.filter_map(version => match version {
    :held(meeting, planned) => some(Version.held(meeting, moved_from.get(meeting) else planned))
    :canceled(_, day) if replaced.has(day) => none
    else => some(version)
  })
}

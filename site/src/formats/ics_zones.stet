// Writes the VTIMEZONE that RFC 5545 asks for with each zone that an event names.
import zone { Offset }
import ../rules/days { Day }
import ../rules/series { Series }
import ../rules/zones

pub fn definitions(events: [Series]) -> List<Text> {
  var lines = List<Text>()
  for name, users in events.group_by(series => series.zone) {
    dates = users.flat_map(series => [series.first] + series.moved_days())
    if name is some(known) { lines += definition(known, dates.min() else continue) }
  }

  lines
}

// It lists each change of the clocks from before a day to the last day that the page knows.
fn definition(name: Str, from: Day) -> List<Text> {
  clock = zones.load(name)
  start = Moment.epoch() + 24h * (from - zones.max_days_apart)
  var changes = Map<(Offset, Offset), List<Moment>>(), at = start
  changes[(clock.offset_at(start), clock.offset_at(start))] = [start]
  while clock.next_change(at) is some(next) and next < Moment.epoch() + 24h * days.latest {
    changes.get_or_insert((clock.offset_at(at), clock.offset_at(next)), []).push(next)
    at = next
  }

  var lines: List<Text> = ["BEGIN:VTIMEZONE", "TZID:{name}"]
  for offsets, moments in changes { lines += observance(offsets.0, offsets.1, moments) }
  lines + ["END:VTIMEZONE"]
}

fn observance(before: Offset, after: Offset, moments: [Moment]) -> List<Text> {
  kind = if after.dst { "DAYLIGHT" } else { "STANDARD" }
  times = moments.map(moment => before.format("%Y%m%dT%H%M%S", moment))
  heading: List<Text> = [
    "BEGIN:{kind}",
    "DTSTART:{times[0]}",
    "TZOFFSETFROM:{before.format("%z", moments[0])}",
    "TZOFFSETTO:{after.format("%z", moments[0])}",
  ]
  heading + times.map(it => "RDATE:{it}") + ["END:{kind}"]
}

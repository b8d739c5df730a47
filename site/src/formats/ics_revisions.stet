// Picks among the revisions of an event, or of one of its dates.
import ./ics_events { Event }

// The highest SEQUENCE counts, and then the latest DTSTAMP. One that can't be told to be older is
// kept too.
pub fn latest(revisions: [Event]) -> List<Event> {
  highest = revisions.map(event => sequence(event)).max()
  tied = revisions.filter(event => highest == sequence(event))
  newest = tied.filter_map(event => stamped_at(event)).max()
  tied.filter(event => stamped_at(event) is none or stamped_at(event) == newest)
}

fn sequence(event: Event) -> Int { event.text("SEQUENCE").to_int() else 0 }

// RFC 5545 has it in UTC, so its digits are in the order of time.
fn stamped_at(event: Event) -> Int? {
  (date, time) = event.text("DTSTAMP").trim_suffix("Z").cut('T')
  digits = date + (time else "000000")
  if digits.size == 14 { digits.to_int() } else { none }
}

// Writes the .ics text that tests paste.
import ../rules/days { Day }
import ./ics_times { Stamp }
import ./words

// Takes an event's lines with spaces between, and a ~ for each space within one.
pub fn ics(lines: Str, line_end: Str = "\n") -> Text {
  "BEGIN:VEVENT {lines} END:VEVENT ".replace(" ", line_end).replace("~", " ")
}

pub table Place | zone: Str {
  london        | "Europe/London"
  berlin        | "Europe/Berlin"
  new_york      | "America/New_York"
  tokyo         | "Asia/Tokyo"
  auckland      | "Pacific/Auckland"
}

pub type Hour = Int where 4 <= it <= 23  // No clocks change in these hours.

pub fn digits(day: Day) -> Text { "{days.date(day)}".replace("-", "") }

// Writes a time in a place, for a property's name to go before.
pub fn stamp(day: Day, hour: Int, place: Place, in_utc: Bool = false) -> Text {
  given = Stamp { day, minute: 60 * hour, zone: place.zone }
  shown = if in_utc { given.in_zone("UTC") } else { given }
  text = "{digits(shown.day)}T{words.clock(shown.minute else 0).replace(":", "")}00"
  if in_utc { ":{text}Z" } else { ";TZID={shown.zone}:{text}" }
}

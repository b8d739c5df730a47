// Reads iCalendar's dates and times, and converts them between zones.
import time
import ../rules/days { Day }
import ../rules/series { MinuteOfDay, Minutes, minutes_a_day }
import ../rules/zones
import ./ics_events { Property }

// `minute` is none for a whole day.
pub data Stamp { day: Day, minute: MinuteOfDay?, zone: Text }

// A value that names no zone is taken to be in `usual_zone`.
pub fn read(property: Property, usual_zone: Str) -> Stamp {
  (day, minute) = read_digits(property.value.trim_suffix("Z"))
    else fail property.problem("“{property.value}” isn't a date from 1900 to 2199.")
  Stamp {
    day,
    minute,
    zone: if minute is none { usual_zone } else { zone_of(property) else usual_zone },
  }
}

fn read_digits(text: Str) -> (Day, MinuteOfDay?)? {
  (date_text, time_text) = text.cut('T')
  date = try date_text.to_int()
  day = try days.of(date / 10_000, date / 100 % 100, date % 100)
  digits = time_text else return (day, none)
  if digits.size != 6 { return none }
  number = try digits.to_int()
  clock = try time.TimeOfDay.of(number / 10_000, number / 100 % 100, 0)
  (day, clock.hour * 60 + clock.minute)
}

fn zone_of(property: Property) -> Text? {
  if property.value.ends_with("Z") { return "UTC" }
  given = try property.parameters.get("TZID")
  name = outlook_zone(given) else given
  if not zones.is_known(name) {
    fail property.problem(
      "The time zone “{given}” isn't known. Put a name such as Europe/London in its place."
    )
  }

  name
}

// Outlook calls a zone by Windows' name for it, or by the label that Windows shows.
fn outlook_zone(given: Str) -> Str? {
  if given == "(UTC+00:00) Dublin, Edinburgh, Lisbon, London" { return "Europe/London" }
  windows_zone(try given.strip_suffix(" Standard Time"))
}

// These are the commonest.
table windows_zone(name: Str) -> Str? {
  "Pacific"          => "America/Los_Angeles"
  "Mountain"         => "America/Denver"
  "Central"          => "America/Chicago"
  "Eastern"          => "America/New_York"
  "E. South America" => "America/Sao_Paulo"
  "GMT"              => "Europe/London"
  "Greenwich"        => "Atlantic/Reykjavik"
  "W. Europe"        => "Europe/Berlin"
  "Romance"          => "Europe/Paris"
  "Central Europe"   => "Europe/Budapest"
  "Central European" => "Europe/Warsaw"
  "FLE"              => "Europe/Helsinki"
  "GTB"              => "Europe/Bucharest"
  "India"            => "Asia/Kolkata"
  "China"            => "Asia/Shanghai"
  "Singapore"        => "Asia/Singapore"
  "Tokyo"            => "Asia/Tokyo"
  "AUS Eastern"      => "Australia/Sydney"
  "New Zealand"      => "Pacific/Auckland"
  else               => none
}

pub fn Stamp.in_zone(self, zone: Str) -> Stamp {
  if @zone == zone { return self }
  minute = @minute else return self
  (day, converted) = zones.convert(@day, minute, zones.load(@zone), zones.load(zone))
  Stamp { day, minute: converted, zone }
}

pub fn Stamp.minutes_until(self, end: Stamp) -> Int {
  local = end.in_zone(@zone)
  (local.day - @day) * minutes_a_day + (local.minute else 0) - (@minute else 0)
}

// Reads a duration such as "PT1H30M" or "P2D".
pub fn duration(text: Str) -> Minutes? {
  var rest = try text.strip_prefix("P"), seconds = 0
  for (unit, length) in units {
    if unit == 'H' { rest = rest.trim_prefix("T") }
    (digits, some(after)) = rest.cut(unit) else continue
    seconds += length * (try u32.of(try digits.parse_digits(10)))
    rest = after
  }

  is_in_months = text.has('M') and not text.has('T')
  if rest.is_empty() and not is_in_months { Minutes.of(seconds / 60) } else { none }
}

const units: List<(u8, Int)> = [('W', 604_800), ('D', 86_400), ('H', 3600), ('M', 60), ('S', 1)]

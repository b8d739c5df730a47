// Reads what one iCalendar event says by itself, whatever other revisions of it there are.
import ../rules/days { Day }
import ../rules/series { Meeting, Minutes, Series, Slot, minutes_a_day, single_event }
import ./ics_events { Event, Property }
import ./ics_times { Stamp }
import ./reading { Problem }
import ./rrule

const given_once: List<Text> = ["DTSTART", "DTEND", "DURATION", "RRULE", "RECURRENCE-ID", "STATUS"]

pub fn check_supported(event: Event) {
  if not event.is_complete {
    fail Problem { line: event.line, message: "It's cut off before its END." }
  }

  for property in event.properties {
    if property.name == "EXRULE" or property.parameters.has("RANGE") {
      fail property.problem("EXRULE and RANGE aren't supported.")
    }

    if given_once.has(property.name) and event.get(property.name)?.value != property.value {
      fail property.problem("It has more than one {property.name}.")
    }
  }
}

// Returns the repeat, if there is one, and a single event for each date that it doesn't cover.
pub fn read_series(event: Event, home: Str) -> List<Series> {
  start = start_of(event, home)
  var parts = List<Series>()
  if event.get("RRULE") is some(rule) { parts.push(read_repeating(event, rule, home)) }
  if not parts.any(part => part.is_planned(start.day)) { parts.push(single_at(event, start, home)) }
  for extra in event.each_value("RDATE") {
    parts.push(single_at(event, ics_times.read(extra, start.zone), home))
  }

  for skipped in event.each_value("EXDATE") {
    for (index, day) in named(parts, skipped, home) { parts[index].exceptions[day] = :skip }
  }

  parts
}

fn read_repeating(event: Event, property: Property, home: Str) -> Series {
  start = start_of(event, home)
  rule = rrule.read(property.value, start.day)
    else fail property.problem("This kind of repeat isn't supported.")
  Series {
    ..single_at(event, start, start.zone),
    repeat: rule.repeat,
    last: last_day(rule, start, property),
    zone: if start.zone == home { none } else { start.zone },
  }
}

fn last_day(rule: rrule.Rule, start: Stamp, property: Property) -> Day? {
  if rule.count is some(count) {
    // The start counts as the first time, even if the rule doesn't name it.
    times = if rule.repeat.falls_on(start.day, start.day) { count } else { count - 1 }
    return if times == 0 { start.day } else { rule.repeat.nth_day(start.day, times) }
  }

  given = ics_times.read(Property { ..property, value: try rule.until }, start.zone)
  names_whole_day = start.minute is none and given.minute == 0
  until = if names_whole_day { given } else { given.in_zone(start.zone) }
  is_too_early = until.minute is some(minute) and minute < (start.minute else 0)
  max(if is_too_early { until.day - 1 } else { until.day }, start.day)
}

// It keeps its planned date and start, by which it finds its meeting and a later notice finds it. A
// midnight keeps its zone too, since it may name a whole day.
pub fn changed_date_alone(event: Event, id: Property, home: Str) -> Series {
  planned = ics_times.read(id, home)
  zone = if planned.minute == 0 { planned.zone[..] } else { home }
  var single = Series {
    ..single_at(event, planned, zone),
    zone: if zone == home { none } else { zone },
  }

  moved = meeting_at(event, start_of(event, home), zone)
  if moved != meeting_at(event, planned, zone) {
    single.exceptions[single.first] = :move(moved.day, moved.slot)
  }

  single
}

// Returns each part that an EXDATE or a RECURRENCE-ID names, with its date. If none starts at that
// very time, the day will do, so that a cancellation isn't lost for being an hour out.
pub fn named(parts: [Series], property: Property, home: Str) -> List<(Int, Day)> {
  given = ics_times.read(property, parts.first()?.zone else home)
  var exact = List<(Int, Day)>(), near = List<(Int, Day)>()
  for index, part in parts {
    local = given.in_zone(part.zone else home)
    day = if part.slot.is_all_day() { whole_day(property, given, local) } else { local.day }
    if not part.is_planned(day) { continue }
    if local.minute == part.slot.start { exact.push((index, day)) } else { near.push((index, day)) }
  }

  if exact.is_empty() { near } else { exact }
}

// Some apps name a whole day by its midnight in the organizer's zone, which needn't be the home
// one.
fn whole_day(property: Property, given: Stamp, local: Stamp) -> Day {
  if given.minute != 0 and local.minute == 0 { return local.day }
  if given.minute != 0 and property.value.ends_with("Z") {
    fail property.problem(
      "“{property.value}” could be either of two days. Put a date in its place."
    )
  }

  given.day
}

// Returns the event at one start, by the clock in `wanted_zone`. A whole day keeps its own zone, as
// a repeat does, so that its midnight in UTC still names it.
fn single_at(event: Event, start: Stamp, wanted_zone: Str) -> Series {
  Series {
    ..single_event(meeting_at(event, start, wanted_zone)),
    is_canceled: is_canceled(event),
    zone: if start.zone != wanted_zone and is_all_day(event, start) { start.zone } else { none },
  }
}

// Whether it runs from midnight to midnight in the zone that it's written in.
fn is_all_day(event: Event, start: Stamp) -> Bool {
  start.minute == 0 and Slot { start: 0, minutes: length(event, start.zone) else 0 }.is_all_day()
}

pub fn meeting_at(event: Event, start: Stamp, wanted_zone: Str) -> Meeting {
  zone = if is_all_day(event, start) { start.zone[..] } else { wanted_zone }
  local = start.in_zone(zone)
  minutes = length(event, zone)
    else fail Problem { line: event.line, message: "Its end or its duration can't be right." }
  Meeting {
    title: title(event),
    day: local.day,
    slot: Slot { start: local.minute else 0, minutes, place: event.text("LOCATION") },
  }
}

fn length(event: Event, zone: Str) -> Minutes? {
  start = start_of(event, zone)
  if event.get("DTEND") is some(end) {
    // An app that writes UTC means the local clock, unless that goes back past the event's start.
    finish = ics_times.read(end, start.zone)
    local = if start.zone == "UTC" { start.in_zone(zone) } else { start }
    by_clock = local.minutes_until(finish)
    return Minutes.of(if by_clock > 0 { by_clock } else { start.minutes_until(finish) })
  }

  if event.get("DURATION") is some(duration) { return ics_times.duration(duration.value) }
  if start.minute is none { minutes_a_day } else { 0 }
}

// A canceled date often has nothing but its RECURRENCE-ID.
pub fn start_of(event: Event, zone: Str) -> Stamp {
  start = event.get("DTSTART")
    else event.get("RECURRENCE-ID")
    else fail Problem { line: event.line, message: "It has no DTSTART." }
  ics_times.read(start, zone)
}

pub fn title(event: Event) -> Text { given_title(event) else "Untitled" }

pub fn given_title(event: Event) -> Text? {
  var summary = event.text("SUMMARY")
  while after_canceled(summary) is some(rest) { summary = rest }
  if summary.is_empty() { none } else { summary }
}

// Returns the rest of a title that begins with "Canceled:".
fn after_canceled(summary: Str) -> Text? {
  (word, rest) = summary.cut(':')
  if word.lower_ascii() is "canceled" | "cancelled" { (try rest).trim() } else { none }
}

pub fn is_canceled(event: Event) -> Bool {
  event.text("STATUS").upper_ascii() == "CANCELLED"
    or event.each_value("METHOD").any(method => method.value.upper_ascii() == "CANCEL")
    or after_canceled(event.text("SUMMARY")) is not none
}

pub fn repeats(event: Event) -> Bool {
  event.get("RRULE") is not none or event.get("RDATE") is not none
}

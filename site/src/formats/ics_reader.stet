// Reads the iCalendar (.ics) text that calendar apps export.
import ../rules/days { Day }
import ../rules/notices { Entry }
import ../rules/series { Meeting, Minutes, Series, Slot, minutes_a_day, single_event }
import ../rules/spelling
import ./ics_events { Event, Property }
import ./ics_times { Stamp }
import ./ics_revisions { latest }
import ./reading { Problem, Reading, Retitling }
import ./rrule

pub fn is_ics(text: Str) -> Bool { text.upper_ascii().contains("BEGIN:V") }

pub fn read(text: Str, home: Str) -> Reading {
  var reading = Reading {}
  for _, family in ics_events.events(text).group_by(event => family_name(event)) {
    found = read_family(family, home) catch problem {
      name = series_title(family) else title(family[0])
      reading.problems.push(Problem { ..problem, message: "{name}. {problem.message}" })
      continue
    }

    reading.entries.append(found.entries)
    reading.retitled.extend(found.retitled.keys())
  }

  reading
}

fn family_name(event: Event) -> Text {
  uid = event.text("UID")
  if uid.is_empty() { "line {event.line}" } else { uid }
}

// A family is the events that share a UID: the revisions of a series, and of each changed date.
fn read_family(family: [Event], home: Str) -> Reading {
  revisions = series_revisions(family)
  current = latest(revisions)
  var parts = List<Series>()
  for event in current {
    check_supported(event)
    if not is_canceled(event) { parts.append(read_series(event, home)) }
  }

  if current.any(event => is_canceled(event)) { parts.append(read_canceled(revisions, home)) }
  name = series_title(family)

  var changes = List<Entry>(), retitled = Set<Retitling>()
  for event in latest_changes(family, parts, home) {
    check_supported(event)
    id = event.get("RECURRENCE-ID") else panic("a changed date has one")
    notices = apply_change(edit parts, name, event, id, home)
    if given_title(event) is some(from) {
      for notice in notices {
        to = notice.series.title
        if spelling.key(from) != spelling.key(to) { retitled.add(Retitling { from, to }) }
      }
    }

    changes.append(notices)
  }

  listed =
    parts.map(series => Entry { series, role: if series.is_canceled { :notice } else { :event } })
  Reading { entries: listed + changes, retitled }
}

fn series_revisions(family: [Event]) -> List<Event> {
  family.filter(event => event.get("RECURRENCE-ID") is none)
}

fn last_held(revisions: [Event]) -> List<Event> {
  latest(revisions.filter(event => not is_canceled(event)))
}

fn series_title(family: [Event]) -> Text? {
  titled = series_revisions(family).filter(event => given_title(event) is not none)
  title(try (last_held(titled) + latest(titled)).first())
}

// A cancellation needn't say what its series is, so that's taken as it was last held. Any dates
// that the cancellations since then add to it are canceled too.
fn read_canceled(revisions: [Event], home: Str) -> List<Series> {
  held = last_held(revisions)
  since = revisions.filter(it => is_canceled(it) and latest(copy held + [it]).has(it))
  is_repeat = (since + held).any(event => repeats(event))
  dated = since.filter(it => it.get("DTSTART") is not none and (repeats(it) or not is_repeat))

  // The latest come first, so that an older one is listed only if it has more dates.
  described = latest(dated) + dated + held
  var parts = List<Series>()
  for event in if described.is_empty() { since } else { described } {
    check_supported(event)
    name = given_title(event) else series_title(revisions) else title(event)
    own = read_series(event, home).map(part => Series { ..part, title: name, is_canceled: true })
    parts.append(own.filter(part => not is_covered(part, parts)))
  }

  parts
}

fn repeats(event: Event) -> Bool {
  event.get("RRULE") is not none or event.get("RDATE") is not none
}

// Whether other series of its title plan each of its dates.
fn is_covered(part: Series, others: [Series]) -> Bool {
  namesakes = others.filter(other => spelling.key(other.title) == spelling.key(part.title))
  if namesakes.is_empty() { return false }

  // An endless repeat's dates take a while to list, and it seldom comes to that.
  namesakes.any(it => (it.first, it.repeat, it.last) == (part.first, part.repeat, part.last))
    or part.planned_days(days.all_time).all(day => namesakes.any(it => it.is_planned(day)))
}

// A date can be written in many ways, so its revisions are found by what they name.
fn latest_changes(family: [Event], parts: [Series], home: Str) -> List<Event> {
  var by_date = Map<(List<(Int, Day)>, Stamp?), List<Event>>()
  for event in family {
    id = event.get("RECURRENCE-ID") else continue
    dates = named(parts, id, home)
    instant = if dates.is_empty() { some(ics_times.read(id, home).in_zone(home)) } else { none }
    by_date.get_or_insert((dates, instant), []).push(event)
  }

  by_date.values().flat_map(revisions => latest(revisions))
}

const given_once: List<Text> = ["DTSTART", "DTEND", "DURATION", "RRULE", "RECURRENCE-ID", "STATUS"]

fn check_supported(event: Event) {
  if not event.is_complete {
    fail Problem { line: event.line, message: "It's cut off before its END." }
  }

  for property in event.properties {
    if property.name == "EXRULE" or property.parameters.has("RANGE") {
      fail property.problem("EXRULE and RANGE aren't supported.")
    }

    if given_once.has(property.name) and event.get(property.name)?.value != property.value {
      fail property.problem("It has more than one {property.name}.")
    }
  }
}

// Returns the repeat, if there is one, and a single event for each date that it doesn't cover.
fn read_series(event: Event, home: Str) -> List<Series> {
  start = start_of(event, home)
  var parts = List<Series>()
  if event.get("RRULE") is some(rule) { parts.push(read_repeating(event, rule, home)) }
  if not parts.any(part => part.is_planned(start.day)) { parts.push(single_at(event, start, home)) }
  for extra in event.each_value("RDATE") {
    parts.push(single_at(event, ics_times.read(extra, start.zone), home))
  }

  for skipped in event.each_value("EXDATE") {
    for (index, day) in named(parts, skipped, home) { parts[index].exceptions[day] = :skip }
  }

  parts
}

fn read_repeating(event: Event, property: Property, home: Str) -> Series {
  start = start_of(event, home)
  rule = rrule.read(property.value, start.day)
    else fail property.problem("This kind of repeat isn't supported.")
  Series {
    ..single_at(event, start, start.zone),
    repeat: rule.repeat,
    last: last_day(rule, start, property),
    zone: if start.zone == home { none } else { start.zone },
  }
}

fn last_day(rule: rrule.Rule, start: Stamp, property: Property) -> Day? {
  if rule.count is some(count) {
    // The start counts as the first time, even if the rule doesn't name it.
    times = if rule.repeat.falls_on(start.day, start.day) { count } else { count - 1 }
    return if times == 0 { start.day } else { rule.repeat.nth_day(start.day, times) }
  }

  given = ics_times.read(Property { ..property, value: try rule.until }, start.zone)
  names_whole_day = start.minute is none and given.minute == 0
  until = if names_whole_day { given } else { given.in_zone(start.zone) }
  is_too_early = until.minute is some(minute) and minute < (start.minute else 0)
  max(if is_too_early { until.day - 1 } else { until.day }, start.day)
}

// Changes a date of its series, and returns the notices that say so, under the series' title. A
// changed date that names none of its dates, or has no series, stands by itself.
fn apply_change(
  edit parts: List<Series>,
  name: Text?,
  event: Event,
  id: Property,
  home: Str,
) -> List<Entry> {
  start = start_of(event, home)
  changed = named(parts, id, home)
  if changed.is_empty() {
    var series = changed_date_alone(event, id, home)
    series.title = name else series.title
    if not parts.is_empty() and parts.all(part => part.is_canceled) { series.is_canceled = true }
    return [Entry { series, role: :notice }]
  }

  var found = List<Entry>()
  for (index, planned) in changed {
    edit part = parts[index]
    if part.is_canceled { continue }
    if not part.cancels(planned) {
      moved = meeting_at(event, start, part.zone else home)
      part.exceptions[planned] = if is_canceled(event) {
        :skip
      } else {
        :move(moved.day, moved.slot)
      }
    }

    found.push(Entry { series: one_date(part, planned), role: :repeated_notice })
  }

  found
}

fn one_date(part: Series, planned: Day) -> Series {
  exceptions = Map.of_pairs([(planned, part.exceptions[planned])])
  Series { title: part.title, slot: part.slot, first: planned, exceptions, zone: part.zone }
}

// It keeps its planned date and start, by which it finds its meeting and a later notice finds it. A
// midnight keeps its zone too, since it may name a whole day.
fn changed_date_alone(event: Event, id: Property, home: Str) -> Series {
  planned = ics_times.read(id, home)
  zone = if planned.minute == 0 { planned.zone[..] } else { home }
  var single = Series {
    ..single_at(event, planned, zone),
    zone: if zone == home { none } else { zone },
  }

  moved = meeting_at(event, start_of(event, home), zone)
  if moved != meeting_at(event, planned, zone) {
    single.exceptions[single.first] = :move(moved.day, moved.slot)
  }

  single
}

// Returns each part that an EXDATE or a RECURRENCE-ID names, with its date. If none starts at that
// very time, the day will do, so that a cancellation isn't lost for being an hour out.
fn named(parts: [Series], property: Property, home: Str) -> List<(Int, Day)> {
  given = ics_times.read(property, parts.first()?.zone else home)
  var exact = List<(Int, Day)>(), near = List<(Int, Day)>()
  for index, part in parts {
    local = given.in_zone(part.zone else home)
    day = if part.slot.is_all_day() { whole_day(property, given, local) } else { local.day }
    if not part.is_planned(day) { continue }
    if local.minute == part.slot.start { exact.push((index, day)) } else { near.push((index, day)) }
  }

  if exact.is_empty() { near } else { exact }
}

// Some apps name a whole day by its midnight in the organizer's zone, which needn't be the home
// one.
fn whole_day(property: Property, given: Stamp, local: Stamp) -> Day {
  if given.minute != 0 and local.minute == 0 { return local.day }
  if given.minute != 0 and property.value.ends_with("Z") {
    fail property.problem(
      "“{property.value}” could be either of two days. Put a date in its place."
    )
  }

  given.day
}

// A whole day keeps its zone, as a repeat does, so that its midnight in UTC still names it.
fn single_at(event: Event, start: Stamp, home: Str) -> Series {
  Series {
    ..single_event(meeting_at(event, start, home)),
    is_canceled: is_canceled(event),
    zone: if start.zone != home and is_all_day(event, start) { start.zone } else { none },
  }
}

// Whether it runs from midnight to midnight in the zone that it's written in.
fn is_all_day(event: Event, start: Stamp) -> Bool {
  start.minute == 0 and Slot { start: 0, minutes: length(event, start.zone) else 0 }.is_all_day()
}

fn meeting_at(event: Event, start: Stamp, wanted_zone: Str) -> Meeting {
  zone = if is_all_day(event, start) { start.zone[..] } else { wanted_zone }
  local = start.in_zone(zone)
  minutes = length(event, zone)
    else fail Problem { line: event.line, message: "Its end or its duration can't be right." }
  Meeting {
    title: title(event),
    day: local.day,
    slot: Slot { start: local.minute else 0, minutes, place: event.text("LOCATION") },
  }
}

fn length(event: Event, zone: Str) -> Minutes? {
  start = start_of(event, zone)
  if event.get("DTEND") is some(end) {
    // An app that writes UTC means the local clock, unless that goes back past the event's start.
    finish = ics_times.read(end, start.zone)
    local = if start.zone == "UTC" { start.in_zone(zone) } else { start }
    by_clock = local.minutes_until(finish)
    return Minutes.of(if by_clock > 0 { by_clock } else { start.minutes_until(finish) })
  }

  if event.get("DURATION") is some(duration) { return ics_times.duration(duration.value) }
  if start.minute is none { minutes_a_day } else { 0 }
}

// A canceled date often has nothing but its RECURRENCE-ID.
fn start_of(event: Event, zone: Str) -> Stamp {
  start = event.get("DTSTART")
    else event.get("RECURRENCE-ID")
    else fail Problem { line: event.line, message: "It has no DTSTART." }
  ics_times.read(start, zone)
}

fn title(event: Event) -> Text { given_title(event) else "Untitled" }

fn given_title(event: Event) -> Text? {
  var summary = event.text("SUMMARY")
  while after_canceled(summary) is some(rest) { summary = rest }
  if summary.is_empty() { none } else { summary }
}

// Returns the rest of a title that begins with "Canceled:".
fn after_canceled(summary: Str) -> Text? {
  (word, rest) = summary.cut(':')
  if word.lower_ascii() is "canceled" | "cancelled" { (try rest).trim() } else { none }
}

fn is_canceled(event: Event) -> Bool {
  event.text("STATUS").upper_ascii() == "CANCELLED"
    or event.each_value("METHOD").any(method => method.value.upper_ascii() == "CANCEL")
    or after_canceled(event.text("SUMMARY")) is not none
}

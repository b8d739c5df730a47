// Reads the iCalendar (.ics) text that calendar apps export.
import ../rules/days { Day }
import ../rules/notices { Entry }
import ../rules/series { Series }
import ../rules/spelling
import ./ics_events { Event, Property }
import ./ics_revisions { latest }
import ./ics_series {
  changed_date_alone, check_supported, given_title, is_canceled, meeting_at, named, read_series,
  repeats, start_of, title,
}
import ./ics_times { Stamp }
import ./reading { Problem, Reading, Retitling }

pub fn is_ics(text: Str) -> Bool { text.upper_ascii().contains("BEGIN:V") }

pub fn read(text: Str, home: Str) -> Reading {
  var reading = Reading {}
  for _, family in ics_events.events(text).group_by(event => family_name(event)) {
    found = read_family(family, home) catch problem {
      name = series_title(family) else title(family[0])
      reading.problems.push(Problem { ..problem, message: "{name}. {problem.message}" })
      continue
    }

    reading.entries.append(found.entries)
    reading.retitled.extend(found.retitled.keys())
  }

  reading
}

fn family_name(event: Event) -> Text {
  uid = event.text("UID")
  if uid.is_empty() { "line {event.line}" } else { uid }
}

// A family is the events that share a UID: the revisions of a series, and of each changed date.
fn read_family(family: [Event], home: Str) -> Reading {
  revisions = series_revisions(family)
  current = latest(revisions)
  var parts = List<Series>()
  for event in current {
    check_supported(event)
    if not is_canceled(event) { parts.append(read_series(event, home)) }
  }

  if current.any(event => is_canceled(event)) { parts.append(read_canceled(revisions, home)) }
  name = series_title(family)

  var changes = List<Entry>(), retitled = Set<Retitling>()
  for event in latest_changes(family, parts, home) {
    check_supported(event)
    id = event.get("RECURRENCE-ID") else panic("a changed date has one")
    notices = apply_change(edit parts, name, event, id, home)
    if given_title(event) is some(from) {
      for notice in notices {
        to = notice.series.title
        if spelling.key(from) != spelling.key(to) { retitled.add(Retitling { from, to }) }
      }
    }

    changes.append(notices)
  }

  listed =
    parts.map(series => Entry { series, role: if series.is_canceled { :notice } else { :event } })
  Reading { entries: listed + changes, retitled }
}

fn series_revisions(family: [Event]) -> List<Event> {
  family.filter(event => event.get("RECURRENCE-ID") is none)
}

fn last_held(revisions: [Event]) -> List<Event> {
  latest(revisions.filter(event => not is_canceled(event)))
}

fn series_title(family: [Event]) -> Text? {
  titled = series_revisions(family).filter(event => given_title(event) is not none)
  title(try (last_held(titled) + latest(titled)).first())
}

// A cancellation needn't say what its series is, so that's taken as it was last held. Any dates
// that the cancellations since then add to it are canceled too.
fn read_canceled(revisions: [Event], home: Str) -> List<Series> {
  held = last_held(revisions)
  since = revisions.filter(it => is_canceled(it) and latest(copy held + [it]).has(it))
  is_repeat = (since + held).any(event => repeats(event))
  dated = since.filter(it => it.get("DTSTART") is not none and (repeats(it) or not is_repeat))

  // The latest come first, so that an older one is listed only if it has more dates.
  described = latest(dated) + dated + held
  var parts = List<Series>()
  for event in if described.is_empty() { since } else { described } {
    check_supported(event)
    name = given_title(event) else series_title(revisions) else title(event)
    own = read_series(event, home).map(part => Series { ..part, title: name, is_canceled: true })
    parts.append(own.filter(part => not is_covered(part, parts)))
  }

  parts
}

// Whether other series of its title plan each of its dates.
fn is_covered(part: Series, others: [Series]) -> Bool {
  namesakes = others.filter(other => spelling.key(other.title) == spelling.key(part.title))
  if namesakes.is_empty() { return false }

  // An endless repeat's dates take a while to list, and it seldom comes to that.
  namesakes.any(it => (it.first, it.repeat, it.last) == (part.first, part.repeat, part.last))
    or part.planned_days(days.all_time).all(day => namesakes.any(it => it.is_planned(day)))
}

// A date can be written in many ways, so its revisions are found by what they name.
fn latest_changes(family: [Event], parts: [Series], home: Str) -> List<Event> {
  var by_date = Map<(List<(Int, Day)>, Stamp?), List<Event>>()
  for event in family {
    id = event.get("RECURRENCE-ID") else continue
    dates = named(parts, id, home)
    instant = if dates.is_empty() { some(ics_times.read(id, home).in_zone(home)) } else { none }
    by_date.get_or_insert((dates, instant), []).push(event)
  }

  by_date.values().flat_map(revisions => latest(revisions))
}

// Changes a date of its series, and returns the notices that say so, under the series' title. A
// changed date that names none of its dates, or has no series, stands by itself.
fn apply_change(
  edit parts: List<Series>,
  name: Text?,
  event: Event,
  id: Property,
  home: Str,
) -> List<Entry> {
  start = start_of(event, home)
  changed = named(parts, id, home)
  if changed.is_empty() {
    var series = changed_date_alone(event, id, home)
    series.title = name else series.title
    if not parts.is_empty() and parts.all(part => part.is_canceled) { series.is_canceled = true }
    return [Entry { series, role: :notice }]
  }

  var found = List<Entry>()
  for (index, planned) in changed {
    edit part = parts[index]
    if part.is_canceled { continue }
    if not part.cancels(planned) {
      moved = meeting_at(event, start, part.zone else home)
      part.exceptions[planned] = if is_canceled(event) {
        :skip
      } else {
        :move(moved.day, moved.slot)
      }
    }

    found.push(Entry { series: one_date(part, planned), role: :repeated_notice })
  }

  found
}

fn one_date(part: Series, planned: Day) -> Series {
  exceptions = Map.of_pairs([(planned, part.exceptions[planned])])
  Series { title: part.title, slot: part.slot, first: planned, exceptions, zone: part.zone }
}

// Reads the iCalendar (.ics) text that calendar apps export. ics_events.stet splits it into events,
// ics_revisions.stet picks those that count, and ics_series.stet reads each. This file puts a
// series together with its changed dates.
import ../rules/days { Day }
import ../rules/notices { Entry }
import ../rules/series { Series }
import ../rules/spelling
import ./ics_events { Event, Property }
import ./ics_revisions { Family }
import ./ics_series {
  changed_date_alone, check_supported, given_title, is_canceled, meeting_at, named, read_series,
  start_of, title,
}
import ./ics_times { Stamp }
import ./reading { Problem, Reading, Retitling }

pub fn is_ics(text: Str) -> Bool { text.upper_ascii().contains("BEGIN:V") }

pub fn read(text: Str, home: Str) -> Reading {
  var reading = Reading {}
  for family in ics_revisions.families(ics_events.events(text)) {
    found = read_family(family, home) catch problem {
      reading.problems.push(Problem { ..problem, message: "{family.name()}. {problem.message}" })
      continue
    }

    reading.entries.append(found.entries)
    reading.retitled.extend(found.retitled.keys())
  }

  reading
}

fn read_family(family: Family, home: Str) -> Reading {
  var parts = read_parts(family, home)
  series_title = family.series_title()
  var changes = List<Entry>(), retitled = Set<Retitling>()
  for event in family.changed_dates(id => NamedDate.of(id, parts, home)) {
    notices = apply_change(edit parts, series_title, event, home)
    retitled.extend(dropped_titles(event, notices))
    changes.append(notices)
  }

  Reading { entries: parts.map(series => entry_for(series)) + changes, retitled }
}

// A series' parts are its repeat and its extra dates, from each revision that counts.
fn read_parts(family: Family, home: Str) -> List<Series> {
  current = family.current()
  var parts = List<Series>()
  for event in current {
    check_supported(event)
    if not is_canceled(event) { parts.append(read_series(event, home)) }
  }

  if current.any(event => is_canceled(event)) { parts.append(read_canceled(family, home)) }
  parts
}

// Leaves out a part that adds no date to those before it.
fn read_canceled(family: Family, home: Str) -> List<Series> {
  var parts = List<Series>()
  for event in family.canceled_revisions() {
    check_supported(event)
    name = given_title(event) else family.series_title() else title(event)
    own = read_series(event, home).map(part => Series { ..part, title: name, is_canceled: true })
    parts.append(own.filter(part => not is_covered(part, parts)))
  }

  parts
}

// Whether other series of its title plan each of its dates.
fn is_covered(part: Series, others: [Series]) -> Bool {
  namesakes = others.filter(other => spelling.key(other.title) == spelling.key(part.title))
  if namesakes.is_empty() { return false }

  // An endless repeat's dates take a while to list, and it seldom comes to that.
  namesakes.any(it => (it.first, it.repeat, it.last) == (part.first, part.repeat, part.last))
    or part.planned_days(days.all_time).all(day => namesakes.any(it => it.is_planned(day)))
}

// A canceled series is a notice, since it may cancel one that the calendar has already.
fn entry_for(take series: Series) -> Entry {
  Entry { role: if series.is_canceled { :notice } else { :event }, series }
}

// What a RECURRENCE-ID names: some parts' dates, by their indexes, or else just a time at home.
type NamedDate = of_parts(List<(Int, Day)>) | alone(Stamp)

fn NamedDate.of(id: Property, parts: [Series], home: Str) -> NamedDate {
  dates = named(parts, id, home)
  if dates.is_empty() { :alone(ics_times.read(id, home).in_zone(home)) } else { :of_parts(dates) }
}

// Changes a date of its series, and returns the notices that say so, under the series' title. A
// changed date that names none of its dates, or has no series, stands by itself.
fn apply_change(
  edit parts: List<Series>,
  series_title: Text?,
  event: Event,
  home: Str,
) -> List<Entry> {
  check_supported(event)
  id = event.get("RECURRENCE-ID") else panic("a changed date has one")
  start = start_of(event, home)
  changed = named(parts, id, home)
  if changed.is_empty() {
    var series = changed_date_alone(event, id, home)
    series.title = series_title else series.title
    if not parts.is_empty() and parts.all(part => part.is_canceled) { series.is_canceled = true }
    return [Entry { series, role: :notice }]
  }

  var found = List<Entry>()
  for (index, planned) in changed {
    edit part = parts[index]
    if part.is_canceled { continue }
    if not part.cancels(planned) {
      moved = meeting_at(event, start, part.zone else home)
      part.exceptions[planned] = if is_canceled(event) {
        :skip
      } else {
        :move(moved.day, moved.slot)
      }
    }

    found.push(Entry { series: one_date(part, planned), role: :repeated_notice })
  }

  found
}

fn one_date(part: Series, planned: Day) -> Series {
  exceptions = Map.of_pairs([(planned, part.exceptions[planned])])
  Series { title: part.title, slot: part.slot, first: planned, exceptions, zone: part.zone }
}

// A changed date's notices have its series' title, which may not be the one that it gave.
fn dropped_titles(event: Event, notices: [Entry]) -> List<Retitling> {
  from = given_title(event) else return []
  titles = notices.map(notice => notice.series.title)
  titles.filter(to => spelling.key(to) != spelling.key(from)).map(to => Retitling { from, to })
}

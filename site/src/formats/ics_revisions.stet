// Picks among the revisions in one paste, of a series and of each of its changed dates.
import ./ics_events { Event, Property }
import ./ics_series { given_title, is_canceled, repeats, title }

// The events that share a UID. One that has none is a family by itself.
pub type Family { events: List<Event> }

pub fn families(take events: List<Event>) -> List<Family> {
  var found = Map<Text, Family>()
  for event in take events {
    uid = event.text("UID")
    name = if uid.is_empty() { "line {event.line}" } else { uid }
    found.get_or_insert(name, Family { events: [] }).events.push(event)
  }

  found.values()
}

// Returns the revisions of its series that count.
pub fn Family.current(self) -> List<Event> { latest(@series_revisions()) }

// Returns the title that its series was last held under, or else was last canceled under.
pub fn Family.series_title(self) -> Text? {
  titled = @series_revisions().filter(event => given_title(event) is not none)
  title(try (last_held(titled) + latest(titled)).first())
}

// What to call it if it can't be read.
pub fn Family.name(self) -> Text { @series_title() else title(@events[0]) }

// Returns the revisions that say which dates a canceled series had. A cancellation needn't say, so
// those are the series as it was last held, and any cancellation since then that gives its own.
pub fn Family.canceled_revisions(self) -> List<Event> {
  revisions = @series_revisions()
  held = last_held(revisions)
  cancellations = revisions.filter(it => is_canceled(it) and is_as_late_as(it, held))

  // A repeat's cancellation may give a start and no repeat, which doesn't make it a single event.
  is_repeat = (cancellations + held).any(event => repeats(event))
  with_own_dates =
    cancellations.filter(it => it.get("DTSTART") is not none and (repeats(it) or not is_repeat))

  // With no dates anywhere, reading the cancellations reports what they lack.
  if with_own_dates.is_empty() and held.is_empty() { return cancellations }

  // The latest come first, so that an older one is listed only if it has more dates.
  latest(with_own_dates) + with_own_dates + held
}

// Returns the revisions that count of each changed date. A date can be written in many ways, so
// `date_of` says which one a RECURRENCE-ID names.
pub fn Family.changed_dates<K: Key + Copy + Owned, E>(
  self,
  date_of: fn(Property) -> K fails E,
) -> List<Event> fails E {
  var by_date = Map<K, List<Event>>()
  for event in @events {
    id = event.get("RECURRENCE-ID") else continue
    by_date.get_or_insert(date_of(id), []).push(event)
  }

  by_date.values().flat_map(revisions => latest(revisions))
}

fn Family.series_revisions(self) -> List<Event> {
  @events.filter(event => event.get("RECURRENCE-ID") is none)
}

fn last_held(revisions: [Event]) -> List<Event> {
  latest(revisions.filter(event => not is_canceled(event)))
}

fn is_as_late_as(event: Event, others: [Event]) -> Bool { latest(others + [event]).has(event) }

// The highest SEQUENCE counts, and then the latest DTSTAMP. One that can't be told to be older is
// kept too.
fn latest(revisions: [Event]) -> List<Event> {
  highest = revisions.map(event => sequence(event)).max()
  tied = revisions.filter(event => highest == sequence(event))
  newest = tied.filter_map(event => stamped_at(event)).max()
  tied.filter(event => stamped_at(event) is none or stamped_at(event) == newest)
}

fn sequence(event: Event) -> Int { event.text("SEQUENCE").to_int() else 0 }

// RFC 5545 has it in UTC, so its digits are in the order of time.
fn stamped_at(event: Event) -> Int? {
  (date, time) = event.text("DTSTAMP").trim_suffix("Z").cut('T')
  digits = date + (time else "000000")
  if digits.size == 14 { digits.to_int() } else { none }
}

// "Team Lunch" and "team lunch" are the same meeting, and likewise for places.
import unicode
import ./days { Day }
import ./dispute { Dispute, Version }
import ./series { Calendars, Exception, Meeting, Series, SeriesSet, Slot }
import ./sides { Both, Side }

// Two names are the same if their keys are.
pub fn key(name: Str) -> Text { unicode.name_key(unicode.words(name).join(" ")) }

// Whether two meetings differ at most in how their titles and places are spelled.
pub spec fn is_same(a: Meeting, b: Meeting) -> Bool {
  (a.day, a.slot.start, a.slot.minutes) == (b.day, b.slot.start, b.slot.minutes)
    and key(a.title) == key(b.title)
    and key(a.slot.place) == key(b.slot.place)
}

// Whether two series have the same meetings and cancellations, in the same zone.
spec fn says_the_same(a: Series, b: Series) -> Bool {
  opaque

  key(a.title) == key(b.title)
    and (a.zone, a.slot.start, a.slot.minutes) == (b.zone, b.slot.start, b.slot.minutes)
    and every planned: Day {
      a.cancels(planned) == b.cancels(planned)
        and match (a.meeting_for(planned), b.meeting_for(planned)) {
          (some(left), some(right)) => is_same(left, right)
          (left, right) => left == right
        }
    }
}

// Whether what's the same in two series is also spelled alike.
spec fn are_spelled_alike(a: Series, b: Series) -> Bool {
  (a.title == b.title or key(a.title) != key(b.title)) and every first: Day {
    every second: Day {
      if a.meeting_for(first) is some(left) and b.meeting_for(second) is some(right) {
        left.slot.place == right.slot.place or key(left.slot.place) != key(right.slot.place)
      }
    }
  }
}

// Spells each title and each place as it's first written, with the director's calendar first.
pub fn unified(calendars: Calendars) -> Calendars {
  // No meeting or cancellation is lost, added or changed.
  claim every side: Side {
    result.of(side).size == calendars.of(side).size and every index in 0..calendars.of(side).size {
      says_the_same(calendars.of(side)[index], result.of(side)[index])
    }
  }

  // No difference of spelling is left.
  claim every a in result.director + result.team {
    every b in result.director + result.team { are_spelled_alike(a, b) }
  }

  // Each name is the first of its spellings.
  claim every side: Side {
    every series in result.of(side) {
      is_spelled_first(series, calendars.director + calendars.team)
    }
  }

  all = calendars.director + calendars.team
  Respelling { titles, places } = Respelling.among(all)
  Both {
    director: all_respelled(calendars.director, titles, places),
    team: all_respelled(calendars.team, titles, places),
  }
}

// Whether two calendars differ at most in spelling, in order, and in how often an event is written.
pub spec fn is_respelled(before: [Series], after: [Series]) -> Bool {
  (every a in before {
    any b in after { says_the_same(a, b) }
  })
    and every b in after {
      any a in before { says_the_same(a, b) }
    }
}

// Undoes `unified` for a calendar that has been corrected since. An event that's still there is as
// it was written and in its place. The others follow their title's events, and are spelled like
// them.
pub fn restored(corrected: [Series], written: [Series], spelled: [Series]) -> List<Series> {
  proved require written.size == spelled.size
    and every index in 0..written.size { says_the_same(written[index], spelled[index]) }
  claim is_respelled(corrected, result)

  (was, is_now) = (SeriesSet.of(spelled), SeriesSet.of(corrected))
  staying = as_written(corrected, written, spelled)
  namesakes = List.filled_by(written.size, index => index).group_by(index => spelled[index].title)
  fresh = corrected.filter(series => not was.has(series)).map(series => {
    own = namesakes.get(series.title) else []
    models = own.sorted_by(index => is_now.has(spelled[index])).map(index => written[index])
    (own.last() else written.size, spelled_like(series, models))
  })

  in_order(staying + fresh)
}

// Returns the events that are still there, with their positions.
fn as_written(corrected: [Series], written: [Series], spelled: [Series]) -> List<(Int, Series)> {
  proved require written.size == spelled.size
    and every index in 0..written.size { says_the_same(written[index], spelled[index]) }
  claim every series in corrected {
    if spelled.has(series) {
      any pair in result { says_the_same(series, pair.1) }
    }
  }

  claim every pair in result {
    any series in corrected { says_the_same(series, pair.1) }
  }

  is_now = SeriesSet.of(corrected)
  var found = List<(Int, Series)>()
  for index, event in written {
    invariant every series in corrected {
      if spelled[..index].has(series) {
        any pair in found { says_the_same(series, pair.1) }
      }
    }

    invariant every pair in found {
      any series in corrected { says_the_same(series, pair.1) }
    }

    prove every series in corrected {
      if spelled[index] == series { says_the_same(series, event) and is_now.has(spelled[index]) }
    }

    if is_now.has(spelled[index]) { found.push((index, event)) }
  }

  found
}

fn in_order(placed: [(Int, Series)]) -> List<Series> {
  claim every pair in placed {
    any series in result { identical(series, pair.1) }
  }

  claim every series in result {
    any pair in placed { identical(series, pair.1) }
  }

  placed.sorted_by(pair => pair.0).map(pair => pair.1)
}

fn spelled_like(series: Series, models: [Series]) -> Series {
  claim says_the_same(series, result)

  Respelling { titles, places } = Respelling.among(models + [series])
  respelled(series, titles, places)
}

spec fn is_spelled_first(series: Series, all: [Series]) -> Bool {
  is_first(series.title, titles_in(all)) and every planned: Day {
    if series.meeting_for(planned) is some(meeting) {
      is_first(meeting.slot.place, all_places_in(all))
    }
  }
}

// Whether a name is among these, and no other spelling of it comes before it.
spec fn is_first(name: Str, names: [Text]) -> Bool {
  any index in 0..names.size {
    names[index] == name and every earlier in 0..index { key(names[earlier]) != key(name) }
  }
}

fn titles_in(all: [Series]) -> List<Text> { all.map(series => series.title) }

fn all_places_in(all: [Series]) -> List<Text> { all.flat_map(series => places_in(series)) }

fn all_respelled(calendar: [Series], titles: Spellings, places: Spellings) -> List<Series> {
  proved require every series in calendar { has_spellings(series, titles, places) }
  claim result.size == calendar.size
  claim every index in 0..calendar.size { says_the_same(calendar[index], result[index]) }
  claim every series in result { keeps_to(series, titles, places) }

  calendar.map(series => respelled(series, titles, places))
}

spec fn has_spellings(series: Series, titles: Spellings, places: Spellings) -> Bool {
  titles.chosen.has(series.title) and every planned: Day {
    if series.meeting_for(planned) is some(meeting) { places.chosen.has(meeting.slot.place) }
  }
}

spec fn keeps_to(series: Series, titles: Spellings, places: Spellings) -> Bool {
  titles.is_chosen(series.title) and every planned: Day {
    if series.meeting_for(planned) is some(meeting) { places.is_chosen(meeting.slot.place) }
  }
}

fn places_in(series: Series) -> List<Text> {
  claim every planned: Day {
    if series.meeting_for(planned) is some(meeting) { result.has(meeting.slot.place) }
  }

  moved = series.exceptions.values()
    .filter_map(it => if it is :move(_, slot) { some(slot.place) } else { none })
  [series.slot.place] + moved
}

// The spelling to use in place of each name.
type Spellings { chosen: Map<Text, Text> }
  claim every name, spelled in @chosen { key(spelled) == key(name) }
  claim every _, a in @chosen {
    every _, b in @chosen {
      if key(a) == key(b) { a == b }
    }
  }

fn Spellings.among(names: [Text]) -> Spellings {
  claim every name in names { result.chosen.has(name) }
  claim every _, spelled in result.chosen { is_first(spelled, names) }

  var first = Map<Text, Text>(), chosen = Map<Text, Text>()
  for done, name in names {
    invariant every earlier in names[..done] { first.has(key(earlier)) }
    invariant every _, spelled in first { is_first(spelled, names) }
    invariant every named, spelled in first { key(spelled) == named }

    chosen[name] = first.get_or_insert(key(name), name)
  }

  Spellings { chosen }
}

spec fn Spellings.is_chosen(self, name: Str) -> Bool {
  any _, spelled in @chosen { spelled == name }
}

fn Spellings.of(self, name: Str) -> Text { @chosen.get(name) else name }

fn Spellings.in_slot(self, slot: Slot) -> Slot { Slot { ..slot, place: @of(slot.place) } }

fn Spellings.in_exception(self, exception: Exception) -> Exception {
  if exception is :move(day, slot) { :move(day, @in_slot(slot)) } else { :skip }
}

fn respelled(series: Series, titles: Spellings, places: Spellings) -> Series {
  claim says_the_same(series, result)
  claim if has_spellings(series, titles, places) { keeps_to(result, titles, places) }

  var changed = Series {
    ..series,
    title: titles.of(series.title),
    slot: places.in_slot(series.slot),
  }

  for planned, exception in series.exceptions {
    invariant every day: Day {
      changed.exceptions.get(day)
        == if _rest.has(day) {
          series.exceptions.get(day)
        } else {
          series.exceptions.get(day).map(it => places.in_exception(it))
        }
    }

    changed.exceptions[planned] = places.in_exception(exception)
  }

  changed
}

pub type Respelling { titles: Spellings, places: Spellings }

fn Respelling.among(all: [Series]) -> Respelling {
  Respelling {
    titles: Spellings.among(titles_in(all)),
    places: Spellings.among(all_places_in(all)),
  }
}

// Gives the names from before an edit the spelling that `unified` uses after it.
pub fn Respelling.between(before: Calendars, after: Calendars) -> Respelling {
  claim every name: Text {
    if is_first(name, titles_in(after.director + after.team)) { result.titles.of(name) == name }
  }

  claim every name: Text {
    if is_first(name, all_places_in(after.director + after.team)) { result.places.of(name) == name }
  }

  Respelling.among(after.director + after.team + before.director + before.team)
}

pub fn Respelling.of(self, dispute: Dispute) -> Dispute {
  claim is_same_dispute(dispute, result)

  Dispute {
    title: @titles.of(dispute.title),
    versions: Both {
      director: @in_version(dispute.versions.director),
      team: @in_version(dispute.versions.team),
    },
    needs_yes: dispute.needs_yes,
  }
}

fn Respelling.in_version(self, version: Version) -> Version {
  match version {
    :held(Meeting { day, slot, title }, planned) =>
      :held(Meeting { day, slot: @places.in_slot(slot), title: @titles.of(title) }, planned)
    :canceled(title, day) => :canceled(@titles.of(title), day)
    :absent => :absent
  }
}

// Whether two disputes differ at most in spelling.
pub spec fn is_same_dispute(a: Dispute, b: Dispute) -> Bool {
  opaque

  key(a.title) == key(b.title) and a.needs_yes == b.needs_yes and every side: Side {
    match (a.versions.of(side), b.versions.of(side)) {
      (:held(left, first), :held(right, second)) => is_same(left, right) and first == second
      (:canceled(left, first), :canceled(right, second)) =>
        key(left) == key(right) and first == second
      (left, right) => left == right
    }
  }
}

// Whether each of a dispute's names is spelled as a series of that side spells it.
pub spec fn is_spelled_as_in(dispute: Dispute, calendars: Calendars) -> Bool {
  dispute.is_titled_by_first_version() and every side: Side {
    version = dispute.versions.of(side)
    version == :absent or any series in calendars.of(side) {
      version.title() == series.title and any planned: Day {
        version.meeting()?.slot.place == series.meeting_for(planned)?.slot.place
      }
    }
  }
}

// A dispute that's spelled as it would be after an edit isn't respelled by that edit.
pub proof fn keeps_spelling(dispute: Dispute, before: Calendars, after: Calendars) {
  require is_spelled_as_in(dispute, unified(after))
  claim Respelling.between(before, after).of(dispute) == dispute
}

pub proof fn has_one_spelling(a: Dispute, b: Dispute, calendars: Calendars) {
  require is_spelled_as_in(a, unified(calendars)) and is_spelled_as_in(b, unified(calendars))
  require is_same_dispute(a, b)
  claim a == b
}

pub proof fn are_same_through(a: Dispute, b: Dispute, shared: Dispute) {
  require is_same_dispute(a, shared) and is_same_dispute(b, shared)
  claim is_same_dispute(a, b)
}

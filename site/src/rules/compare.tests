import ../helpers {
  Sketch, compared_in, day, drawn, half_year, hour, moving, period, skipping, weekly,
}
import ./days { Day }
import ./series { Series, Slot }
import ./sides { Both }

fn named(title: Str, place: Str) -> List<Series> {
  [Series { ..weekly("01-04"), title, slot: Slot { ..hour(9), place } }]
}

test "capitals and spacing make no difference, and the director's spelling is kept" {
  calendars = Both { director: named("Café chat", "Room 2"), team: named("CAFÉ  Chat", "room 2") }
  comparison = comparison_of(calendars, period("01-01", "01-05"), "UTC")
  expect comparison.disputes.is_empty()
  expect comparison.agreed.map(it => "{it.title}, {it.slot.place}") == ["Café chat, Room 2"]
}

test "the place of a moved meeting is respelled too" {
  var team = named("Chat", "Annex")
  team[0].exceptions[day("01-04")] = :move(day("01-04"), Slot { ..hour(9), place: "ROOM 2" })
  calendars = Both { director: named("Chat", "Room 2"), team }
  expect comparison_of(calendars, period("01-01", "01-05"), "UTC").agreed.size == 1
}

// Iceland's clocks show UTC all year.
fn in_iceland(calendar: [Series], is_abroad: [Bool]) -> List<Series> {
  List.filled_by(calendar.size, index => Series {
    ..calendar[index],
    zone: if is_abroad[index] { "Atlantic/Reykjavik" } else { none },
  })
}

test "a zone whose clocks match those at home changes nothing" (
  sketches: Both<[Sketch; 2]>,
  is_abroad: Both<[Bool; 2]>,
  start: u8,
  length: u8,
) {
  within = Period { first: day("01-01") + start, last: day("01-01") + start + length }
  home = Both { director: drawn(sketches.director), team: drawn(sketches.team) }
  abroad = Both {
    director: in_iceland(home.director, is_abroad.director),
    team: in_iceland(home.team, is_abroad.team),
  }

  (found, expected) = (comparison_of(abroad, within, "UTC"), compared_in(home, within))
  expect found.agreed == expected.agreed
  expect Set.of(found.disputes) == Set.of(expected.disputes)
}

fn yeses_needed(calendars: Calendars, home: Str) -> List<(Day, Bool)> {
  comparison_of(calendars, half_year, home).disputes.map(it => (it.day(), it.needs_yes.team))
}

test "a move from far away needs a yes if its series is canceled in another zone" {
  canceled = Series { ..weekly("09-06"), is_canceled: true, zone: "America/New_York" }
  team = moving(weekly("10-04"), "10-04", "03-03")
  expect yeses_needed(Both { director: [canceled], team: [team] }, "UTC") == [(day("03-03"), true)]
}

test "a move to a far date of a series that's canceled in another zone needs a yes" {
  canceled = Series { ..weekly("09-06"), is_canceled: true, zone: "America/New_York" }
  march = weekly("03-01", until: "03-01")
  calendars: Calendars = Both {
    director: [march, canceled],
    team: [moving(march, "03-01", "10-04")],
  }

  expect yeses_needed(calendars, "UTC") == [(day("03-01"), true)]
}

test "a moved meeting that's also written as a single event needs a yes, in either order" {
  moved = moving(weekly("10-04"), "10-04", "03-03")
  single = Series { ..weekly("03-03"), repeat: :once }
  team = each([moved, single], [single, moved]).list()
  expect yeses_needed(Both { director: [skipping(weekly("10-04"), "10-04")], team }, "UTC")
    == [(day("03-03"), true)]
}

// These zones never change their clocks.
table Steady   | zone: Str            | minutes_ahead: Int {
  baker_island | "Etc/GMT+12"         | -720
  honolulu     | "Pacific/Honolulu"   | -600
  kathmandu    | "Asia/Kathmandu"     | 345
  kiritimati   | "Pacific/Kiritimati" | 840
}

test "each meeting from another zone is compared once, at its time at home" (
  sketch: Sketch,
  start: series.MinuteOfDay,
  is_all_day: Bool,
  from: Steady,
  home: Steady,
) {
  slot = if is_all_day { Slot { start: 0, minutes: 1440 } } else { Slot { start, minutes: 30 } }
  written = Series { ..sketch.series(), slot }
  converted = written.meetings(half_year).map(meeting => {
    if meeting.slot.minutes == 1440 { return meeting }
    minute = meeting.day * 1440 + meeting.slot.start - from.minutes_ahead + home.minutes_ahead
    Meeting { ..meeting, day: minute / 1440, slot: Slot { ..meeting.slot, start: minute % 1440 } }
  })

  february = period("02-01", "02-28")
  calendars: Calendars = Both { director: [], team: [Series { ..written, zone: from.zone }] }
  found = comparison_of(calendars, february, home.zone).disputes.filter_map(it => it.meeting(:team))
  expect found.sorted() == Set.of(converted.filter(it => february.has(it.day))).keys().sorted()
}

test "a title's spelling doesn't depend on the period" {
  autumn = Series { ..weekly("10-04"), title: "SYNC", zone: "Asia/Tokyo" }
  calendars: Calendars = Both { director: [autumn], team: [weekly("01-04")] }
  within = period("01-01", each("01-31", "12-31"))
  expect comparison_of(calendars, within, "UTC").disputes[0].title == "SYNC"
}

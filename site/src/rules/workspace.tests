import ../helpers { hour, period, weekly }
import ./series { Series, Slot }
import ./sides { Both }

fn named(title: Str, place: Str) -> List<Series> {
  [Series { ..weekly("01-04"), title, slot: Slot { ..hour(9), place } }]
}

test "capitals and spacing make no difference, and the director's spelling is kept" {
  calendars = Both { director: named("Café chat", "Room 2"), team: named("CAFÉ  Chat", "room 2") }
  comparison = comparison_of(calendars, period("01-01", "01-05"))
  expect comparison.disputes.is_empty()
  expect comparison.agreed.map(it => "{it.title}, {it.slot.place}") == ["Café chat, Room 2"]
}

import ../helpers { day, hour, period, skipping, weekly }
import ./series { Series, Slot }
import ./sides { Both }

fn named(title: Str, place: Str) -> List<Series> {
  [Series { ..weekly("01-04"), title, slot: Slot { ..hour(9), place } }]
}

test "capitals and spacing make no difference, and the director's spelling is kept" {
  calendars = Both { director: named("Café chat", "Room 2"), team: named("CAFÉ  Chat", "room 2") }
  comparison = comparison_of(calendars, period("01-01", "01-05"), "UTC")
  expect comparison.disputes.is_empty()
  expect comparison.agreed.map(it => "{it.title}, {it.slot.place}") == ["Café chat, Room 2"]
}

expect Workspace.blank(day("09-17")).period == period("09-01", "2028-02-29")

test "a meeting that's canceled a second time has to be brought back a second time" {
  canceled = [skipping(weekly("01-04"), "01-11")]
  january = period("01-01", "01-31")
  var workspace = Workspace {
    calendars: Both { director: canceled.list(), team: [weekly("01-04")] },
    period: january,
  }

  dispute = comparison_of(workspace.calendars, january, "UTC").disputes[0]
  workspace.choices.revive(dispute, :team)
  workspace.set_calendar(:director, [weekly("01-04")], "UTC")
  workspace.set_calendar(:director, canceled.list(), "UTC")
  expect workspace.choices.get(dispute) is none
}

test "the place of a moved meeting is respelled too" {
  var team = named("Chat", "Annex")
  team[0].exceptions[day("01-04")] = :move(day("01-04"), Slot { ..hour(9), place: "ROOM 2" })
  calendars = Both { director: named("Chat", "Room 2"), team }
  expect comparison_of(calendars, period("01-01", "01-05"), "UTC").agreed.size == 1
}

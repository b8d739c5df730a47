import ../helpers { compared, day, hour, moving, skipping, weekly }

fn once(date: Str, at: Int = 9) -> Series {
  Series { title: "Sync", slot: hour(at), first: day(date) }
}

// Returns how many days later the team holds each disputed meeting.
fn shifts(comparison: Comparison) -> List<Int?> {
  comparison.disputes.map(
    found => (try found.meeting(:team)).day - (try found.meeting(:director)).day
  )
}

test "one weekly series equals two fortnightly ones, and one every seven days" {
  fortnightly = Series { ..weekly("01-04"), repeat: :weekly(2, [:monday], :monday) }
  halves = compared([weekly("01-04")], [fortnightly, Series { ..fortnightly, first: day("01-11") }])
  expect halves.disputes.is_empty() and halves.agreed.size == 26
  expect compared([weekly("01-04")], [Series { ..weekly("01-04"), repeat: :daily(7) }]) == halves
}

test "a move equals a skip and a single event" {
  moved = moving(weekly("01-04"), "02-01", "02-03")
  expect compared([moved], [skipping(weekly("01-04"), "02-01"), once("02-03")]).disputes.is_empty()
}

test "a meeting that's written twice counts once" {
  expect compared([weekly("01-04"), weekly("03-01")], [weekly("01-04")]).disputes.is_empty()
  expect compared([once("03-01"), once("03-01")], []).disputes.size == 1
}

test "what happens outside the period is no difference" {
  expect compared([weekly("2026-01-05")], [weekly("01-04", until: "06-30")]).disputes.is_empty()
}

test "a series that goes from Mondays to Fridays is paired within each week" {
  team = [weekly("01-04", until: "02-28"), weekly("03-05")]
  expect shifts(compared([weekly("01-04")], team)) == List.filled(18, some(4))
}

test "a shift is followed across both edges of the period" {
  expect shifts(compared([weekly("2026-01-07")], [weekly("2026-01-09")]))
    == List.filled(27, some(2))
}

test "two meetings on one day are paired by their times" {
  elsewhere = Series { ..once("03-01"), slot: series.Slot { ..hour(16), place: "Annex" } }
  found = compared([once("03-01"), once("03-01", at: 16)], [elsewhere]).disputes
  expect found.map(it => (it.meeting(:director)?.slot, it.meeting(:team)?.slot))
    == [(some(hour(9)), none), (some(hour(16)), some(elsewhere.slot))]
}

test "different titles, and dates that are far apart, aren't paired" {
  expect compared([once("03-01")], [Series { ..once("03-01"), title: "Lunch" }]).disputes.size == 2
  expect compared([once("03-01")], [once("03-15")]).disputes.size == 1
  expect compared([once("03-01")], [once("03-16")]).disputes.size == 2
}

test "a cancellation follows a series that has shifted to another weekday" {
  found = compared([skipping(weekly("01-05"), "03-09")], [weekly("01-06")]).disputes
  expect found.filter(it => it.needs_yes.team).map(it => it.day()) == [day("03-10")]
  expect not found.any(it => it.needs_yes.director)
}

test "a meeting that was moved into the period from a canceled date needs a yes" {
  found =
    compared([skipping(weekly("01-04"), "10-04")], [moving(weekly("01-04"), "10-04", "03-03")])
  expect found.disputes.map(it => (it.day(), it.needs_yes.team)) == [(day("03-03"), true)]
}

test "a canceled meeting needs a yes even if its move is written as a skip and a single event" {
  canceled = skipping(weekly("01-05"), "03-09")
  found = compared([canceled], [canceled, once("03-10")]).disputes
  expect found.map(it => (it.day(), it.needs_yes.team)) == [(day("03-10"), true)]
}

test "a cancellation follows any shift of up to six days, wherever in the shift it falls" {
  (shift, weeks) = (each(-6..=6), each(0, 1, 8, 16))
  first = day("03-01") + shift
  shifted = Series { ..once("03-01", at: 10), first, repeat: :daily(7) }
  var director = weekly("01-04")
  director.exceptions[day("03-01") + 7 * weeks] = :skip
  found = compared([director], [weekly("01-04", until: "02-22"), shifted]).disputes
  expect found.filter(it => it.needs_yes.team).map(it => it.day()) == [first + 7 * weeks]
}

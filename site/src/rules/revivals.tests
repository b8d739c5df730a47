import ../helpers { compared, day, moving, skipping, weekly }

test "a meeting with a meeting for its partner names whichever of its days is canceled" {
  date = each("04-12", "04-19")
  director = [weekly("01-04"), skipping(weekly("01-04", at: 15), date)]
  team = [moving(weekly("01-04"), "04-12", "04-19", at: 11), director[1]]
  disputes = compared(director, team).disputes
  expect disputes.map(it => Revival.of(it, :team, director, "UTC"))
    == [Revival { canceled: day(date), held: day("04-19") }]
}

import ../helpers { Sketch, compared, compared_in, drawn, hour, moving, period, skipping, weekly }
import ../rules/repeat { Repeat }
import ../rules/series { Series }

fn told(director: List<Series>, team: List<Series>, last: Str = "06-30") -> List<Text> {
  within = period("01-01", last)
  subjects = differences.subjects(compared_in(sides.Both { director, team }, within))
  subjects.flat_map(subject => subject.differences.map(it => describe(it, subject, within)))
}

const mondays = weekly("2026-01-05")
const winter = weekly("2026-01-05", until: "02-28")

fn repeating(repeat: Repeat) -> Series { Series { ..mondays, repeat } }

test "a shifted series is one change" {
  expect told([mondays], [winter, weekly("03-01", at: 10)])
    == ["The team has it an hour later from March onward"]
  expect told([winter, weekly("03-01", at: 11)], [mondays], last: "2028-01-01")
    == ["The team has it 2 hours earlier from March 2027 onward"]
  expect told([mondays], [winter, weekly("03-05")])
    == ["The team has it on Fridays instead of Mondays from March onward"]
  expect told([mondays], [weekly("2026-01-04")])
    == ["The team has it on Sundays instead of Mondays throughout"]
}

type Week = Int where 0 <= it < 24
type Shift = Int where -6 <= it <= 6

test "any shift from any week on is one change" (week: Week, shift: Shift) {
  from = weekly("01-04").first + 7 * week
  shifted = Series {
    ..repeating(:weekly(1, [days.weekday(from + shift)], :monday)),
    first: from + shift,
    slot: hour(10),
  }

  expect told([mondays], [Series { ..mondays, last: from - 1 }, shifted]).size == 1
}

test "a cancellation doesn't split a shift" {
  director = skipping(skipping(mondays, "04-05"), "06-28")
  expect told([director], [winter, weekly("03-01", at: 10)]) == [
    "The team has it an hour later from March onward",
    "The director canceled it on 5 Apr and 28 Jun",
  ]
}

test "a monthly series on another day of the month is one change" {
  expect told([repeating(:monthly(1, [:date(15)]))], [repeating(:monthly(1, [:nth(3, :tuesday)]))])
    == ["The team has it on the third Tuesday instead of the 15th until 18 May"]
  expect told(
    [repeating(:monthly(1, [:nth(1, :monday)]))],
    [repeating(:monthly(1, [:nth(2, :monday)]))],
  ) == ["The team has it a week later throughout"]
}

test "a move is told from the side that made it" {
  moved = moving(mondays, "02-01", "02-03", at: 14)
  expect told([moved], [mondays])
    == ["The director has it on Wed 3 Feb instead of Mon 1 Feb, 5 hours later"]
  expect told([mondays], [moved])
    == ["The team has it on Wed 3 Feb instead of Mon 1 Feb, 5 hours later"]
}

test "lengths, places and whole days are described" {
  (slot, change) = each(
    (
      Slot { start: 570, minutes: 45, place: "Annex" },
      "30 minutes later, 15 minutes shorter and in Annex",
    ),
    (Slot { start: 540, minutes: 210 }, "2 hours 30 minutes longer"),
    (Slot { start: 0, minutes: 1440 }, "all day instead of 09:00–10:00"),
  )
  expect told([mondays], [Series { ..mondays, slot }]) == ["The team has it {change} throughout"]
}

test "the dates are named as briefly as is true" {
  expect told([mondays], [weekly("01-04", until: "03-08")])
    == ["Only the director has it from 15 Mar onward"]
  expect told([winter, weekly("04-05")], [mondays]) == ["Only the team has it from 1 Mar to 29 Mar"]
  expect told([mondays], [mondays, weekly("04-02")])
    == ["Only the team has it each Friday from April onward"]
  expect told([mondays], [repeating(:weekly(2, [:monday], :monday))])
    == ["Only the director has it on 13 dates between 11 Jan and 28 Jun"]
  expect told([], [weekly("03-01", until: "03-29")])
    == ["Only the team has it from 1 Mar to 29 Mar"]
}

test "every dispute is in just one difference, which has a sentence" (
  director: [Sketch; 2],
  team: [Sketch; 2],
) {
  comparison = compared(drawn(director), drawn(team))
  listed =
    differences.subjects(comparison).flat_map(it => it.differences).flat_map(it => it.disputes)
  expect listed.size == comparison.disputes.size and Set.of(listed) == Set.of(comparison.disputes)
  expect told(drawn(director), drawn(team)).all(sentence => not sentence.contains("  "))
}

test "a cancellation is named by its own date, and not by the other calendar's" {
  expect told([skipping(mondays, "04-05")], [moving(mondays, "04-05", "04-07")])
    == ["The director canceled it on 5 Apr"]
}

test "a change of place names the team's first" {
  hall = Series { ..mondays, slot: Slot { ..hour(9), place: "Hall" } }
  annex = Series { ..mondays, slot: Slot { ..hour(9), place: "Annex" } }
  expect told([hall], [annex]) == ["The team has it in Annex instead of Hall throughout"]
  expect told([hall], [mondays]) == ["The team has it with no place throughout"]
}

test "against an unmoved meeting, a skip and a single event are a cancellation and an extra" {
  single = Series { ..weekly("04-07"), repeat: :once }
  expect told([mondays], [skipping(mondays, "04-05"), single])
    == ["The team canceled it on 5 Apr", "Only the team has it on 7 Apr"]
}

test "an extra Friday a month isn't each Friday" {
  expect told([mondays], [mondays, repeating(:monthly(1, [:last(:friday)]))])
    == ["Only the team has it on 6 dates between 29 Jan and 25 Jun"]
}

test "extra meetings are each Friday just if no week between them lacks one" (weeks: [Bool; 7]) {
  held = List.filled_by(7, week => week).filter(week => weeks[week])
  extras = held.map(week => Series { ..repeating(:once), first: weekly("03-05").first + 7 * week })
  is_weekly = held.size > few and held[held.size - 1] - held[0] == held.size - 1
  expect told([mondays], extras + [mondays]).any(it => it.contains("each Friday")) == is_weekly
}

test "a sentence about the team names the team's dates" {
  first_mondays = Series { ..weekly("01-04"), repeat: :monthly(1, [:nth(1, :monday)]) }
  third_thursdays = Series { ..weekly("03-18"), repeat: :monthly(1, [:nth(3, :thursday)]) }
  team = [Series { ..first_mondays, last: weekly("02-01").first }, third_thursdays]
  change = "The team has it on the third Thursday instead of the first Monday"
  expect told([skipping(first_mondays, "05-03")], team)
    == ["{change} from March onward", "The director canceled it on 3 May"]
  expect told([first_mondays], team, last: "04-30") == ["{change} on 18 Mar and 15 Apr"]
  expect told([mondays], [winter, weekly("03-03", until: "03-31"), weekly("04-05")])
    == ["The team has it on Wednesdays instead of Mondays from 3 Mar to 31 Mar"]
}

import ../helpers {
  Sketch, compared, compared_in, day, drawn, listing, moving, period, skipping, weekly,
}
import ./sides { Both }

fn outcome(choices: Choices, comparison: Comparison) -> Text { listing(choices.chosen(comparison)) }

fn select(comparison: Comparison, date: Str, scope: Scope) -> Selection {
  dispute = comparison.disputes.first_where(it => it.day() == day(date)) else panic("no dispute")
  Selection { dispute, scope }
}

const at_nine = weekly("01-04", until: "01-25")
const at_ten = weekly("01-04", at: 10, until: "01-25")

test "each scope settles its own dates, and none reopens them" {
  comparison = compared([at_nine], [at_ten])
  var choices = Choices()
  expect outcome(choices, comparison) == ""
  choices.settle(comparison, select(comparison, "01-18", :series), :director)
  expect outcome(choices, comparison) == "4@9 11@9 18@9 25@9"
  choices.settle(comparison, select(comparison, "01-11", :following), :team)
  expect outcome(choices, comparison) == "4@9 11@10 18@10 25@10"
  choices.settle(comparison, select(comparison, "01-11", :date), :both)
  choices.settle(comparison, select(comparison, "01-18", :date), :neither)
  expect outcome(choices, comparison) == "4@9 11@9 11@10 25@10"
  choices.settle(comparison, select(comparison, "01-18", :following), none)
  expect choices.count_open(comparison.disputes) == 2
}

test "settling one series leaves another open" {
  comparison = compared([at_nine, series.Series { ..at_ten, title: "Lunch" }], [])
  var choices = Choices()
  choices.settle(comparison, select(comparison, "01-04", each(:series, :following)), :director)
  expect outcome(choices, comparison) == "4@9 11@9 18@9 25@9"
}

test "a later meeting that was moved to an earlier date isn't one of the following" {
  comparison = compared([at_nine], [moving(at_ten, "01-25", "01-05")])
  var choices = Choices()
  choices.settle(comparison, select(comparison, "01-18", :following), :team)
  expect outcome(choices, comparison) == "18@10"
}

test "a canceled meeting comes back only by being revived" {
  comparison = compared([skipping(at_nine, "01-18")], [at_ten])
  var choices = Choices()
  canceled = select(comparison, "01-18", :date)
  choices.settle(comparison, canceled, :both)
  choices.settle(comparison, select(comparison, "01-04", :series), :team)
  expect outcome(choices, comparison) == "4@10 11@10 25@10"
  expect choices.count_open(comparison.disputes) == 1
  choices.revive(canceled.dispute, :team)
  expect outcome(choices, comparison) == "4@10 11@10 18@10 25@10"
}

test "a date that's canceled after it was settled is open again" {
  before = compared([at_nine], [at_ten])
  var choices = Choices()
  choices.settle(before, select(before, "01-04", :series), :team)
  expect outcome(choices, compared([skipping(at_nine, "01-18")], [at_ten])) == "4@10 11@10 25@10"
}

// Settles the rest, and returns how many dates were due, needed a yes and reached back.
fn rest_for(edit choices: Choices, comparison: Comparison, side: Side, from: Str) -> List<Int> {
  Rest { due, needing_yes, reaching_back } = choices.rest(comparison, side, day(from))
  expect choices.settle_rest(comparison, side, day(from), due)
  [due.size, needing_yes.size, reaching_back.size]
}

test "the rest is the open dates from a day on, which counts itself" {
  comparison = compared([at_nine], [at_ten])
  var choices = Choices()
  choices.settle(comparison, select(comparison, "01-18", :date), :neither)
  expect rest_for(edit choices, comparison, :team, "01-11") == [2, 0, 0]
  expect outcome(choices, comparison) == "11@10 25@10"
  expect rest_for(edit choices, comparison, :director, "01-05") == [0, 0, 0]
  expect rest_for(edit choices, comparison, :director, "01-04") == [1, 0, 0]
  expect outcome(choices, comparison) == "4@9 11@10 25@10"
}

test "settling the rest keeps a cancellation, but brings no canceled meeting back" {
  comparison = compared([skipping(at_nine, "01-18")], [at_ten])
  var choices = Choices()
  expect rest_for(edit choices, comparison, :team, "01-01") == [3, 1, 0]
  expect rest_for(edit choices, comparison, :director, "01-01") == [1, 0, 0]
  expect outcome(choices, comparison) == "4@10 11@10 25@10"
}

test "settling the rest leaves a date that also has a meeting before the day" {
  comparison = compared([at_nine], [moving(at_ten, "01-25", "01-05")])
  var choices = Choices()
  expect rest_for(edit choices, comparison, :director, "01-18") == [1, 0, 1]
  expect rest_for(edit choices, comparison, :team, "01-25") == [0, 0, 1]
  expect outcome(choices, comparison) == "18@9"
}

test "other dates than were announced aren't settled, even if there are as many" {
  comparison = compared([at_nine], [at_ten])
  var choices = Choices()
  choices.settle(comparison, select(comparison, "01-04", :date), :director)
  announced = choices.rest(comparison, :team, day("01-01")).due
  choices.settle(comparison, select(comparison, "01-04", :date), none)
  choices.settle(comparison, select(comparison, "01-11", :date), :director)
  expect not choices.settle_rest(comparison, :team, day("01-01"), announced)
  expect outcome(choices, comparison) == "11@9"
}

test "settling the rest is the same as going through the open dates one by one" (
  director: [Sketch; 2],
  team: [Sketch; 2],
  earlier: [(u8, Choice); 3],
  side: Side,
  offset: u8,
) {
  comparison = compared(drawn(director), drawn(team))
  if comparison.disputes.is_empty() { return }
  var choices = Choices()
  for (index, choice) in earlier {
    choices.revive(comparison.disputes[index % comparison.disputes.size], choice)
  }

  from = day("01-01") + offset % 181
  var by_hand = copy choices
  for dispute in comparison.disputes {
    if by_hand.get(dispute) is none and dispute.meetings().all(it => it.day >= from) {
      by_hand.settle(comparison, Selection { dispute, scope: :date }, Choice.from_name(side.name))
    }
  }

  rest = choices.rest(comparison, side, from)
  expect rest.due.size == by_hand.settled().size - choices.settled().size
  expect choices.settle_rest(comparison, side, from, rest.due) and choices == by_hand

  // Each later date that stays open is accounted for.
  left = comparison.disputes.count(
    it => choices.get(it) is none and it.meetings().any(meeting => meeting.day >= from)
  )
  expect left == rest.needing_yes.size + rest.reaching_back.size
}

test "a reopened date is one that was settled, is in both periods and is paired another way" {
  mondays = weekly("01-04", until: "01-25")
  before = compared([mondays], [weekly("01-05", until: "01-26")])
  var choices = Choices()
  choices.settle(before, select(before, "01-11", :following), :team)

  // These stand in for another period's pairing, in which each Monday is alone.
  for (last, expected) in [("01-10", 0), ("01-17", 1), ("06-30", 3)] {
    within = period("01-01", last)
    after = compared_in(Both { director: [mondays], team: [] }, within)
    expect choices.count_reopened(before, after, within) == expected
    expect choices.count_reopened(before, before, within) == 0
  }
}

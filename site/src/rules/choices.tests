import ../helpers { compared, day, moving, skipping, weekly }
import ./days

// Lists the chosen meetings by day of the month and hour, as in "4@9".
fn outcome(choices: Choices, comparison: Comparison) -> Text {
  choices.chosen(comparison)
    .sorted()
    .map(it => "{days.date(it.day).day}@{it.slot.start / 60}")
    .join(" ")
}

fn select(comparison: Comparison, date: Str, scope: Scope) -> Selection {
  dispute = comparison.disputes.first_where(it => it.day() == day(date)) else panic("no dispute")
  Selection { dispute, scope }
}

const at_nine = weekly("01-04", until: "01-25")
const at_ten = weekly("01-04", at: 10, until: "01-25")

test "each scope settles its own dates, and none reopens them" {
  comparison = compared([at_nine], [at_ten])
  var choices = Choices()
  expect outcome(choices, comparison) == ""
  choices.settle(comparison, select(comparison, "01-18", :series), :director)
  expect outcome(choices, comparison) == "4@9 11@9 18@9 25@9"
  choices.settle(comparison, select(comparison, "01-11", :following), :team)
  expect outcome(choices, comparison) == "4@9 11@10 18@10 25@10"
  choices.settle(comparison, select(comparison, "01-11", :date), :both)
  choices.settle(comparison, select(comparison, "01-18", :date), :neither)
  expect outcome(choices, comparison) == "4@9 11@9 11@10 25@10"
  choices.settle(comparison, select(comparison, "01-18", :following), none)
  expect choices.count_open(comparison.disputes) == 2
}

test "settling one series leaves another open" {
  comparison = compared([at_nine, series.Series { ..at_ten, title: "Lunch" }], [])
  var choices = Choices()
  choices.settle(comparison, select(comparison, "01-04", each(:series, :following)), :director)
  expect outcome(choices, comparison) == "4@9 11@9 18@9 25@9"
}

test "a later meeting that was moved to an earlier date isn't one of the following" {
  comparison = compared([at_nine], [moving(at_ten, "01-25", "01-05")])
  var choices = Choices()
  choices.settle(comparison, select(comparison, "01-18", :following), :team)
  expect outcome(choices, comparison) == "18@10"
}

test "a canceled meeting comes back only by being revived" {
  comparison = compared([skipping(at_nine, "01-18")], [at_ten])
  var choices = Choices()
  canceled = select(comparison, "01-18", :date)
  choices.settle(comparison, canceled, :both)
  choices.settle(comparison, select(comparison, "01-04", :series), :team)
  expect outcome(choices, comparison) == "4@10 11@10 25@10"
  expect choices.count_open(comparison.disputes) == 1
  choices.revive(canceled.dispute, :team)
  expect outcome(choices, comparison) == "4@10 11@10 18@10 25@10"
}

test "a date that's canceled after it was settled is open again" {
  before = compared([at_nine], [at_ten])
  var choices = Choices()
  choices.settle(before, select(before, "01-04", :series), :team)
  expect outcome(choices, compared([skipping(at_nine, "01-18")], [at_ten])) == "4@10 11@10 25@10"
}

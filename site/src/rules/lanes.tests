import ../helpers { compared, day, period, skipping, weekly }
import ./choices { Selection }

const comparison = compared(
  [skipping(weekly("01-04", until: "01-25"), "01-18")],
  [weekly("01-04", until: "01-04"), weekly("01-11", at: 10, until: "01-25")],
)

const subject = differences.subjects(comparison)[0]

fn shown(lane: [Mark]) -> List<(Int, Look, Int)> {
  lane.map(it => (days.date(it.day).day, it.look, it.lean))
}

test "each lane shows what its calendar holds" {
  expect shown(calendar_lane(subject, :director))
    == [(4, :agreed, 0), (11, :director, 0), (18, :canceled, 0), (25, :director, 0)]
  expect shown(calendar_lane(subject, :team))
    == [(4, :agreed, 0), (11, :team, 1), (18, :team, 1), (25, :team, 1)]
}

test "the merged lane shows what was chosen" {
  var choices = Choices()
  choices.settle(
    comparison,
    Selection { dispute: subject.disputes[1], scope: :following },
    :director,
  )
  expect shown(merged_lane(subject, choices))
    == [(4, :agreed, 0), (11, :open, 0), (18, :canceled, 0), (25, :director, 0)]
}

expect position(day("01-03"), period("01-01", "01-10")) == 25.0
expect position(day("01-12"), period("01-01", "01-10")) == 100.0
expect nearest(subject, 55.0, period("01-01", "01-31"))?.day() == day("01-18")
expect month_starts(period("01-02", "03-01")) == [day("02-01"), day("03-01")]
expect month_starts(period("01-01", "2028-12-31")).size == 8

import ../helpers { day, hour, period, weekly }

fn held(series: Series, first: Str, last: Str) -> List<(Day, Int)> {
  expand([series], period(first, last))
    .sorted()
    .map(meeting => (meeting.day, meeting.slot.start / 60))
}

test "both ends of the series and of the period are included" {
  series = weekly("01-04", until: "01-18")
  expect held(series, "01-01", "12-31") == [(day("01-04"), 9), (day("01-11"), 9), (day("01-18"), 9)]
  expect held(series, "01-11", "01-11") == [(day("01-11"), 9)]
  expect held(series, "02-01", "02-28").is_empty()
}

test "a skipped date is dropped, and a moved one is held at its new time" {
  var series = weekly("01-04", until: "01-18")
  series.exceptions[day("01-04")] = :skip
  series.exceptions[day("01-11")] = :move(day("01-13"), hour(14))
  expect held(series, "01-01", "01-31") == [(day("01-13"), 14), (day("01-18"), 9)]
  expect series.cancels(day("01-04")) and not series.cancels(day("01-11"))
}

test "a move can cross the edge of the period in either direction" {
  var series = weekly("01-04")
  series.exceptions[day("06-07")] = :move(day("01-05"), hour(14))
  series.exceptions[day("01-04")] = :move(day("03-02"), hour(15))
  expect held(series, "01-01", "01-10") == [(day("01-05"), 14)]
}

test "an exception for a date that the repeat doesn't name does nothing" {
  var series = weekly("01-04", until: "01-04")
  series.exceptions[day("02-01")] = :move(day("01-06"), hour(14))
  series.exceptions[day("01-05")] = :skip
  expect held(series, "01-01", "01-31") == [(day("01-04"), 9)]
  expect not series.cancels(day("01-05"))
}

test "a canceled series cancels each of its dates" {
  series = Series { ..weekly("01-04"), is_canceled: true }
  expect held(series, "01-01", "01-31").is_empty() and series.cancels(day("01-25"))
}

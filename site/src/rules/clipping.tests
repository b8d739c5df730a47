import ../helpers { Sketch, day, period, skipping, weekly }

test "a part starts and ends on its own dates, and keeps just their skips" {
  series = skipping(skipping(weekly("01-04"), "02-15"), "04-12")
  expect clipped(series, period("02-02", "03-03"))
    == skipping(weekly("02-08", until: "03-01"), "02-15")
  expect clipped(series, Period { first: day("07-01"), last: days.latest }) == weekly("07-05")
  expect clipped(series, period("01-05", "01-10")) is none
}

test "a part has the meetings that were planned for its period" (
  sketch: Sketch,
  from: u8,
  length: u8,
) {
  series = sketch.series()
  within = Period { first: day("01-01") + from, last: day("01-01") + from + length }
  part = clipped(series, within)
  for planned in within.first - 40..=within.last + 40 {
    expect part?.meeting_for(planned)
      == if within.has(planned) { series.meeting_for(planned) } else { none }
  }
}

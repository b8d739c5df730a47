import ../helpers { Sketch, day }

test "a date can be written in several ways" {
  expect date(each("2027-03-09", "9 mar 2027", "march 9, 2027", "9th march 2027")) == day("03-09")
}

test "a date that's impossible, partial or ambiguous is refused" {
  expect date(each("30 feb 2027", "9 mar", "3/9/2027", "9 mar 27", "9 ma 2027", "")) is none
}

fn span(text: Str) -> (Int, Int)? { hours(text).map(slot => (slot.start, slot.minutes)) }

expect span("9:00-10:30") == (540, 90) and span("9am to 1:30 pm") == (540, 270)
expect span("12am–12pm") == (0, 720) and span("22:00-01:00") == (1320, 180)
expect span("all day for 3 days") == (0, 4320) and span("9:00-10:00 plus 1 day") == (540, 1500)

test "hours that could be misread are refused" {
  expect hours(each("2:00-3:00pm", "12-1", "9:00", "24:00-1:00", "9:60-10:00", "13pm-2pm")) is none
}

fn reworded(text: Str) -> Text? {
  pattern(text, day("01-06")).map(found => words.pattern(found))
}

expect reworded("week") == "every Wednesday"
expect reworded("other tues") == "every 2 weeks on Tuesday"
expect reworded("fri, mon and wed") == "every Monday, Wednesday and Friday"
expect reworded("mon tue wed thu fri") == "every weekday"
expect reworded("year") == "every 12 months on the 6th"

expect reworded("month on the 1st, 12th and last day")
  == "every month on the 1st, the 12th and the last day"

expect reworded("month on the 1st monday and 3rd monday")
  == "every month on the first Monday and the third Monday"

test "a repeat that could be misread is refused" {
  expect reworded(
    each("", "0 days", "2", "month on the 32nd", "month on the 1st and 3rd monday", "other weekday")
  ) is none
}

test "a date, hours and a repeat read back as they're written" (
  any_day: Day,
  start: MinuteOfDay,
  minutes: Minutes,
  sketch: Sketch,
) {
  expect date(words.date(any_day).lower_ascii()) == any_day
  expect hours(words.hours(Slot { start, minutes })) == Slot { start, minutes }
  written = words.pattern(sketch.series().repeat)
  if written.strip_prefix("every ") is some(rest) { expect reworded(rest.lower_ascii()) == written }
}

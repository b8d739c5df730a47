import ../helpers { day }

fn dates(repeat: Repeat, first: Str, last: Str) -> Text {
  var found = List<Text>()
  for each_day in day(first) - 40..=day(last) {
    if repeat.falls_on(day(first), each_day) { found.push("{days.date(each_day)}"[5..]) }
  }

  found.join(" ")
}

expect days.of(1900, 1, 1) == days.earliest and days.of(2199, 12, 31) == days.latest
expect days.of(2200, 1, 1) is none and days.of(2027, 2, 29) is none

test "weekdays agree with the standard library" (any_day: Day) {
  expect Int(days.weekday(any_day)) + 1 == days.date(any_day).weekday()
}

test "daily and weekly repeats count from their first day" {
  expect dates(:once, "01-06", "02-01") == "01-06"
  expect dates(:daily(10), "01-06", "02-05") == "01-06 01-16 01-26 02-05"
  expect dates(:weekly(2, [:monday, :friday], :monday), "01-06", "02-01")
    == "01-08 01-18 01-22 02-01"
}

// This is the example of WKST in RFC 5545.
test "the day on which a week starts matters to a fortnightly repeat" {
  expect dates(:weekly(2, [:tuesday, :sunday], :monday), "1997-08-05", "1997-08-31")
    == "08-05 08-10 08-19 08-24"
  expect dates(:weekly(2, [:tuesday, :sunday], :sunday), "1997-08-05", "1997-08-31")
    == "08-05 08-17 08-19 08-31"
}

test "a monthly repeat passes over a month that lacks its day" {
  expect dates(:monthly(1, [:date(31)]), "01-01", "05-31") == "01-31 03-31 05-31"
  expect dates(:monthly(1, [:nth(5, :monday)]), "01-01", "06-30") == "03-29 05-31"
  expect dates(:monthly(12, [:date(29)]), "2024-02-29", "2028-12-31") == "02-29 02-29"
}

test "a monthly repeat can count from either end of the month" {
  expect dates(:monthly(1, [:last_day]), "01-01", "04-30") == "01-31 02-28 03-31 04-30"
  expect dates(:monthly(2, [:last(:wednesday)]), "01-01", "06-30") == "01-27 03-31 05-26"
  expect dates(:monthly(1, [:nth(1, :thursday)]), "01-01", "04-30") == "01-07 02-04 03-04 04-01"
  expect dates(:monthly(1, [:first_workday]), "04-01", "08-31") == "04-01 05-03 06-01 07-01 08-02"
  expect dates(:monthly(1, [:last_workday]), "01-01", "03-31") == "01-29 02-26 03-31"
}

test "a number of times gives a last day" {
  expect Repeat.monthly(1, [:date(31)]).nth_day(day("01-01"), 3) == day("05-31")
  expect Repeat.monthly(12, [:date(30)]).nth_day(day("02-01"), 1) is none
}

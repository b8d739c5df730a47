import ../helpers { Sketch, day, drawn, moving, period, skipping, weekly }

const sample = """
  Sync
    every Monday from 4 Jan 2027 until 28 Jun 2027
    09:00–10:00
    skip 15 Feb 2027
    move 1 Mar 2027 to 2 Mar 2027 at 14:00–15:00

  """

test "a series is written a line at a time, and read back" {
  series = skipping(moving(weekly("01-04", until: "06-28"), "03-01", "03-02", at: 14), "02-15")
  expect write([series]) == sample
  expect read(sample) == Reading { entries: [Entry { series, role: :event }] }
}

test "any calendar reads back with the same meetings" (sketches: [Sketch; 2]) {
  reading = read(write(drawn(sketches)))
  year = period("2026-12-01", "12-31")
  expect reading.problems.is_empty()
  expect series.expand(reading.calendar(), year).sorted()
    == series.expand(drawn(sketches), year).sorted()
}

test "indents, capitals and the order of lines don't matter" {
  text =
    "Sync\r\nSkip Jan 11, 2027 and 2027-01-18\r\n9AM-10AM\r\nEvery Mon from 2027-01-04 for 4 times"
  expect read(text).calendar()
    == [skipping(skipping(weekly("01-04", until: "01-25"), "01-11"), "01-18")]
}

test "a title or a place may use the format's own words" {
  text = """
    Skip level 1:1
      every day from 4 Jan 2027
      all day in Room at the top in town
      move 5 Jan 2027 to 5 Jan 2027 with no place
      move 6 Jan 2027 to 6 Jan 2027 in Next to reception at HQ

    Move in day
      on 4 Jan 2027
      09:00–09:00
      canceled

    """
  expect write(read(text).calendar()) == text
  expect read(text.replace("\n\n", "\n")) == read(text)
}

test "an event with a mistake is left out, and its line is named" {
  (wrong, right, line, message) = each(
    ("16 Feb", "15 Feb", 4, "Tue 16 Feb 2027 isn't one of this event's dates."),
    ("1 Mar", "15 Feb", 5, "Mon 1 Mar 2027 is skipped or moved already."),
    ("31 Jun", "28 Jun", 2, "“31 jun 2027” isn't a date such as 9 Mar 2027."),
    ("1 Jan", "28 Jun", 2, "It ends before it starts."),
    ("canceled", "skip", 4, `Begin this line with "on", "every", a time, "skip" or "move".`),
  )
  reading = read(sample.replace(right, wrong) + "\nLunch\non 5 Jan 2027\n12:00-13:00")
  expect reading.problems == [Problem { line, message }]
  expect reading.calendar().map(it => it.title) == ["Lunch"]
}

test "damaged text never panics" (at: u8, junk: Text) {
  start = sample.first_bytes(at)
  _ = read(start + junk + sample[start.size..])
}

test "a repeat that names no day gives the dates that it should, and is copied with them" {
  (schedule, dates) = each(
    ("every weekday from 8 Jan 2027", ["01-08", "01-11", "01-12"]),
    ("every month from 31 Jan 2027", ["01-31", "03-31", "05-31"]),
    ("every 2 months from 6 Jan 2027", ["01-06", "03-06", "05-06"]),
  )
  calendar = read("Trip\n{schedule} for 3 times\nall day for 2 days").calendar()
  expect series.expand(calendar, days.all_time).map(it => (it.day, Int(it.slot.minutes)))
    == dates.map(date => (day(date), 2880))
  expect read(write(calendar)).calendar() == calendar
}

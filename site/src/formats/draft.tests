import ../helpers { Sketch, weekly }

test "an event that's opened and saved is unchanged" (sketch: Sketch) {
  expect Draft.of(sketch.series()).series() == sketch.series()
}

test "a draft that's incomplete says what it lacks" {
  draft = Draft.of(weekly("01-04"))
  (wrong, advice) = each(
    (Draft { ..draft, title: " " }, "Give the event a title."),
    (Draft { ..draft, first: none }, "Fill in each date, with a year from 1900 to 2199."),
    (Draft { ..draft, last: time.Date.of(2027, 1, 3) }, "It ends before it starts."),
    (Draft { ..draft, interval: none }, "Say how far apart its dates are."),
    (Draft { ..draft, chosen_weekdays: [] }, "Choose a day of the week."),
  )
  expect (wrong.series().title catch mistake { mistake.message }) == advice
}

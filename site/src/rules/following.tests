import ../helpers { half_year, skipping, weekly }
import ./sides { Both }

test "a title differs later just if it does so within a year of the period's end" {
  (date, expected) = each(("06-28", 0), ("07-05", 1), ("2028-06-26", 1), ("2028-07-03", 0))
  calendars: Calendars = Both {
    director: [weekly("01-04")],
    team: [skipping(weekly("01-04"), date)],
  }

  expect differing_later(["Sync"], calendars, half_year, "UTC").size == expected
}

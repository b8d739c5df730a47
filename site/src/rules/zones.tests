import ../helpers { day, listing, moving, period, skipping, weekly }

const march = period("03-01", "03-31")

fn held(calendar: [Series]) -> Text { listing(series.expand(calendar, march)) }

test "a New York meeting is an hour earlier in London until its clocks change too" {
  abroad = Series { ..weekly("01-04"), zone: "America/New_York" }
  expect held(localized(abroad, "Europe/London", march)) == "1@14 8@14 15@13 22@13 29@14"
  expect localized(weekly("01-04"), "Europe/London", march) == [weekly("01-04")]
}

test "skips and moves cross the date line with their series" {
  written = moving(skipping(weekly("01-04"), "03-08"), "06-07", "03-17", at: 8)
  local = localized(Series { ..written, zone: "Asia/Tokyo" }, "Pacific/Honolulu", march)
  expect held(local) == "14@14 16@13 21@14 28@14"
  expect local.any(event => event.cancels(day("03-07")))
}

test "no zone is ever so far from the date line's two sides that converting panics" {
  (east, west) = (load("Etc/GMT-14"), load("Etc/GMT+12"))
  date = each(days.earliest, day("1994-12-31"), day("2011-12-30"), day("07-01"), days.latest)
  for name in tzdata.names() {
    expect convert(date, 1439, load(name), east).0 >= date
    expect convert(date, 0, load(name), west).0 <= date
  }
}

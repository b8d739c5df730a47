import ../helpers { compared, moving, weekly }

test "two odd dates are offered one at a time, and a shift with its following dates" {
  winter = moving(moving(weekly("01-04", until: "02-22"), "01-11", "01-12"), "02-01", "02-02")
  subject = differences.subjects(compared([weekly("01-04")], [winter, weekly("03-01", at: 10)]))[0]
  expect subject.differences.map(it => start_of(it, subject, Choices()).scope)
    == [:date, :following]
}

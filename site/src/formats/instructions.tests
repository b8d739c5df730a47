import ../helpers { day, sync, weekly }

fn line(change: Change) -> Text { lines([change], "Europe/London").join("") }

fn shift(before: List<Series>, after: Series?, exceptions: List<Change> = []) -> Text {
  line(:lasting(Lasting { before, after, exceptions }))
}

test "a change to one date gives its hours and its place" {
  expect line(:cancel(sync("04-12"))) == "Cancel Mon 12 Apr 2027, 09:00–10:00."
  expect line(:add(sync("04-20", at: 14, place: "Hall")))
    == "Add Tue 20 Apr 2027, 14:00–15:00 in Hall."
  expect line(:move(sync("04-19", place: "Hall"), sync("04-20", at: 14)))
    == "Move Mon 19 Apr 2027, 09:00–10:00 in Hall to Tue 20 Apr 2027, 14:00–15:00 with no place."
  expect line(:bring_back(day("04-12"), sync("04-14")))
    == "Bring back Mon 12 Apr 2027 on Wed 14 Apr 2027, 09:00–10:00."
}

test "a lasting change gives the dates of what goes and of what comes" {
  expect shift([weekly("05-06", until: "07-01")], weekly("05-04", at: 10, until: "06-29"))
    == "Change from 4 May 2027 through 1 Jul 2027: every Tuesday until 29 Jun 2027, 10:00–11:00, instead of every Thursday, 09:00–10:00."
  singles = ["03-01", "03-08"].map(date => Series { ..weekly(date), repeat: :once })
  expect shift(singles, weekly("03-01", at: 10, until: "03-08"))
    == "Change from 1 Mar 2027 through 8 Mar 2027: every Monday, 10:00–11:00, instead of 2 separate dates at 09:00–10:00."
  expect shift([weekly("01-04")], none) == "Cancel from 4 Jan 2027 on: every Monday, 09:00–10:00."
  expect shift([], Series { ..weekly("01-04"), zone: "Asia/Tokyo" }, [
    :cancel(sync("04-12", at: 1)),
  ])
    == "Add every Monday from 4 Jan 2027, 09:00–10:00 by the clock in Asia/Tokyo. Exceptions, by the clock in Europe/London: cancel Mon 12 Apr 2027, 01:00–02:00."
}

test "the text says if there's nothing to change, and how many dates are open" {
  expect text(:team, Map(), 2, "UTC")
    == "Changes to the team's calendar\n\nThere's nothing to change. 2 dates are still open.\n"
  changes: Map<Text, List<Change>> = Map.of_pairs([("Sync", [:cancel(sync("04-12"))])])
  expect text(:director, changes, 0, "UTC")
    == "Changes to the director's calendar\n\nSync\n- Cancel Mon 12 Apr 2027, 09:00–10:00.\n\nNo dates are still open.\n"
}

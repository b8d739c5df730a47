import test_tabs { BrowserTab, css, open_tab, role }
import ../helpers { day, period }
import ../rules/days { Day }
import ./page {
  afterwards, ask_about_rest, at, change_list, comparing, download, event, forecast, held,
  nothing_due, rest_day_field, show, to_settle, use, weeks,
}

with test_tabs

// In these, 25 meetings match and 29 dates are open.
fn start() -> BrowserTab {
  tab = comparing(
    event("Sync", "every Monday from 4 Jan 2027")
      + event("Review", "every Tuesday from 5 Jan 2027", hours: "14:00-15:00")
      + event("Lunch", "on 10 Feb 2027", hours: "12:00-13:00"),
    event("Sync", "every Monday from 4 Jan 2027 until 22 Feb 2027")
      + event("Sync", "every Monday from 1 Mar 2027", hours: "10:00-11:00")
      + event("Review", "every Tuesday from 5 Jan 2027 until 27 Apr 2027", hours: "14:00-15:00")
      + event("Review", "every Thursday from 6 May 2027", hours: "14:00-15:00")
      + event("Offsite", "on 17 Jun 2027", hours: "9:00-17:00"),
  )
  expect tab.is_visible("25 meetings match, and 29 dates differ.")
  tab
}

fn is_asking(tab: BrowserTab) -> Bool { tab.count(css("dialog form")) == 1 }

fn confirm(tab: BrowserTab, outcome: Str) {
  tab.click("Settle")
  expect tab.is_visible(outcome) and not is_asking(tab)
}

fn pick(tab: BrowserTab, title: Str) { tab.click(css(`[aria-label="` + title + `"] .sentence`)) }

// Returns the date and the hour of each merged meeting. Lunch is at 12, and Review at 14.
fn merged(tab: BrowserTab, count: Int) -> List<(Day, Int)> {
  show(tab, "Merged")
  expect tab.texts(css(".headline p")).join("").starts_with("{count} meetings,")
  tab.click("Download .ics")
  file = tab.downloads().last() else panic("nothing was downloaded")
  show(tab, "Differences")
  held(file.text(), period("2026-01-01", "2028-12-31"))
}

fn team_reviews() -> List<(Day, Int)> {
  at(14, weeks("01-05", "04-27")) + at(14, weeks("05-06", "07-01"))
}

test "all the rest is settled for one calendar, as one step" {
  set_time_limit(120s)
  tab = start()
  ask_about_rest(tab, "team")
  expect tab.value(rest_day_field) == "2027-01-01"
    and forecast(tab) == ["This will settle 29 dates."]
  confirm(tab, "Settled 29 dates. None is still open.")
  expect tab.is_disabled(role(:button, "Settle the rest"))
  syncs = at(9, weeks("01-04", "02-22")) + at(10, weeks("03-01", "06-28"))
  expect merged(tab, 53) == (syncs + team_reviews() + at(9, [day("06-17")])).sorted()
  show(tab, "Changes")
  expect change_list(tab, "team") == ["There's nothing to change. No dates are still open."]
  show(tab, "Differences")
  tab.click("Undo")
  expect tab.is_visible("0 of 29 settled") and tab.is_enabled(role(:button, "Settle the rest"))
  tab.click("Redo")
  expect tab.is_visible("29 of 29 settled")
}

test "the rest from a day on goes to one calendar, and what's left to the other" {
  set_time_limit(120s)
  tab = start()
  ask_about_rest(tab, "team", from: "2027-05-03")
  expect forecast(tab) == ["This will settle 19 dates."]
  confirm(tab, "Settled 19 dates. 10 dates are still open.")
  expect to_settle(tab) == [1, 9, 0, 0]
  ask_about_rest(tab, "team", from: "2027-05-03")
  expect forecast(tab) == [nothing_due] and tab.is_disabled("Settle")
  tab.press("enter")
  expect is_asking(tab)
  tab.click("Cancel")
  ask_about_rest(tab, "director")
  expect tab.value(rest_day_field) == "2027-01-01"
    and forecast(tab) == ["This will settle 10 dates."]
  confirm(tab, "Settled 10 dates. None is still open.")
  syncs = at(9, weeks("01-04", "04-26")) + at(10, weeks("05-03", "06-28"))
  expect merged(tab, 54)
    == (syncs + team_reviews() + at(12, [day("02-10")]) + at(9, [day("06-17")])).sorted()
}

test "settling the rest keeps the choices that were made, and its own are ordinary" {
  set_time_limit(120s)
  tab = start()
  pick(tab, "Sync")
  tab.click("Later date")
  tab.click("This date")
  use(tab, "director")
  pick(tab, "Offsite")
  tab.click("Keep neither")
  mine = tab.stored(:local, "workspace")
  ask_about_rest(tab, "team")
  expect forecast(tab) == ["This will settle 27 dates."]
  confirm(tab, "Settled 27 dates. None is still open.")
  syncs = at(9, weeks("01-04", "02-22"))
    + at(9, [day("03-08")])
    + at(10, weeks("03-01", "06-28", without: ["03-08"]))
  expect merged(tab, 52) == (syncs + team_reviews()).sorted()
  tab.click("Undo")
  expect tab.is_visible("2 of 29 settled") and tab.stored(:local, "workspace") == mine
  tab.click("Redo")
  tab.reload()
  expect tab.is_visible("29 of 29 settled")
  pick(tab, "Lunch")
  tab.click("Reopen")
  expect tab.is_visible("28 of 29 settled")
}

test "a day that's empty or outside the period is refused, and leaving changes nothing" {
  set_time_limit(120s)
  tab = start()
  tab.reload()
  ask_about_rest(tab, "team")
  outside = "That day is outside the period, 1 Jan 2027 to 30 Jun 2027."
  for date in ["2026-12-31", "2027-07-01", "9999-01-01", ""] {
    tab.type(rest_day_field, date)
    tab.press("enter")
    expect forecast(tab) == [if date.is_empty() { "Enter the day to start from." } else { outside }]
    expect tab.is_disabled("Settle")
  }

  tab.type(rest_day_field, "2027-06-30")
  expect forecast(tab)
    == [nothing_due, "1 date will stay open, since one calendar has the meeting before that day."]
  tab.type(rest_day_field, "2027-06-29")
  expect forecast(tab) == ["This will settle 1 date."] and tab.is_enabled("Settle")
  if each(true, false) { tab.press("escape") } else { tab.click("Cancel") }
  expect not is_asking(tab) and tab.is_visible("0 of 29 settled") and tab.is_disabled("Undo")
}

test "settling the rest leaves which calendar follows after the period" {
  set_time_limit(120s)
  tab = start()
  show(tab, "Changes")
  tab.click(css(`[aria-label="Sync after the period"] button`, text: "Director follows the team"))
  show(tab, "Differences")
  ask_about_rest(tab, "director")
  confirm(tab, "Settled 29 dates. None is still open.")
  show(tab, "Changes")
  expect tab.texts(css(".following strong")) == ["Sync", "Review"]
  expect afterwards(tab) == ["Director follows the team", "Each keeps its own"]
  expect held(download(tab, "director"), period("01-01", "12-31")).filter(it => it.1 < 12)
    == at(9, weeks("01-04", "06-28")) + at(10, weeks("07-05", "12-27"))
}

// From here on, `open_tab` gives the example, in which the director canceled 12 Apr.
test "a canceled meeting isn't counted or brought back, and still needs its yes" {
  tab = open_tab("/")
  warning =
    "1 date will stay open, since a canceled meeting comes back only if you choose it by itself."
  ask_about_rest(tab, "director")
  expect forecast(tab) == ["This will settle 29 dates."]
  tab.click("The team's")
  expect forecast(tab) == ["This will settle 28 dates.", warning]
  confirm(tab, "Settled 28 dates. 1 date is still open.")
  expect to_settle(tab) == [0, 1, 0, 0, 0]
  ask_about_rest(tab, "team")
  expect forecast(tab) == [nothing_due, warning] and tab.is_disabled("Settle")
  tab.click("Cancel")
  use(tab, "team")
  tab.click("Bring it back")
  expect tab.is_visible("29 of 29 settled")
}

test "a date that reaches back before the period stays open" {
  set_time_limit(120s)
  tab = comparing(
    event("Sync", "every Thursday from 31 Dec 2026 until 14 Jan 2027"),
    event("Sync", "every Friday from 1 Jan 2027 until 15 Jan 2027"),
  )
  ask_about_rest(tab, "team")
  expect forecast(tab) == [
    "This will settle 2 dates.",
    "1 date will stay open, since one calendar has the meeting before that day.",
  ]
  confirm(tab, "Settled 2 dates. 1 date is still open.")
  expect tab.texts(css(".stepper h3")) == ["Thu 31 Dec 2026"]
}

test "“Settle the rest” isn't offered if the calendars agree" {
  tab = open_tab("/")
  expect tab.is_visible("Settle the rest")
  tab.type("through", "2027-02-28")
  tab.press("enter")
  expect tab.is_visible("The calendars agree") and not tab.is_visible("Settle the rest")
}

test "the rest's number follows another tab's choices, and Undo leaves those" {
  (one, two) = (open_tab("/"), open_tab("/"))
  ask_about_rest(one, "director")
  use(two, "team")
  expect forecast(one) == ["This will settle 12 dates."]
  confirm(one, "Settled 12 dates. None is still open.")
  expect two.count(css(".lane-merged .from-team")) == 17 and two.is_visible("29 of 29 settled")
  one.press("ctrl+z")
  expect two.is_visible("17 of 29 settled") and one.is_disabled("Undo")
}

test "settling the rest asks again in a tab that hasn't heard of another's change" {
  tab = open_tab("/")
  (change, count) = each(("choice", 12), ("period", 6))
  if change == "choice" {
    use(tab, "team")
  } else {
    tab.type("through", "2027-03-31")
    tab.press("enter")
  }

  theirs = tab.stored(:local, "workspace")
  tab.click("Undo")
  ask_about_rest(tab, "director")
  tab.store(:local, "workspace", theirs, is_heard: false)
  expect forecast(tab) == ["This will settle 29 dates."]
  tab.click("Settle")
  expect tab.stored(:local, "workspace") == theirs
  expect forecast(tab) == [
    "Nothing was settled, since another tab had changed these dates. Check the number again.",
    "This will settle {count} dates.",
  ]
  confirm(tab, "Settled {count} dates. None is still open.")
  tab.click("Undo")
  expect tab.stored(:local, "workspace") == theirs
}

test "the second half of a double click doesn't reach the panel under the dialog" {
  set_time_limit(120s)
  tab = open_tab("/")
  tab.resize(960, 860)
  use(tab, "director")
  ask_about_rest(tab, "team")
  expect tab.bounding_box("Settle").overlaps(tab.bounding_box(css(".option.side-team")))
  tab.double_click("Settle")
  expect tab.count(css(".lane-merged .from-director")) == 17 and tab.is_visible("29 of 29 settled")
  tab.click("Undo")
  expect tab.is_visible("18 of 29 settled")
}

import test_tabs { BrowserTab, css, open_tab }
import ./page { comparing, event, to_settle, use }

with test_tabs

fn date_shown(tab: BrowserTab) -> Text { tab.texts(css(".stepper h3")).join("") }

test "a shift is settled in one click, which leaves the canceled date open" {
  tab = open_tab("/")
  expect tab.texts(css(".option span"))
    == ["Mon 1 Mar 2027, 09:00–10:00", "Boardroom", "Mon 1 Mar 2027, 10:00–11:00", "Boardroom"]
  expect tab.is_visible("18 dates differ, from 1 Mar to 28 Jun. Earlier ones stay as they are.")
  expect tab.is_visible("12 Apr was canceled, and comes back only if you choose it by itself.")
  tab.double_click(css(".option.side-team"))
  expect to_settle(tab) == [0, 1, 1, 9, 1] and tab.is_visible("17 of 29 settled")
  expect tab.texts(css(".option[aria-pressed=true] strong")) == ["Use the team's"]
  expect tab.count(css(".lane-merged .from-team")) == 17
}

test "a canceled meeting comes back only after a yes" {
  tab = open_tab("/")
  tab.click("Next difference")
  expect tab.is_visible("Canceled on Mon 12 Apr 2027")
  use(tab, "team")
  tab.click("Leave it")
  tab.click("Keep both")
  tab.press("escape")
  expect to_settle(tab) == [17, 1, 1, 9, 1]
  use(tab, "team")
  tab.click("Bring it back")
  expect to_settle(tab) == [17, 0, 1, 9, 1]
}

test "a cancellation that was kept survives settling the whole series" {
  tab = open_tab("/")
  use(tab, "director")
  tab.click("Whole series")
  use(tab, "team")
  expect to_settle(tab) == [0, 0, 1, 9, 1]
  expect tab.count(css(".lane-merged .canceled")) == 1
}

test "two canceled dates are counted and left open, and the keys undo and redo the others" {
  set_time_limit(120s)
  mondays = "every Monday from 4 Jan 2027"
  tab = comparing(
    event("Sync", mondays, skips: ["12 Apr", "10 May"]),
    event("Sync", mondays, hours: "10:00-11:00"),
  )
  tab.click("Whole series")
  expect tab.texts(css(".guard"))
    == ["2 dates were canceled, and come back only if you choose them one by one."]
  use(tab, "team")
  expect tab.is_visible("24 of 26 settled")
  tab.press("ctrl+z")
  expect tab.is_visible("0 of 26 settled")
  tab.press("ctrl+shift+z")
  expect tab.is_visible("24 of 26 settled")
}

test "the scope decides how many dates are settled or reopened" {
  tab = open_tab("/")
  expect tab.is_disabled("Earlier date") and tab.is_disabled("Reopen")
  tab.click("Later date")
  tab.click("Later date")
  expect date_shown(tab) == "Mon 15 Mar 2027"
  use(tab, "director")
  expect to_settle(tab) == [2, 0, 1, 9, 1]
  tab.click("This date")
  tab.click("Reopen")
  expect to_settle(tab) == [3, 0, 1, 9, 1]
  tab.click("Whole series")
  expect tab.is_visible("Choosing again replaces what you chose for 15 of these dates.")
  tab.click("Keep neither")
  expect tab.count(css(".lane-merged .canceled")) == 18
}

test "Next passes over what's settled, and goes round" {
  tab = open_tab("/")
  use(tab, "team")
  tab.click(css(".sentence", text: "Only the team has it on 17 Jun"))
  expect tab.is_visible("No meeting") and tab.is_visible("Only this date changes.")
  tab.click("Next difference")
  expect date_shown(tab) == "Mon 12 Apr 2027" and tab.is_focused(css("#settle"))
}

test "a click on a timeline picks the nearest date that differs" {
  tab = open_tab("/")
  plot = css(`[aria-label="Leadership sync"] .plot`)
  tab.point_at(plot, 0.75 * tab.bounding_box(plot).width, 50.0)  // That's 16 May.
  tab.pointer_down()
  tab.pointer_up()
  expect date_shown(tab) == "Mon 17 May 2027"
}

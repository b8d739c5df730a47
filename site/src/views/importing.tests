import test_tabs { BrowserTab, css, role }

with test_tabs

// Pastes two calendars over the example, whose period is the first half of 2027.
fn in_london(director: Str, team: Str) -> BrowserTab {
  tab = test_tabs.open_blank_tab()
  tab.set_time_zone("Europe/London")
  tab.visit("/")
  for (side, text) in [("director", director), ("team", team)] {
    paste(tab, text, side: side)
    tab.click("Replace calendar")
  }

  tab
}

fn paste(tab: BrowserTab, text: Str, side: Str = "director") {
  tab.click(role(:tab, "Calendars"))
  tab.click("Paste into the {side}'s calendar")
  tab.paste("Events", text)
}

// Takes an event's lines with spaces between, and a ~ for each space within one.
fn ics(lines: Str) -> Text {
  "BEGIN:VEVENT {lines} END:VEVENT ".replace(" ", "\n").replace("~", " ")
}

// Returns the count of meetings, and then the differences.
fn verdict(tab: BrowserTab) -> List<Text> {
  tab.click(role(:tab, "Differences"))
  tab.texts(css(".headline hgroup p")) + tab.texts(css(".sentence"))
}

fn duty(date: Int, more: Str = "") -> Text {
  (start, end) = (20_270_100 + date, 20_270_101 + date)
  zone = "TZID=America/New_York"
  ics("SUMMARY:Duty DTSTART;{zone}:{start}T000000 DTEND;{zone}:{end}T000000 {more}")
}

test "midnight to midnight in New York is all day, as a repeat or as single events" {
  set_time_limit(120s)
  tab = in_london(duty(4, more: "RRULE:FREQ=WEEKLY;COUNT=2"), duty(4) + duty(11))
  expect tab.texts(css(".event p")).count(it => it == "All day") == 3
  expect verdict(tab) == ["2 meetings match."] and tab.is_visible("The calendars agree")
}

const sync = "Sync\nevery Monday from 4 Jan 2027\n9:00-10:00"
const on_12_april = "RECURRENCE-ID:20270412T090000 DTSTART:20270412T090000 DURATION:PT1H"
const to_13_april = "RECURRENCE-ID:20270412T090000 DTSTART:20270413T140000 DURATION:PT1H"
const one_differs = "25 meetings match, and 1 date differs."
const canceled_date: List<Text> = [one_differs, "The director canceled it on 12 Apr"]

fn add(tab: BrowserTab, text: Str) {
  paste(tab, text)
  tab.click("Add to calendar")
}

test "a canceled date that's added after its series cancels it, until Undo" {
  set_time_limit(120s)
  tab = in_london(sync, sync)
  notice = each(
    ics("SUMMARY:Sync {on_12_april} STATUS:CANCELLED"),
    "BEGIN:VCALENDAR\nMETHOD:CANCEL\n{ics("SUMMARY:Sync {on_12_april}")}END:VCALENDAR",
    ics("SUMMARY:Canceled:~Sync {on_12_april}"),
    "sync\non 12 Apr 2027\n9:00-10:00\ncanceled",
  )
  add(tab, notice)
  expect verdict(tab) == canceled_date
  tab.click(css(".option.side-team"))
  tab.click("Leave it")
  tab.click("Undo")
  expect verdict(tab) == ["26 meetings match."]
}

test "a move that's added moves its date once, and never after it's canceled" {
  set_time_limit(120s)
  tab = in_london(sync, sync)
  move = ics("SUMMARY:Sync {to_13_april}")
  moved: List<Text> = [
    one_differs,
    "The director has it on Tue 13 Apr instead of Mon 12 Apr, 5 hours later",
  ]
  add(tab, move)
  expect verdict(tab) == moved
  add(tab, move)
  expect verdict(tab) == moved
  add(tab, ics("SUMMARY:Sync {to_13_april} STATUS:CANCELLED"))
  expect verdict(tab) == canceled_date
  add(tab, move)
  expect verdict(tab) == canceled_date
}

test "a canceled series that's added cancels it, and one that's set up again is held" {
  set_time_limit(120s)
  tab = in_london(sync, sync)
  add(
    tab,
    ics("SUMMARY:Sync DTSTART:20270104T090000 DURATION:PT1H RRULE:FREQ=WEEKLY STATUS:CANCELLED"),
  )
  expect verdict(tab)
    == ["0 meetings match, and 26 dates differ.", "The director canceled it throughout"]
  add(tab, sync.replace("4 Jan", "1 Mar"))
  expect verdict(tab)
    == ["18 meetings match, and 8 dates differ.", "The director canceled it until 22 Feb"]
}

test "a canceled event that's entered in the form cancels its date too" {
  set_time_limit(120s)
  tab = in_london(sync, sync)
  tab.click("Add event for the director")
  tab.type("Title", "Sync")
  tab.type("First date", "2027-04-12")
  tab.click("The whole event is canceled")
  tab.click("Save")
  expect verdict(tab) == canceled_date
}

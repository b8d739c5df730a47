import test_tabs { BrowserTab, css, role }

with test_tabs

// Pastes two calendars over the example, whose period is the first half of 2027.
fn in_london(director: Str, team: Str) -> BrowserTab {
  tab = test_tabs.open_blank_tab()
  tab.set_time_zone("Europe/London")
  tab.visit("/")
  for (side, text) in [("director", director), ("team", team)] {
    paste(tab, text, side: side)
    tab.click("Replace calendar")
  }

  tab
}

fn paste(tab: BrowserTab, text: Str, side: Str = "director") {
  tab.click(role(:tab, "Calendars"))
  tab.click("Paste into the {side}'s calendar")
  tab.paste("Events", text)
}

// Takes an event's lines with spaces between, and a ~ for each space within one.
fn ics(lines: Str) -> Text {
  "BEGIN:VEVENT {lines} END:VEVENT ".replace(" ", "\n").replace("~", " ")
}

// Returns the count of meetings, and then the differences.
fn verdict(tab: BrowserTab) -> List<Text> {
  tab.click(role(:tab, "Differences"))
  tab.texts(css(".headline hgroup p")) + tab.texts(css(".sentence"))
}

fn duty(date: Int, more: Str = "") -> Text {
  (start, end) = (20_270_100 + date, 20_270_101 + date)
  zone = "TZID=America/New_York"
  ics("SUMMARY:Duty DTSTART;{zone}:{start}T000000 DTEND;{zone}:{end}T000000 {more}")
}

test "midnight to midnight in New York is all day, as a repeat or as single events" {
  set_time_limit(120s)
  tab = in_london(duty(4, more: "RRULE:FREQ=WEEKLY;COUNT=2"), duty(4) + duty(11))
  expect tab.texts(css(".event p")).count(it => it == "All day") == 3
  expect verdict(tab) == ["2 meetings match."] and tab.is_visible("The calendars agree")
}

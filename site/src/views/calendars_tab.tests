import test_tabs { css, open_tab }
import ./page { open_in_london, paste, replace_calendar, sentences, use }

with test_tabs

test "each event is shown as it's written" {
  tab = open_tab("/")
  tab.click("Calendars")
  expect tab.texts(css("hgroup p")) == ["5 events", "9 events"]
  expect tab.texts(css(".side-director .event p"))[..6] == [
    "Every Monday from 4 Jan 2027",
    "09:00–10:00 in Boardroom",
    "Skips 12 Apr 2027",
    "Every 2 weeks on Thursday from 14 Jan 2027",
    "15:00–15:30",
    "Moves 11 Mar 2027 to 12 Mar 2027 at 11:00–11:30",
  ]
}

test "pasted calendars that are written differently agree" {
  set_time_limit(120s)
  tab = open_tab("/")
  replace_calendar(tab, "director", "Yoga\nevery Tuesday from 5 Jan 2027 for 4 times\n8am-9am")
  replace_calendar(
    tab,
    "team",
    "yoga\nevery 7 days from 2027-01-05 until 2027-02-02\n8:00-9:00\nskip 2 Feb 2027",
  )
  tab.click("Differences")
  expect tab.is_visible("The calendars agree") and tab.is_visible("4 meetings match.")
}

test "a mistake is pointed out, and only the other events are added" {
  set_time_limit(120s)
  tab = open_tab("/")
  paste(tab, "team", "Yoga\non 30 Feb 2027\n8am-9am")
  expect tab.texts(css(".problems li"))
    == ["Line 2: “30 feb 2027” isn't a date such as 9 Mar 2027."]
  expect tab.is_disabled("Add to calendar") and tab.is_disabled("Replace calendar")
  tab.click("Cancel")
  paste(tab, "team", "Yoga\n\nLunch\non 3 Feb 2027\n12:00-13:00")
  expect tab.is_visible("1 event found")
    and tab.is_visible("1 event can't be read, and would be left out.")
  tab.click("Add to calendar")
  expect tab.texts(css("hgroup p")) == ["5 events", "10 events"]
}

test "deleting an event ends its difference, and keeps the other choices" {
  tab = open_tab("/")
  use(tab, "team")
  tab.click(css(".sentence", text: "Only the team has it on 17 Jun"))
  tab.click("Calendars")
  tab.click("Delete Summer offsite")
  tab.click("Differences")
  expect tab.is_visible("17 of 28 settled") and tab.is_visible("Mon 12 Apr 2027")
}

test "a double click deletes just one event" {
  tab = open_tab("/")
  tab.click("Calendars")
  tab.double_click(css(`.side-director [aria-label="Delete Product review"]`))
  expect tab.texts(css("hgroup p")) == ["4 events", "9 events"]
}

test "the example can be cleared away and brought back" {
  tab = open_tab("/")
  tab.click("Start with your own calendars")
  expect tab.count(css(".empty")) == 2
  tab.click("Differences")
  expect tab.is_visible("Nothing to compare")
  tab.click("Load the example")
  expect tab.is_visible("5 differences")
}

test "an .ics file from another zone is compared by the clock at home, even after a journey" {
  set_time_limit(120s)
  tab = open_in_london()
  replace_calendar(tab, "director", "Call\nevery Monday from 4 Jan 2027\n14:00-15:00")
  exported = """
    BEGIN:VEVENT
    SUMMARY:Call
    DTSTART;TZID=America/New_York:20270104T090000
    DURATION:PT1H
    RRULE:FREQ=WEEKLY
    END:VEVENT
    """
  tab.add_file("team.ics", "text/calendar", exported.bytes)
  tab.click("Paste into the team's calendar")
  tab.drop_files("Events", ["team.ics"])
  tab.click("Replace calendar")

  abroad = test_tabs.open_blank_tab()
  abroad.set_time_zone("Asia/Tokyo")
  abroad.visit("/")
  expect sentences(abroad) == ["The team has it an hour earlier on 15 Mar and 22 Mar"]
}

test "an event that spells a place another way leaves the other titles' choices" {
  set_time_limit(120s)
  tab = open_tab("/")
  tab.click(css(".sentence", text: "Only the team has it on 17 Jun"))
  use(tab, "team")
  paste(tab, "director", "Yoga\non 5 Jan 2027\n8am-9am in lake house")
  tab.click("Add to calendar")
  tab.click("Differences")
  expect tab.is_visible("1 of 30 settled")
}

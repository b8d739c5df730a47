import test_tabs { BrowserTab, css, open_tab }
import ../formats/ics_samples { ics }
import ./page { comparing, event, events, sentences, show, use }

with test_tabs

fn calendars_tab() -> BrowserTab {
  tab = open_tab("/")
  tab.click("Calendars")
  tab
}

fn last_event(tab: BrowserTab) -> List<Text> {
  tab.texts(css(".side-team .event:not(:has(+ .event)) p"))
}

test "a weekly event is entered with a skip and a move" {
  tab = calendars_tab()
  tab.click("Add event for the team")
  tab.type("Title", "Yoga")
  tab.type("Repeats", "Weekly")
  tab.type("First date", "2027-02-02")
  tab.type("Hours", "8am-8:45am")
  tab.type("Weeks apart", "2")
  tab.type("Until (optional)", "2027-03-02")
  tab.click("Thu")
  expect tab.texts(css(".dates button")) == ["2 Feb", "4 Feb", "16 Feb", "18 Feb", "2 Mar"]
  tab.click("16 Feb")
  tab.type("What happens on 16 Feb 2027", "Move")
  tab.type("New date", "2027-02-17")
  tab.click("4 Feb")
  tab.type("New place", "Park")
  tab.click("Save")
  expect last_event(tab) == [
    "Every 2 weeks on Tuesday and Thursday from 2 Feb 2027 until 2 Mar 2027",
    "08:00–08:45",
    "Skips 4 Feb 2027",
    "Moves 16 Feb 2027 to 17 Feb 2027 in Park",
  ]
}

test "a monthly event offers each name that its date has" {
  tab = calendars_tab()
  tab.click("Add event for the team")
  tab.type("First date", "2027-01-25")
  tab.type("Repeats", "Monthly")
  expect tab.texts(css(`[aria-label="Day of the month"] button`))
    == ["On the 25th", "On the fourth Monday", "On the last Monday"]
  tab.click("On the last Monday")
  tab.click("Save")
  expect tab.texts(css("form .alert")) == ["Give the event a title."]
  tab.type("Title", "Payroll")
  tab.click("Save")
  expect last_event(tab) == ["Every month on the last Monday from 25 Jan 2027", "09:00–10:00"]
}

test "a repeat from another zone is shown and edited by that zone's clock, and keeps it" {
  set_time_limit(120s)
  call = "SUMMARY:Call DTSTART;TZID=America/New_York:20270104T090000 DURATION:PT1H"
  tab = comparing(
    ics("{call} RRULE:FREQ=WEEKLY"),
    event("Call", "every Monday from 4 Jan 2027", hours: "15:00-16:00"),
  )
  show(tab, "Calendars")
  (schedule, clock) = ("Call | Every Monday from 4 Jan 2027", "By the clock in America/New_York")
  expect events(tab, "director") == ["{schedule} | 09:00–10:00 | {clock}"]
  tab.click(css(`.side-director [aria-label="Edit Call"]`))
  expect tab.is_visible("Its dates and hours are by the clock in America/New_York.")
  tab.type("Hours", "10:00-11:00")
  tab.click("Save")
  expect events(tab, "director") == ["{schedule} | 10:00–11:00 | {clock}"]
  show(tab, "Differences")
  expect tab.is_visible("24 meetings match, and 2 dates differ.")
  expect sentences(tab) == ["The team has it an hour later on 15 Mar and 22 Mar"]
}

test "a form that's abandoned changes nothing, and the next starts afresh" {
  tab = calendars_tab()
  tab.click("Edit Summer offsite")
  tab.type("Title", "Winter offsite")
  tab.press("escape")
  tab.click("Drop it")
  expect tab.is_disabled("Undo")
  tab.click("Add event for the team")
  expect tab.value("Title") == ""
}

test "changing the weekday doesn't quietly drop a skip" {
  tab = calendars_tab()
  tab.click(css(`.side-director [aria-label="Edit Leadership sync"]`))
  tab.click("Mon")
  tab.click("Tue")
  tab.click("Save")
  expect tab.is_visible("Mon 12 Apr 2027 is no longer one of this event's dates. Remove its skip.")
  tab.click("Remove the change on 12 Apr 2027")
  tab.click("Save")
  expect tab.texts(css(".side-director .event p"))[0] == "Every Tuesday from 4 Jan 2027"
  expect tab.texts(css("hgroup p")) == ["5 events", "9 events"]
}

test "an event that's canceled as a whole can't be brought back in one click" {
  tab = calendars_tab()
  tab.click(css(`.side-director [aria-label="Edit All hands"]`))
  tab.click("The whole event is canceled")
  tab.click("Save")
  show(tab, "Differences")
  tab.click(css(".sentence", text: "The director canceled it throughout"))
  use(tab, "team")
  expect tab.is_visible("All of these were canceled. To bring one back, choose “This date”.")
  expect tab.is_visible("0 of 35 settled")
}

test "Escape asks before it drops anything that was entered in the form" {
  tab = calendars_tab()
  tab.click("Add event for the team")
  (field, text) = each(("Title", "Yoga"), ("Repeats", "Weekly"))
  tab.type(field, text)
  entered = tab.value(field)
  tab.press("escape")
  tab.click("Keep it")
  expect tab.value(field) == entered
  tab.click("Discard")
  expect tab.count(css("dialog[open]")) == 0
}

test "Escape closes an untouched form at once" {
  tab = calendars_tab()
  tab.click(each("Add event for the team", "Edit Summer offsite"))
  expect tab.count(css("dialog[open]")) == 1
  tab.press("escape")
  expect tab.count(css("dialog[open]")) == 0
}

test "Escape still asks after the control that had the focus has gone" {
  tab = calendars_tab()
  tab.click(css(`.side-director [aria-label="Edit Leadership sync"]`))
  tab.click("Remove the change on 12 Apr 2027")
  tab.press("escape")
  expect tab.is_visible("Drop what you typed?")
}

test "a file that's dropped on the form leaves what was typed" {
  tab = calendars_tab()
  tab.add_file("one.txt", "text/plain", "One".bytes)
  tab.click("Add event for the team")
  tab.type("Title", "Yoga")
  tab.drop_files("Title", ["one.txt"])
  expect tab.value("Title") == "Yoga"
}

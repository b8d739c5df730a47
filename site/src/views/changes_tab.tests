import test_tabs { BrowserTab, css }
import ../helpers { period }
import ../rules/days
import ./page {
  afterwards, at, change_list, comparing, download, event, events, held, replace_calendar,
  set_period, show, use, weeks,
}

with test_tabs

const mondays = event("Sync", "every Monday from 7 Sep 2026")
const winter = event("Sync", "every Monday from 7 Sep 2026 until 22 Feb 2027")

// Settles the difference that's selected, or the one with this sentence.
fn settle(tab: BrowserTab, scope: Str, side: Str, sentence: Str? = none) {
  show(tab, "Differences")
  if sentence is some(text) { tab.click(css(".sentence", text: text)) }
  tab.click(scope)
  if side == "both" { tab.click("Keep both") } else { use(tab, side) }
  if tab.is_visible("Bring it back") { tab.click("Bring it back") }
  show(tab, "Changes")
}

const none_open = "No dates are still open."
const nothing: List<Text> = ["There's nothing to change. {none_open}"]

test "calendars that agree have nothing to change, and a download is the whole calendar" {
  set_time_limit(120s)
  shared = mondays + "  skip 28 Dec 2026\n"
  tab = comparing(shared + event("Offsite", "on 15 Sep 2027"), shared)
  show(tab, "Changes")
  expect change_list(tab, "director") == nothing and change_list(tab, "team") == nothing
  expect not tab.is_visible("After the period")
  expect tab.is_visible("2 events. The download has no guests or notes.")
  expect not download(tab, "team").contains("Offsite")
  replace_calendar(tab, "team", download(tab, "director"))
  show(tab, "Differences")
  set_period(tab, "2026-01-01", "2027-12-31")
  expect tab.is_visible("The calendars agree") and tab.is_visible("69 meetings match.")
  set_period(tab, "2030-01-01", "2031-12-31")
  expect tab.is_visible("The calendars agree") and tab.is_visible("104 meetings match.")
}

const an_hour_later = winter + event("Sync", "every Monday from 1 Mar 2027", hours: "10:00-11:00")

test "a shift is one line, and the old hour resumes after the period" {
  set_time_limit(120s)
  tab = comparing(mondays, an_hour_later)
  settle(tab, "This and following", "team")
  line = "Change from 1 Mar 2027 through 28 Jun 2027: every Monday, 10:00–11:00, instead of every Monday, 09:00–10:00."
  expect change_list(tab, "team") == nothing and change_list(tab, "director") == [line, none_open]
  expect held(download(tab, "director"), period("2026-01-01", "12-31"))
    == at(9, weeks("2026-09-07", "02-22"))
      + at(10, weeks("03-01", "06-28"))
      + at(9, weeks("07-05", "12-27"))
  tab.click("Copy as text for the director")
  expect tab.copied() == "Changes to the director's calendar\n\nSync\n- {line}\n\n{none_open}\n"
}

const endless = "Sync | Every Monday from 7 Sep 2026 | 09:00–10:00"
const skips = "Skips 12 Apr 2027"
const moves = "Moves 19 Apr 2027 to 20 Apr 2027 at 14:00–15:00"

test "a change to one date is a skip or a move in an endless repeat" {
  set_time_limit(120s)
  tab = comparing(
    mondays + "  skip 12 Apr 2027",
    mondays + "  move 19 Apr 2027 to 20 Apr 2027 at 14:00-15:00",
  )
  show(tab, "Changes")
  expect events(tab, "director") == ["{endless} | {skips}"]
    and events(tab, "team") == ["{endless} | {moves}"]
  for side in ["director", "team"] {
    expect change_list(tab, side) == ["There's nothing to change. 2 dates are still open."]
  }

  canceled = "The director canceled it on 12 Apr"
  moved = "The team has it on Tue 20 Apr instead of Mon 19 Apr, 5 hours later"
  settle(tab, "This date", "director", sentence: canceled)
  settle(tab, "This date", "team", sentence: moved)
  expect change_list(tab, "team") == ["Cancel Mon 12 Apr 2027, 09:00–10:00.", none_open]
  expect change_list(tab, "director")
    == ["Move Mon 19 Apr 2027, 09:00–10:00 to Tue 20 Apr 2027, 14:00–15:00.", none_open]
  for side in ["director", "team"] {
    expect events(tab, side) == ["{endless} | {skips} | {moves}"]
  }

  settle(tab, "This date", "team", sentence: canceled)
  settle(tab, "This date", "both", sentence: moved)
  expect change_list(tab, "director")
    == ["Bring back Mon 12 Apr 2027, 09:00–10:00.", "Add Tue 20 Apr 2027, 14:00–15:00.", none_open]
  for side in ["director", "team"] {
    expect held(download(tab, side), period("04-06", "04-25"))
      == at(9, weeks("04-12", "04-19")) + at(14, weeks("04-20", "04-20"))
  }
}

test "a settled date is corrected where it reaches outside the period" {
  set_time_limit(120s)
  tuesdays = "every Tuesday from 5 Jan 2027"
  tab = comparing(
    event("Review", tuesdays, hours: "14:00-15:00"),
    event("Review", "{tuesdays} until 27 Apr 2027", hours: "14:00-15:00")
      + event("Review", "every Thursday from 6 May 2027", hours: "14:00-15:00"),
  )
  settle(tab, "Whole series", "director")
  expect held(download(tab, "team"), period("01-01", "2028-12-31"))
    == at(14, weeks("01-05", "06-29")) + at(14, weeks("07-08", "2028-12-28"))
}

test "a repeat from another zone keeps that zone in its download" {
  set_time_limit(120s)
  zone = "TZID=America/New_York"
  call =
    "BEGIN:VEVENT\nSUMMARY:Call\nDTSTART;{zone}:20270104T090000\nDURATION:PT1H\nRRULE:FREQ=WEEKLY\n"
  tab = comparing("{call}EXDATE;{zone}:20270412T090000\nEND:VEVENT", "{call}END:VEVENT")
  settle(tab, "This date", "director")
  ics = download(tab, "team")
  expect ics.split_text("BEGIN:VEVENT").size == 2 and ics.contains("DTSTART;{zone}:20270104T090000")
  expect ["03-08", "03-15", "04-12", "11-01", "2028-03-13"].map(
    date => held(ics, period(date, date)).map(it => it.1)
  ) == [[14], [13], [], [13], [13]]
}

test "following makes a shift endless, and is saved until the period changes" {
  set_time_limit(120s)
  tab = comparing(mondays, an_hour_later)
  settle(tab, "This and following", "team")
  expect tab.is_visible("After the period") and afterwards(tab) == ["Each keeps its own"]
  tab.click("Director follows the team")
  tab.click("Undo")
  expect afterwards(tab) == ["Each keeps its own"] and events(tab, "director").size == 3
  tab.click("Redo")
  tab.reload()
  show(tab, "Changes")
  expect afterwards(tab) == ["Director follows the team"] and change_list(tab, "team") == nothing
  expect events(tab, "director") == [
    "Sync | Every Monday from 7 Sep 2026 until 22 Feb 2027 | 09:00–10:00",
    "Sync | Every Monday from 1 Mar 2027 | 10:00–11:00",
  ]
  expect change_list(tab, "director") == [
    "Change from 1 Mar 2027 on: every Monday, 10:00–11:00, instead of every Monday, 09:00–10:00.",
    none_open,
  ]
  set_period(tab, "2027-01-01", "2027-07-31")
  expect afterwards(tab) == ["Each keeps its own"]
}

test "a calendar whose endless repeat is canceled can't follow, but can be followed" {
  set_time_limit(120s)
  tab = comparing(mondays + "  canceled", mondays)
  show(tab, "Changes")
  tab.click("Director follows the team")
  expect tab.has_text(css(".following .alert"), "has a canceled repeat of “Sync” with no end")
  expect afterwards(tab) == ["Each keeps its own"]
  settle(tab, "Whole series", "director")
  tab.click("Team follows the director")
  expect change_list(tab, "team")
    == ["Cancel from 4 Jan 2027 on: every Monday, 09:00–10:00.", none_open]
  ics = download(tab, "team")
  expect held(ics, days.all_time) == at(9, weeks("2026-09-07", "2026-12-28"))
    and ics.contains("STATUS:CANCELLED")
}

test "a cancellation is carried through a change of day, and applying is one step" {
  set_time_limit(120s)
  tab = comparing(
    mondays + "  skip 12 Apr 2027 and 30 Aug 2027",
    winter + event("Sync", "every Wednesday from 3 Mar 2027"),
  )
  show(tab, "Calendars")
  entered = (events(tab, "director"), events(tab, "team"))
  show(tab, "Changes")
  expect tab.is_disabled("Apply to both")
  settle(tab, "Whole series", "team")
  tab.click("Director follows the team")
  changes = change_list(tab, "director")
  expect changes == [
    "Change from 1 Mar 2027 on: every Wednesday from 3 Mar 2027, 09:00–10:00, instead of every Monday, 09:00–10:00. Exceptions: leave Wed 14 Apr 2027 canceled, in place of Mon 12 Apr 2027; leave Wed 1 Sep 2027 canceled, in place of Mon 30 Aug 2027.",
    "1 date is still open.",
  ]
  expect held(download(tab, "director"), period("2026-01-01", "2030-01-02"))
    == at(9, weeks("2026-09-07", "02-22"))
      + at(9, weeks("03-03", "2030-01-02", without: ["04-14", "09-01"]))
  expect events(tab, "team") == entered.1

  tab.click("Apply to both")
  show(tab, "Differences")
  expect tab.is_visible("25 meetings match, and 1 date differs.")
  expect tab.texts(css(".option span"))
    == ["Canceled on Wed 14 Apr 2027", "Wed 14 Apr 2027, 09:00–10:00"]
  use(tab, "team")
  tab.click("Leave it")

  tab.click("Undo")
  expect tab.is_visible("17 of 18 settled")
  show(tab, "Calendars")
  expect (events(tab, "director"), events(tab, "team")) == entered
  show(tab, "Changes")
  expect afterwards(tab) == ["Director follows the team"]
    and change_list(tab, "director") == changes
}

test "applying takes in what another tab has settled" {
  set_time_limit(120s)
  tab = comparing(mondays, an_hour_later)
  show(tab, "Changes")
  other = test_tabs.open_tab("/")
  settle(other, "Whole series", "team")
  other.click("Director follows the team")
  tab.click("Apply to both")
  expect change_list(other, "director") == nothing
    and events(other, "director") == events(other, "team")
  expect not other.is_visible("After the period") and other.is_disabled("Undo")
}

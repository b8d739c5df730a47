import test_tabs { BrowserTab, css, open_tab, role }
import ../formats/plain_text
import ../helpers { day }
import ../rules/days { Day }
import ../rules/series

with test_tabs

fn event(title: Str, schedule: Str, skips: [Str] = []) -> Text {
  "{title}\n  {schedule}\n  9:00-10:00\n" + skips.map(date => "  skip {date} 2027\n").join("")
}

// Pastes two calendars over the example, whose period is the first half of 2027.
fn comparing(director: Str, team: Str) -> BrowserTab {
  tab = open_tab("/")
  tab.click(role(:tab, "Calendars"))
  for (side, text) in [("director", director), ("team", team)] {
    tab.click("Paste into the {side}'s calendar")
    tab.paste("Events", text)
    tab.click("Replace calendar")
  }

  tab.click(role(:tab, "Differences"))
  tab
}

fn sentences(tab: BrowserTab) -> List<Text> { tab.texts(css(".sentence")) }
fn badges(tab: BrowserTab) -> List<Text> { tab.texts(css(".difference .badge")) }

fn use(tab: BrowserTab, side: Str, scope: Str = "Whole series") {
  tab.click(scope)
  tab.click(css(".option.side-{side}"))
}

fn bring_back(tab: BrowserTab, date: Str) {
  tab.click(css(".sentence", text: "The director canceled it on {date}"))
  use(tab, "team", scope: "This date")
  tab.click("Bring it back")
}

// Copies the merged calendar, and returns the days of its meetings.
fn merged_days(tab: BrowserTab) -> List<Day> {
  tab.click(role(:tab, "Merged"))
  tab.click("Copy as text")
  if tab.is_visible("Continue anyway") { tab.click("Continue anyway") }
  merged = plain_text.read(tab.copied() else panic("nothing was copied")).calendar
  tab.click(role(:tab, "Differences"))
  series.expand(merged, days.all_time).map(meeting => meeting.day).sorted()
}

fn weeks(first: Str, last: Str, without: [Str] = []) -> List<Day> {
  all = List.filled_by((day(last) - day(first)) / 7 + 1, week => Day(day(first) + 7 * week))
  all.filter(it => not without.any(date => day(date) == it))
}

const mondays = "every Monday from 4 Jan 2027"

const team_sync = event("Sync", "{mondays} until 22 Feb 2027")
  + event("Sync", "every Wednesday from 3 Mar 2027", skips: ["14 Apr"])

const to_wednesdays = "The team has it on Wednesdays instead of Mondays from March onward"
const winter = weeks("01-04", "02-22")

test "a change of weekday is one difference, though both calendars take a week off" {
  set_time_limit(120s)
  tab = comparing(event("Sync", mondays, skips: ["12 Apr"]), team_sync)
  expect sentences(tab) == [to_wednesdays] and badges(tab) == ["17 to settle"]
  use(tab, "team")
  expect badges(tab) == ["Settled"]
  expect merged_days(tab) == winter + weeks("03-03", "06-30", without: ["04-14"])
  use(tab, "director")
  expect merged_days(tab) == weeks("01-04", "06-28", without: ["04-12"])
}

test "beside a shared week off, just the week that the director canceled needs a yes" {
  set_time_limit(120s)
  tab = comparing(event("Sync", mondays, skips: ["12 Apr", "10 May"]), team_sync)
  expect sentences(tab) == [to_wednesdays, "The director canceled it on 10 May"]
  expect badges(tab) == ["16 to settle", "1 to settle"]
  use(tab, "team")
  expect badges(tab) == ["Settled", "1 to settle"]
  expect merged_days(tab) == winter + weeks("03-03", "06-30", without: ["04-14", "05-12"])
  bring_back(tab, "10 May")
  expect merged_days(tab) == winter + weeks("03-03", "06-30", without: ["04-14"])
}

test "a single event in a week that both calendars skip needs a yes" {
  set_time_limit(120s)
  sync = event("Sync", mondays, skips: ["12 Apr"])
  tab = comparing(sync, sync + event("Sync", "on 14 Apr 2027"))
  use(tab, "team")
  tab.click("Leave it")
  expect badges(tab) == ["1 to settle"] and not merged_days(tab).has(day("04-14"))
  bring_back(tab, "12 Apr")
  expect merged_days(tab).has(day("04-14"))
}

// The steps and the questions that the page tests share.
import test_tabs { BrowserTab, css, role }
import ../formats/ics_reader
import ../helpers { day }
import ../rules/days { Day, Period }
import ../rules/outline { meetings_planned }

// Writes an event as it's typed. Its skips are in 2027.
pub fn event(title: Str, schedule: Str, hours: Str = "9:00-10:00", skips: [Str] = []) -> Text {
  "{title}\n  {schedule}\n  {hours}\n" + skips.map(date => "  skip {date} 2027\n").join("")
}

// Opens the example, whose period is the first half of 2027.
pub fn open_in_london() -> BrowserTab {
  tab = test_tabs.open_blank_tab()
  tab.set_time_zone("Europe/London")
  tab.visit("/")
  tab
}

// Pastes two calendars over the example, and shows their differences.
pub fn comparing(director: Str, team: Str) -> BrowserTab {
  tab = open_in_london()
  replace_calendar(tab, "director", director)
  replace_calendar(tab, "team", team)
  show(tab, "Differences")
  tab
}

pub fn show(tab: BrowserTab, step: Str) { tab.click(role(:tab, step)) }

// Leaves the dialog open.
pub fn paste(tab: BrowserTab, side: Str, text: Str) {
  show(tab, "Calendars")
  tab.click("Paste into the {side}'s calendar")
  tab.paste("Events", text)
}

pub fn replace_calendar(tab: BrowserTab, side: Str, text: Str) {
  paste(tab, side, text)
  tab.click("Replace calendar")
}

pub fn set_period(tab: BrowserTab, first: Str, last: Str) {
  tab.type("From", first)
  tab.type("through", last)
  tab.click("Compare")
}

// Chooses a side's meeting for the selected dates. Without a scope, it's the one that's offered.
pub fn use(tab: BrowserTab, side: Str, scope: Str? = none) {
  if scope is some(label) { tab.click(label) }
  tab.click(css(".option.side-{side}"))
}

pub fn sentences(tab: BrowserTab) -> List<Text> { tab.texts(css(".sentence")) }

// Reads each difference's badge, which says "3 to settle", or "Settled" for 0.
pub fn to_settle(tab: BrowserTab) -> List<Int> {
  tab.texts(css(".difference .badge")).map(badge => {
    if badge == "Settled" { return 0 }
    count = badge.strip_suffix(" to settle")?.to_int() else panic("a badge says “{badge}”")
    expect count > 0
    count
  })
}

pub const rest_day_field = "From this day on"
pub const nothing_due = "There's nothing to settle from that day on."

pub fn ask_about_rest(tab: BrowserTab, side: Str, from: Str? = none) {
  tab.click(role(:button, "Settle the rest"))
  tab.click("The {side}'s")
  if from is some(date) { tab.type(rest_day_field, date) }
}

// Returns the number that "Settle the rest" announces, and its warnings.
pub fn forecast(tab: BrowserTab) -> List<Text> { tab.texts(css("dialog strong, dialog .alert")) }

// Settles the rest for a side if it can, and returns what the dialog said first.
pub fn settle_rest(tab: BrowserTab, side: Str) -> List<Text> {
  show(tab, "Differences")
  ask_about_rest(tab, side)
  said = forecast(tab)
  tab.click(if said.has(nothing_due) { "Cancel" } else { "Settle" })
  said
}

// Returns each event that's shown for a side, on one line.
pub fn events(tab: BrowserTab, side: Str) -> List<Text> {
  lines = tab.texts(css(".side-{side} .event h3, .side-{side} .event p"))
  titles = tab.texts(css(".side-{side} .event h3"))
  text = lines.map(line => if titles.has(line) { "\n{line}" } else { " | {line}" }).join("")
  text.trim().lines().map(line => "{line}")
}

// Returns a side's changes, and then what the list says below them.
pub fn change_list(tab: BrowserTab, side: Str) -> List<Text> {
  tab.texts(css(".side-{side} .todo li")) + tab.texts(css(".side-{side} .outcome"))
}

// Returns what's chosen for each title after the period.
pub fn afterwards(tab: BrowserTab) -> List<Text> {
  tab.texts(css(".following [aria-pressed=true]"))
}

// Downloads a side's corrected calendar.
pub fn download(tab: BrowserTab, side: Str) -> Text {
  tab.click("Download .ics for the {side}")
  file = tab.downloads().last() else panic("nothing was downloaded")
  expect file.name == "{side}.ics"
  file.body.utf8_lossy()
}

// Returns the date and the hour in London of each meeting in a download.
pub fn held(ics: Str, within: Period) -> List<(Day, Int)> {
  calendar = ics_reader.read(ics, "Europe/London").calendar()
  meetings = meetings_planned(calendar, within, "Europe/London")
  meetings.map(it => (it.day, it.slot.start / 60)).sorted()
}

// Returns every seventh day from one date through another.
pub fn weeks(first: Str, last: Str, without: [Str] = []) -> List<Day> {
  all = List.filled_by((day(last) - day(first)) / 7 + 1, week => Day(day(first) + 7 * week))
  all.filter(it => not without.any(date => day(date) == it))
}

// Gives each date an hour, as `held` does.
pub fn at(hour: Int, dates: [Day]) -> List<(Day, Int)> { dates.map(date => (date, hour)) }

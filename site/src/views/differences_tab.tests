import test_tabs { BrowserTab, css, open_tab }
import ../formats/plain_text
import ../formats/words
import ../helpers { day }
import ../rules/days { Day }
import ../rules/series
import ./page {
  comparing, event, replace_calendar, sentences, set_period, settle_rest, show, to_settle, use,
  weeks,
}

with test_tabs

fn bring_back(tab: BrowserTab, date: Str) {
  tab.click(css(".sentence", text: "The director canceled it on {date}"))
  use(tab, "team", scope: "This date")
  tab.click("Bring it back")
}

// Copies the merged calendar, and returns the days of its meetings.
fn merged_days(tab: BrowserTab) -> List<Day> {
  show(tab, "Merged")
  tab.click("Copy as text")
  if tab.is_visible("Continue anyway") { tab.click("Continue anyway") }
  merged = plain_text.read(tab.copied() else panic("nothing was copied")).calendar()
  show(tab, "Differences")
  series.expand(merged, days.all_time).map(meeting => meeting.day).sorted()
}

const mondays = "every Monday from 4 Jan 2027"

const team_sync = event("Sync", "{mondays} until 22 Feb 2027")
  + event("Sync", "every Wednesday from 3 Mar 2027", skips: ["14 Apr"])

const to_wednesdays = "The team has it on Wednesdays instead of Mondays from March onward"
const winter = weeks("01-04", "02-22")

test "a change of weekday is one difference, though both calendars take a week off" {
  set_time_limit(120s)
  tab = comparing(event("Sync", mondays, skips: ["12 Apr"]), team_sync)
  expect sentences(tab) == [to_wednesdays] and to_settle(tab) == [17]
  use(tab, "team", scope: "Whole series")
  expect to_settle(tab) == [0]
  expect merged_days(tab) == winter + weeks("03-03", "06-30", without: ["04-14"])
  use(tab, "director", scope: "Whole series")
  expect merged_days(tab) == weeks("01-04", "06-28", without: ["04-12"])
}

test "beside a shared week off, just the week that the director canceled needs a yes" {
  set_time_limit(120s)
  tab = comparing(event("Sync", mondays, skips: ["12 Apr", "10 May"]), team_sync)
  expect sentences(tab) == [to_wednesdays, "The director canceled it on 10 May"]
  expect to_settle(tab) == [16, 1]
  use(tab, "team", scope: "Whole series")
  expect to_settle(tab) == [0, 1]
  expect merged_days(tab) == winter + weeks("03-03", "06-30", without: ["04-14", "05-12"])
  bring_back(tab, "10 May")
  expect merged_days(tab) == winter + weeks("03-03", "06-30", without: ["04-14"])
}

test "a single event in a week that both calendars skip needs a yes" {
  set_time_limit(120s)
  sync = event("Sync", mondays, skips: ["12 Apr"])
  tab = comparing(sync, sync + event("Sync", "on 14 Apr 2027"))
  use(tab, "team", scope: "Whole series")
  tab.click("Leave it")
  expect to_settle(tab) == [1] and not merged_days(tab).has(day("04-14"))
  bring_back(tab, "12 Apr")
  expect merged_days(tab).has(day("04-14"))
}

fn dates(texts: [Str]) -> List<Day> { texts.map(text => day(text)) }

const first_mondays = "every month on the first Monday from 4 Jan 2027"

fn team_board(from_march: Str) -> Text {
  event("Board", "{first_mondays} until 1 Feb 2027") + event("Board", "every month on {from_march}")
}

const third_thursdays = team_board("the third Thursday from 18 Mar 2027")

test "a monthly series that moves to another part of the month is one difference" {
  set_time_limit(120s)
  tab = comparing(event("Board", first_mondays), third_thursdays)
  expect sentences(tab)
    == ["The team has it on the third Thursday instead of the first Monday from March onward"]
  expect to_settle(tab) == [4]
  use(tab, "director", scope: "Whole series")
  tab.click("Later date")
  tab.click("Later date")
  expect tab.texts(css(".stepper h3")) == ["Mon 3 May 2027"]
  use(tab, "team", scope: "This and following")
  expect merged_days(tab) == dates(["01-04", "02-01", "03-01", "04-05", "05-20", "06-17"])
}

test "just the month that the director canceled needs a yes, however far the team's date is" {
  set_time_limit(120s)
  (team, held, may) = each(
    (third_thursdays, ["01-04", "02-01", "03-18", "04-15", "06-17"], "05-20"),
    (
      team_board("the last Friday from 26 Mar 2027"),
      ["01-04", "02-01", "03-26", "04-30", "06-25"],
      "05-28",
    ),
  )
  tab = comparing(event("Board", first_mondays, skips: ["3 May"]), team)
  expect sentences(tab)[1..] == ["The director canceled it on 3 May"]
  expect to_settle(tab) == [3, 1]
  use(tab, "team", scope: "Whole series")
  expect merged_days(tab) == dates(held)
  bring_back(tab, "3 May")
  expect merged_days(tab) == (dates(held) + [day(may)]).sorted()
}

test "a canceled date is named with the date that needs a yes for it, and joined to it" {
  set_time_limit(120s)
  tab = comparing(event("Board", first_mondays, skips: ["3 May"]), third_thursdays)
  expect sentences(tab)[0]
    == "The team has it on the third Thursday instead of the first Monday from March onward"
  expect tab.texts(css(".guard"))
    == ["3 May was canceled, so 20 May is held back unless you choose it by itself."]

  // They're the 123rd and the 140th of 181 days.
  expect tab.count(css(".pair")) == 4 and tab.count(css(`.pair[x1^="67.6"][x2^="77.0"]`)) == 1
  tab.click(css(".sentence", text: "The director canceled it on 3 May"))
  use(tab, "team", scope: "This date")
  expect tab.is_visible(
    "“Board” on Thu 20 May 2027 stands for 3 May, which is canceled in one of the calendars. It would be held in the merged one."
  )
}

test "the 5th and the 20th of a month stand for each other" {
  set_time_limit(120s)
  tab = comparing(
    event("Pay", "every month on the 5th from 5 Jan 2027", skips: ["5 Apr"]),
    event("Pay", "every month on the 20th from 20 Jan 2027"),
  )
  expect sentences(tab)
    == ["The team has it 15 days later throughout", "The director canceled it on 5 Apr"]
  expect to_settle(tab) == [5, 1]
  use(tab, "team", scope: "Whole series")
  expect merged_days(tab) == dates(["01-20", "02-20", "03-20", "05-20", "06-20"])
}

test "a month's last day and the next one's first are a shift of a day" {
  set_time_limit(120s)
  tab = comparing(
    event("Pay", "every month on the last day from 31 Jan 2027"),
    event("Pay", "every month on the 1st from 1 Feb 2027"),
  )
  expect sentences(tab) == ["The team has it a day later throughout"]
  expect to_settle(tab) == [6]
}

test "a canceled month's meeting needs a yes, whichever way its move is written" {
  set_time_limit(120s)
  last_fridays = "every month on the last Friday from 29 Jan 2027"
  team = each(
    event("Board", last_fridays) + "  move 30 Apr 2027 to 29 Apr 2027",
    event("Board", last_fridays, skips: ["30 Apr"]) + event("Board", "on 29 Apr 2027"),
  )
  tab = comparing(event("Board", first_mondays, skips: ["5 Apr"]), team)
  expect sentences(tab) == [
    "The team has it on the last Friday instead of the first Monday throughout",
    "The director canceled it on 5 Apr",
  ]
  use(tab, "team", scope: "Whole series")
  expect merged_days(tab) == dates(["01-29", "02-26", "03-26", "05-28", "06-25"])
  bring_back(tab, "5 Apr")
  expect merged_days(tab) == dates(["01-29", "02-26", "03-26", "04-29", "05-28", "06-25"])
}

const held_sync = event("Sync", mondays)
const canceled_sync = event("Sync", mondays, skips: ["12 Apr"])

test "a date that's canceled again while it's outside the period needs another yes" {
  set_time_limit(120s)
  tab = comparing(canceled_sync, held_sync)
  bring_back(tab, "12 Apr")
  expect to_settle(tab) == [0]
  tab.type("through", "2027-01-31")
  tab.click("Compare")
  replace_calendar(tab, "director", held_sync)
  replace_calendar(tab, "director", canceled_sync)
  show(tab, "Differences")
  tab.type("through", "2027-06-30")
  tab.click("Compare")
  expect to_settle(tab) == [1]
  expect merged_days(tab) == weeks("01-04", "06-28", without: ["04-12"])
}

test "a yes that comes after another tab has removed the skip doesn't count for the next one" {
  set_time_limit(120s)
  one = comparing(canceled_sync, held_sync)
  two = open_tab("/")
  use(one, "team", scope: "Whole series")
  replace_calendar(two, "director", held_sync)
  one.click("Bring it back")
  replace_calendar(two, "director", canceled_sync)
  show(two, "Differences")
  expect to_settle(one) == [1] and to_settle(two) == [1]
}

test "a canceled month needs a yes, though the team lists each month as a single event" {
  set_time_limit(120s)
  listed = ["29 Jan", "25 Feb", "26 Mar", "30 Apr", "28 May", "25 Jun"]
  team = listed.map(date => event("Board", "on {date} 2027")).join("")
  tab = comparing(event("Board", first_mondays, skips: ["5 Apr"]), team)
  use(tab, "team", scope: "Whole series")
  expect merged_days(tab) == dates(["01-29", "02-25", "03-26", "05-28", "06-25"])
}

test "the question names the meeting that would come back" {
  set_time_limit(120s)
  tab = comparing(canceled_sync, canceled_sync + "  move 5 Apr 2027 to 12 Apr 2027")
  use(tab, "team", scope: "Whole series")
  expect tab.has_text(css("dialog"), "Mon 12 Apr 2027")
}

test "a yes adds just the meetings that it was asked about" {
  set_time_limit(120s)
  moved = canceled_sync + "  move 5 Apr 2027 to 12 Apr 2027"
  (director, team, button) = each(
    (canceled_sync, moved, css(".option.side-team")),
    (moved, canceled_sync, css(".option.side-director")),
    (canceled_sync, held_sync + "  move 12 Apr 2027 to 14 Apr 2027", css(".option.side-team")),
    (canceled_sync, held_sync, css("button", text: "Keep both")),
  )
  tab = comparing(director, team)
  before = merged_days(tab)
  tab.click("This date")
  tab.click(button)
  question = tab.texts(css("dialog")).join("")
  tab.click("Bring it back")
  april = List.filled_by(30, index => Day(day("04-01") + index))
  expect april.filter(it => question.contains(words.full_date(it)))
    == merged_days(tab).filter(it => not before.has(it))
}

test "a date that both move, by a skip and a single event, is one difference and needs no yes" {
  set_time_limit(120s)
  tab = comparing(
    canceled_sync + event("Sync", "on 13 Apr 2027"),
    canceled_sync + event("Sync", "on 15 Apr 2027"),
  )
  expect sentences(tab) == ["The director has it on Tue 13 Apr instead of Thu 15 Apr"]
  use(tab, "team", scope: "Whole series")
  expect to_settle(tab) == [0]
  expect merged_days(tab) == weeks("01-04", "04-05") + [day("04-15")] + weeks("04-19", "06-28")
}

const old_mondays = "every Monday from 7 Sep 2026"
const other_tuesdays = event("Sync", "every other Tuesday from 8 Sep 2026")

fn weekly_and_fortnightly(skip: Str) -> BrowserTab {
  tab = comparing(event("Sync", old_mondays, skips: [skip]), other_tuesdays)
  set_period(tab, "2027-01-01", "2027-03-31")
  tab
}

test "a weekly series keeps to its weeks against a fortnightly one" {
  set_time_limit(120s)
  tab = weekly_and_fortnightly("8 Feb")
  expect tab.is_visible("0 meetings match, and 13 dates differ.")
  expect sentences(tab).has("The director canceled it on 8 Feb")
  expect settle_rest(tab, "team")[0] == "This will settle 12 dates."
  expect merged_days(tab) == dates(["01-12", "01-26", "02-23", "03-09", "03-23"])
}

test "against a fortnightly series, the same meeting needs a yes in every period" {
  set_time_limit(120s)
  tab = weekly_and_fortnightly("8 Feb")
  for (first, last, tuesdays) in [
    ("01-01", "04-30", weeks("01-12", "04-20")),
    ("01-01", "06-30", weeks("01-12", "06-29")),
    ("01-01", "08-31", weeks("01-12", "08-24")),
    ("01-01", "09-30", weeks("01-12", "09-21")),
    ("01-18", "03-31", weeks("01-26", "03-23")),
  ] {
    set_period(tab, "2027-{first}", "2027-{last}")
    _ = settle_rest(tab, "team")
    expect merged_days(tab)
      == tuesdays.filter(it => (it - tuesdays[0]) % 14 == 0 and it != day("02-09"))
    expect to_settle(tab).filter(it => it > 0) == [1]
  }
}

test "a week that's canceled when the other calendar doesn't meet takes no yes" {
  set_time_limit(120s)
  tab = weekly_and_fortnightly("15 Feb")
  expect tab.is_visible("0 meetings match, and 12 dates differ.")
  expect settle_rest(tab, "team") == ["This will settle 12 dates."]
}

test "a day later stays a day later, and stays settled, when the period changes" {
  set_time_limit(120s)
  tab = comparing(
    event("Sync", "every Mon, Wed and Fri from 7 Sep 2026"),
    event("Sync", "every Tue and Thu from 7 Sep 2026"),
  )
  expect settle_rest(tab, "team") == ["This will settle 78 dates."]
  set_period(tab, "2027-01-01", "2027-07-31")
  expect tab.is_visible("78 of 91 settled") and merged_days(tab).size == 52
  expect sentences(tab).any(it => it.starts_with("The team has it a day later"))
  set_period(tab, "2027-01-01", "2027-04-30")
  expect tab.is_visible("52 of 52 settled")
  set_period(tab, "2027-01-01", "2027-12-31")
  expect tab.is_visible("78 of 157 settled")
}

test "what's chosen in a longer period holds in the shorter one" {
  set_time_limit(120s)
  tab = weekly_and_fortnightly("8 Feb")
  _ = settle_rest(tab, "team")
  set_period(tab, "2027-01-01", "2027-06-30")
  expect tab.is_visible("12 of 26 settled")
  use(tab, "director", scope: "Whole series")
  set_period(tab, "2027-01-01", "2027-03-31")
  expect tab.is_visible("13 of 13 settled")
  expect merged_days(tab) == weeks("01-04", "03-29", without: ["02-08"])
}

// These begin too near the period for the weekly rule. Through June the team is taken to have it a
// day later, and through July a day earlier.
fn guessed() -> BrowserTab {
  tab = comparing(
    event("Sync", "every Mon, Wed and Fri from 21 Dec 2026"),
    event("Sync", "every Tue and Thu from 21 Dec 2026"),
  )
  expect settle_rest(tab, "team") == ["This will settle 78 dates."]
  tab
}

fn warnings(tab: BrowserTab) -> List<Text> {
  tab.texts(css("[data-kind=warning]")).map(it => it.trim_suffix(" ×"))
}

test "if another period reopens settled dates, the page says how many" {
  set_time_limit(120s)
  tab = guessed()
  set_period(tab, "2027-01-01", "2027-03-31")
  expect tab.is_visible("39 of 39 settled") and warnings(tab).is_empty()
  set_period(tab, "2027-01-01", "2027-07-31")
  expect tab.is_visible("0 of 91 settled")
  expect warnings(tab)
    == ["39 settled dates are open again, since this period pairs the meetings another way."]
}

test "settling a reopened date replaces the older choices for good, short of Undo" {
  set_time_limit(120s)
  tab = guessed()
  set_period(tab, "2027-01-01", "2027-07-31")
  is_by_card = each(true, false)
  if is_by_card {
    use(tab, "director", scope: "Whole series")
  } else {
    _ = settle_rest(tab, "director")
  }

  set_period(tab, "2027-01-01", "2027-06-30")

  // Settling the rest left 1 January open, since it was paired with 31 December.
  expect tab.is_visible(if is_by_card { "0 of 78 settled" } else { "1 of 78 settled" })
  for _ in 0..3 { tab.click("Undo") }
  expect tab.is_visible("78 of 78 settled") and merged_days(tab).size == 52
}

test "repeats that began just four weeks before the period stay settled when it's extended" {
  set_time_limit(120s)
  tab = comparing(
    event("Sync", "every Mon, Wed and Fri from 4 Dec 2026"),
    event("Sync", "every Tue and Thu from 4 Dec 2026"),
  )
  expect settle_rest(tab, "team") == ["This will settle 78 dates."]
  set_period(tab, "2027-01-01", "2027-07-31")
  expect tab.is_visible("78 of 91 settled") and warnings(tab).is_empty()
}

import test_tabs { BrowserTab, css }
import ../formats/ics_samples { ics }
import ../helpers { half_year }
import ./page {
  at, comparing, download, event, events, held, nothing_due, open_in_london, paste,
  replace_calendar, sentences, settle_rest, show, use, weeks,
}

with test_tabs

// Returns the count of meetings, and then the differences.
fn verdict(tab: BrowserTab) -> List<Text> {
  show(tab, "Differences")
  tab.texts(css(".headline hgroup p")) + sentences(tab)
}

fn duty(date: Int, more: Str = "") -> Text {
  (start, end) = (20_270_100 + date, 20_270_101 + date)
  zone = "TZID=America/New_York"
  ics("SUMMARY:Duty DTSTART;{zone}:{start}T000000 DTEND;{zone}:{end}T000000 {more}")
}

test "midnight to midnight in New York is all day, as a repeat or as single events" {
  set_time_limit(120s)
  tab = comparing(duty(4, more: "RRULE:FREQ=WEEKLY;COUNT=2"), duty(4) + duty(11))
  show(tab, "Calendars")
  expect tab.texts(css(".event p")).count(it => it == "All day") == 3
  expect verdict(tab) == ["2 meetings match."] and tab.is_visible("The calendars agree")
}

const sync = "Sync\nevery Monday from 4 Jan 2027\n9:00-10:00"
const on_12_april = "RECURRENCE-ID:20270412T090000 DTSTART:20270412T090000 DURATION:PT1H"
const to_13_april = "RECURRENCE-ID:20270412T090000 DTSTART:20270413T140000 DURATION:PT1H"
const one_differs = "25 meetings match, and 1 date differs."
const canceled_date: List<Text> = [one_differs, "The director canceled it on 12 Apr"]

// What the dialog says would change, and what it warns of.
data Preview { changes: List<Text> = [], warnings: List<Text> = [] }

fn preview_in(tab: BrowserTab) -> Preview {
  Preview { changes: tab.texts(css(".changes li")), warnings: tab.texts(css(".idle li")) }
}

fn add(tab: BrowserTab, text: Str) -> Preview {
  paste(tab, "director", text)
  shown = preview_in(tab)
  tab.click("Add to calendar")
  shown
}

const cancels_12_april = Preview { changes: ["Cancels “Sync” on Mon 12 Apr 2027, 09:00–10:00."] }

test "a canceled date that's added after its series cancels it, until Undo" {
  set_time_limit(120s)
  tab = comparing(sync, sync)
  notice = each(
    ics("SUMMARY:Sync {on_12_april} STATUS:CANCELLED"),
    "BEGIN:VCALENDAR\nMETHOD:CANCEL\n{ics("SUMMARY:Sync {on_12_april}")}END:VCALENDAR",
    ics("SUMMARY:Canceled:~Sync {on_12_april}"),
    "sync\non 12 Apr 2027\n9:00-10:00\ncanceled",
  )
  expect add(tab, notice) == cancels_12_april
  expect verdict(tab) == canceled_date
  use(tab, "team")
  tab.click("Leave it")
  tab.click("Undo")
  expect verdict(tab) == ["26 meetings match."]
}

test "a move that's added moves its date once, and never after it's canceled" {
  set_time_limit(120s)
  tab = comparing(sync, sync)
  move = ics("SUMMARY:Sync {to_13_april}")
  moved: List<Text> = [
    one_differs,
    "The director has it on Tue 13 Apr instead of Mon 12 Apr, 5 hours later",
  ]
  (planned, new) = ("“Sync” on Mon 12 Apr 2027", "Tue 13 Apr 2027, 14:00–15:00")
  expect add(tab, move) == Preview { changes: ["Moves {planned}, 09:00–10:00 to {new}."] }
  expect verdict(tab) == moved
  expect add(tab, move) == Preview { warnings: ["{planned} at 09:00 is already held on {new}."] }
  expect verdict(tab) == moved
  expect add(tab, ics("SUMMARY:Sync {to_13_april} STATUS:CANCELLED"))
    == Preview { changes: ["Cancels “Sync” on {new} (planned for Mon 12 Apr 2027)."] }
  expect verdict(tab) == canceled_date
  expect add(tab, move) == Preview {
    warnings: ["{planned} at 09:00 isn't moved, since that would bring back a canceled date."],
  }

  expect verdict(tab) == canceled_date
}

test "a canceled series that's added cancels it, and one that's set up again is held" {
  set_time_limit(120s)
  tab = comparing(sync, sync)
  notice =
    ics("SUMMARY:Sync DTSTART:20270104T090000 DURATION:PT1H RRULE:FREQ=WEEKLY STATUS:CANCELLED")
  expect add(tab, notice)
    == Preview { changes: ["Cancels “Sync” every Monday from 4 Jan 2027 at 09:00."] }
  expect verdict(tab)
    == ["0 meetings match, and 26 dates differ.", "The director canceled it throughout"]
  expect add(tab, sync.replace("4 Jan", "1 Mar")) == Preview {}
  expect verdict(tab)
    == ["18 meetings match, and 8 dates differ.", "The director canceled it until 22 Feb"]
}

test "a canceled event that's entered in the form cancels its date too" {
  set_time_limit(120s)
  tab = comparing(sync, sync)
  show(tab, "Calendars")
  tab.click("Add event for the director")
  tab.type("Title", "Sync")
  tab.type("First date", "2027-04-12")
  tab.click("The whole event is canceled")
  expect preview_in(tab) == cancels_12_april
  tab.click("Save")
  expect verdict(tab) == canceled_date
}

test "a notice for a day with no meeting gets a warning, and cancels nothing" {
  set_time_limit(120s)
  tab = comparing(sync, sync)
  notice = ics("SUMMARY:Sync {on_12_april.replace("0412", "0413")} STATUS:CANCELLED")
  expect add(tab, notice) == Preview {
    warnings: [
      "No meeting matches “Sync” on Tue 13 Apr 2027 at 09:00. It would only be listed as canceled.",
    ],
  }

  expect verdict(tab) == ["26 meetings match."]
}

const london = "TZID=Europe/London"
const first_date = "DTSTART;{london}:20270104T090000 DTEND;{london}:20270104T100000"
const the_series = "UID:a SUMMARY:Sync {first_date} RRULE:FREQ=WEEKLY"
const all_match: List<Text> = ["26 meetings match."]

// The series' 12 April, as it's held on a date of that month.
fn changed_to(date: Int, more: Str) -> Text {
  hours = "DTSTART;{london}:202704{date}T090000 DTEND;{london}:202704{date}T100000"
  ics("UID:a RECURRENCE-ID;{london}:20270412T090000 {hours} {more}")
}

test "a date with a title of its own is its series' meeting, and the dialog says so" {
  set_time_limit(120s)
  tab = comparing(sync, sync)
  paste(tab, "director", ics(the_series) + changed_to(12, "SUMMARY:Sync~(budget)"))
  expect preview_in(tab).warnings.is_empty()
  expect tab.texts(css(".retitled li")) == ["“Sync (budget)” will be called “Sync”."]
  tab.click("Replace calendar")
  expect verdict(tab) == all_match
}

test "a retitled date needs a yes if the other calendar canceled it" {
  set_time_limit(120s)
  director = ics(the_series) + changed_to(12, "SUMMARY:Sync~(budget)")
  tab = comparing(director, "{sync}\nskip 12 Apr 2027")
  expect verdict(tab) == [one_differs, "The team canceled it on 12 Apr"]
  expect settle_rest(tab, "director")[0] == nothing_due and tab.is_visible("0 of 1 settled")
}

test "a retitled date on another day is a move, which is settled as any other" {
  set_time_limit(120s)
  tab = comparing(ics(the_series) + changed_to(13, "SUMMARY:Sync~(budget)"), sync)
  expect verdict(tab) == [one_differs, "The director has it on Tue 13 Apr instead of Mon 12 Apr"]
  expect settle_rest(tab, "team") == ["This will settle 1 date."]
  show(tab, "Changes")
  expect held(download(tab, "director"), half_year) == at(9, weeks("01-04", "06-28"))
}

test "a retitled date that's added with its series moves the meeting that's there already" {
  set_time_limit(120s)
  tab = comparing(sync, sync)
  paste(tab, "director", ics(the_series) + changed_to(13, "SUMMARY:Sync~(budget)"))
  expect tab.texts(css(".retitled li")) == ["“Sync (budget)” will be called “Sync”."]
  expect preview_in(tab) == Preview {
    changes: ["Moves “Sync” on Mon 12 Apr 2027, 09:00–10:00 to Tue 13 Apr 2027, 09:00–10:00."],
  }

  tab.click("Add to calendar")
  expect verdict(tab) == [one_differs, "The director has it on Tue 13 Apr instead of Mon 12 Apr"]
}

test "“Canceled:” before a retitled date's title cancels that date" {
  set_time_limit(120s)
  tab = comparing(ics(the_series) + changed_to(13, "SUMMARY:Canceled:~Sync~(budget)"), sync)
  expect verdict(tab) == canceled_date
}

const canceled_series: List<Text> = [
  "0 meetings match, and 26 dates differ.",
  "The director canceled it throughout",
]

const older = "DTSTAMP:20261201T090000Z"
const newer = "DTSTAMP:20270107T090000Z SEQUENCE:0"
const skips_15_february = "EXDATE;{london}:20270215T090000"

test "of two revisions with one SEQUENCE, the later DTSTAMP counts, in either order" {
  set_time_limit(120s)
  (change, expected): (Str, List<Text>) = each(
    (skips_15_february, [one_differs, "The director canceled it on 15 Feb"]),
    ("STATUS:CANCELLED", canceled_series),
    (
      "LOCATION:Hall",
      ["0 meetings match, and 26 dates differ.", "The team has it with no place throughout"],
    ),
  )
  (first, second) = (ics("{the_series} {older} SEQUENCE:0"), ics("{the_series} {newer} {change}"))
  expect verdict(comparing(each(first + second, second + first), sync)) == expected
}

test "a higher SEQUENCE counts, though its DTSTAMP is older" {
  set_time_limit(120s)
  director =
    ics("{the_series} {older} SEQUENCE:1") + ics("{the_series} {newer} {skips_15_february}")
  expect verdict(comparing(director, sync)) == all_match
}

fn canceling(lines: Str) -> Text {
  event = ics("UID:a STATUS:CANCELLED SEQUENCE:2 {lines}")
  "BEGIN:VCALENDAR\nMETHOD:CANCEL\n{event}END:VCALENDAR\n"
}

test "a series' cancellation cancels all of it, whatever it leaves out and wherever it comes" {
  set_time_limit(120s)
  (series, moved) = (ics("{the_series} SEQUENCE:0"), changed_to(13, "SUMMARY:Sync SEQUENCE:1"))
  (no_rule, bare) = (canceling("SUMMARY:Sync {first_date}"), canceling(""))
  director = each(
    series + moved + no_rule,
    no_rule + moved + series,
    series + no_rule,
    moved + bare + series,
  )
  tab = comparing(director, sync)
  expect verdict(tab) == canceled_series
  expect settle_rest(tab, "team")[0] == nothing_due
}

test "a cancellation with a repeat of its own cancels those dates and its series" {
  set_time_limit(120s)
  tuesdays = "{first_date.replace("0104", "0105")} RRULE:FREQ=WEEKLY;COUNT=4"
  cancellation = ics("UID:a SUMMARY:Sync SEQUENCE:1 {tuesdays}")
  tab = comparing(
    ics("{the_series} SEQUENCE:0") + "BEGIN:VCALENDAR\nMETHOD:CANCEL\n{cancellation}END:VCALENDAR",
    event("Sync", "every Monday from 4 Jan 2027") + event("Sync", "on 12 Jan 2027"),
  )
  show(tab, "Calendars")
  expect events(tab, "director") == [
    "Sync Canceled | Every Tuesday from 5 Jan 2027 until 26 Jan 2027 | 09:00–10:00",
    "Sync Canceled | Every Monday from 4 Jan 2027 | 09:00–10:00",
  ]
  expect verdict(tab)
    == ["0 meetings match, and 27 dates differ.", "The director canceled it throughout"]
  expect settle_rest(tab, "team")[0] == nothing_due
}

test "a series that's sent again after its cancellation is held" {
  set_time_limit(120s)
  director = ics("{the_series} SEQUENCE:0")
    + canceling("SUMMARY:Sync {first_date}")
    + ics("{the_series} SEQUENCE:3")
  expect verdict(comparing(director, sync)) == all_match
}

fn series_in(zone: Str) -> Text { ics(the_series).replace("Europe/London", zone) }

test "Outlook's names for London's clock and Reykjavik's are known" {
  set_time_limit(120s)
  (zone, expected): (Str, List<Text>) = each(
    (`"(UTC+00:00) Dublin, Edinburgh, Lisbon, London"`, all_match),
    (
      "Greenwich Standard Time",
      [
        "12 meetings match, and 14 dates differ.",
        "The team has it an hour earlier from 29 Mar onward",
      ],
    ),
  )
  tab = comparing(sync, sync)
  paste(tab, "director", series_in(zone))
  expect tab.texts(css(".problems li")).is_empty()
  tab.click("Replace calendar")
  expect verdict(tab) == expected
}

test "an event with no title is listed as Untitled, at its time at home" {
  set_time_limit(120s)
  tab = open_in_london()
  india = "TZID=India~Standard~Time"
  untitled = ics("DTSTART;{india}:20270210T143000 DTEND;{india}:20270210T153000")
  replace_calendar(tab, "director", untitled)
  expect events(tab, "director") == ["Untitled | On 10 Feb 2027 | 09:00–10:00"]
}

test "a zone that isn't known is reported, and its event is left out" {
  set_time_limit(120s)
  tab = comparing(sync, sync)
  paste(tab, "director", series_in("Mars"))
  expect tab.texts(css(".problems li")) == [
    "Line 4: Sync. The time zone “Mars” isn't known. Put a name such as Europe/London in its place.",
  ]
  expect tab.is_visible("0 events found") and tab.is_disabled("Replace calendar")
}

fn pasting() -> BrowserTab {
  tab = test_tabs.open_tab("/")
  tab.add_file("one.txt", "text/plain", "One".bytes)
  tab.add_file("two.txt", "text/plain", "Two".bytes)
  tab.click("Calendars")
  tab.click("Paste into the director's calendar")
  tab
}

fn open_dialogs(tab: BrowserTab) -> Int { tab.count(css("dialog[open]")) }

test "Escape asks before it drops what was typed, however often it's pressed" {
  set_time_limit(120s)
  tab = pasting()
  tab.type("Events", sync)
  for _ in 0..3 {
    tab.press("escape")
    expect tab.is_visible("Drop what you typed?")
    tab.press("escape")
    expect tab.value("Events") == sync and open_dialogs(tab) == 1
  }

  tab.press("escape")
  tab.click("Drop it")
  expect open_dialogs(tab) == 0 and tab.is_disabled("Undo")
}

test "Cancel closes the dialog at once, and so does Escape if nothing was typed" {
  set_time_limit(120s)
  tab = pasting()
  tab.press("escape")
  expect open_dialogs(tab) == 0
  paste(tab, "director", sync)
  tab.click("Cancel")
  expect open_dialogs(tab) == 0
}

test "a file that's opened or dropped asks before it replaces typing, but not another file" {
  set_time_limit(120s)
  tab = pasting()
  is_dropped = each(false, true)
  tab.type("Events", sync)
  for (answer, expected) in [("Keep it", sync), ("Drop it", "One")] {
    if is_dropped {
      tab.drop_files("Events", ["one.txt"])
    } else {
      tab.type(css("input[type=file]"), "one.txt")
    }

    tab.click(answer)
    expect tab.value("Events") == expected
  }

  tab.drop_files("Events", ["two.txt"])
  expect tab.value("Events") == "Two" and open_dialogs(tab) == 1
}

test "a file that isn't UTF-8 is refused without asking, and what was typed stays" {
  set_time_limit(120s)
  tab = pasting()
  tab.add_file("wide.txt", "text/plain", [0xFF, 0xFE, 0x42, 0x00])
  tab.type("Events", "Sync")
  tab.drop_files("Events", ["wide.txt"])
  expect tab.is_visible("That file isn't UTF-8 text.")
  expect not tab.is_visible("Drop what you typed?") and tab.value("Events") == "Sync"
}

test "an added event keeps the choices for a title that the team spells another way" {
  set_time_limit(120s)
  tab = comparing(sync, "SYNC\nevery Monday from 4 Jan 2027\n10:00-11:00")
  use(tab, "team", scope: "Whole series")
  _ = add(tab, "Lunch\non 5 Jan 2027\n12:00-13:00")
  show(tab, "Differences")
  expect tab.is_visible("26 of 27 settled")
  expect tab.count(css(`[aria-label="Sync"] .lane-merged .from-team`)) == 26
}

test "a paste's warnings and buttons stay in view in a 1280 by 800 window" {
  set_time_limit(120s)
  tab = comparing(sync, sync)
  tab.resize(1280, 800)
  notices = ["Sync", "Lunch"].flat_map(
    title => [4, 11, 18, 25].map(date => "{title}\non {date} Jan 2027\n9:00-10:00\ncanceled\n\n")
  )
  paste(tab, "director", notices.join("") + "Unreadable\n\n".repeat(6))
  frame = tab.bounding_box(css("dialog"))
  expect frame.y >= 0.0 and frame.y + frame.height <= 800.0
  for part in [css(".problems"), css(".changes"), css(".idle"), css("dialog footer")] {
    box = tab.bounding_box(part)
    expect box.y >= frame.y and box.y + box.height <= frame.y + frame.height and box.height >= 30.0
  }
}

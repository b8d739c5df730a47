import test_tabs { css, open_tab }
import ./views/page { afterwards, replace_calendar, sentences, show, to_settle, use }

with test_tabs

test "the example opens with its differences in words" {
  tab = open_tab("/")
  expect sentences(tab) == [
    "The team has it an hour later from March onward",
    "The director canceled it on 12 Apr",
    "The director has it on Fri 12 Mar instead of Thu 11 Mar, 4 hours earlier",
    "The team has it on Thursdays instead of Tuesdays from May onward",
    "Only the team has it on 17 Jun",
  ]
  expect tab.texts(css(".differences .badge"))
    == ["17 to settle", "1 to settle", "1 to settle", "9 to settle", "1 to settle"]
  expect tab.texts(css(".matches li")) == ["Budget check 25 meetings", "All hands 6 meetings"]

  // Those 31 match, and so do 8 syncs, 11 one-to-ones and 17 reviews.
  expect tab.is_visible("5 differences")
    and tab.is_visible("67 meetings match, and 29 dates differ.")
}

const readme: [u8] = embed "../../README.md"

test "the example in README.md runs as it's shown" {
  set_time_limit(120s)
  [_, director, _, team, _, told, _, merged, _] =
    readme.utf8_lossy().split_text("```\n") else panic("the example has four blocks")
  tab = open_tab("/")
  replace_calendar(tab, "director", director)
  replace_calendar(tab, "team", team)
  show(tab, "Differences")
  expect sentences(tab).join("\n") + "\n" == told
  expect tab.texts(css(".matches li")) == ["Review 25 meetings"]
  expect tab.texts(css(".scopes [aria-pressed=true]")) == ["This and following"]
  use(tab, "team")
  expect tab.is_visible("17 of 18 settled")
  tab.click("Next difference")
  use(tab, "director")
  tab.click("See the merged calendar")
  tab.click("Copy as text")
  expect tab.copied() == merged
}

test "a timeline draws each calendar's meetings in its own lane" {
  tab = open_tab("/")
  sync = `[aria-label="Leadership sync"]`
  expect tab.count(css("{sync} .lane-director .from-agreed")) == 8
  expect tab.count(css("{sync} .lane-director .from-director")) == 17
  expect tab.count(css("{sync} .lane-director .canceled")) == 1
  expect tab.count(css("{sync} .lane-team .from-team")) == 18
  expect tab.count(css("{sync} .lane-merged .open")) == 18

  // 17 June is the 168th of 181 days.
  offsite = tab.attribute(css(`[aria-label="Summer offsite"] .lane-team svg`), "x") else ""
  expect offsite.starts_with("92.54")
}

// The director has Sync at 9:00 and skips 12 April, and the team has it at 10:00. She has brought
// that date back, and follows the team. People's browsers hold text like this, so don't update it.
const saved_work = [
  `{"calendars":{"director":[{"title":"Sync","slot":{"start":540,"minutes":60,"place":""},`,
  `"first":20822,"repeat":{"weekly":[1,["monday"],"monday"]},"exceptions":[[20920,"skip"]],`,
  `"is_canceled":false}],"team":[{"title":"Sync","slot":{"start":600,"minutes":60,"place":""},`,
  `"first":20822,"repeat":{"weekly":[1,["monday"],"monday"]},"exceptions":[],`,
  `"is_canceled":false}]},"period":{"first":20819,"last":20999},"choices":{"made":[[{"title":`,
  `"Sync","versions":{"director":{"canceled":["Sync",20920]},"team":{"held":[{"day":20920,`,
  `"slot":{"start":600,"minutes":60,"place":""},"title":"Sync"},20920]}},"is_revival":`,
  `{"director":false,"team":true}},"team"]]},"followers":{"sync":"director"},`,
  `"home_zone":"Europe/London"}`,
].join("")

test "work that an earlier version saved opens with its yes and its following" {
  tab = open_tab("/")
  tab.store(:local, "workspace", saved_work)
  tab.reload()
  expect sentences(tab)
    == ["The team has it an hour later throughout", "The director canceled it on 12 Apr"]
  expect to_settle(tab) == [25, 0]
  show(tab, "Changes")
  expect afterwards(tab) == ["Director follows the team"]
}

test "damaged storage is reported, and the page still opens" {
  tab = open_tab("/")
  tab.store(:local, "workspace", `{"calendars": 7}`)
  tab.reload()
  expect tab.has_text(css("main .alert"), "couldn't be read") and tab.is_visible("5 differences")
}

test "every tab fits a phone" {
  tab = open_tab("/")
  tab.resize(360, 740)
  for step in desk.Step.all {
    show(tab, step.label)
    expect not tab.overflows_horizontally(css("html"))
  }
}

test "random use never breaks the page" {
  set_time_limit(120s)
  tab = open_tab("/")
  show(tab, each("Calendars", "Differences", "Changes"))
  tab.run_random_steps(80)
}

test "the background fills a window that's taller than the page" {
  tab = open_tab("/")
  tab.resize(1100, 900)
  tab.click("Start with your own calendars")
  for step in desk.Step.all {
    show(tab, step.label)
    expect tab.bounding_box(css("body"))
      == test_tabs.BoundingBox { x: 0.0, y: 0.0, width: 1100.0, height: 900.0 }
  }
}

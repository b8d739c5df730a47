import test_tabs { css, open_tab }
import ./page { comparing, event, set_period, show, use }

with test_tabs

test "settling every difference gives the chosen meetings, as repeats" {
  tab = open_tab("/")
  for side in ["team", "director", "director", "team"] {
    use(tab, side)
    tab.click("Next difference")
  }

  use(tab, "team")
  tab.click("See the merged calendar")

  // 67 were agreed, and each of the 29 others is held except the canceled one.
  expect tab.is_visible(
    "95 meetings, written as 8 events. Each repeat ends at the last meeting compared."
  )
  expect tab.count(css(".event")) == 8 and tab.count(css(".unsettled")) == 0
  tab.click("Copy as text")
  expect tab.copied() == """
    Leadership sync
      every Monday from 4 Jan 2027 until 22 Feb 2027
      09:00–10:00 in Boardroom

    Leadership sync
      every Monday from 1 Mar 2027 until 28 Jun 2027
      10:00–11:00 in Boardroom
      skip 12 Apr 2027

    Product review
      every Tuesday from 5 Jan 2027 until 27 Apr 2027
      14:00–15:00 in Studio

    Product review
      every Thursday from 6 May 2027 until 1 Jul 2027
      14:00–15:00 in Studio

    Budget check
      every Friday from 8 Jan 2027 until 25 Jun 2027
      11:00–11:30

    One-to-one with Priya
      every 2 weeks on Thursday from 14 Jan 2027 until 17 Jun 2027
      15:00–15:30
      move 11 Mar 2027 to 12 Mar 2027 at 11:00–11:30

    All hands
      every month on the last Wednesday from 27 Jan 2027 until 30 Jun 2027
      16:00–17:00 in Atrium

    Summer offsite
      on 17 Jun 2027
      all day in Lake House

    """
}

test "the table lists each meeting, its place, and whose it was" {
  tab = open_tab("/")
  set_period(tab, "2027-03-08", "2027-03-12")
  tab.click("Keep both")
  show(tab, "Merged")
  expect tab.texts(css("tbody td")).chunks(5).list().map(cells => cells.join(" | ")) == [
    "Mon 8 Mar 2027 | 09:00–10:00 | Leadership sync | Boardroom | Director",
    "Mon 8 Mar 2027 | 10:00–11:00 | Leadership sync | Boardroom | Team",
    "Tue 9 Mar 2027 | 14:00–15:00 | Product review | Studio | Both",
    "Fri 12 Mar 2027 | 11:00–11:30 | Budget check |  | Both",
  ]
  expect tab.texts(css(".unsettled span"))
    == ["1 date isn't settled. Until a date is, it's left out."]
}

test "with no meeting agreed or chosen, there's nothing to copy or download" {
  set_time_limit(120s)
  mondays = "every Monday from 4 Jan 2027"
  tab = comparing(event("Sync", mondays), event("Sync", mondays, hours: "10:00-11:00"))
  show(tab, "Merged")
  expect tab.is_visible("26 dates aren't settled. Until a date is, it's left out.")
  expect tab.is_visible("No meeting has been agreed or chosen in this period.")
  expect tab.is_disabled("Copy as text") and tab.is_disabled("Download .ics")
}

test "a download with dates unsettled asks first" {
  tab = open_tab("/")
  show(tab, "Merged")
  tab.click("Download .ics")
  expect tab.is_visible("29 dates aren't settled")
  tab.click("Cancel")
  expect tab.downloads().is_empty()
  tab.click("Download .ics")
  tab.click("Continue anyway")
  expect tab.downloads().map(file => file.name) == ["merged.ics"]
  expect tab.downloads()[0].body
    .contains("RRULE:FREQ=MONTHLY;INTERVAL=1;BYDAY=-1WE;UNTIL=20270630T160000")
}

test "a copy with dates unsettled asks first" {
  tab = open_tab("/")
  show(tab, "Merged")
  tab.click("Copy as text")
  tab.click("Cancel")
  expect tab.copied() is none
  tab.click("Copy as text")
  tab.click("Continue anyway")
  expect tab.copied() is some(text) and text.starts_with("Leadership sync\n")
}

import ../helpers { Sketch, day, moving, period, skipping, weekly }
import ../rules/compare { comparison_of }
import ../rules/sides { Both }
import ./ics_reader

test "a skip is an EXDATE, and a move is an event with the series' UID" {
  series = moving(skipping(weekly("01-04", until: "06-28"), "02-15"), "03-01", "03-02", at: 14)
  heading = "BEGIN:VEVENT\nUID:merged-19700101T000000Z-1\nDTSTAMP:19700101T000000Z\nSUMMARY:Sync"
  expected = """
    BEGIN:VCALENDAR
    VERSION:2.0
    PRODID:-//Repeating Calendars Compared//EN
    {heading}
    DTSTART:20270104T090000
    DURATION:PT60M
    RRULE:FREQ=WEEKLY;INTERVAL=1;BYDAY=MO;WKST=MO;UNTIL=20270628T090000
    EXDATE:20270215T090000
    END:VEVENT
    {heading}
    RECURRENCE-ID:20270301T090000
    DTSTART:20270302T140000
    DURATION:PT60M
    END:VEVENT
    END:VCALENDAR

    """
  expect write([series], Moment.epoch()) == expected.replace("\n", "\r\n")
}

test "whole days are dates, and a long title is escaped and folded" {
  series = Series {
    title: "é,".repeat(40),
    slot: Slot { start: 0, minutes: 2880 },
    first: day("06-17"),
  }

  text = write([series], Moment.epoch())
  expect text.contains("DTSTART;VALUE=DATE:20270617\r\nDURATION:P2D\r\n")
  expect text.lines().all(line => line.size <= 75)
  expect text.replace("\r\n ", "").contains(`é\,`.repeat(40))
}

test "a pasted title can't add a line to the download" {
  series = Series { ..weekly("01-04"), title: "Sync\rSTATUS:CANCELLED" }
  expect write([series], Moment.epoch()).contains("\r\nSUMMARY:Sync STATUS:CANCELLED\r\n")
}

test "a repeat from another zone names it, defines it, and ends in UTC" {
  series = Series { ..skipping(weekly("01-04", until: "06-28"), "04-12"), zone: "America/New_York" }
  text = write([series], Moment.epoch()).replace("\r\n", " ")
  expect text.contains("DTSTART;TZID=America/New_York:20270104T090000")
  expect text.contains("UNTIL=20270628T130000Z EXDATE;TZID=America/New_York:20270412T090000")
  expect text.contains("BEGIN:VTIMEZONE TZID:America/New_York")
  expect text.contains(
    "BEGIN:DAYLIGHT DTSTART:20270314T020000 TZOFFSETFROM:-0500 TZOFFSETTO:-0400 RDATE:20270314T020000 RDATE:20280312T020000"
  )
}

test "a canceled repeat is canceled as a whole, with its moves" {
  series = Series { ..moving(weekly("01-04"), "03-01", "03-02"), is_canceled: true }
  text = write([series], Moment.epoch())
  expect text.contains("WKST=MO\r\nSTATUS:CANCELLED\r\n") and not text.contains("RECURRENCE-ID")
}

test "any series reads back with the same meetings, and is endless if it was" (
  sketch: Sketch,
  more_days: [MonthDay; 2],
  is_abroad: Bool,
  is_canceled: Bool,
) {
  set_time_limit(120s)
  var series = Series { ..sketch.series(), is_canceled }
  if is_abroad { series.zone = "Pacific/Auckland" }
  if series.repeat is :monthly(interval, names) {
    series.repeat = :monthly(interval, names + more_days)
  }

  home = "Europe/London"
  reading = ics_reader.read(write([series], Moment.epoch()), home)
  expect reading.problems.is_empty()
  calendars = Both { director: [series].list(), team: reading.calendar() }
  for within in [period("2026-11-01", "2028-06-30"), period("2040-01-01", "2040-12-31")] {
    expect comparison_of(calendars, within, home).disputes.is_empty()
  }
}

import ../helpers { day, moving, skipping, weekly }

test "a skip is an EXDATE, and a move is an event with the series' UID" {
  series = moving(skipping(weekly("01-04", until: "06-28"), "02-15"), "03-01", "03-02", at: 14)
  heading = "BEGIN:VEVENT\nUID:merged-19700101T000000Z-1\nDTSTAMP:19700101T000000Z\nSUMMARY:Sync"
  expected = """
    BEGIN:VCALENDAR
    VERSION:2.0
    PRODID:-//Repeating Calendars Compared//EN
    {heading}
    DTSTART:20270104T090000
    DURATION:PT60M
    RRULE:FREQ=WEEKLY;INTERVAL=1;BYDAY=MO;WKST=MO;UNTIL=20270628T090000
    EXDATE:20270215T090000
    END:VEVENT
    {heading}
    RECURRENCE-ID:20270301T090000
    DTSTART:20270302T140000
    DURATION:PT60M
    END:VEVENT
    END:VCALENDAR

    """
  expect write([series], Moment.epoch()) == expected.replace("\n", "\r\n")
}

test "whole days are dates, and a long title is escaped and folded" {
  series = Series {
    title: "é,".repeat(40),
    slot: Slot { start: 0, minutes: 2880 },
    first: day("06-17"),
  }

  text = write([series], Moment.epoch())
  expect text.contains("DTSTART;VALUE=DATE:20270617\r\nDURATION:P2D\r\n")
  expect text.lines().all(line => line.size <= 75)
  expect text.replace("\r\n ", "").contains(`é\,`.repeat(40))
}

test "a pasted title can't add a line to the download" {
  series = Series { ..weekly("01-04"), title: "Sync\rSTATUS:CANCELLED" }
  expect write([series], Moment.epoch()).contains("\r\nSUMMARY:Sync STATUS:CANCELLED\r\n")
}

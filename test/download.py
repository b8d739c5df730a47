#!/usr/bin/env python3
"""A pasted calendar's downloads hold just its meetings, as python-dateutil expands them.

The page's code reads, converts, merges, corrects and writes each generated calendar. It has no part in
working out what's expected, or in reading the download. Pass a number to try another seed.
"""
import json
import os
import random
import re
import subprocess
import sys
from collections import Counter, namedtuple
from datetime import datetime, timedelta
from zoneinfo import ZoneInfo

try:
    from dateutil.rrule import rrulestr
except ImportError:
    with open(os.environ["SKIP_FILE"], "w") as reason:
        reason.write("It needs python-dateutil.")
    sys.exit()

sys.dont_write_bytecode = True
from support import strict_reader

# These are as in harness/download.stet.
HOME = ZoneInfo("Europe/London")
FIRST, END = datetime(2027, 1, 1), datetime(2029, 1, 1)

# A corrected calendar is checked up to here.
HORIZON = datetime(2030, 6, 1)

WEEKDAYS = ["MO", "TU", "WE", "TH", "FR", "SA", "SU"]
ZONES = [None, None, None, "America/New_York", "Pacific/Auckland", "Pacific/Honolulu"]

# Each of these has to be in some download, or the calendars are too tame to show much.
FORMS = [
    "FREQ=DAILY", r"WEEKLY;INTERVAL=2;BYDAY=\w\w,", "BYMONTHDAY=31", "BYMONTHDAY=-1", "BYDAY=5",
    "BYDAY=-1", "BYSETPOS=1", "BYSETPOS=-1", "EXDATE:", "EXDATE;VALUE=DATE", "RECURRENCE-ID:",
    "RECURRENCE-ID;VALUE=DATE", "\r\n ",
]
CORRECTED_FORMS = [
    "BYMONTHDAY=15,-1", "EXDATE;TZID=", "RECURRENCE-ID;TZID=", r"UNTIL=\w+Z", r"INTERVAL=1;[^\r]*WKST=..\r",
]

Meeting = namedtuple("Meeting", "start minutes title place")
rng = random.Random(int(sys.argv[1]) if sys.argv[1:] else 1)


def any_text():
    pieces = ["a", "n", "é", "会", "🙂", "b c", ",", ";", ":", '"', "\\", "\t", "\r", "\x00"]
    return "x" + "".join(rng.choices(pieces, k=rng.choice([2, 60]))) + str(rng.randrange(10**6))


def any_meeting(day, title):
    place = rng.choice(["", any_text()])
    if rng.random() < 0.25:
        return Meeting(day, rng.randint(1, 3) * 1440, title, place)
    start = day + timedelta(minutes=rng.choice([0, 1439, rng.randrange(1440)]))
    return Meeting(start, rng.choice([0, 45, 60, 1500]), title, place)


def any_rule():
    some_weekdays = ",".join(rng.sample(WEEKDAYS, rng.randint(1, 3)))
    rule = rng.choice([
        "DAILY", "WEEKLY", "MONTHLY", "YEARLY",
        f"WEEKLY;BYDAY={some_weekdays};WKST={rng.choice(WEEKDAYS)}",
        f"MONTHLY;BYMONTHDAY={rng.choice(['1', '29', '30', '31', '-1', '15,-1'])}",
        f"MONTHLY;BYDAY={rng.choice([1, 2, 3, 4, 5, -1])}{rng.choice(WEEKDAYS)}",
        f"MONTHLY;BYDAY=MO,TU,WE,TH,FR;BYSETPOS={rng.choice([1, -1])}",
    ])
    return f"FREQ={rule};INTERVAL={rng.choice([1, 1, 2, 3])}"


def is_all_day(meeting):
    return meeting.minutes in (1440, 2880, 4320)


def stamp(meeting, zone):
    if is_all_day(meeting):
        return f";VALUE=DATE:{meeting.start:%Y%m%d}"
    return (f";TZID={zone}" if zone else "") + f":{meeting.start:%Y%m%dT%H%M%S}"


def escaped(text):
    return re.sub(r"[\\;,]", r"\\\g<0>", text)


def event(uid, meeting, zone, more):
    length = f"P{meeting.minutes // 1440}D" if is_all_day(meeting) else f"PT{meeting.minutes}M"
    return [
        "BEGIN:VEVENT", f"UID:{uid}", f"DTSTART{stamp(meeting, zone)}", f"DURATION:{length}",
        f"SUMMARY:{escaped(meeting.title)}", f"LOCATION:{escaped(meeting.place)}", *more,
        "END:VEVENT",
    ]


def as_downloaded(meeting, zone):
    start = meeting.start
    if zone and not is_all_day(meeting):
        start = start.replace(tzinfo=ZoneInfo(zone)).astimezone(HOME).replace(tzinfo=None)
    title, place = (re.sub(r"[\x00-\x1f]", " ", text) for text in (meeting.title, meeting.place))
    return Meeting(start, meeting.minutes, title, place)


def any_series(uid):
    """Returns the lines of a series with some skips and moves, and its meetings."""
    zone, rule = rng.choice(ZONES), any_rule()
    usual = any_meeting(FIRST + timedelta(days=rng.randint(-60, 300)), any_text())
    usual = usual._replace(start=rrulestr(rule, dtstart=usual.start)[0])
    until = usual._replace(start=usual.start + timedelta(weeks=rng.randrange(80)))
    last = stamp(until, None).split(":")[1]
    rule += rng.choice(["", f";COUNT={rng.randint(1, 30)}", f";UNTIL={last}"])

    held, skips, moves = [], [], []
    starts = rrulestr(rule, dtstart=usual.start).between(usual.start, HORIZON + timedelta(30), inc=True)
    for start in starts:
        planned, chance = usual._replace(start=start), rng.random()
        if chance < 0.05:
            skips.append(f"EXDATE{stamp(planned, zone)}")
        elif chance < 0.1:
            day = start.replace(hour=0, minute=0) + timedelta(days=rng.randint(-10, 10))
            held.append(any_meeting(day, usual.title))
            moves += event(uid, held[-1], zone, [f"RECURRENCE-ID{stamp(planned, zone)}"])
        else:
            held.append(planned)
    lines = event(uid, usual, zone, [f"RRULE:{rule}", *skips]) + moves
    return lines, [as_downloaded(meeting, zone) for meeting in held]


def any_calendar():
    series = [any_series(uid) for uid in range(3)]
    text = "".join(f"{line}\r\n" for lines, _ in series for line in lines)
    return text, [meeting for _, held in series for meeting in held if meeting.start < HORIZON]


calendars = [any_calendar() for _ in range(500)]
downloads = json.loads(subprocess.check_output(
    ["stet", "run", "harness/download.stet"],
    input=json.dumps([pasted for pasted, _ in calendars]).encode(),
))


def check(pasted, found, expected):
    assert found == sorted(expected), (
        f"{pasted}\nlost {Counter(expected) - Counter(found)}\n"
        f"added {Counter(found) - Counter(expected)}"
    )


for (pasted, whole), (merged, director, team) in zip(calendars, downloads, strict=True):
    compared = {meeting for meeting in whole if FIRST <= meeting.start < END}
    check(pasted, strict_reader.meetings(merged), compared)
    check(pasted, strict_reader.meetings_before(HORIZON, director, HOME), whole)
    titles = {meeting.title for meeting in compared}
    followed = {meeting for meeting in whole if meeting.start >= FIRST and meeting.title in titles}

    # A meeting that two dates were moved to may be copied once or twice.
    copied = Counter(strict_reader.meetings_before(HORIZON, team, HOME))
    check(pasted, sorted(copied), followed)
    assert copied <= Counter(whole), f"{pasted}\ndoubled {copied - Counter(whole)}"
for form in FORMS:
    assert any(re.search(form, merged) for merged, _, _ in downloads), f"no download has {form!r}"
for form in CORRECTED_FORMS:
    assert any(re.search(form, team) for _, _, team in downloads), f"no corrected one has {form!r}"
print(f"{sum(len(whole) for _, whole in calendars)} meetings are in their downloads.")

"""Reads a download strictly by RFC 5545, and has python-dateutil expand its repeats.

This must share no code with the page, or one slip could be in both.
"""
import re
from datetime import datetime

from dateutil.rrule import rrulestr

ONCE = {"UID", "DTSTAMP", "SUMMARY", "DTSTART", "DURATION"}
AT_MOST_ONCE = ONCE | {"LOCATION", "RRULE", "RECURRENCE-ID"}


def matched(pattern, text):
    found = re.fullmatch(pattern, text)
    assert found, f"{text!r} doesn't match {pattern}"
    return found


def read_events(text):
    """Returns each event as a map from a property's name to what follows it on its lines."""
    assert all(len(line.encode()) <= 75 for line in text.split("\r\n")), "a line is too long"
    lines = re.sub(r"\r\n[ \t]", "", text).split("\r\n")
    assert lines[:2] == ["BEGIN:VCALENDAR", "VERSION:2.0"] and lines[2].startswith("PRODID:")
    assert lines[-2:] == ["END:VCALENDAR", ""]
    events, event = [], None
    for line in lines[3:-2]:
        if event is None:
            assert line == "BEGIN:VEVENT", f"{line!r} is outside an event"
            event = {}
        elif line == "END:VEVENT":
            assert ONCE <= event.keys(), "an event lacks a property"
            events.append(event)
            event = None
        else:
            name, rest = matched(r"([A-Z-]+)([;:][^\x00-\x08\x0a-\x1f\x7f]*)", line).groups()
            assert name == "EXDATE" or name in AT_MOST_ONCE - event.keys(), f"unexpected {name}"
            event.setdefault(name, []).append(rest)
    assert event is None, "an event has no end"
    return events


def read_text(rest):
    matched(r":([^\\;,]|\\[\\;,nN])*", rest)
    return re.sub(r"\\(.)", lambda escape: "\n" if escape[1] in "nN" else escape[1], rest[1:])


def is_date(event):
    return event["DTSTART"][0].startswith(";VALUE=DATE:")


def read_time(rest, like):
    """Reads a date or a local time, which has to be of the same kind as an event's start."""
    if is_date(like):
        return datetime.strptime(matched(r";VALUE=DATE:(\d{8})", rest)[1], "%Y%m%d")
    return datetime.strptime(matched(r":(\d{8}T\d{6})", rest)[1], "%Y%m%dT%H%M%S")


def start_of(event):
    return read_time(event["DTSTART"][0], event)


def minutes_of(event):
    if is_date(event):
        return 24 * 60 * int(matched(r":P(\d+)D", event["DURATION"][0])[1])
    return int(matched(r":PT(\d+)M", event["DURATION"][0])[1])


def starts_of(event):
    start = start_of(event)
    starts = [start]
    if "RRULE" in event:
        until = r"\d{8}" if is_date(event) else r"\d{8}T\d{6}"
        rule = matched(rf":(FREQ=.*;UNTIL={until}(;.*)?)", event["RRULE"][0])[1]
        starts = list(rrulestr(rule, dtstart=start))
        assert starts[:1] == [start], "apps disagree about a start that's off its rule"
    for skipped in event.get("EXDATE", []):
        starts.remove(read_time(skipped, event))
    return starts


def meetings(text):
    """Returns the start, minutes, title and place of each meeting, in order."""
    events = read_events(text)
    masters, held = {}, {}
    for event in events:
        matched(r":\d{8}T\d{6}Z", event["DTSTAMP"][0])
        if "RECURRENCE-ID" not in event:
            uid = event["UID"][0]
            assert uid not in masters, "two series share a UID"
            masters[uid] = event
            held.update({(uid, start): (start, event) for start in starts_of(event)})
    for event in events:
        if "RECURRENCE-ID" in event:
            uid = event["UID"][0]
            key = (uid, read_time(event["RECURRENCE-ID"][0], masters[uid]))
            assert held[key][1] is masters[uid], "a date is moved twice"
            held[key] = (start_of(event), event)
    return sorted(
        (
            start,
            minutes_of(event),
            read_text(event["SUMMARY"][0]),
            read_text(event.get("LOCATION", [":"])[0]),
        )
        for start, event in held.values()
    )

"""Reads a download strictly by RFC 5545, and has python-dateutil expand its repeats.

This must share no code with the page, or one slip could be in both.
"""
import functools
import io
import re
from datetime import datetime, timedelta
from zoneinfo import ZoneInfo

from dateutil.rrule import rrulestr
from dateutil.tz import tzical

ONCE = {"UID", "DTSTAMP", "SUMMARY", "DTSTART", "DURATION"}
AT_MOST_ONCE = ONCE | {"LOCATION", "RRULE", "RECURRENCE-ID"}


def matched(pattern, text):
    found = re.fullmatch(pattern, text)
    assert found, f"{text!r} doesn't match {pattern}"
    return found


def read_events(text):
    """Returns each event as a map from a property's name to what follows it on its lines."""
    assert all(len(line.encode()) <= 75 for line in text.split("\r\n")), "a line is too long"
    lines = re.sub(r"\r\n[ \t]", "", text).split("\r\n")
    assert lines[:2] == ["BEGIN:VCALENDAR", "VERSION:2.0"] and lines[2].startswith("PRODID:")
    assert lines[-2:] == ["END:VCALENDAR", ""]
    events, event = [], None
    for line in lines[3:-2]:
        if event is None:
            assert line == "BEGIN:VEVENT", f"{line!r} is outside an event"
            event = {}
        elif line == "END:VEVENT":
            assert ONCE <= event.keys(), "an event lacks a property"
            events.append(event)
            event = None
        else:
            name, rest = matched(r"([A-Z-]+)([;:][^\x00-\x08\x0a-\x1f\x7f]*)", line).groups()
            assert name == "EXDATE" or name in AT_MOST_ONCE - event.keys(), f"unexpected {name}"
            event.setdefault(name, []).append(rest)
    assert event is None, "an event has no end"
    return events


def read_text(rest):
    matched(r":([^\\;,]|\\[\\;,nN])*", rest)
    return re.sub(r"\\(.)", lambda escape: "\n" if escape[1] in "nN" else escape[1], rest[1:])


def is_date(event):
    return event["DTSTART"][0].startswith(";VALUE=DATE:")


def zone_of(event):
    found = re.match(r";TZID=([^:]+):", event["DTSTART"][0])
    return found and found[1]


def read_time(rest, like):
    """Reads a date or a time, which has to be of the same kind and zone as an event's start."""
    if is_date(like):
        return datetime.strptime(matched(r";VALUE=DATE:(\d{8})", rest)[1], "%Y%m%d")
    zone = zone_of(like)
    prefix = f";TZID={zone}" if zone else ""
    wall = datetime.strptime(matched(prefix + r":(\d{8}T\d{6})", rest)[1], "%Y%m%dT%H%M%S")
    return wall.replace(tzinfo=ZoneInfo(zone)) if zone else wall


def start_of(event):
    return read_time(event["DTSTART"][0], event)


def minutes_of(event):
    if is_date(event):
        return 24 * 60 * int(matched(r":P(\d+)D", event["DURATION"][0])[1])
    return int(matched(r":PT(\d+)M", event["DURATION"][0])[1])


def starts_of(event, horizon):
    """With no horizon, a repeat has to end."""
    start = start_of(event)
    starts = [start]
    if "RRULE" in event:
        rule = event["RRULE"][0][1:]
        if horizon and "UNTIL" not in rule:
            end = (horizon + timedelta(60)).replace(tzinfo=start.tzinfo)
            starts = rrulestr(rule, dtstart=start).between(start, end, inc=True)
        else:
            until = r"\d{8}" if is_date(event) else r"\d{8}T\d{6}" + "Z" * bool(zone_of(event))
            matched(rf":FREQ=.*;UNTIL={until}(;.*)?", event["RRULE"][0])
            starts = list(rrulestr(rule, dtstart=start))
        assert starts[:1] == [start], "apps disagree about a start that's off its rule"
    for skipped in event.get("EXDATE", []):
        starts.remove(read_time(skipped, event))
    return starts


def meetings(text):
    """Returns the start, minutes, title and place of each meeting in a merged download, in order."""
    events = read_events(text)
    assert not any(zone_of(event) for event in events), "a merged event names a zone"
    return sorted(expanded(events, None))


def meetings_before(horizon, text, home):
    """Does the same for a corrected download, whose repeats may name zones and have no end."""
    definition = r"BEGIN:VTIMEZONE\r\n.*?END:VTIMEZONE\r\n"
    defined = {checked_zone(found) for found in re.findall(definition, text, re.S)}
    events = read_events(re.sub(definition, "", text, flags=re.S))
    assert {zone_of(event) for event in events} - {None} <= defined, "a zone isn't defined"
    found = [
        (start.astimezone(home).replace(tzinfo=None) if start.tzinfo else start, *rest)
        for start, *rest in expanded(events, horizon)
    ]
    return sorted(meeting for meeting in found if meeting[0] < horizon)


@functools.cache
def checked_zone(definition):
    """Returns the name of a VTIMEZONE, whose clock has to agree with zoneinfo's for some years."""
    zones = tzical(io.StringIO(definition))
    [name] = zones.keys()
    start = datetime.strptime(re.search(r"DTSTART:(\d{8})", definition)[1], "%Y%m%d")
    for days in range(1, 1200, 13):
        noon = start + timedelta(days, hours=12)
        assert zones.get(name).utcoffset(noon) == ZoneInfo(name).utcoffset(noon), f"{name} on {noon}"
    return name


def expanded(events, horizon):
    masters, held = {}, {}
    for event in events:
        matched(r":\d{8}T\d{6}Z", event["DTSTAMP"][0])
        if "RECURRENCE-ID" not in event:
            uid = event["UID"][0]
            assert uid not in masters, "two series share a UID"
            masters[uid] = event
            held.update({(uid, start): (start, event) for start in starts_of(event, horizon)})
    for event in events:
        if "RECURRENCE-ID" in event:
            uid = event["UID"][0]
            key = (uid, read_time(event["RECURRENCE-ID"][0], masters[uid]))
            assert held[key][1] is masters[uid], "a date is moved twice"
            held[key] = (start_of(event), event)
    return [
        (
            start,
            minutes_of(event),
            read_text(event["SUMMARY"][0]),
            read_text(event.get("LOCATION", [":"])[0]),
        )
        for start, event in held.values()
    ]

# Reviews

## 8 January 2027, at 59eade3

Each case was seen on the page, in Europe/London, over 1 Jan to 30 Jun 2027 unless it says otherwise. Dates are in 2027.

**What I tried.** "Settle the rest" at the period's edges, with cancellations, twice over, with full storage, by keyboard and on a phone. Undo, reloading, two tabs, and replacing a calendar and getting it back. Pasted revisions, cancellations and extra dates. In Chromium, forty series over two years, and 1,500 events of one title a side. On thousands of generated calendars, settling the rest kept its number and left earlier meetings alone, each list of changes led to its corrected calendar, and correcting doubled no meeting. I found no bug in "Settle the rest" itself, and no proved rule failed.

### Bugs, worst first

In the .ics inputs, the team has Sync every Monday from 4 Jan at 9:00–10:00, and the text is pasted as the director's with "Replace calendar". *Sync* stands for these lines of a VEVENT:

    UID:a
    SUMMARY:Sync
    DTSTART;TZID=Europe/London:20270104T090000
    DTEND;TZID=Europe/London:20270104T100000

**1. Following deletes a meeting that both calendars hold and nobody canceled.**

- Input: both calendars have Sync every Monday from 4 Jan at 9:00–10:00, with `skip 30 Aug 2027`. The director has a second Sync every Monday at 15:00–16:00, and the team has that at 16:00–17:00, neither with a skip. Settle the rest for the team, and choose "Director follows the team".
- Right: the director still has an afternoon Sync on 30 Aug. Only the morning's was canceled, and README.md says that the follower gets the other's meetings in place of its own.
- Did: her corrected calendar and its download have no Sync that day. The line for the afternoon repeat ends "Exceptions: leave Mon 30 Aug 2027 canceled", as if it had been canceled already. It's the same if only the director skips the morning.

**2. An older revision in a paste still counts if its SEQUENCE is the same, so a cancellation is lost.**

- Input: *Sync* with `RRULE:FREQ=WEEKLY`, `SEQUENCE:0` and `DTSTAMP:20261201T090000Z`. Then the same with `DTSTAMP:20270107T090000Z` and `EXDATE;TZID=Europe/London:20270215T090000`.
- Right: "The director canceled it on 15 Feb". README.md says that only the latest revision counts, and RFC 5546 has DTSTAMP decide between equal SEQUENCEs.
- Did: both are kept, and the page says "The calendars agree" with 26 meetings. It says that too if the later one is METHOD:CANCEL with STATUS:CANCELLED. If the later one only changes LOCATION, which needn't raise SEQUENCE, the director has two meetings every Monday, one in each room.

**3. A series that's canceled in its own paste keeps a moved meeting, and its other dates come back without a yes.**

- Input: *Sync* with `RRULE:FREQ=WEEKLY` and `SEQUENCE:0`. A changed date with that UID and `SEQUENCE:1`, which moves 12 Apr to 13 Apr. Then a METHOD:CANCEL of *Sync* with `STATUS:CANCELLED`, `SEQUENCE:2`, and no RRULE or RECURRENCE-ID.
- Right: "The director canceled it throughout", as the page says if the cancellation repeats the RRULE. In RFC 5546, a CANCEL with no RECURRENCE-ID cancels the whole series, and its RRULE is optional.
- Did: only 4 Jan is canceled, and the director holds 13 Apr. Settling the rest for the team then puts 25 of the canceled Mondays back in her calendar unasked. The paste dialog warns that notices match no meeting, but not that the series' cancellation is lost.

**4. The older of two moves wins if they write their date differently.**

- Input, in this order: a changed date with `SEQUENCE:2` and `RECURRENCE-ID:20270412T080000Z`, moved to 14 Apr. One with `SEQUENCE:1` and `RECURRENCE-ID;TZID=Europe/London:20270412T090000`, moved to 13 Apr. Then *Sync* with `RRULE:FREQ=WEEKLY`. All have one UID.
- Right: 14 Apr. Both name the same instant, and only the latest revision counts.
- Did: "The director has it on Tue 13 Apr instead of Mon 12 Apr".

**5. An extra date that has no time becomes a meeting at midnight.**

- Input: *Sync* with `RDATE;VALUE=DATE:20270111,20270118`.
- Right: 9:00–10:00 on those days, or else the event is reported and left out, as README.md says of one that can't be read exactly.
- Did: meetings at 00:00–01:00, and "The team has it 9 hours later on 11 Jan and 18 Jan". Likewise, an event whose DTSTART and DTEND are both `VALUE=DATE:20270301` is read as 00:00–00:00.

**6. Three scattered dates are described as "throughout".**

- Input: only the director has Sync, as single events on 22 Mar, 23 Mar and 24 Jun.
- Right: the sentence names those dates. She has none in January, February, April or May.
- Did: "Only the director has it throughout".

### For the owner to decide

These look deliberate, and README.md names most of them. I tried each, and each could hurt.

1. **Adding a newer copy of a series loses its new skips.** Add Sync again with `skip 12 Apr 2027`. The dialog says only "1 event found", the old copy still holds 12 Apr, and the calendars agree. Should the dialog warn, or offer to replace the old copy?
2. **A renamed series brings back a canceled date.** The director skips Sync on 12 Apr, and the team calls it "Weekly sync". Settling the rest for the team gives her 12 Apr with no question.
3. **A canceled repeat "from March on" cancels nothing.** The dialog warns, but the calendar then lists it as canceled while its meetings stay agreed.
4. **Following drops a meeting whose move is written as a skip and a single event.** The director skips 30 Aug and has Sync on 31 Aug, and the team keeps 30 Aug. If she follows, the list cancels 31 Aug and leaves 30 Aug canceled, so she has none that week.
5. **"Settle the rest" can't settle a date that reaches back before the period.** With Mondays against Fridays since September, it settles 26 of 27, and no day that it accepts takes in 28 Dec against 1 Jan. The dialog says so, but the ticket doesn't ask for that exception.
6. **Saving an event that another tab has changed adds a second copy.** Open Sync's form and type a place, cancel 12 Apr in another tab, and save. She then has two Syncs each Monday, and holds 12 Apr again, with no warning. README.md doesn't mention this.
7. **Choices can outgrow the browser's storage.** Forty series on every weekday for two years settle 20,800 dates. The page says that it couldn't save, and a reload has none settled.
8. **A guess can ask about the wrong date.** Against Fridays without 9 Apr, the team's single event on 5 Apr is taken with no yes. When following, a canceled Friday in 2040 holds back the Monday before it, and not the one after.
9. **The older move wins if it's added last.** Adding SEQUENCE 1 after SEQUENCE 2 moves the meeting back. The dialog says what it will move, but not that it's out of date.
10. **Following is slow for many series in another zone.** With forty weekly series in New York over two years, each click on Changes took about 3.5 s in a page test in Chromium. At home it took about 1 s.

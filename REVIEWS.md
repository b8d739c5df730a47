# Reviews

## 8 January 2027, at 59eade3

Each case was seen on the page, in Europe/London, over 1 Jan to 30 Jun 2027 unless it says otherwise. Dates are in 2027.

**What I tried.** "Settle the rest" at the period's edges, with cancellations, twice over, with full storage, by keyboard and on a phone. Undo, reloading, two tabs, and replacing a calendar and getting it back. Pasted revisions, cancellations and extra dates. In Chromium, forty series over two years, and 1,500 events of one title a side. On thousands of generated calendars, settling the rest kept its number and left earlier meetings alone, each list of changes led to its corrected calendar, and correcting doubled no meeting. I found no bug in "Settle the rest" itself, and no proved rule failed.

### Bugs, worst first

In the .ics inputs, the team has Sync every Monday from 4 Jan at 9:00–10:00, and the text is pasted as the director's with "Replace calendar". *Sync* stands for these lines of a VEVENT:

    UID:a
    SUMMARY:Sync
    DTSTART;TZID=Europe/London:20270104T090000
    DTEND;TZID=Europe/London:20270104T100000

**1. Following deletes a meeting that both calendars hold and nobody canceled.**

- Input: both calendars have Sync every Monday from 4 Jan at 9:00–10:00, with `skip 30 Aug 2027`. The director has a second Sync every Monday at 15:00–16:00, and the team has that at 16:00–17:00, neither with a skip. Settle the rest for the team, and choose "Director follows the team".
- Right: the director still has an afternoon Sync on 30 Aug. Only the morning's was canceled, and README.md says that the follower gets the other's meetings in place of its own.
- Did: her corrected calendar and its download have no Sync that day. The line for the afternoon repeat ends "Exceptions: leave Mon 30 Aug 2027 canceled", as if it had been canceled already. It's the same if only the director skips the morning.

**2. An older revision in a paste still counts if its SEQUENCE is the same, so a cancellation is lost.**

- Input: *Sync* with `RRULE:FREQ=WEEKLY`, `SEQUENCE:0` and `DTSTAMP:20261201T090000Z`. Then the same with `DTSTAMP:20270107T090000Z` and `EXDATE;TZID=Europe/London:20270215T090000`.
- Right: "The director canceled it on 15 Feb". README.md says that only the latest revision counts, and RFC 5546 has DTSTAMP decide between equal SEQUENCEs.
- Did: both are kept, and the page says "The calendars agree" with 26 meetings. It says that too if the later one is METHOD:CANCEL with STATUS:CANCELLED. If the later one only changes LOCATION, which needn't raise SEQUENCE, the director has two meetings every Monday, one in each room.

**3. A series that's canceled in its own paste keeps a moved meeting, and its other dates come back without a yes.**

- Input: *Sync* with `RRULE:FREQ=WEEKLY` and `SEQUENCE:0`. A changed date with that UID and `SEQUENCE:1`, which moves 12 Apr to 13 Apr. Then a METHOD:CANCEL of *Sync* with `STATUS:CANCELLED`, `SEQUENCE:2`, and no RRULE or RECURRENCE-ID.
- Right: "The director canceled it throughout", as the page says if the cancellation repeats the RRULE. In RFC 5546, a CANCEL with no RECURRENCE-ID cancels the whole series, and its RRULE is optional.
- Did: only 4 Jan is canceled, and the director holds 13 Apr. Settling the rest for the team then puts 25 of the canceled Mondays back in her calendar unasked. The paste dialog warns that notices match no meeting, but not that the series' cancellation is lost.

**4. The older of two moves wins if they write their date differently.**

- Input, in this order: a changed date with `SEQUENCE:2` and `RECURRENCE-ID:20270412T080000Z`, moved to 14 Apr. One with `SEQUENCE:1` and `RECURRENCE-ID;TZID=Europe/London:20270412T090000`, moved to 13 Apr. Then *Sync* with `RRULE:FREQ=WEEKLY`. All have one UID.
- Right: 14 Apr. Both name the same instant, and only the latest revision counts.
- Did: "The director has it on Tue 13 Apr instead of Mon 12 Apr".

**5. An extra date that has no time becomes a meeting at midnight.**

- Input: *Sync* with `RDATE;VALUE=DATE:20270111,20270118`.
- Right: 9:00–10:00 on those days, or else the event is reported and left out, as README.md says of one that can't be read exactly.
- Did: meetings at 00:00–01:00, and "The team has it 9 hours later on 11 Jan and 18 Jan". Likewise, an event whose DTSTART and DTEND are both `VALUE=DATE:20270301` is read as 00:00–00:00.

**6. Three scattered dates are described as "throughout".**

- Input: only the director has Sync, as single events on 22 Mar, 23 Mar and 24 Jun.
- Right: the sentence names those dates. She has none in January, February, April or May.
- Did: "Only the director has it throughout".

### For the owner to decide

These look deliberate, and README.md names most of them. I tried each, and each could hurt.

1. **Adding a newer copy of a series loses its new skips.** Add Sync again with `skip 12 Apr 2027`. The dialog says only "1 event found", the old copy still holds 12 Apr, and the calendars agree. Should the dialog warn, or offer to replace the old copy?
2. **A renamed series brings back a canceled date.** The director skips Sync on 12 Apr, and the team calls it "Weekly sync". Settling the rest for the team gives her 12 Apr with no question.
3. **A canceled repeat "from March on" cancels nothing.** The dialog warns, but the calendar then lists it as canceled while its meetings stay agreed.
4. **Following drops a meeting whose move is written as a skip and a single event.** The director skips 30 Aug and has Sync on 31 Aug, and the team keeps 30 Aug. If she follows, the list cancels 31 Aug and leaves 30 Aug canceled, so she has none that week.
5. **"Settle the rest" can't settle a date that reaches back before the period.** With Mondays against Fridays since September, it settles 26 of 27, and no day that it accepts takes in 28 Dec against 1 Jan. The dialog says so, but the ticket doesn't ask for that exception.
6. **Saving an event that another tab has changed adds a second copy.** Open Sync's form and type a place, cancel 12 Apr in another tab, and save. She then has two Syncs each Monday, and holds 12 Apr again, with no warning. README.md doesn't mention this.
7. **Choices can outgrow the browser's storage.** Forty series on every weekday for two years settle 20,800 dates. The page says that it couldn't save, and a reload has none settled.
8. **A guess can ask about the wrong date.** Against Fridays without 9 Apr, the team's single event on 5 Apr is taken with no yes. When following, a canceled Friday in 2040 holds back the Monday before it, and not the one after.
9. **The older move wins if it's added last.** Adding SEQUENCE 1 after SEQUENCE 2 moves the meeting back. The dialog says what it will move, but not that it's out of date.
10. **Following is slow for many series in another zone.** With forty weekly series in New York over two years, each click on Changes took about 3.5 s in a page test in Chromium. At home it took about 1 s.

## 8 January 2027, again, at d16b322

The code is the same, so the findings above stand and aren't repeated. The zone, the period and *Sync* are as above, and each case was seen on the page in Chromium. Unless it says otherwise, the team has Sync every Monday from 4 Jan at 9:00–10:00, and the input is the director's.

**What I tried.** Changing the period after settling, and skipping each date in turn of 28 pairs of repeats. Retitled dates, other METHODs, VTIMEZONE, a file cut short, the same paste twice, and typed text that's easy to misread. Ctrl+Z behind an open form, and a journey to another zone. Following a series that ends in 2099 took up to 3 s. Exports of 3.8 MB and 8,600 events took 10 to 18 s to paste, and then up to 4 s a click. On 2,400 generated pairs of calendars in five zones, checked without the page, nothing panicked, and the saved work, the merged text and all three downloads read back as they were. No proved rule failed. In one pair, with three series of one title, the need for a yes passed to another meeting of the same day after "Apply to both". I didn't reproduce that on the page, and don't count it.

### Bugs, worst first

**1. A weekly series is paired with the wrong week of a fortnightly one, so a canceled week comes back without a yes.**

- Input: the director has Sync `every Monday from 7 Sep 2026` with `skip 8 Feb 2027`. The team has it `every other Tuesday from 8 Sep 2026`. Both are at 9:00–10:00. Compare 1 Jan to 31 Mar, and settle the rest for the team.
- Right: "The director canceled it on 8 Feb", and Tuesday 9 Feb needs a yes, as it does when the period ends on 30 Jun. README.md says that a repeat's meetings keep to their weeks, unless another shift leaves dates over at fewer of the series' ends. Neither series has an end near the period.
- Did: each Monday is paired with the Tuesday of the week before. Differences doesn't mention the cancellation, and 9 Feb goes into the merged calendar and into hers unasked. If she skips 15 Feb instead, when the team doesn't meet, that holds back 9 Feb.

**2. Changing the period reopens settled dates that are in both periods, and changing it back restores choices that she has since overruled.**

- Input: the director has Sync `every Mon, Wed and Fri from 7 Sep 2026`, and the team `every Tue and Thu from 7 Sep 2026`, at the same hours. Settle the rest for the team, which settles 78 dates. Then extend the period to 31 Jul.
- Right: January to June stay settled, since no event has changed.
- Did: "a day later" becomes "a day earlier", all 91 dates are open, and Merged has 0 meetings. Nothing says why.
- Also: after bug 1's input, extend the period to 30 Jun, where all is open again, and settle the rest for the director. Go back to 31 Mar. Merged has the team's Tuesdays again, with 9 Feb, though her last choice was the director's Mondays.

**3. A meeting whose title was changed for one date is reported as canceled, and settling can then cancel it.**

- Input: *Sync* with `RRULE:FREQ=WEEKLY`, and in the same paste a changed date with that UID, `RECURRENCE-ID;TZID=Europe/London:20270412T090000`, the same date and hours, and `SUMMARY:Sync (budget)`. Settle the rest for the team.
- Right: no cancellation, since both calendars meet on 12 Apr. She ends up with the team's Sync that day. README.md also says that the dialog doesn't warn of a changed date that comes with its series.
- Did: the paste dialog warns "No meeting matches “Sync (budget)”", and Differences says "The director canceled it on 12 Apr". The team's Sync is held back as canceled, and her list says to cancel "Sync (budget)". Her corrected calendar has no meeting that day.

**4. A message that isn't a revision is read as one.**

- Input: *Sync* with `RRULE:FREQ=WEEKLY`. In the same paste, a calendar with `METHOD:COUNTER` and a changed date with that UID, from 12 Apr to 13 Apr.
- Right: she still has 12 Apr. In RFC 5546 a COUNTER only proposes a new time. Or else it's reported and left out.
- Did: "The director has it on Tue 13 Apr instead of Mon 12 Apr", with no warning. Added later, it moves the meeting too.
- Also: with `METHOD:ADD`, that UID, `SEQUENCE:1` and a start on 14 Apr, she should have the 26 Mondays and 14 Apr. The dialog says "1 event found", and she has only 14 Apr.

**5. A zone that the file defines is passed over if its name is a known one.**

- Input: *Sync* with `RRULE:FREQ=WEEKLY`, and `TZID=GMT` in place of `TZID=Europe/London`. The file has a VTIMEZONE with `TZID:GMT`, at +0100 from the last Sunday of March to the last Sunday of October, and otherwise at +0000.
- Right: the calendars agree, since in RFC 5545 a TZID names the file's own VTIMEZONE. Or else it's reported and left out.
- Did: "The team has it an hour earlier from 29 Mar onward", with no warning.

**6. "The 2nd last weekday" becomes two meetings a month, neither on that day.**

- Input: Sync `every month on the 2nd last weekday from 1 Jan 2027`.
- Right: 28 Jan, 25 Feb and so on, or else it's reported and left out, as README.md says of an event that can't be read exactly.
- Did: it's accepted as "the 2nd and the last weekday", with meetings on Saturday 2 Jan, 29 Jan, 2 Feb and so on. "The 2nd last day" goes the same way.

### For the owner to decide

An owner could have wanted these, and README.md names several. I tried each, and each could hurt.

1. **A file that's cut off between two events is taken as whole.** Cut an export just before the changed date that cancels 12 Apr, so that it has no END:VCALENDAR. Nothing warns, and the calendars agree.
2. **An event that was left out is forgotten once the dialog closes.** One changed date with `RANGE=THISANDFUTURE` leaves out all of the director's Sync, and the dialog says so. Differences then says "Only the team has it", and settling the rest for her tells the team to cancel all 26.
3. **A series that she ended comes back with no yes.** If her Sync ends on 22 Feb, as after "delete this and following" in a calendar app, settling the rest for the team adds 18 meetings.
4. **A moved meeting can't be canceled by its new date.** Both move 12 Apr to 13 Apr, and she adds a canceled Sync on 13 Apr. The dialog warns, but the calendars then agree, and Merged holds it.
5. **A rescheduled single event is held twice.** Add Lunch again with its UID, a higher SEQUENCE and 12 Feb for 10 Feb. Nothing warns, and 10 Feb stays agreed.
6. **Adding an export twice doubles the corrected download.** Nothing warns, the calendars agree, and her download has two copies of Sync under different UIDs.
7. **A cancellation in one room cancels the other room too.** With Sync at 9:00 in Room A and in Room B, a canceled event that names Room A cancels both. The dialog lists both.
8. **An event that began before the period isn't compared.** Only the director has Leave, `all day for 14 days` on 28 Dec 2026. The calendars agree, and Merged has no Leave, though ten of its days are in the period.
9. **A download's times name no zone.** Enter the calendars in London and download in New York. Sync is at 9:00 with no zone, so an app there would put it five hours late. Merged doesn't say whose clock it uses.
10. **Some ordinary typing is read another way, with no warning.** `12:30-1:30` is 13 hours long. `every other Monday from 1 Jan 2027` begins on 11 Jan, and not on the 4th.
11. **An all-day repeat can gain a day.** A daily one from 7 Jun with `UNTIL=20270611T235959Z` also has 12 Jun. RFC 5545 wants a plain date there, but the event isn't reported.

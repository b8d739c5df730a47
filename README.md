# Repeating Calendars Compared

A web page that compares a director's calendar with a team's by the meetings that they really produce. It says how they differ in a sentence each, such as "The team has it an hour later from March onward", and writes what you choose as one calendar of repeats. It has no server, and keeps your work in the browser.

It's written in Stet, whose pages are experimental. It has only been tried in Chromium.

    stet run --watch    # serves the page
    stet prove --thorough && stet test --thorough --scripts

test/download.py needs python3, and is reported as skipped if that lacks python-dateutil.

## Using it

The page opens on an example. Set the period at the top, of up to two years.

1. **Calendars.** Add events in a form, or paste them, as an .ics export or as text like this:

       Leadership sync
         every Monday from 4 Jan 2027 until 28 Jun 2027
         9:00-10:00 in Boardroom
         skip 15 Feb 2027
         move 1 Mar 2027 to 2 Mar 2027 at 14:00-15:00

   The second line may also be `on 4 Jan 2027`, `every other Tue and Thu from …`, or `every month on the last Friday from … for 6 times`.

   Escape asks before it drops what you typed or pasted, and so does opening or dropping a file over it. Cancel and Discard close at once.
2. **Differences.** Pick a sentence, or a date on a timeline. Choose this date, this and following, or the whole series, and then whose meeting to keep. "Settle the rest" gives the open dates to one calendar, from a day that you choose. Undo takes back any change.
3. **Merged.** Read the repeats beside what they expand to, and download them as .ics or copy them as text.
4. **Changes.** See what to do to each real calendar, and copy that as text. Read each corrected calendar as repeats, download it as .ics, or apply both to the page.

## Its rules

**The merged repeats expand to exactly what was chosen.** It's proved that they produce the agreed and the chosen meetings, and no others. The search for short repeats isn't proved: its answer is checked on every call, and a wrong one would be replaced by single events. That the repeats are short is only tested.

**Series that produce the same meetings are equal, however they're written.** It's proved that the meetings in the period that both calendars produce are agreed, that just those that only one produces are offered for settling, and that each meeting or cancellation in a difference is really in its calendar. Which meetings are paired, and that a shift becomes one sentence, is only tested.

**Settling future dates never alters earlier ones.** It's proved that settling a date, or a date and those that follow, adds and removes no meeting before it, even if a later one was moved back.

**Settling never silently revives a canceled meeting.** The page *marks* a meeting that the other calendar has canceled, and brings it back only after a *yes* in a dialog.

- It's proved that settling brings back no marked meeting without a yes. That the dialog asked about that very meeting is only tested.
- It's proved that a differing meeting is marked if the other calendar cancels that title on its day, or on the day that it was moved from. That covers the meetings that are held in the period or planned for it.
- The proof has one exception: both calendars cancel the day, and the meeting is paired with another. That this happens only where both have moved that date is only tested.
- Following a cancellation through a change of weekday, or through a move that's written as a single event, is only tested. So is picking the canceled date if several were moved to one meeting.
- Nothing marks a meeting that has another title, or one that both calendars hold. So if a series is entered twice, a skip in just one copy doesn't cancel its meeting.

**A yes lasts only as long as its cancellation.** It's proved that an edit makes no choice, and keeps one only if its meetings and cancellations are still there, however they're spelled. That holds outside the period too. Undo and a second tab are only tested.

**An edit keeps the choice for each difference that it leaves as it was.** That's proved if the difference is exactly the same afterwards. If the edit changes its capitals or spacing, recognizing it again is only tested.

**The latest choice about a meeting is never overruled by an older one, whatever the period.** Another period may pair a meeting with another partner, and its date is then open. It's proved that settling or reopening it, by any means, drops the older choices about its meetings and no others, and that this reopens no other date of the period. That Undo brings them back is only tested. Work that was saved before this rule may hold two choices about one meeting, until that date is settled again.

**A notice changes only what it names, and brings nothing back.** A notice is a canceled event or a changed date that's added later. It's proved that a cancellation cancels each date that it names, that canceled dates stay so, that no date changes unless a notice names it, and that other events are added as they are.

Which meeting a notice names is only tested. So are where a move puts it, when a notice is listed as an event of its own, what the dialog says, and that a notice has the same effect with its series or later, once or twice.

### Where the proofs stop

They start from the events that the Calendars tab shows, so they can't tell if a paste was misread. They say which meetings a calendar has, and not that each is written only once. It's proved that matching capitals changes only spelling, and that converting zones adds nothing and loses no meeting or cancellation in the period. That a date moves by at most two days between zones is checked on every call.

They take these as definitions, which are only tested:

- A repeat (`Repeat.falls_on`, `Series.meeting_for`) and a time in another zone (`zones.version_at_home`), against dates worked out by hand and against Python's dateutil and zoneinfo.
- The same name (`spelling.key`), a cancellation, a scope and a choice, against cases worked out by hand.

They say nothing of a call that panics. All that comes before and after is only tested too: reading and writing text and .ics, the form, saving, and what's drawn. test/download.py takes 500 generated .ics calendars from reading to writing, merged and corrected, reads each download with a strict reader of its own, and has dateutil expand both ends. No calendar app has been tried.

## Settling the rest

This settles the open dates of every series and single event for one calendar, from a day in the period on. They become ordinary choices, and which calendar follows after the period stays as it was.

**It never replaces the choice for a date that the period shows as settled.** That's proved. A date that a change of period has reopened is open like any other, so the older choices about its meetings are replaced. It's also proved that it gives that calendar all the open dates from that day on, apart from the two kinds below, and settles no others.

**It settles just as many dates as it said that it would.** It's proved that it settles as many as it counted, or none if the dates to settle have changed since. Another tab can change them, and the dialog then asks again with the new number. The numbers that the page shows are only tested.

**One Undo takes back all that it settled, and nothing else.** That's only tested, and so are refusing a day and leaving the following as it was.

It's proved that it brings back no marked meeting, and adds and removes no meeting before that day. So two kinds of date stay open. They aren't in its number, and the dialog says how many there are of each.

- **A date on which it would bring back a canceled meeting.** That still takes a yes for that date by itself.
- **A date that also has a meeting before the chosen day.** A difference is dated by its earlier meeting, as for "This and following", so Tuesday 4 May against Thursday 6 May isn't settled from 5 May. That holds on the period's first day too, so one that reaches back before the period has to be settled from its card.

A settled date takes about 300 bytes of the 5 MB or so that a browser keeps. Forty weekly series that differ throughout two years fit, but forty on every weekday don't, and the page then says that it couldn't save.

## Correcting each calendar

A corrected calendar is the whole calendar with the choices made in it. A settled date has just the chosen meetings, even where its difference reaches outside the period, and an open date keeps the calendar's own meeting or cancellation. Only the choices for the period's differences count.

**Once all is settled, both corrected calendars have exactly the merged meetings within the period.** That's proved.

**Correcting changes no meeting, however early or late, unless its date was settled or its calendar follows.** That's proved too, and so is that a settled date has just what was chosen.

**Correcting never brings back a canceled meeting without a yes.** It's proved that each new meeting was chosen, which takes a yes if it's marked, or comes from following the other calendar after the period. For following, it's proved only that no meeting is added on a day that the follower cancels and the other calendar doesn't. A meeting that was moved from that day, or whose series has changed its weekday, is only tested.

These proofs are about the corrected calendars' meetings. The list of changes is only tested, and so is which dates a corrected calendar shows as canceled.

The search for a short way to write the meetings isn't proved. Its answer is checked on every call, over all dates, and a wrong one would be replaced by single events in and around the period. That a difference has just one title is checked on every call too. The rest of this section is only tested, except where it says otherwise.

### How it's written

- Endless repeats stay endless, and an event that no choice affects stays as written.
- A change to one date is a skip or a move in its repeat. A dropped single event is deleted, and a meeting that's dropped because the other calendar canceled it is written as canceled.
- A lasting change ends the repeat and starts another, and the old one resumes after it. It takes two dates, or three if the other calendar lists them one by one.
- A lasting change is one line of the list, which names its exceptions. An odd date at either end has a line of its own, and more than three open or rejected dates in a row split it in two.
- A cancellation inside a change of day is written on the new day.
- A repeat from another zone keeps that zone, in the download too, and so does one that's taken from the other calendar. The list gives single dates by the clock at home.
- The download has no guests or notes, and its UIDs are new, so an app will add its events beside the old ones. A monthly repeat that one RRULE can't express, such as the 15th and the last weekday, is several events there.

### After the period

Each calendar keeps its own meetings. For a series that differs both in the period and in the year after it, one calendar may follow the other instead.

- The follower gets the other's meetings of that title after the period, in place of its own, however far they run. A meeting that's part of a difference in the period goes by that difference's choice.
- It's proved that the follower gets no other meetings. That it gets them all is proved only if it has never canceled a date of that title. Otherwise that's only tested.
- A date that the follower canceled stays canceled. The meeting that it holds back is the one that would need a yes if the period ran on that far, and the list names both dates. If the other calendar has no such meeting, there's nothing to name.
- So a calendar that has a canceled endless repeat of that title can't follow. Nothing else is refused.
- More than ten years after the period, a change of day across a weekend is no longer told from one within the week, so a canceled Friday holds back that week's Monday.
- There's no yes for a date after the period. To bring one back, compare a period that has it.
- The choice is saved and can be undone. It's proved that it's forgotten if the period or an event of that title changes, and kept through other edits.

### Apply to both

This replaces the page's calendars with the corrected ones, as one step for Undo, and ends all following. It's proved that whatever still differs in the period is then open. That settled dates agree is only tested, and so is that a date that needed a yes still does. If the new pairing wouldn't ask for it, the corrected calendar gets a canceled event on that meeting's own day.

## Notices that are added later

A notice is a canceled event or a changed date, whether it's pasted, typed or entered in the form. A changed date is typed as a single event with a `skip` or a `move` line.

- **A canceled event or a changed date applies to the meeting that the calendar already has with that title, planned date and start,** even if it has since been moved.
- **A canceled repeat cancels a repeat of that title that plans the same dates and start.** That's judged over all its dates, in the period or not, and before skips and moves.
- Events in the same paste, or added afterwards, aren't canceled by this matching, so a series that's set up again is held. Within a paste, a changed date goes with the series that has its UID, whatever its title. It takes the series' title, and its own day, hours and place, and the dialog names each title that's dropped.
- An added move never brings back a date that its calendar has canceled. It can take another date's meeting onto that day.
- Before you add, the dialog says what would be canceled or moved. It warns of each notice that would change no existing meeting, apart from a changed date that comes with its series.
- A notice that names no meeting is listed as an event of its own. A move isn't, if the calendar cancels that title on either of its days.

The limits of this matching:

- No UID is kept. So a notice that comes without its series finds nothing if it has no title or a new one, and it changes every series that has that title, date and start.
- The start has to be exact, so a notice that's an hour out, or gives only the date of a meeting with hours, finds nothing. If it's pasted with its series, the day will do. A time that names no zone is by the home clock, and a midnight in any zone also names that day's all-day meeting.
- A moved meeting isn't found by its new time. If its move was written as a skip and a single event, that event has to be canceled by its own date.
- A canceled repeat that starts or ends elsewhere, such as one "from March on", cancels nothing. Nor does it cancel a list of single events.
- No SEQUENCE is kept, so the move that's added last wins. A series or a single event that's added again with other hours or skips is a new event, and the old one stays.

## Which meetings stand for each other

**Between monthly repeats of one title, the dates planned for the same calendar month stand for each other,** however far apart, whether held or canceled, and even if one is outside the period. Months go by the device's zone.

- A single event that has a month to itself counts as such a date, if either calendar has a monthly repeat of its title, or each lists three months in a row.
- The one exception is a series that's always the same number of days away, fewer than seven, such as the last day and the 1st. That's a shift, even across a month's end. "Always" covers each planned date that the calendars don't share, while both are running, up to a year either side of the period. Two series that start in the same month of the period go by month.
- The limit is a month in which either calendar plans that title more than once. That may stay a guess.

**Two long-running weekly repeats are paired alike in every period,** so the period never changes which of their meetings needs a yes. That's for a title with one weekly repeat in each calendar, on any days, at any interval and in any zone, if both run at least four weeks past both ends of the period.

- Dates on the same day stand for each other. The others keep to their weeks, by the shift that pairs the most, and then by the shorter. If a day earlier and a day later fit equally well, the team's is the later. Only the dates that are then left are paired across weeks, within 14 days.
- A skipped or moved date keeps its partner. But if a move lands on a meeting that the other calendar holds, the two dates that this leaves over stand for each other, within 14 days. So do two meetings that have no partner and are held on one day.
- A single event of that title stands for the nearest date that's left. That stays a guess, and so does what it leaves for the repeats' dates.

**Other pairings are a guess, which can change with the period.** That includes a repeat that starts or ends in the period or near it, and a title with several repeats in one calendar. If changing the period reopens settled dates that are in both periods, the page says how many.

The guess pairs a title's meetings by the shift, of up to 14 days, that explains the most dates. A repeat's meetings keep to their weeks, unless a shift into another week explains more and leaves dates over at fewer of the two series' ends. Three or more like events, a week or two apart, count as a repeat. If two days have several meetings, as many on each, they're paired in order of their hours.

- A change of day across a weekend goes by the shift. If the team's Fridays end on 26 Feb and its Mondays begin on 8 Mar, that's one difference, and the director's canceled 7 May holds back 10 May. So 3 May needs no yes.
- One or two single events go by the nearest date. Against Fridays without 9 Apr, single events on 5 and 12 Apr stand for the nearest dates, so it's the 12th that needs a yes, and not the 5th.

**A week or a month that both calendars cancel is no difference,** and doesn't change which of the other meetings stand for each other. Each of its canceled dates can still stand for a single event within 14 days in the other calendar, which then needs a yes.

**A moved meeting needs a yes if the other calendar canceled its week or month, however the move is written.** A single event counts as a move from the nearest date that its own calendar skips, within 14 days or, for a monthly repeat, in the same month. So if both skip a weekly 12 Apr, a single event on 28 Apr needs no yes. With no such skip, one that has no other partner still needs a yes if the other calendar's monthly repeat canceled its month.

**If each calendar's single event counts as a move from the same date, both have moved it.** That's one difference and needs no yes, as when they're written as moves. If just one is written as a move, the other's skip is still a cancellation. If they skip different dates, such as a Monday and a Wednesday, it's a guess whether a yes is asked for.

These rules are only tested. Generated changes of day and moves in both forms, with cancellations in either calendar or both, are compared with a plain list of weeks or months. Generated pairs of weekly repeats are compared over different periods.

## Where the brief was silent

- Meetings are equal if their title, date, hours and place are, apart from capitals and spacing. A series is all that shares a title, so a renamed one shows as two differences. Guests and notes are neither compared nor merged.
- The merged repeats stop at the last meeting compared, even if the originals run on, since nothing later was chosen. A chosen meeting that was moved out of the period is kept.
- A date that isn't settled is left out of the merged calendar, and the page asks before exporting one like that.
- A skipped date or a canceled event is a cancellation. A series that just ends sooner isn't. A skip with a single event on another day equals a move, but against an unmoved meeting it shows as a cancellation and an extra meeting.
- In an .ics, a cancellation is marked by STATUS:CANCELLED, by METHOD:CANCEL, or by "Canceled:" or "Cancelled:" at the start of a title, which isn't part of the title.
- A meeting that's written twice counts once, and as moved from a date that the other calendar cancels, or else from the furthest of its dates.
- If an edit changes what either calendar says about a date, that date has to be settled again, even if it's outside the period at the time.
- Times are compared in the device's zone, as it was when the calendars were entered. The merged download's times name no zone, nor do a corrected one's times at home, and a control character in a title or a place becomes a space there.
- A pasted event that can't be read exactly, such as one that repeats hourly, is reported and left out.
- Only some of Outlook's names for zones are known. An event in a zone that isn't known is reported and left out too.
- Of the revisions of an event or a date in one paste, the highest SEQUENCE counts, and then the later DTSTAMP. If that ties too, or is missing, both are kept.
- If a series' latest revision in a paste is a cancellation with no RECURRENCE-ID, it cancels all of the series as it was last held, moved dates too. It needn't repeat the RRULE, the start or the title. If it gives a repeat with other dates, those are canceled as well.
- A meeting's length is by the clock that it was written in, or by the home clock for a single event in UTC. So one that spans a change of the clocks can end an hour out, here or in the download.
- Midnight to midnight in the zone that it's written in is all day, single or repeated.

## The code

In site/src, rules/ has the rules and their claims, formats/ reads and writes calendars and sentences, desk.stet holds the state, and views/ draws it. In rules/, correction.stet checks what rewriting.stet proposes against goal.stet. harness/ lets test/download.py run the page's code.

The page uses Stet's look, tabs, dialogs, toasts, tooltips, shortcuts, icons, uploads, undo, data_table and code_view. It leaves diff_view, which compares how two texts are written, and that's just what mustn't count here. It leaves panes, since the settling panel has to follow its card on a phone.

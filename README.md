# Repeating Calendars Compared

This web page is for an assistant who keeps two calendars that are supposed to agree: a director's and a team's. It compares them by the meetings that they really produce, so repeats that are only written differently match. It tells each difference in a sentence, lets you choose whose meetings to keep, and writes the result as one calendar of repeats. It has no server, and keeps your work in the browser.

To start it, run this in the project's folder, and open the address that it prints. It needs Stet, and node 22.15 or later.

    stet run --watch

The page is written in Stet, whose pages are experimental. It has only been tried in Chromium.

## An example

The page opens on sample calendars, which these steps replace. The period at the top should be 1 Jan 2027 through 30 Jun 2027, as it is at first.

**1. Enter the calendars.** Open the Calendars tab, and click **Paste** under Director. Paste this text, and click **Replace calendar**.

```
Sync
  every Monday from 4 Jan 2027
  9:00-10:00 in Boardroom
  skip 12 Apr 2027

Review
  every Friday from 8 Jan 2027
  14:00-15:00
```

Do the same under Team, with this text. You can also paste an .ics export, or add events in a form.

```
Sync
  every Monday from 4 Jan 2027 until 22 Feb 2027
  9:00-10:00 in Boardroom

Sync
  every Monday from 1 Mar 2027
  10:00-11:00 in Boardroom

Review
  every 7 days from 8 Jan 2027
  14:00-15:00
```

**2. Read the differences.** Open the Differences tab. Review is the same in both calendars, though it's written in two ways. Sync has two sentences.

```
The team has it an hour later from March onward
The director canceled it on 12 Apr
```

**3. Settle them.** The first sentence is selected, with **This and following**. Click **Use the team's**. That settles 17 of the 18 dates. It leaves 12 Apr open, because a canceled meeting comes back only if you choose it by itself and say *yes* in a dialog. Click **Next difference**, and then **Use the director's** to leave it canceled.

**4. Take the result.** Click **See the merged calendar**, and then **Copy as text**. You get the text below, and **Download .ics** gives the same calendar as a file.

```
Sync
  every Monday from 4 Jan 2027 until 22 Feb 2027
  09:00–10:00 in Boardroom

Sync
  every Monday from 1 Mar 2027 until 28 Jun 2027
  10:00–11:00 in Boardroom
  skip 12 Apr 2027

Review
  every Friday from 8 Jan 2027 until 25 Jun 2027
  14:00–15:00
```

The Changes tab then lists what to do to each real calendar, and offers each one *corrected*, with your choices made in it. Undo, or Ctrl+Z, takes back any change, and Ctrl+Shift+Z makes it again.

## What is proved, and what is only tested

A rule that's proved holds for every input. One that's only tested has held for the cases that were tried, many of them generated. This command checks both kinds:

    stet prove --thorough && stet test --thorough --scripts

### Proved

**Series that produce the same meetings are equal, however they're written.** The meetings in the period that both calendars produce are agreed, and just those that only one produces are offered for settling. Each meeting or cancellation in a difference is really in its calendar. Matching capitals changes only spelling, and converting zones adds nothing and loses no meeting or cancellation in the period.

**The merged repeats expand to exactly the agreed and the chosen meetings.**

**Settling future dates never alters earlier ones.** Settling a date, a date and those that follow, or the rest from some day on, adds and removes no meeting before it. That holds even if a later meeting was moved back.

**Settling never brings back a meeting that needs a yes without one.** A differing meeting needs a yes if the other calendar cancels that title on its day, or on the day that it was moved from. That covers the meetings that are held in the period or planned for it. The proof has one exception, where both calendars cancel the day and the meeting is paired with another.

**A yes lasts only as long as its cancellation.** An edit makes no choice, and keeps one only if its meetings and cancellations are still there, however they're spelled. That holds outside the period too. If an edit leaves a difference exactly as it was, its choice is kept.

**The latest choice about a meeting is never overruled by an older one, whatever the period.** Settling or reopening a date, by any means, drops the older choices about its meetings and no others, and reopens no other date of the period.

**"Settle the rest" does what it counted.** It gives one calendar all the open dates from its day on, apart from the two kinds that stay open, and settles no others. So it never replaces the choice for a date that the period shows as settled. It settles as many dates as it counted, or none if the dates to settle have changed since.

**A notice changes only what it names, and brings nothing back.** A *notice* is a canceled event or a changed date that's added to a calendar later. A cancellation cancels each date that it names, canceled dates stay so, no date changes unless a notice names it, and other events are added as they are.

**Correcting changes only what you chose.** A settled date has just the chosen meetings. No other meeting changes, however early or late, unless you have its calendar *follow* the other after the period. Once all is settled, both corrected calendars have exactly the merged meetings within the period. After "Apply to both", whatever still differs in the period is open.

**Following adds only the other calendar's meetings,** and none on a day that the follower cancels and the other doesn't. If the follower has never canceled a date of that title, it gets all the later ones that aren't part of a difference in the period. Following is forgotten if the period or an event of that title changes, and kept through other edits.

### Checked on every call

The searches for a short way to write the merged and the corrected calendars aren't proved. Their answers are checked over all dates, and a wrong one would be replaced by single events, which for a corrected calendar are those in and around the period. It's also checked that a date moves by at most two days between zones, and that a difference has just one title.

### Only tested

Everything else in this file is only tested. These are the parts that the proved rules lean on:

- **What the proofs take as definitions.** A repeat (`Repeat.falls_on`, `Series.meeting_for`) and a time in another zone (`zones.version_at_home`) are tested against dates worked out by hand, and against Python's dateutil and zoneinfo. The same name (`spelling.key`), a cancellation, a scope and a choice are tested against cases worked out by hand.
- **Which meetings are paired,** and that a shift becomes one sentence. Generated changes of day, moves and cancellations are compared with a plain list of weeks or months, and generated weekly repeats are compared over different periods.
- **A yes that depends on the pairing,** in settling or in following. That's a cancellation behind a change of weekday or a move that's written as a single event, and the canceled one of several dates that were moved to one meeting. For following, it's any moved meeting. That the proof's exception arises only where both calendars moved the date is only tested too.
- **Which meeting a notice names,** where a move puts it, and when a notice is listed as an event of its own.
- **Recognizing a difference again** after an edit changes its capitals or spacing.
- **How the results are written.** That's the shortness of the repeats, the list of changes, which dates a corrected calendar shows as canceled, and what agrees or needs a yes after "Apply to both".
- **The page itself.** That's the form, saving, Undo, a second tab, all that's drawn or said, and that the dialog for a yes asked about that very meeting.
- **Reading and writing text and .ics.** The proofs start from the events that the Calendars tab shows, so they can't tell if a paste was misread. test/download.py takes 500 generated .ics calendars from reading to writing, merged and corrected. It reads each download with a strict reader of its own, and has dateutil expand both ends. It needs python3, and is reported as skipped without python-dateutil. No calendar app has been tried.

The proofs say which meetings a calendar has, and not that each is written only once. They say nothing of a call that panics.

## Known faults

These are bugs, and exceptions to the rules below.

- Following can drop a second meeting of one title on a canceled day, though nobody canceled that one.
- METHOD:COUNTER and METHOD:ADD are read as revisions. So a proposed time moves a meeting, and an added date can replace its series.
- A file's own VTIMEZONE is passed over if its name is known.
- An extra date with no time is read as midnight, and a DTEND on the DTSTART's own date as 00:00–00:00.
- "The 2nd last weekday" is read as two days, the 2nd and the last weekday.
- Three scattered dates can be told as "throughout".

## The rules in detail

### Entering events

- A typed event has its title on the first line. Its schedule is written as in the example, or as `on 4 Jan 2027`, `every other Tue and Thu from …` or `every month on the last Friday from … for 6 times`. A move is written `move 1 Mar 2027 to 2 Mar 2027 at 14:00-15:00`.
- A pasted event is reported and left out if the page finds that it can't read it exactly, as when it repeats hourly or its zone isn't known. Only some of Outlook's names for zones are known. A file has to be UTF-8 text.
- Escape asks before it drops what you typed or pasted, and so does opening or dropping a file over it. Cancel and Discard close at once.
- In an .ics, a cancellation is marked by STATUS:CANCELLED, by METHOD:CANCEL, or by "Canceled:" or "Cancelled:" at the start of a title, which isn't part of the title. An event with no title is called "Untitled".
- Of the revisions of an event or a date in one paste, the highest SEQUENCE counts, and then the later DTSTAMP. If that ties too, or is missing, both are kept.
- If a series' latest revision in a paste is a cancellation with no RECURRENCE-ID, it cancels all of the series as it was last held, moved dates too. It needn't repeat the RRULE, the start or the title. If it gives a repeat with other dates, those are canceled as well.
- Within a paste, a changed date goes with the series that has its UID. It takes the series' title, and its own day, hours and place. The dialog names each title that's dropped.

### Notices

A notice may be pasted, typed or entered in the form. A changed date is typed as a single event with a `skip` or a `move` line.

- A canceled event or a changed date applies to the meeting that the calendar already has with that title, planned date and start, even if it has since been moved. Adding it twice does no more than once, and a changed date has the same effect with its series or later.
- A canceled repeat cancels a repeat of that title that plans the same dates and start. That's judged over all its dates, in the period or not, and before skips and moves.
- Events in the same paste, or added afterwards, aren't canceled by this matching. So a series that's set up again is held.
- A move never brings back a date that its calendar has canceled, but it can take another date's meeting onto that day.
- A notice that names no meeting is listed as an event of its own. A move isn't, if the calendar cancels that title on either of its days.
- Before you add, the dialog says what would be canceled or moved. It warns of each notice that would change no existing meeting, apart from a changed date that comes with its series.

### Comparing

- The period can be up to two years long.
- Meetings are equal if their title, date, hours and place are, apart from capitals and spacing. Guests and notes are neither compared nor written to a download.
- A series is all that shares a title, so a renamed one shows as two differences.
- A meeting that's written twice counts once. It counts as moved from a date that the other calendar cancels, or else from the furthest of its dates.
- A skipped date or a canceled event is a cancellation. A series that just ends sooner isn't.
- A skip with a single event on another day equals a move. Against an unmoved meeting, though, it shows as a cancellation and an extra meeting.
- Times are compared by the clock *at home*, which is the device's zone as it was when the calendars were entered. A time that names no zone is at home. A repeat from another zone keeps that zone, and is shown and edited by its clock.
- Midnight to midnight in the zone that it's written in is all day, single or repeated.

### Which meetings stand for each other

The page pairs each differing meeting with the other calendar's meeting or cancellation that it stands for. That decides how a difference is told, and which meeting needs a yes.

**Between monthly repeats of one title, the dates planned for the same calendar month stand for each other,** however far apart, whether held or canceled, and even if one is outside the period. Months go by the clock at home.

- A single event that has a month to itself counts as such a date, if either calendar has a monthly repeat of its title, or each lists three months in a row.
- The one exception is a series that's always the same number of days away, fewer than seven, such as the last day and the 1st. That's a shift, even across a month's end. "Always" covers each planned date that the calendars don't share, while both are running, up to a year either side of the period. Two series that start in the same month of the period go by month.
- A month in which either calendar plans that title more than once may stay a guess.

**Two long-running weekly repeats are paired alike in every period,** so the period never changes which of their meetings needs a yes. That's for a title with one weekly repeat in each calendar, on any days, at any interval and in any zone, if both run at least four weeks past both ends of the period.

- Dates on the same day stand for each other. The others keep to their weeks, even if one shift across the weekend would read more briefly. They go by the shift that pairs the most, and then by the shorter. If a day earlier and a day later fit equally well, the team's is the later. Only the dates that are then left are paired across weeks, within 14 days.
- A skipped or moved date keeps its partner. But if a move lands on a meeting that the other calendar holds, the two dates that this leaves over stand for each other, within 14 days. So do two meetings that have no partner and are held on one day.
- A single event of that title stands for the nearest date that's left. That stays a guess, and so does what it leaves for the repeats' dates.

**Other pairings are a guess, which can change with the period.** That includes a repeat that starts or ends in the period or near it, and a title with several repeats in one calendar.

- The guess goes by the shift, of up to 14 days, that explains the most dates. If two days have several meetings, as many on each, they're paired in order of their hours.
- A repeat's meetings keep to their weeks, unless a shift into another week explains more and leaves dates over at fewer of the two series' ends. Say that the team's Fridays end on 26 Feb and its Mondays begin on 8 Mar. That's one difference, and if the director canceled 7 May, it's 10 May that needs a yes, and not 3 May.
- Three or more like events, a week or two apart, count as a repeat. One or two go by the nearest date. Against Fridays without 9 Apr, of single events on 5 and 12 Apr it's the 12th that needs a yes, and not the 5th.

**A moved meeting needs a yes if the other calendar canceled its week or month, however the move is written.**

- A single event counts as a move from the nearest date that its own calendar skips, within 14 days or, for a monthly repeat, in the same month. So if both skip a weekly 12 Apr, a single event on 28 Apr needs no yes. With no such skip, one that has no other partner still needs a yes if the other calendar's monthly repeat canceled its month.
- A week or a month that both calendars cancel is no difference, and doesn't change which of the other meetings stand for each other. Each of its canceled dates can still stand for a single event within 14 days in the other calendar, which then needs a yes.
- If each calendar's single event counts as a move from the same date, both have moved it. That's one difference and needs no yes, as when they're written as moves. If just one is written as a move, the other's skip is still a cancellation. If they skip different dates, such as a Monday and a Wednesday, it's a guess whether a yes is asked for.

### Settling

- Pick a sentence, or a date on a timeline. Then choose this date, this and following, or the whole series, and whose meeting to keep.
- A difference is dated by its earlier meeting. So Tuesday 4 May against Thursday 6 May isn't among the dates from 5 May on.
- If an edit changes what either calendar says about a date, that date has to be settled again, even if it's outside the period at the time.
- Another period may pair a meeting with another partner, and its date is then open like any other. If that reopens settled dates that are in both periods, the page says how many. Settling such a date replaces the older choices about its meetings, and Undo brings them back.

"Settle the rest" gives the open dates of every series and single event to one calendar, from a day in the period on. They become ordinary choices, and one Undo takes back all of them and nothing else. If another tab has changed the dates, the dialog asks again with the new number.

Two kinds of date stay open. They aren't in its number, and the dialog says how many there are of each.

- A date on which it would bring back a canceled meeting still takes a yes by itself.
- A date that also has a meeting before the chosen day is left. That holds on the period's first day too, so one that reaches back before the period has to be settled from its card.

### The merged calendar

- It's shown as repeats, beside the meetings that they expand to.
- Its repeats stop at the last meeting compared, even if the originals run on, since nothing later was chosen. A chosen meeting that was moved out of the period is kept.
- A date that isn't settled is left out, and the page asks before exporting a calendar like that. An empty one can't be exported.

### The corrected calendars

A corrected calendar is the whole calendar with the choices made in it. Only the choices for the period's differences count, but they count even where a difference reaches outside the period. An open date keeps the calendar's own meeting or cancellation. You can copy each list of changes as text, and download each calendar as .ics.

- Endless repeats stay endless, and an event that no choice affects stays as written.
- A change to one date is a skip or a move in its repeat. A dropped single event is deleted, and a meeting that's dropped because the other calendar canceled it is written as canceled.
- A lasting change ends the repeat and starts another, and the old one resumes after it. It takes two dates, or three if the other calendar lists them one by one.
- A lasting change is one line of the list, which names its exceptions. An odd date at either end has a line of its own, and more than three open or rejected dates in a row split it in two.
- A cancellation inside a change of day is written on the new day.
- A repeat from another zone keeps that zone, in the download too, and so does one that's taken from the other calendar. The list gives single dates by the clock at home.

"Apply to both" replaces the page's calendars with the corrected ones, as one step for Undo, and ends all following. Settled dates then agree, and a date that needed a yes still does. If the new pairing wouldn't ask for it, the corrected calendar gets a canceled event on that meeting's own day.

### After the period

Each calendar keeps its own meetings after the period. For a series that differs both in the period and in the year after it, the Changes tab lets one calendar follow the other instead. That choice is saved, and can be undone.

- The follower gets the other's later meetings of that title in place of its own, however far they run, apart from any that would need a yes if the period ran on that far. A meeting that's part of a difference in the period goes by that difference's choice.
- So a date that the follower canceled stays canceled. The list names that date, and the meeting that's left out for it. If the other calendar has no such meeting, there's nothing to name.
- There's no yes for a date after the period. To bring one back, compare a period that has it.
- A calendar that has a canceled endless repeat of that title can't follow. Nothing else is refused.

## Limits

**Reading**

- A file that's cut off between two events is taken as whole, with no warning.
- An event that was left out is forgotten once the dialog closes. Differences then says that only the other calendar has it.
- Some typing is read another way than you may mean, with no warning. `12:30-1:30` is 13 hours long, and `every other Monday from 1 Jan 2027` begins on 11 Jan, and not on the 4th.
- An all-day repeat can gain a day if its UNTIL has a time. In London, a daily one with `UNTIL=20270611T235959Z` also has 12 Jun.
- A meeting's length is by the clock that it was written in, or by the clock at home for a single event in UTC. So one that spans a change of the clocks can end an hour out, here or in the download.

**Adding to a calendar**

- No UID is kept. So a notice that comes without its series finds nothing if it has no title or a new one. It changes every series that has its title, date and start, so a cancellation in one room cancels the other room too.
- A notice's start has to be exact. One that's an hour out, or gives only the date of a meeting with hours, finds nothing. If it's pasted with its series, the day will do. A midnight in any zone also names that day's all-day meeting.
- A moved meeting isn't found by its new time. If its move was written as a skip and a single event, that event has to be canceled by its own date.
- A canceled repeat that starts or ends elsewhere, such as one "from March on", cancels nothing. Nor does it cancel a list of single events.
- No SEQUENCE is kept, so the move that's added last wins.
- A series or a single event that's added again is a new event, and the old one stays, even if their hours or skips differ. So adding an export twice doubles the corrected download, with no warning.
- Saving an event that another tab has changed meanwhile adds a second copy, which may hold a date that the other tab canceled.

**Comparing and following**

- An event that began before the period isn't compared, even if it runs on into it.
- No yes is asked for a meeting that has another title, or one that both calendars hold. So if a series is entered twice, a skip in just one copy doesn't cancel its meeting.
- Following drops a later meeting whose move the follower wrote as a skip and a single event. The event goes and the skip stays, so that week has no meeting.
- More than ten years after the period, following no longer tells a change of day across a weekend from one within the week. A canceled Friday then leaves out that week's Monday.

**Downloads**

- A download's UIDs are new, so an app will add its events beside the old ones.
- The merged download's times name no zone, and nor do a corrected one's times at home.
- A monthly repeat that one RRULE can't express, such as the 15th and the last weekday, is several events there. A control character in a title or a place becomes a space.

**Time and storage**

- Many every-weekday series from another zone are slow to compare. Forty over two years took about 15 seconds, even in a native build.
- A settled date takes about 300 bytes of the 5 MB or so that a browser keeps. Forty weekly series that differ throughout two years fit, but forty on every weekday don't, and the page then says that it couldn't save.
- Work that an early version saved may hold two choices about one meeting, until that date is settled again.

## The code

The program is in site/src. rules/ has plain functions and their claims, formats/ reads and writes text, desk.stet holds the state, and views/ draws it, with a file named after each tab. No two files import each other, even through others. This is the way from a paste to a download:

1. **Reading.** views/importing.stet gives the text to formats/plain_text.stet or formats/ics_reader.stet. Both return events as `Series` (rules/series.stet), which defines the meetings that an event produces. If they're added to a calendar, rules/notices.stet applies the notices among them.
2. **Saving.** desk.stet makes each change to the `Workspace` (rules/workspace.stet), which is all that's saved: the calendars, the period, the choices and who follows. An edit forgets the choices that no longer have grounds (rules/grounds.stet).
3. **Comparing.** rules/compare.stet matches the spelling and converts both calendars to the clock at home. rules/comparison.stet then finds the agreed meetings, and a `Dispute` for each date that differs. That holds each calendar's `Version` of the date, and whether it `needs_yes`. rules/pairing.stet proposes which versions stand for each other, by the rules in rules/pairing/.
4. **Telling.** rules/differences.stet gathers the disputes into differences, formats/summary.stet words them, and rules/lanes.stet lays out the timelines.
5. **Settling.** views/settling.stet and views/rest.stet file a `Choice` for each dispute in rules/choices.stet. Only `Choices.revive` can bring back a meeting that needs a yes.
6. **Merging.** rules/fitting.stet looks for short repeats that hold the chosen meetings, and rules/merge.stet checks its answer.
7. **Correcting.** rules/goal.stet says which meetings each calendar has to end up with, and asks rules/following.stet about those after the period. rules/rewriting.stet proposes the edits, by the steps in rules/rewriting/, and rules/correction.stet checks them against the goal. formats/instructions.stet words the list of changes.
8. **Downloading.** formats/ics_writer.stet writes either result as .ics, and formats/plain_text.stet writes the merged one as text.

A file's tests are beside it. They share helpers.tests for series and dates, formats/ics_samples.tests for .ics text, and views/page.tests for steps on the page. app.tests follows the example above, from this file's own text. harness/ lets test/download.py run the page's code. After changing a type that's saved, run `stet accept`, and commit what it writes in saved/.

The page uses Stet's look, tabs, dialogs, toasts, tooltips, shortcuts, icons, uploads, undo, data_table and code_view. It leaves diff_view, which compares how two texts are written, and that's just what mustn't count here. It leaves panes, since the settling panel has to follow its card on a phone.

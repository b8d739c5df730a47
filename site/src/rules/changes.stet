// What has to be done to a calendar to correct it. Days and meetings are by the clock at home.
import ./days { Day, Period }
import ./outline { Outline }
import ./series { Meeting, Series }

pub type Change =
  | cancel(Meeting)
  | move(Meeting, to: Meeting)
  | add(Meeting)
  | bring_back(canceled: Day, Meeting)
  | lasting(Lasting)
  // These two say what to leave as it is, though a lasting change runs through it.
  | keep(Meeting)
  | keep_canceled(canceled: Day, new_day: Day)

// What goes is part of a repeat, or some single events. Both keep their own zones' clocks.
pub data Lasting { before: List<Series>, after: Series?, exceptions: List<Change> }

pub fn Lasting.span(self) -> Period {
  all = @before + [@after].filter_map(it => it)
  Period { first: all[0].first, last: all[0].first }.with_days(all.flat_map(series => [
    series.first,
    series.final_day(),
  ]))
}

pub fn Change.day(self) -> Day {
  match self {
    :cancel(meeting) | :move(meeting, _) | :add(meeting) | :keep(meeting) => meeting.day
    :bring_back(day, _) | :keep_canceled(day, _) => day
    :lasting(change) => change.span().first
  }
}

// One title's events as they should now be, and how they came to be so.
pub data Rewrite { events: List<Series>, changes: List<Change> }

// Lists the changes from one outline to another, with no attempt at being brief.
pub fn between(before: Outline, after: Outline) -> List<Change> {
  gone =
    before.meetings.keys().filter(it => not after.meetings.has(it)).map(it => Change.cancel(it))
  fresh = after.meetings.keys().filter(it => not before.meetings.has(it)).map(it => Change.add(it))
  ended = before.after
    .filter(it => not after.after.has(it) and not it.is_canceled)
    .map(it => Change.lasting(Lasting { before: [it], after: none, exceptions: [] }))
  started = after.after
    .filter(it => not before.after.has(it) and not it.is_canceled)
    .map(it => Change.lasting(Lasting { before: [], after: it, exceptions: [] }))
  (gone + fresh + ended + started).sorted_by(change => change.day())
}

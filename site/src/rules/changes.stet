// What has to be done to a calendar to correct it. Days and meetings are by the clock at home.
import ./days { Day }
import ./outline { Outline }
import ./series { Meeting, Series }

pub type Change =
  | cancel(Meeting)
  | move(Meeting, to: Meeting)
  | add(Meeting)
  | bring_back(canceled: Day, Meeting)

pub fn Change.day(self) -> Day {
  match self {
    :cancel(meeting) | :move(meeting, _) | :add(meeting) => meeting.day
    :bring_back(day, _) => day
  }
}

// One title's events as they should now be, and how they came to be so.
pub data Rewrite { events: List<Series>, changes: List<Change> }

// Lists the changes from one outline to another, with no attempt at being brief.
pub fn between(before: Outline, after: Outline) -> List<Change> {
  gone = before.meetings.keys().filter(it => not after.meetings.has(it)).map(it => Change.cancel(it))
  fresh = after.meetings.keys().filter(it => not before.meetings.has(it)).map(it => Change.add(it))
  (gone + fresh).sorted_by(change => change.day())
}

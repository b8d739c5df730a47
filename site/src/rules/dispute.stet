// A dispute is one date on which the two calendars disagree about a meeting.
import json { Json }
import ./days { Day, Period }
import ./series { Meeting, Series }
import ./sides { Both, Side }

// What one calendar says about that meeting.
pub type Version = held(meeting: Meeting, planned: Day) | canceled(title: Text, day: Day) | absent
pub Version is Json

// What a series says about one of its planned dates.
pub fn Version.of(series: Series, planned: Day) -> Version {
  if series.meeting_for(planned) is some(meeting) { return :held(meeting, planned) }
  if series.cancels(planned) { :canceled(series.title, planned) } else { :absent }
}

// Whether one of a calendar's series says this. It takes none to say that a meeting is absent.
pub fn says(calendar: [Series], version: Version) -> Bool {
  (some(title), some(planned)) = (version.title(), version.planned()) else return true
  calendar.any(series => series.title == title and Version.of(series, planned) == version)
}

pub fn cancels(calendar: [Series], title: Str, day: Day) -> Bool {
  calendar.any(series => series.title == title and series.cancels(day))
}

// Whether a calendar cancels a meeting's date, or the date that it was moved from.
pub fn is_canceled_in(calendar: [Series], version: Version) -> Bool {
  :held(meeting, planned) = version else return false
  cancels(calendar, meeting.title, planned) or cancels(calendar, meeting.title, meeting.day)
}

pub fn Version.meeting(self) -> Meeting? {
  if self is :held(meeting, _) { meeting } else { none }
}

pub spec fn hold_the_same(a: Version, b: Version) -> Bool {
  a is :held(own, _) and b is :held(other, _) and own == other
}

pub fn Version.title(self) -> Text? {
  match self {
    :held(meeting, _) => meeting.title
    :canceled(title, _) => title
    :absent => none
  }
}

pub fn Version.planned(self) -> Day? {
  match self {
    :held(_, day) | :canceled(_, day) => day
    :absent => none
  }
}

// The day on which it's held or canceled.
pub fn Version.day(self) -> Day? {
  if self is :held(meeting, _) { meeting.day } else { @planned() }
}

pub fn Version.is_held_in(self, period: Period) -> Bool {
  self is :held(meeting, _) and period.has(meeting.day)
}

// Whether it's held in a period, was planned for it or is canceled in it.
pub spec fn Version.touches(self, period: Period) -> Bool {
  @is_held_in(period) or (@planned() is some(day) and period.has(day))
}

pub data Dispute {
  title: Text,
  versions: Both<Version>,
  // Whether each side's meeting is one that the other calendar has canceled, so that it comes back
  // only after a yes.
  needs_yes: Both<Bool>,
}

// Saved work has the field's older name.
pub Dispute is Json { needs_yes as "is_revival" }

pub fn Dispute.meeting(self, side: Side) -> Meeting? { @versions.of(side).meeting() }

pub fn Dispute.meetings(self) -> List<Meeting> {
  claim every meeting: Meeting { result.has(meeting) == @has(meeting) }

  Side.all.filter_map(side => @meeting(side))
}

pub spec fn Dispute.has(self, meeting: Meeting) -> Bool {
  @meeting(:director) == meeting or @meeting(:team) == meeting
}

// Another period may pair a meeting with another partner, which makes it part of another dispute.
pub spec fn Dispute.overlaps(self, other: Dispute) -> Bool {
  self != other and any side: Side { hold_the_same(@versions.of(side), other.versions.of(side)) }
}

pub fn Dispute.meetings_have_its_title(self) -> Bool {
  (@meeting(:director)?.title else @title) == @title
    and (@meeting(:team)?.title else @title) == @title
}

pub fn Dispute.is_titled_by_first_version(self) -> Bool {
  (@versions.director.title() else @versions.team.title()) == @title
}

// Returns the days that its meetings are held on, planned for or canceled on.
pub fn Dispute.dates(self) -> List<Day> {
  claim every side: Side {
    if @meeting(side) is some(meeting) { result.has(meeting.day) }
  }

  Both { director, team } = @versions
  [director.planned(), director.meeting()?.day, team.planned(), team.meeting()?.day].filter_map(
    it => it
  )
}

// A dispute is dated by the earlier of its meetings. So one that's dated after some day can't
// reach back before it, however far a meeting was moved.
pub fn Dispute.day(self) -> Day {
  claim every side: Side {
    if @meeting(side) is some(meeting) { result <= meeting.day }
  }

  claim result == days.latest or any side: Side { @meeting(side)?.day == result }

  min(day_held(@versions.director), day_held(@versions.team))
}

fn day_held(version: Version) -> Day {
  if version is :held(meeting, _) { meeting.day } else { days.latest }
}

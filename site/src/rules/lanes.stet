// What a subject's timeline shows, in a lane for each calendar and one for the merged calendar.
import ./choices { Choices, keeps }
import ./days { Day, Period }
import ./differences { Subject }
import ./dispute { Dispute }
import ./series { Meeting }
import ./sides { Side }

pub type Look = agreed | director | team | canceled | open

// `lean` is 1 for a meeting that starts later in the day than is usual, and -1 if it's earlier.
pub data Mark { day: Day, look: Look, lean: Int = 0 }

pub fn calendar_lane(subject: Subject, side: Side) -> List<Mark> {
  agreed(subject) + subject.disputes.filter_map(dispute => version_mark(subject, dispute, side))
}

pub fn merged_lane(subject: Subject, choices: Choices) -> List<Mark> {
  agreed(subject) + subject.disputes.flat_map(dispute => outcome(subject, dispute, choices))
}

fn agreed(subject: Subject) -> List<Mark> {
  subject.agreed.map(meeting => meeting_mark(subject, meeting, :agreed))
}

fn version_mark(subject: Subject, dispute: Dispute, side: Side) -> Mark? {
  look: Look = if side == :director { :director } else { :team }
  match dispute.versions.of(side) {
    :held(meeting, _) => meeting_mark(subject, meeting, look)
    :canceled(_, day) => Mark { day, look: :canceled }
    :absent => none
  }
}

fn meeting_mark(subject: Subject, meeting: Meeting, look: Look) -> Mark {
  usual = subject.agreed.first() else subject.disputes[0].meeting(:director) else meeting
  Mark { day: meeting.day, look, lean: (meeting.slot.start - usual.slot.start).clamp(-1, 1) }
}

fn outcome(subject: Subject, dispute: Dispute, choices: Choices) -> List<Mark> {
  choice = choices.get(dispute) else return [Mark { day: dispute.day(), look: :open }]
  kept = Side.all.filter(side => keeps(choice, side) and dispute.meeting(side) is not none)
  if kept.is_empty() { return [Mark { day: dispute.day(), look: :canceled }] }
  kept.filter_map(side => version_mark(subject, dispute, side))
}

// Returns how far along the timeline the middle of a day is, as a percentage. A meeting that was
// shifted out of the period is drawn at its edge.
pub fn position(day: Day, period: Period) -> F64 {
  (100.0 * (F64(day - period.first) + 0.5) / F64(period.length())).clamp(0.0, 100.0)
}

pub fn nearest(subject: Subject, percent: F64, period: Period) -> Dispute? {
  day = period.first + (percent / 100.0 * F64(period.length())).to_int_clamped(0, period.length())
  subject.disputes.min_by(dispute => (dispute.day() - day).abs())
}

// Returns the days at which to name the month: each month's first, or fewer in a long period.
pub fn month_starts(period: Period) -> List<Day> {
  stride = period.length().ceil_div(250)
  var found = List<Day>()
  for day in period.first..=period.last {
    if days.date(day).day == 1 and (days.date(day).month - 1) % stride == 0 { found.push(day) }
  }

  found
}

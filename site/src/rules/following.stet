// After the period, one calendar may take the other's meetings of a title in place of its own.
import ./compare { Calendars, compare }
import ./days { Day, Period }
import ./dispute { Dispute }
import ./home_time
import ./series { Series }
import ./sides { Side }
import ./spelling

// Which calendar follows the other, by the key of a title.
pub type Followers = Map<Text, Side>

pub fn events_named(calendar: [Series], name: Str) -> List<Series> {
  calendar.filter(series => spelling.key(series.title) == name)
}

// Forgets the choice for each title whose events an edit has changed.
pub fn after_edit(take followers: Followers, before: [Series], after: [Series]) -> Followers {
  followers.retain((name, _) => events_named(before, name) == events_named(after, name))
  followers
}

// A canceled date may stand for one in the same month, which may be a move from further off.
const margin = 62

// Comparing takes more than twice as long for twice the dates, so it's done ten years at a time.
const days_at_once = 3653

// Takes one title's events. Returns the disputes, as a longer period would show them, over the
// other calendar's later meetings that would need a yes from the follower.
pub fn held_back(calendars: Calendars, follower: Side, period: Period, home: Str) -> List<Dispute> {
  leader = follower.other()
  spans(calendars, follower, period).flat_map(span => {
    disputes = compare(home_time.converted(calendars, span, home), span).disputes
    disputes.filter(
      dispute => dispute.is_revival.of(leader)
        and dispute.meeting(leader) is some(meeting)
        and meeting.day > period.last
    )
  })
}

// The first span takes in the period, so that a change of day is read as it is there.
fn spans(calendars: Calendars, follower: Side, period: Period) -> List<Period> {
  canceled = calendars.of(follower).flat_map(series => canceled_days(series))
  if canceled.is_empty() { return [] }
  moved = calendars.of(follower.other()).flat_map(series => series.moved_days())
  near = (canceled + moved).filter(day => day >= period.last - margin)
  near.group_by(day => max(day - period.last, 0) / days_at_once).map((decade, dates) => {
    span = Period { first: dates[0], last: dates[0] }.with_days(dates).widened(margin)
    if decade == 0 { Period { ..span, first: period.first } } else { span }
  })
}

fn canceled_days(series: Series) -> List<Day> {
  if series.is_canceled { return series.planned_days(days.all_time) }
  series.exceptions.keys().filter(day => series.cancels(day))
}

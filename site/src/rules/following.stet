// After the period, one calendar may take the other's meetings of a title in place of its own.
import ./compare { compare, comparison_of }
import ./days { ComparedPeriod, Day, Period }
import ./dispute { Dispute, Version }
import ./home_time { holds_at_home, says_at_home }
import ./series { Calendars, Meeting, Series }
import ./sides { Side }
import ./spelling
import ./zones { max_days_apart }

// Which calendar follows the other, by the key of a title.
pub type Followers = Map<Text, Side>

pub fn events_named(calendar: [Series], name: Str) -> List<Series> {
  calendar.filter(series => spelling.key(series.title) == name)
}

// Forgets the choice for each title whose events an edit has changed.
pub fn after_edit(take followers: Followers, before: [Series], after: [Series]) -> Followers {
  followers.retain((name, _) => events_named(before, name) == events_named(after, name))
  followers
}

// Returns those of the titles that the calendars differ about in the year after the period.
pub fn differing_later(
  titles: [Text],
  calendars: Calendars,
  period: Period,
  home: Str,
) -> List<Text> {
  first = Day.of(period.last + 1) else return []
  end = days.date(first).plus_months(12) else panic("a Day is far from the year 9999")
  names = Set.of(titles.map(title => spelling.key(title)))
  events: Calendars =
    calendars.map(own => own.filter(series => names.has(spelling.key(series.title))))
  later =
    comparison_of(events, Period { first, last: min(end.day_number() - 1, days.latest) }, home)
  differing = Set.of(later.disputes.map(dispute => spelling.key(dispute.title)))
  titles.filter(title => differing.has(spelling.key(title)))
}

// A canceled date may stand for one in the same month, which may be a move from further off.
const margin = 62

// Comparing takes more than twice as long for twice the dates, so it's done ten years at a time.
const days_at_once = 3653

// Takes one title's events. Returns the disputes, as a longer period would show them, over the
// other calendar's later meetings that would need a yes from the follower.
pub fn needing_yes(
  calendars: Calendars,
  follower: Side,
  period: ComparedPeriod,
  home: Str,
) -> List<Dispute> {
  claim every meeting: Meeting {
    if meeting.day > period.last and only_follower_cancels(calendars, follower, meeting, home) {
      any dispute in result { dispute.meeting(follower.other()) == meeting }
    }
  }

  claim if cancels_nothing(calendars.of(follower)) { result.is_empty() }

  compared = spans(calendars, follower, period)
  prove every meeting: Meeting {
    if meeting.day > period.last and only_follower_cancels(calendars, follower, meeting, home) {
      any span in compared { span.has(meeting.day) }
    }
  } by {
    prove any series in calendars.of(follower) {
      any day: Day {
        series.cancels(day) and (day - meeting.day).abs() <= max_days_apart
      }
    }
  }

  found = compared.flat_map(span => needing_yes_in(calendars, follower, span, home))
  found.filter(it => it.meeting(follower.other()) is some(meeting) and meeting.day > period.last)
}

pub spec fn cancels_nothing(calendar: [Series]) -> Bool {
  every series in calendar {
    every day: Day { not series.cancels(day) }
  }
}

// Whether only the other calendar holds a meeting, on a day that only the follower cancels.
pub spec fn only_follower_cancels(
  calendars: Calendars,
  follower: Side,
  meeting: Meeting,
  home: Str,
) -> Bool {
  (own, other) = (calendars.of(follower), calendars.of(follower.other()))
  canceled = Version.canceled(meeting.title, meeting.day)
  holds_at_home(other, meeting, home)
    and not holds_at_home(own, meeting, home)
    and says_at_home(own, canceled, home)
    and not says_at_home(other, canceled, home)
}

fn needing_yes_in(calendars: Calendars, follower: Side, span: Period, home: Str) -> List<Dispute> {
  claim every meeting: Meeting {
    if span.has(meeting.day) and only_follower_cancels(calendars, follower, meeting, home) {
      any dispute in result { dispute.meeting(follower.other()) == meeting }
    }
  }

  compare(calendars, span, home).disputes.filter(it => it.needs_yes.of(follower.other()))
}

// The first span takes in the period, so that a change of day is read as it is there.
fn spans(calendars: Calendars, follower: Side, period: ComparedPeriod) -> List<Period> {
  claim every series in calendars.of(follower) {
    every canceled: Day {
      every day: Day {
        if series.cancels(canceled)
            and day > period.last
            and (canceled - day).abs() <= max_days_apart {
          any span in result { span.has(day) }
        }
      }
    }
  }

  claim if cancels_nothing(calendars.of(follower)) { result.is_empty() }

  dropped = calendars.of(follower).flat_map(series => canceled_days(series))
  if dropped.is_empty() { return [] }
  prove calendars.of(follower).any(series => series.cancels(dropped[0]))
  moved = calendars.of(follower.other()).flat_map(series => series.moved_days())
  near = (dropped + moved).filter(day => day >= period.last - margin)
  prove every series in calendars.of(follower) {
    every day: Day {
      if series.cancels(day) and day >= period.last - margin { near.has(day) }
    }
  }

  spans_over(near, period)
}

fn spans_over(dates: [Day], period: ComparedPeriod) -> List<Period> {
  claim every day in dates {
    any span in result { reaches(span, day, period) }
  }

  decades = dates.group_by(day => max(day - period.last, 0) / days_at_once)
  decades.keys().map(decade => span_of(decades[decade], period, decade == 0))
}

fn span_of(dates: [Day], period: ComparedPeriod, is_first: Bool) -> Period {
  claim every day in dates { reaches(result, day, period) }

  span = Period { first: dates[0], last: dates[0] }.with_days(dates).widened(margin)
  if is_first { Period { ..span, first: period.first } } else { span }
}

// Whether a span has each day after the period that could be this one in another zone.
spec fn reaches(span: Period, day: Day, period: Period) -> Bool {
  span.first <= max(day - max_days_apart, period.last + 1)
    and min(day + max_days_apart, days.latest) <= span.last
}

fn canceled_days(series: Series) -> List<Day> {
  claim every day: Day { result.has(day) == series.cancels(day) }

  if series.is_canceled { return series.planned_days(days.all_time) }
  series.exceptions.keys().filter(day => series.cancels(day))
}

// All that the page keeps. The rest is worked out from this.
import json { Json }
import ./choices { Choices }
import ./compare { Calendars, Comparison, compare, stands }
import ./days { Day, Period }
import ./dispute { Dispute }
import ./months
import ./pairing
import ./series { Series }
import ./sides { Both, Side }
import ./spelling
import ./zones { max_days_apart }

// Two years is as much as a timeline can show.
pub type ComparedPeriod = Period where 0 <= it.last - it.first < 731

pub data Workspace is Json {
  calendars: Calendars,
  period: ComparedPeriod,
  choices: Choices = Choices(),
  // The device's zone is kept once there are events, so that traveling doesn't move any.
  home_zone: Text? = none,
}

// Two empty calendars, to be compared over the six months from the start of this one.
pub fn Workspace.blank(today: Day) -> Workspace {
  start = days.date(today).with_day(1)
  end = start.plus_months(6) else panic("a Day is far from the year 9999")
  Workspace {
    calendars: Both { director: [], team: [] },
    period: Period { first: start.day_number(), last: min(end.day_number() - 1, days.latest) },
  }
}

// The choices for disputes that the change ends are forgotten, in the period or out of it.
// Otherwise a meeting that was once brought back would come back unasked if it were canceled again.
pub fn Workspace.set_calendar(edit self, side: Side, take calendar: List<Series>, home: Str) {
  @home_zone = home
  before = Set.of(comparison_of(@calendars, @period, home).disputes)
  unseen = @choices.settled().filter(dispute => not before.has(dispute))

  // A yes can come after another tab has ended its dispute, and this change may start that again.
  @choices.forget(ended(unseen, @calendars, home))
  @calendars.of(side) = calendar
  @choices.forget(ended(unseen, @calendars, home))
  @choices.forget(before.difference(Set.of(comparison_of(@calendars, @period, home).disputes)))
}

// Returns those of the disputes that the calendars give no grounds for.
fn ended(disputes: [Dispute], calendars: Calendars, home: Str) -> Set<Dispute> {
  dates = disputes.flat_map(dispute => dispute.dates())
  first = dates.first() else return Set()
  local = at_home(spelling.unified(calendars), Period { first, last: first }.with_days(dates), home)
  Set.of(disputes.filter(dispute => not stands(dispute, local)))
}

pub fn comparison_of(calendars: Calendars, period: Period, home: Str) -> Comparison {
  compare(at_home(spelling.unified(calendars), period, home), period)
}

// Converts as much of each series from another zone as comparing the period could look at.
fn at_home(calendars: Calendars, period: Period, home: Str) -> Calendars {
  near = period.widened(max_days_apart)
  paired = pairing.window(calendars, near).widened(max_days_apart)

  // A move's date may shift one way, and the date that cancels it the other.
  with_origins = paired.with_days(moved_into(near, calendars)).widened(2 * max_days_apart)
  calendars.map(calendar => calendar.flat_map(series => {
    window = if series.is_canceled { with_origins } else { paired }
    is_monthly = series.repeat is :monthly(_, _)
    zones.localized(series, home, window.widened(if is_monthly { months.horizon } else { 0 }))
  }))
}

// Returns the dates from which meetings were moved into a period.
fn moved_into(period: Period, calendars: Calendars) -> List<Day> {
  (calendars.director + calendars.team).flat_map(
    series => series.exceptions.keys()
      .filter(planned => series.exceptions[planned] is :move(day, _) and period.has(day))
  )
}

// All that the page keeps. The rest is worked out from this.
import json { Json }
import ./choices { Choices }
import ./compare { Calendars, Comparison, compare }
import ./days { Day, Period }
import ./months
import ./pairing
import ./series { Series }
import ./sides { Both, Side }
import ./spelling
import ./zones

// Two years is as much as a timeline can show.
pub type ComparedPeriod = Period where 0 <= it.last - it.first < 731

pub data Workspace is Json {
  calendars: Calendars,
  period: ComparedPeriod,
  choices: Choices = Choices(),
  // The device's zone is kept once there are events, so that traveling doesn't move any.
  home_zone: Text? = none,
}

// Two empty calendars, to be compared over the six months from the start of this one.
pub fn Workspace.blank(today: Day) -> Workspace {
  start = days.date(today).with_day(1)
  end = start.plus_months(6) else panic("a Day is far from the year 9999")
  Workspace {
    calendars: Both { director: [], team: [] },
    period: Period { first: start.day_number(), last: min(end.day_number() - 1, days.latest) },
  }
}

// The choices for disputes that the change ends are forgotten. Otherwise a meeting that was once
// brought back would come back unasked if it were canceled a second time.
pub fn Workspace.set_calendar(edit self, side: Side, take calendar: List<Series>, home: Str) {
  @home_zone = home
  before = Set.of(comparison_of(@calendars, @period, home).disputes)
  @calendars.of(side) = calendar
  @choices.forget(before.difference(Set.of(comparison_of(@calendars, @period, home).disputes)))
}

pub fn comparison_of(calendars: Calendars, period: Period, home: Str) -> Comparison {
  // Two zones' dates can be two days apart.
  window = period.widened(pairing.reach + 2)
  monthly_window = pairing.window(calendars, period.widened(2)).widened(months.horizon)
  local = calendars.map(calendar => calendar.flat_map(series => {
    is_monthly = series.repeat is :monthly(_, _)
    zones.localized([series], home, if is_monthly { monthly_window } else { window })
  }))

  compare(spelling.unified(local), period)
}

// All that the page keeps. The rest is worked out from this.
import json { Json }
import ./choices { Choices }
import ./compare { Calendars, Comparison, compare }
import ./days { Day, Period }
import ./series { Series }
import ./sides { Both, Side }
import ./spelling

// Two years is as much as a timeline can show.
pub type ComparedPeriod = Period where 0 <= it.last - it.first < 731

pub data Workspace is Json {
  calendars: Calendars,
  period: ComparedPeriod,
  choices: Choices = Choices(),
}

// Two empty calendars, to be compared over the six months from the start of this one.
pub fn Workspace.blank(today: Day) -> Workspace {
  start = days.date(today).with_day(1)
  end = start.plus_months(6) else panic("a Day is far from the year 9999")
  Workspace {
    calendars: Both { director: [], team: [] },
    period: Period { first: start.day_number(), last: min(end.day_number() - 1, days.latest) },
  }
}

// The choices for disputes that the change ends are forgotten. Otherwise a meeting that was once
// brought back would come back unasked if it were canceled a second time.
pub fn Workspace.set_calendar(edit self, side: Side, take calendar: List<Series>) {
  before = Set.of(comparison_of(@calendars, @period).disputes)
  @calendars.of(side) = calendar
  @choices.forget(before.difference(Set.of(comparison_of(@calendars, @period).disputes)))
}

pub fn comparison_of(calendars: Calendars, period: Period) -> Comparison {
  compare(spelling.unified(calendars), period)
}

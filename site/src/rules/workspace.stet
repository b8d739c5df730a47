// All that the page keeps. The rest is worked out from this.
import json { Json }
import ./choices { Choices }
import ./compare { Calendars, Comparison, compare }
import ./days { Period }
import ./spelling

// Two years is as much as a timeline can show.
pub type ComparedPeriod = Period where 0 <= it.last - it.first < 731

pub data Workspace is Json {
  calendars: Calendars,
  period: ComparedPeriod,
  choices: Choices = Choices(),
}

pub fn comparison_of(calendars: Calendars, period: Period) -> Comparison {
  compare(spelling.unified(calendars), period)
}

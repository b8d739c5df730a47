// All that the page keeps. The rest is worked out from this.
import json { Json }
import ./choices { Choices }
import ./compare { Calendars, Comparison, compare }
import ./days { Period }
import ./spelling

pub data Workspace is Json { calendars: Calendars, period: Period, choices: Choices = Choices() }

pub fn comparison_of(calendars: Calendars, period: Period) -> Comparison {
  compare(spelling.unified(calendars), period)
}

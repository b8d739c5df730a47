// The page's state, and every way of changing it.
import ./example
import ./rules/differences
import ./rules/workspace { comparison_of }

var current = example.workspace()

pub live calendars = @current.calendars
pub live period = @current.period
pub live choices = @current.choices
pub live comparison = comparison_of(@calendars, @period)
pub live subjects = differences.subjects(@comparison)
pub live open_count = @choices.count_open(@comparison.disputes)

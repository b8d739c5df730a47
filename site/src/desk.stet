// The page's state, and every way of changing it.
import ./example
import ./rules/choices { Choice, Choices, Selection }
import ./rules/differences
import ./rules/stepping
import ./rules/workspace { comparison_of }

var current = example.workspace()

pub live calendars = @current.calendars
pub live period = @current.period
pub live choices = @current.choices
pub live comparison = comparison_of(@calendars, @period)
pub live subjects = differences.subjects(@comparison)
pub live open_count = @choices.count_open(@comparison.disputes)

var picked: Selection? = none

// What was picked may have been edited away, and then the first open difference stands in.
pub live selection: Selection? = if @picked is some(picked)
    and @comparison.disputes.has(picked.dispute) {
  picked
} else if @open_count > 0 {
  stepping.next_open(@subjects, @choices, none)
} else {
  stepping.next_open(@subjects, Choices(), none)
}

pub fn select(selected: Selection) { @picked = selected }

// Selecting keeps the panel where it is, so that a second click can't settle something else.
pub fn settle(selected: Selection, choice: Choice?) {
  select(selected)
  compared = copy @comparison
  @current.choices.settle(compared, selected, choice)
}

pub fn revive(selected: Selection, choice: Choice) {
  select(selected)
  @current.choices.revive(selected.dispute, choice)
}

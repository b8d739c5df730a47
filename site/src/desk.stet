// The page's state, and every way of changing it.
import locale
import storage
import extra/undo { History }
import ./example
import ./rules/choices { Choice, Choices, Selection }
import ./rules/compare { comparison_of }
import ./rules/days { ComparedPeriod, Day }
import ./rules/differences
import ./rules/dispute { Dispute }
import ./rules/notices { Entry }
import ./rules/series { Series }
import ./rules/sides { Side }
import ./rules/stepping
import ./rules/workspace { Workspace }
import ./rules/zones

var device_zone: Text = if locale.zone_name() is some(name) and zones.is_known(name) {
  name
} else {
  "UTC"
}

var history = History<Workspace>.new(max_steps: 100)

// Undo would erase what another tab has done, so its change clears the history here.
live saved = storage.slot("workspace", example.workspace(), on.outside_change: @history.clear())

pub live calendars = @saved.value.calendars
pub live period = @saved.value.period
pub live choices = @saved.value.choices
pub live followers = @saved.value.followers
pub live home_zone = @saved.value.home_zone else @device_zone
pub live comparison = comparison_of(@calendars, @period, @home_zone)
pub live subjects = differences.subjects(@comparison)
pub live open_count = @choices.count_open(@comparison.disputes)

pub live is_unreadable = @saved.is_unreadable
pub live is_blank = @calendars.director.is_empty() and @calendars.team.is_empty()
pub live is_example = @calendars == example.workspace().calendars

pub table Step | label: Str {
  calendars    | "Calendars"
  differences  | "Differences"
  merged       | "Merged"
  changes      | "Changes"
}

pub var step = Step.differences

pub fn show(shown: Step) { @step = shown }

var picked: Selection? = none

// What was picked may have been edited away, and then the first open difference stands in.
pub live selection: Selection? = if @picked is some(picked)
    and @comparison.disputes.has(picked.dispute) {
  picked
} else if @open_count > 0 {
  stepping.next_open(@subjects, @choices, none)
} else {
  stepping.next_open(@subjects, Choices(), none)
}

pub fn select(selected: Selection) { @picked = selected }

// Selecting keeps the panel where it is, so that a second click can't settle something else.
pub fn settle(selected: Selection, choice: Choice?) {
  select(selected)
  compared = copy @comparison
  change(it => it.choices.settle(compared, selected, choice))
}

pub fn revive(selected: Selection, choice: Choice) {
  select(selected)
  change(it => it.choices.revive(selected.dispute, choice))
}

// Returns false, and settles nothing, if another tab has changed which dates are due.
pub fn settle_rest(side: Side, from: Day, announced: [Dispute]) -> Bool {
  @saved.read_again()
  compared = copy @comparison
  var is_done = false
  change(it => is_done = it.choices.settle_rest(compared, side, from, announced))
  is_done
}

// Returns how many settled dates that reopens.
pub fn set_period(chosen: ComparedPeriod) -> Int {
  @saved.read_again()
  before = copy @comparison
  change(it => it.set_period(chosen))
  @choices.count_reopened(before, @comparison, chosen)
}

// Returns false if that's refused.
pub fn follow(title: Str, follower: Side?) -> Bool {
  var is_allowed = true
  change(it => is_allowed = it.follow(title, follower))
  is_allowed
}

pub fn apply_corrections() {
  @saved.read_again()
  home = copy @home_zone
  change(it => it.apply_corrections(home))
}

fn change_calendar(side: Side, make_change: fn(edit List<Series>)) {
  @saved.read_again()
  home = copy @home_zone
  var calendar = copy @calendars.of(side)
  make_change(edit calendar)
  change(it => it.set_calendar(side, calendar, home))
}

pub fn set_calendar(side: Side, calendar: List<Series>) {
  change_calendar(side, it => it = calendar)
}

pub fn add_events(side: Side, entries: [Entry]) {
  change_calendar(side, it => it = notices.add(it, entries, @home_zone).calendar)
}

// An event is found by its value, since another tab may have moved it or changed it meanwhile.
pub fn put_event(side: Side, before: Series, after: Series) {
  change_calendar(side, calendar => match calendar.find(before) {
    some(index) => calendar[index] = after
    none => calendar.push(after)
  })
}

pub fn remove_event(side: Side, series: Series) {
  change_calendar(side, calendar => {
    if calendar.find(series) is some(index) { calendar.remove(index) }
  })
}

pub fn load_example() {
  @saved.read_again()
  if @is_blank { change(it => it = example.workspace()) }
}

pub fn start_afresh() {
  today = locale.local_date(Clock.now()).map(date => days.from_date(date)) else none
  blank = Workspace.blank(today else @period.first)
  @saved.read_again()
  if @is_example { change(it => it = blank) }
  show(:calendars)
}

pub live can_undo = @history.can_undo()
pub live can_redo = @history.can_redo()

// A tab that was frozen may not have heard what another has saved.
fn newest() -> Workspace {
  @saved.read_again()
  @saved.value
}

fn change(make_change: fn(edit Workspace)) {
  var current = newest()
  @history.change(edit current, it => make_change(edit it))
  @saved.set(current)
}

pub fn undo() {
  var current = newest()
  if @history.undo(edit current) { @saved.set(current) }
}

pub fn redo() {
  var current = newest()
  if @history.redo(edit current) { @saved.set(current) }
}

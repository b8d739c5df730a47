// The page's state, and every way of changing it.
import locale
import storage
import extra/undo { History }
import ./example
import ./rules/choices { Choice, Choices, Selection }
import ./rules/compare { comparison_of }
import ./rules/days { ComparedPeriod, Day }
import ./rules/differences
import ./rules/dispute { Dispute }
import ./rules/notices { Entry }
import ./rules/series { Calendars, Series }
import ./rules/sides { Side }
import ./rules/stepping
import ./rules/workspace { Workspace }
import ./rules/zones

var device_zone: Text = if locale.zone_name() is some(name) and zones.is_known(name) {
  name
} else {
  "UTC"
}

var history = History<Workspace>.new(max_steps: 100)

// Undo would erase what another tab has done, so its change clears the history here.
live saved = storage.slot("workspace", example.workspace(), on.outside_change: @history.clear())

pub live calendars = @saved.value.calendars
pub live period = @saved.value.period
pub live choices = @saved.value.choices
pub live followers = @saved.value.followers
pub live home_zone = @saved.value.home_zone else @device_zone
pub live comparison = comparison_of(@calendars, @period, @home_zone)
pub live subjects = differences.subjects(@comparison)
pub live open_count = @choices.count_open(@comparison.disputes)

pub live is_unreadable = @saved.is_unreadable
pub live is_blank = are_blank(@calendars)
pub live is_example = are_the_example(@calendars)

fn are_blank(both: Calendars) -> Bool { both.director.is_empty() and both.team.is_empty() }
fn are_the_example(both: Calendars) -> Bool { both == example.workspace().calendars }

pub table Step | label: Str {
  calendars    | "Calendars"
  differences  | "Differences"
  merged       | "Merged"
  changes      | "Changes"
}

pub var step = Step.differences

pub fn show(shown: Step) { @step = shown }

var picked: Selection? = none

// What was picked may have been edited away, and then the first open difference stands in.
pub live selection: Selection? = if @picked is some(picked)
    and @comparison.disputes.has(picked.dispute) {
  picked
} else if @open_count > 0 {
  stepping.next_open(@subjects, @choices, none)
} else {
  stepping.next_open(@subjects, Choices(), none)
}

pub fn select(selected: Selection) { @picked = selected }

// Selecting keeps the panel where it is, so that a second click can't settle something else.
pub fn settle(selected: Selection, choice: Choice?) {
  select(selected)

  // She chose among the dates that this tab showed, whatever another has saved since.
  shown = copy @comparison
  change(it => it.choices.settle(shown, selected, choice))
}

pub fn revive(selected: Selection, choice: Choice) {
  select(selected)
  change(it => it.choices.revive(selected.dispute, choice))
}

// Returns false, and settles nothing, if another tab has changed which dates are due.
pub fn settle_rest(side: Side, from: Day, announced: [Dispute]) -> Bool {
  change(it => it.choices.settle_rest(@comparison, side, from, announced))
}

// Returns how many settled dates that reopens.
pub fn set_period(chosen: ComparedPeriod) -> Int {
  before = change(it => {
    compared = copy @comparison
    it.set_period(chosen)
    compared
  })

  @choices.count_reopened(before, @comparison, chosen)
}

// Returns false if that's refused.
pub fn follow(title: Str, follower: Side?) -> Bool { change(it => it.follow(title, follower)) }

pub fn apply_corrections() { change(it => it.apply_corrections(@home_zone)) }

fn change_calendar(side: Side, make_change: fn(edit List<Series>)) {
  change(it => {
    var calendar = copy it.calendars.of(side)
    make_change(edit calendar)
    it.set_calendar(side, calendar, @home_zone)
  })
}

pub fn set_calendar(side: Side, calendar: List<Series>) {
  change_calendar(side, it => it = calendar)
}

pub fn add_events(side: Side, entries: [Entry]) {
  change_calendar(side, it => it = notices.add(it, entries, @home_zone).calendar)
}

// An event is found by its value, since another tab may have moved it or changed it meanwhile.
pub fn put_event(side: Side, before: Series, after: Series) {
  change_calendar(side, calendar => match calendar.find(before) {
    some(index) => calendar[index] = after
    none => calendar.push(after)
  })
}

pub fn remove_event(side: Side, series: Series) {
  change_calendar(side, calendar => {
    if calendar.find(series) is some(index) { calendar.remove(index) }
  })
}

pub fn load_example() {
  if are_blank(newest().calendars) { change(it => it = example.workspace()) }
}

pub fn start_afresh() {
  today = locale.local_date(Clock.now()).map(date => days.from_date(date)) else none
  blank = Workspace.blank(today else @period.first)
  if are_the_example(newest().calendars) { change(it => it = blank) }
  show(:calendars)
}

pub live can_undo = @history.can_undo()
pub live can_redo = @history.can_redo()

// A tab that was frozen may not have heard what another has saved, and a change that started from
// what it shows would erase that. This brings the live values up to date too.
fn newest() -> Workspace {
  @saved.read_again()
  @saved.value
}

// Makes one step for Undo, saves it, and returns what `make_change` does. While that runs, the live
// values are those of the workspace as it was given.
fn change<T>(make_change: fn(edit Workspace) -> T) -> T {
  before = newest()
  var after = copy before
  outcome = make_change(edit after)
  if after != before { @history.record(before) }
  @saved.set(after)
  outcome
}

pub fn undo() {
  var current = newest()
  if @history.undo(edit current) { @saved.set(current) }
}

pub fn redo() {
  var current = newest()
  if @history.redo(edit current) { @saved.set(current) }
}

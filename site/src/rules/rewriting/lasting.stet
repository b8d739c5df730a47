// Writes a lasting change by ending a repeat, starting another, or both. rounds.stet finds the
// stretches of dates over which an attempt at that would pay, and this file picks and writes them.
import ../changes { Change, Lasting }
import ../days { Period }
import ../fitting
import ../goal { Goal }
import ../series { Meeting, Series, single_event }
import ../zones
import ./rounds { Round }
import ./tracks { Date, Track, hold }
import ./work { Work }

// A change to one date is just a skip or a move, so a lasting one has to save this many of those.
const fewest_saved = 2

// It takes more dates to tell a repeat that's written date by date.
const fewest_listed = 3

// One of the calendar's repeats to end, by its index, and a repeat to start. A stretch has to gain
// so much to be worth it.
data Attempt { own: Int? = none, pattern: Track? = none, least_gain: Int = fewest_saved }

pub fn write(edit work: Work, goal: Goal, window: Period) {
  for index in 0..work.own.size { undo_moves(edit work, index) }
  starts = starts_for(work, goal, window)
  losing =
    List.filled_by(work.own.size, index => index).filter(index => loses_some(work, work.own[index]))

  // Ending one repeat and starting another goes first, or it would be told as two changes.
  make(edit work, losing.flat_map(own => starts.map(start => Attempt { ..start, own })))

  // A repeat may then start by itself, but not with meetings that are only moves of another's
  // dates.
  work.to_move = meetings_to_move_to(work)
  make(edit work, starts.filter(it => it.pattern is some(track) and track.is_live_repeat()))

  // Ending a repeat with nothing in its place is for the dates that are still unwanted after that.
  make(edit work, losing.map(own => Attempt { own }))
}

fn meetings_to_move_to(work: Work) -> Set<Meeting> {
  repeats = work.own.filter(track => track.is_live_repeat())
  Set.of(repeats.flat_map(track => track.remaining().filter_map(date => work.replacement(date))))
}

// A repeat that was shifted date by date only has to lose those moves.
fn undo_moves(edit work: Work, index: Int) {
  Track { series, dates, .. } = copy work.own[index]
  undone = dates.filter(date => work.loses(date) and work.missing.has(date.usual))
  for _, group in undone.group_by(
    date => date.meeting().map(it => (it.day - date.usual.day, it.slot))
  ) {
    if group.size < fewest_listed { continue }
    planned = Set.of(group.map(date => date.planned))
    for date in group {
      work.own[index].series.exceptions.swap_remove(date.planned)
      work.missing.swap_remove(date.usual)
    }

    for edit date in work.own[index].dates {
      if planned.has(date.planned) { date.version = :held(date.usual, date.usual.day) }
    }

    passed = dates.filter(date => group[0].planned < date.planned < group[group.size - 1].planned)
    work.changes.push(:lasting(Lasting {
      before: group.filter_map(date => date.meeting()).map(meeting => single_event(meeting)),
      after: part_of(series, group),
      exceptions: passed
        .filter(date => date.meeting() != date.usual)
        .filter_map(date => left_as_it_is(work, date)),
    }))
  }
}

fn left_as_it_is(work: Work, date: Date) -> Change? {
  if date.version is :canceled(_, day) and work.replacement(date) is none {
    return :keep_canceled(day, day)
  }

  :keep(try work.kept(date))
}

fn loses_some(work: Work, track: Track) -> Bool {
  track.is_live_repeat() and (work.loses_tail(track) or track.dates.any(date => work.loses(date)))
}

// Returns the repeats that could be started. The other calendar's own come first, and then any that
// it has written date by date.
fn starts_for(work: Work, goal: Goal, window: Period) -> List<Attempt> {
  zone = goal.own().first_where(series => series.repeat is not :once)?.zone else none
  meetings = goal.kept.keys().filter(meeting => work.missing.has(meeting))
  fitted = fitting.propose(
    meetings.map(it => zones.meeting_in(it, goal.home, zone else goal.home)).sorted()
  )
  written = goal.other().map(series => (series, fewest_saved))
    + fitted.map(series => (with_real_skips(Series { ..series, zone }, goal), fewest_listed))
  written.filter(it => it.0.repeat is not :once).map(((series, least_gain)) => Attempt {
    pattern: Track.of(series, window, goal.home),
    least_gain,
  })
}

// Fitting skips any date that has no meeting, but only one that was canceled may be written so.
fn with_real_skips(take fitted: Series, goal: Goal) -> Series {
  fitted.exceptions.retain(
    (day, exception) => exception is :skip and goal.other().any(it => it.cancels(day))
  )
  fitted
}

// The attempt with the best stretch goes first, and the others get what it leaves.
fn make(edit work: Work, attempts: [Attempt]) {
  ranked =
    attempts.filter_map(attempt => (try runs(work, attempt).map(run => merit(run)).max(), attempt))
  for (_, attempt) in ranked.sorted_by(it => -it.0) {
    for run in runs(work, attempt) { apply(edit work, attempt, run) }
  }
}

fn gain(run: [Round]) -> Int { run.sum(round => round.gain) }

// A date that's changed into its partner counts for more than one dropped and one added.
fn merit(run: [Round]) -> Int { gain(run) + 2 * links(run) }

fn links(run: [Round]) -> Int {
  run.count(round => round.gain > 0 and round.own is not none and round.other is not none)
}

fn runs(work: Work, attempt: Attempt) -> List<List<Round>> {
  all = rounds.between(work, attempt.own.map(index => work.own[index]), attempt.pattern)
  rounds.stretches(all).filter(run => is_lasting(work, attempt, run))
}

fn is_lasting(work: Work, attempt: Attempt, run: [Round]) -> Bool {
  pattern = attempt.pattern else return gain(run) >= attempt.least_gain
  ends_own = run.any(round => round.ends_own or (round.own is some(date) and work.loses(date)))
  is_endless = run[run.size - 1].starts_other
  gain(run) >= attempt.least_gain
    and (is_endless or run.count(round => round.other is not none) >= 2)
    and (ends_own or attempt.own is none)
    and (is_endless or links(run) > 0 or not pattern.series.is_canceled)
}

fn apply(edit work: Work, attempt: Attempt, run: [Round]) {
  exceptions = run.flat_map(round => exceptions_in(work, round))
  before = match attempt.own {
    some(index) => [cut_out(edit work.own[index], run)].list()
    none => remove_single_events(edit work, run)
  }

  after = attempt.pattern.map(pattern => started(pattern, run, work.home))
  if after is some(series) { work.added.push(series) }
  if run[run.size - 1].starts_other and attempt.pattern is some(pattern) {
    work.missing_tails.retain(tail => pattern.tail != tail)
  }

  for round in run {
    if round.meeting is some(meeting) { work.missing.swap_remove(meeting) }
  }

  is_canceled = after?.is_canceled == true
  work.changes.push(:lasting(Lasting {
    before,
    after: if is_canceled { none } else { after },
    exceptions: exceptions.filter(it => not is_canceled or it is :keep(_)),
  }))
}

// Returns a series from the first of these dates to the last, or on through a tail.
fn part_of(series: Series, dates: [Date], tail: Series? = none) -> Series {
  first = dates.first()?.planned else tail?.first else panic("a run has a date or a tail")
  last = if tail is some(rest) { rest.last } else { dates.last()?.planned }
  Series { ..series, first, last, exceptions: Map() }
}

// Returns the part that's gone.
fn cut_out(edit track: Track, run: [Round]) -> Series {
  track.cut.extend(run.filter(round => not round.stays).filter_map(round => round.own?.planned))
  is_endless = run[run.size - 1].ends_own
  if is_endless { track.is_tail_cut = true }
  part_of(
    track.series,
    run.filter_map(round => round.own),
    if is_endless { track.tail } else { none },
  )
}

// A new repeat takes the place of the single events that its meetings were chosen over.
fn remove_single_events(edit work: Work, run: [Round]) -> List<Series> {
  held = Set.of(run.filter_map(round => round.meeting))
  var removed = List<Series>()
  for index in 0..work.own.size {
    :once = work.own[index].series.repeat else continue
    [date] = work.own[index].remaining() else continue
    if work.replacement(date) is some(meeting) and held.has(meeting) {
      work.own[index].cut.add(date.planned)
      removed.push(work.own[index].series)
    }
  }

  removed
}

fn started(pattern: Track, run: [Round], home: Str) -> Series {
  tail = if run[run.size - 1].starts_other { pattern.tail } else { none }
  var series = part_of(pattern.series, run.filter_map(round => round.other), tail)
  if series.is_canceled { return series }
  for round in run {
    date = round.other else continue
    is_held = round.meeting is some(meeting) and hold(edit series, date, meeting, home)
    if not is_held { series.exceptions[date.planned] = :skip }
  }

  series
}

// Says how a round departs from the new repeat, or what's notable about it.
fn exceptions_in(work: Work, round: Round) -> List<Change> {
  var found = List<Change>()
  if round.stays and round.own is some(own) {
    if left_as_it_is(work, own) is some(change) { found.push(change) }
  }

  date = round.other else return found
  canceled = date.meeting().map(meeting => work.canceled_here.get(meeting)) else none
  match (round.meeting, canceled) {
    (none, some(day)) => found.push(:keep_canceled(day, date.usual.day))
    (none, none) => found.push(:cancel(date.usual))
    (some(meeting), _) => {
      if work.canceled_here.get(meeting) is some(day) { found.push(:bring_back(day, meeting)) }
      if meeting != date.usual { found.push(:move(date.usual, meeting)) }
    }
  }

  found
}

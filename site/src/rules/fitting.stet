// Looks for a short way to write a set of meetings as repeats. `merge` checks what it proposes.
import ./days { Day, Period, Weekday }
import ./repeat { Interval, Repeat, month_days_of }
import ./series { Meeting, Series, single_event }

// `skip_cost` is what a skipped date takes from a run's score, to which a meeting adds 2.
data Style { skip_cost: Int, min_meetings: Int }

// No one style suits every series, so each is tried, and the shortest answer is kept.
const styles = [
  Style { skip_cost: 1, min_meetings: 4 },
  Style { skip_cost: 1, min_meetings: 2 },
  Style { skip_cost: 5, min_meetings: 2 },
]

const max_skips_in_a_row = 10
const max_days_moved = 7

// The meetings have to be in order of date.
pub fn propose(meetings: [Meeting]) -> List<Series> {
  meetings.group_by(meeting => meeting.title).values().flat_map(group => {
    attempts = styles.map(style => fit_title(group, style))
    attempts.min_by(attempt => line_count(attempt)) else panic("there are no styles")
  })
}

fn line_count(calendar: [Series]) -> Int { calendar.sum(series => 3 + series.exceptions.size) }

// Starts the best run that it can at the earliest meeting that's left, until none are.
fn fit_title(meetings: [Meeting], style: Style) -> List<Series> {
  var calendar = List<Series>(), strays = List<Meeting>()
  for _, alike in meetings.group_by(meeting => meeting.slot) {
    var unplaced = Set.of(alike.map(meeting => meeting.day))
    for meeting in alike {
      if not unplaced.has(meeting.day) { continue }
      span = Period { first: meeting.day, last: alike[alike.size - 1].day }
      if best_run(span, unplaced, style) is some(run) {
        calendar.push(place_run(meeting, run, edit unplaced))
      } else {
        strays.push(meeting)
      }
    }
  }

  for stray in strays { place_stray(stray, edit calendar) }
  calendar.sorted_by(series => series.first)
}

data Run { repeat: Repeat, last: Day, meetings: Int = 0, score: Int = 0 }

fn best_run(span: Period, unplaced: Set<Day>, style: Style) -> Run? {
  runs = candidates(span, unplaced).map(repeat => follow(repeat, span, unplaced, style))
  long_enough =
    runs.filter(run => run.meetings >= max(style.min_meetings, fewest_meetings(run.repeat)))
  long_enough.min_by(run => -run.score)
}

// Any two dates fit some pattern, so a repeat has to be seen to repeat.
fn fewest_meetings(repeat: Repeat) -> Int {
  match repeat {
    :once | :daily(_) => 3
    :weekly(_, weekdays, _) => 2 * weekdays.size
    :monthly(_, _) => 2
  }
}

// Returns the repeats that might start on the span's first day. The earlier one wins a tie.
fn candidates(span: Period, unplaced: Set<Day>) -> List<Repeat> {
  var found = List<Repeat>()
  for month_day in month_days_of(span.first) {
    for interval in [1, 2, 3, 4, 6, 12] { found.push(:monthly(interval, [month_day])) }
  }

  for length in [1, 7, 14, 28] {
    weekdays = weekdays_used(span.first, length, unplaced)
    for interval in 1..=6 { found.push_unique(:weekly(interval, weekdays, :monday)) }
  }

  next = unplaced.keys().filter(day => day > span.first).min() else return []
  if Interval.of(next - span.first) is some(interval) { found.push(:daily(interval)) }
  found
}

fn weekdays_used(first: Day, length: Int, unplaced: Set<Day>) -> List<Weekday> {
  used = unplaced.keys().filter(day => first <= day < first + length).map(day => days.weekday(day))
  Weekday.all.filter(weekday => used.has(weekday))
}

// Follows a repeat through the span, and ends it where its score was highest.
fn follow(repeat: Repeat, span: Period, unplaced: Set<Day>, style: Style) -> Run {
  var best = Run { repeat, last: span.first }
  var meetings = 0, score = 0, skips_in_a_row = 0
  for day in span.first..=span.last {
    if not repeat.falls_on(span.first, day) { continue }
    if unplaced.has(day) {
      meetings += 1
      score += 2
      skips_in_a_row = 0
      if score > best.score { best = Run { repeat, last: day, meetings, score } }
    } else {
      score -= style.skip_cost
      skips_in_a_row += 1
      if skips_in_a_row > max_skips_in_a_row { break }
    }
  }

  best
}

fn place_run(first: Meeting, run: Run, edit unplaced: Set<Day>) -> Series {
  var series = Series { ..single_event(first), repeat: run.repeat, last: run.last }
  for day in series.planned_days(days.all_time) {
    if not unplaced.swap_remove(day) { series.exceptions[day] = :skip }
  }

  series
}

// A stray meeting near a skipped date is written as a move from there, and any other on its own.
fn place_stray(stray: Meeting, edit calendar: List<Series>) {
  var gaps = List<(Int, Int, Day)>()
  for index, series in calendar {
    for day, exception in series.exceptions {
      distance = (day - stray.day).abs()
      if exception is :skip and distance <= max_days_moved { gaps.push((distance, index, day)) }
    }
  }

  match gaps.min() {
    some((_, index, day)) => calendar[index].exceptions[day] = :move(stray.day, stray.slot)
    none => calendar.push(single_event(stray))
  }
}

// Describes a difference in a sentence, such as "The team has it an hour later from March onward".
import ../rules/days { Day, Period }
import ../rules/differences { DayChange, Difference, Subject }
import ../rules/dispute { Dispute }
import ../rules/series { Meeting, Slot, minutes_a_day }
import ../rules/sides { Side }
import ./words

// Up to this many dates are named one by one.
const few = 3

pub fn describe(difference: Difference, subject: Subject, period: Period) -> Text {
  dates = Dates {
    own: own_days(difference),
    named: named_days(difference),
    others: other_days(difference, subject),
    period,
    // A change of weekday has named the weekdays already.
    names_weekday: difference.kind is not :altered(:later_by(-6..=-1 | 1..=6), _),
  }

  match difference.kind {
    :only_in(side) => "Only the {side.name} has it {dates.phrase()}"
    :canceled_by(side) => "The {side.name} canceled it {dates.phrase()}"
    :altered(:later_by(shift), _) if shift != 0 and dates.own.size == 1 =>
      one_move(difference.disputes[0], subject, dates)
    :altered(day_change, _) => {
      first = difference.disputes[0]
      changes = day_phrases(day_change, difference.disputes)
        + slot_phrases(held(first, :director).slot, held(first, :team).slot)
      "The team has it {words.list(changes)} {dates.phrase()}"
    }
  }
}

fn held(dispute: Dispute, side: Side) -> Meeting {
  dispute.meeting(side) else panic("an altered meeting is held in both calendars")
}

// A single move is told from the side that made it.
fn one_move(dispute: Dispute, subject: Subject, dates: Dates) -> Text {
  director = held(dispute, :director)
  planned = subject.moved_from.get(director) else dispute.versions.director.planned()
  side: Side = if planned == director.day { :team } else { :director }
  (from, to) = (held(dispute, side.other()), held(dispute, side))
  move = "on {dates.with_weekday(to.day)} instead of {dates.with_weekday(from.day)}"
  "The {side.name} has it {([move] + slot_phrases(from.slot, to.slot)).join(", ")}"
}

fn day_phrases(change: DayChange, disputes: [Dispute]) -> List<Text> {
  from = days.weekday(held(disputes[0], :director).day)
  to = days.weekday(held(disputes[0], :team).day)
  is_one_weekday = disputes.all(dispute => days.weekday(held(dispute, :director).day) == from)
  match change {
    :later_by(0) => []
    :later_by(shift) if is_one_weekday and shift.abs() < 7 => [
      "on {to.label}s instead of {from.label}s",
    ]
    :later_by(shift) => [signed(shift * minutes_a_day, "later", "earlier")]
    :monthly(names) => [
      "on {words.month_day(names.team)} instead of {words.month_day(names.director)}",
    ]
  }
}

fn slot_phrases(from: Slot, to: Slot) -> List<Text> {
  var phrases = List<Text>()
  if from.is_all_day() != to.is_all_day() {
    phrases.push("{words.hours(to)} instead of {words.hours(from)}")
  } else {
    if to.start != from.start {
      phrases.push(signed(to.start - from.start, "later", "earlier"))
    }

    if to.minutes != from.minutes {
      phrases.push(signed(to.minutes - from.minutes, "longer", "shorter"))
    }
  }

  if to.place != from.place { phrases.push(place_phrase(from.place, to.place)) }
  phrases
}

fn place_phrase(from: Str, to: Str) -> Text {
  if to.is_empty() { return "with no place" }
  if from.is_empty() { "in {to}" } else { "in {to} instead of {from}" }
}

fn signed(minutes: Int, more: Str, less: Str) -> Text {
  "{length(minutes.abs())} {if minutes > 0 { more } else { less }}"
}

fn length(minutes: Int) -> Text {
  units = [
    (7 * minutes_a_day, "a week", "weeks"),
    (minutes_a_day, "a day", "days"),
    (60, "an hour", "hours"),
  ]
  for (size, one, many) in units {
    if minutes == size { return one }
    if minutes % size == 0 { return "{minutes / size} {many}" }
  }

  if minutes < 120 {
    minutes.with_noun("minute", "minutes")
  } else {
    "{minutes / 60} hours {length(minutes % 60)}"
  }
}

fn own_days(difference: Difference) -> List<Day> {
  :canceled_by(side) = difference.kind else return difference.disputes.map(it => it.day())
  difference.disputes.filter_map(dispute => dispute.versions.of(side).planned()).sorted()
}

// A sentence that begins "The team has it" has to name the team's dates.
fn named_days(difference: Difference) -> List<Day> {
  if difference.kind is not :altered(_, _) { return own_days(difference) }
  difference.disputes.map(dispute => held(dispute, :team).day).sorted()
}

// Returns the dates that a difference stands out from. A long one is taken to run on through a
// cancellation or an odd date, since those get sentences of their own.
fn other_days(difference: Difference, subject: Subject) -> List<Day> {
  others = subject.differences.filter(
    other => other.kind != difference.kind and (is_long(other) or not is_long(difference))
  )
  subject.agreed.map(meeting => meeting.day)
    + others.flat_map(other => other.disputes.map(dispute => dispute.day()))
}

fn is_long(difference: Difference) -> Bool {
  match difference.kind {
    :canceled_by(_) => false
    // A monthly series has few dates in a period, even if it has changed its day for good.
    :altered(day_change, _) if day_change != :later_by(0) => difference.disputes.size >= few
    else => difference.disputes.size > few
  }
}

// `own` is in order, and isn't empty. `named` has the date to name for each of them.
data Dates {
  own: List<Day>,
  named: List<Day>,
  others: List<Day>,
  period: Period,
  names_weekday: Bool,
}

fn Dates.first(self) -> Day { @own[0] }
fn Dates.last(self) -> Day { @own[@own.size - 1] }
fn Dates.first_name(self) -> Text { @name(@named[0]) }
fn Dates.last_name(self) -> Text { @name(@named[@named.size - 1]) }

fn Dates.phrase(self) -> Text {
  if @own.size >= few and @is_unbroken() { return @stretch() }
  if @own.size <= few { return "on {words.list(@named.map(day => @name(day)))}" }

  weekday = days.weekday(@first())
  on_weekday = Dates { ..self, others: @others.filter(day => days.weekday(day) == weekday) }
  if @own.all(day => days.weekday(day) == weekday) and on_weekday.is_unbroken() {
    if not @names_weekday { return on_weekday.stretch() }
    is_weekly = @own.all(day => day == @last() or @own.any(next => next == day + 7))
    if is_weekly {
      return "each {days.weekday(@named[0]).label} {on_weekday.stretch()}"
    }
  }

  "on {@own.size} dates between {@first_name()} and {@last_name()}"
}

fn Dates.is_unbroken(self) -> Bool { not @others.any(day => @first() <= day <= @last()) }

fn Dates.stretch(self) -> Text {
  (first, last) = (@first(), @last())
  earlier = @others.filter(day => day < first)
  step = (last - first) / (@own.size - 1)

  // A series reaches an edge of the period if there's room for at most one more date before it.
  slack = max(2 * step, 7)
  reaches_start = earlier.is_empty() and first - @period.first < slack
  reaches_end = @others.all(day => day < last) and @period.last - last < slack
  starts_month = days.date(first).day <= step
    and earlier.all(day => days.month_number(day) < days.month_number(first))
  match (reaches_start, reaches_end) {
    (true, true) => "throughout"
    (true, false) => "until {@last_name()}"
    (false, true) if starts_month => "from {words.month(first)}{@year(first)} onward"
    (false, true) => "from {@first_name()} onward"
    (false, false) => "from {@first_name()} to {@last_name()}"
  }
}

fn Dates.year(self, day: Day) -> Text {
  if @period.spans_years() { " {days.date(day).year}" } else { "" }
}

fn Dates.name(self, day: Day) -> Text { words.date_in(@period, day) }
fn Dates.with_weekday(self, day: Day) -> Text { "{words.short_weekday(day)} {@name(day)}" }

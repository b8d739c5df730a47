// Lays one of a calendar's repeats beside one that could take its place, and finds the stretches of
// dates over which that one is the shorter way to write what's wanted.
import ../series { Meeting }
import ./tracks { Date, Track, move_to }
import ./work { Work }

// A date of either repeat, or one of each that stand for each other.
pub data Round {
  own: Date? = none,
  other: Date? = none,
  // How many exceptions are saved by writing it with the other repeat.
  gain: Int = 0,
  // What the other's date would hold.
  meeting: Meeting? = none,
  // Whether the calendar's own date would be left behind, as an event by itself.
  stays: Bool = false,
  // The last round may stand for all the dates after the window, of either repeat or of both.
  ends_own: Bool = false,
  starts_other: Bool = false,
}

// A round is none if the other repeat can't run through it. Without one, nothing replaces the
// dates.
pub fn between(work: Work, own: Track?, other: Track?) -> List<Round?> {
  found = aligned(work, own?.dates else [], other?.dates else []).map(pair => {
    if pair.0 is some(date) and own is some(track) and track.cut.has(date.planned) { return none }
    match (pair, other) {
      ((some(date), some(partner)), some(track)) => shared(work, date, partner, track)
      ((some(date), _), none) => dropped(work, date)
      ((some(date), _), _) => own_alone(work, date)
      ((none, date), _) => other_alone(work, date else panic("a round has a date"))
    }
  })

  found + [endless(work, own, other)]
}

// No number of exceptions could write an endless change.
const endless_gain = 100

fn endless(work: Work, own: Track?, other: Track?) -> Round? {
  ends_own = own is some(track) and work.loses_tail(track)
  starts_other = other is some(track) and work.lacks_tail(track)
  is_due = if starts_other {
    ends_own or own?.tail is none
  } else {
    // If a tail is missing, it's better for that one's repeat to end the calendar's own.
    ends_own and (other is none or work.missing_tails.is_empty())
  }

  if is_due { Round { gain: endless_gain, ends_own, starts_other } } else { none }
}

// Merges the dates, and keeps each repeat's in order even if their partners aren't.
fn aligned(work: Work, own: [Date], other: [Date]) -> List<(Date?, Date?)> {
  var by_meeting = Map<Meeting?, Int>(), by_day = Map<Int?, Int>()
  for index, date in other {
    if date.meeting() is not none { by_meeting[date.meeting()] = index }
    by_day[date.usual.day] = index
  }

  partners = own.map(
    date => by_meeting.get(date.meeting())
      else work.partners_of(date)
        .filter_map(it => if it is :canceled(_, day) {
          by_day.get(day)
        } else {
          by_meeting.get(it.meeting())
        })
        .first()
  )
  var claimed = Map<Int?, Int>()
  for index, partner in partners { claimed[partner] = index }

  var pairs = List<(Date?, Date?)>(), left = 0, right = 0
  while left < own.size and right < other.size {
    if partners[left] == right {
      pairs.push((own[left], other[right]))
      (left, right) = (left + 1, right + 1)
      continue
    }

    own_waits = (partners[left] else right) > right
    other_waits = (claimed.get(right) else left) > left
    if not own_waits and (other_waits or own[left].usual.day <= other[right].usual.day) {
      pairs.push((own[left], none))
      left += 1
    } else {
      pairs.push((none, other[right]))
      right += 1
    }
  }

  for date in own[left..] { pairs.push((date, none)) }
  for date in other[right..] { pairs.push((none, date)) }
  pairs
}

fn shared(work: Work, own: Date, other: Date, track: Track) -> Round? {
  (kept, taken) = (work.kept(own), work.lacking(other))
  if kept is not none and (taken is not none or track.series.is_canceled) {
    return Round { own, other, gain: -1, meeting: taken, stays: true }
  }

  meeting = taken else kept
  if meeting is some(held)
      and held != other.usual
      and move_to(track.series, held, work.home) is none {
    return none
  }

  gain = Int(meeting != own.usual) - Int(meeting != other.usual and not track.series.is_canceled)
  Round { own, other, gain: if meeting == own.meeting() { min(gain, 0) } else { gain }, meeting }
}

// A cancellation stays if a meeting needs a yes for it, and so does a meeting that's to be
// canceled.
fn own_alone(work: Work, own: Date) -> Round {
  if work.kept(own) is not none { return Round { own, gain: -1, stays: true } }
  meeting = own.meeting() else return Round { own, stays: work.partners.has(own.version) }
  if work.canceled_there.has(meeting) { return Round { own, stays: true } }
  Round { own, gain: Int(work.replacement(own) is none) }
}

fn dropped(work: Work, own: Date) -> Round? {
  round = own_alone(work, own)
  if round.stays or work.replacement(own) is not none { none } else { round }
}

// A skip is a cancellation, so the repeat can't run through a date that nobody canceled.
fn other_alone(work: Work, other: Date) -> Round? {
  meeting = other.meeting() else return Round { other }
  if work.missing.has(meeting) {
    if work.to_move.has(meeting) { return none }
    return Round { other, gain: Int(meeting == other.usual), meeting }
  }

  if work.wanted.has(meeting) {
    return if meeting == other.usual { none } else { Round { other } }
  }

  if work.canceled_here.has(meeting) { Round { other, gain: -1 } } else { none }
}

// A stretch ends rather than take on more exceptions than this, with nothing gained between them.
const max_setback = 3

// Returns the stretches that gain the most. Each begins and ends with a round that gains.
pub fn stretches(rounds: [Round?]) -> List<List<Round>> {
  var found = List<List<Round>>(), start = 0
  while start < rounds.size {
    end = stretch_end(rounds, start)
    if end > start { found.push(rounds[start..end].filter_map(it => it)) }
    start = max(end, start + 1)
  }

  found
}

fn stretch_end(rounds: [Round?], start: Int) -> Int {
  var end = start, gain = 0, best = 0
  for index in start..rounds.size {
    round = rounds[index] else break
    gain += round.gain
    if round.gain > 0 and gain >= best { (end, best) = (index + 1, gain) }
    if end == start or gain < best - max_setback { break }
  }

  end
}

// A meeting may be written twice, or have several dates moved to it. It still counts once.
import ./days { Day }
import ./series { Meeting, Occurrence }

// Returns the one date that each meeting counts as planned for. That's a date that it was moved
// from and the other calendar cancels, so that it needs a yes, or else the furthest of its dates.
pub fn planned_days(
  occurrences: [Occurrence],
  is_canceled_by_other: readonly fn(Occurrence) -> Bool,
) -> Map<Meeting, Day> {
  claim every found in occurrences { result.has(found.meeting) }
  claim every meeting, planned in result { occurrences.has(Occurrence { meeting, planned }) }

  canceled = Set.of(occurrences.filter(it => it.days_moved() != 0 and is_canceled_by_other(it)))
  ranked = occurrences.sorted_by(it => (canceled.has(it), it.days_moved().abs(), it.days_moved()))

  // A Map keeps the last value that it's given for a key.
  Map.of(ranked, found => (found.meeting, found.planned))
}

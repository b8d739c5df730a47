// Which dispute to offer next, and with what scope.
import ./choices { Choices, Selection }
import ./differences { Difference, Subject }
import ./dispute { Dispute }

// Selects a difference at its first open date. The following dates are included only if most of
// them belong to it, so that two odd dates don't sweep up a later change with them.
pub fn start_of(difference: Difference, subject: Subject, choices: Choices) -> Selection {
  dispute =
    difference.disputes.first_where(it => choices.get(it) is none) else difference.disputes[0]
  following = Selection { dispute, scope: :following }
  own = difference.disputes.count(it => following.covers(it))
  is_most = own > 1 and 2 * own > subject.disputes.count(it => following.covers(it))
  if is_most { following } else { Selection { dispute, scope: :date } }
}

// Returns the first difference with an open date after the one that `current` is in, going round
// from the end to the start.
pub fn next_open(subjects: [Subject], choices: Choices, current: Dispute?) -> Selection? {
  var before = List<Selection>(), is_past = current is none
  for subject in subjects {
    for difference in subject.differences {
      if choices.count_open(difference.disputes) > 0 {
        if is_past { return start_of(difference, subject, choices) }
        before.push(start_of(difference, subject, choices))
      }

      if current is some(dispute) and difference.disputes.has(dispute) { is_past = true }
    }
  }

  before.first()
}

// Writes the chosen meetings as repeats again.
import ./choices { Choices, is_chosen }
import ./comparison { Comparison }
import ./days { all_time }
import ./fitting
import ./series { Meeting, Series, expand, produces, single_event }

pub fn merge(comparison: Comparison, choices: Choices) -> List<Series> {
  // The merged calendar produces just the chosen meetings, within the period and beyond it.
  claim every meeting: Meeting {
    produces(result, meeting) == is_chosen(choices, comparison, meeting)
  }

  as_repeats(Set.of(choices.chosen(comparison)).keys().sorted())
}

// The search for repeats isn't trusted. If its answer should miss a meeting, add one or hold one
// twice, the meetings are written one by one.
fn as_repeats(meetings: [Meeting]) -> List<Series> {
  claim every meeting: Meeting { produces(result, meeting) == meetings.has(meeting) }

  proposal = fitting.propose(meetings)
  if expand(proposal, all_time).sorted() == meetings { return proposal }
  as_single_events(meetings)
}

fn as_single_events(meetings: [Meeting]) -> List<Series> {
  claim every meeting: Meeting { produces(result, meeting) == meetings.has(meeting) }

  meetings.map(meeting => single_event(meeting))
}

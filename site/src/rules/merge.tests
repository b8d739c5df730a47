import ../helpers {
  Sketch, compared, day, drawn, half_year, hour, moving, period, skipping, weekly,
}
import ./choices { Choice, Scope, Selection }
import ./dispute { cancels }
import ./repeat { Repeat }

fn meetings_of(calendar: [Series]) -> List<Meeting> {
  Set.of(expand(calendar, half_year)).keys().sorted()
}

fn rewritten(calendar: [Series]) -> List<Series> { as_repeats(meetings_of(calendar)) }

const mondays = weekly("01-04", until: "06-28")

expect rewritten([]).is_empty()

test "a series with a skip and a move comes back as it was written" {
  written = moving(skipping(mondays, "01-11"), "03-01", "03-03", at: 14)
  expect rewritten([written]) == [written]
}

test "single events on every Monday become one series" {
  expect rewritten(as_single_events(meetings_of([mondays]))) == [mondays]
}

test "a series that changes its hour becomes two" {
  halves = [weekly("01-04", until: "02-22"), weekly("03-01", at: 10, until: "06-28")]
  expect rewritten(halves) == halves
}

test "each kind of repeat is recognized" {
  (first, last, repeat) = each(
    ("01-04", "06-30", Repeat.weekly(1, days.workdays, :monday)),
    ("01-08", "06-25", :weekly(2, [:monday, :friday], :monday)),
    ("01-07", "06-03", :monthly(1, [:nth(1, :thursday)])),
    ("01-29", "06-25", :monthly(1, [:last(:friday)])),
    ("01-29", "06-30", :monthly(1, [:last_workday])),
    ("01-15", "04-15", :monthly(3, [:date(15)])),
    ("01-01", "03-02", :daily(10)),
  )
  written = Series { ..weekly(first, until: last), repeat }
  expect rewritten([written]) == [written]
}

test "two unrelated dates aren't made into a repeat" {
  events = ["01-05", "01-15"].map(date => Series { title: "Sync", slot: hour(9), first: day(date) })
  expect rewritten(events) == events
}

test "the search's answer is exact, so the fallback isn't needed" (sketches: [Sketch; 3]) {
  meetings = meetings_of(drawn(sketches))
  expect expand(fitting.propose(meetings), all_time).sorted() == meetings
}

test "settling leaves the merged calendar's earlier dates and cancellations alone" (
  director: [Sketch; 2],
  team: [Sketch; 2],
  steps: [(u8, Scope, Choice); 3],
) {
  (left, right) = (drawn(director), drawn(team))
  comparison = compared(left, right)
  if comparison.disputes.is_empty() { return }
  var choices = Choices(), before = comparison.agreed
  for (index, scope, choice) in steps {
    dispute = comparison.disputes[index % comparison.disputes.size]
    choices.settle(comparison, Selection { dispute, scope }, choice)
    after = expand(merge(comparison, choices), all_time).sorted()
    if scope != :series {
      expect after.filter(it => it.day < dispute.day())
        == before.filter(it => it.day < dispute.day())
    }

    before = after
  }

  for calendar in [left, right] {
    own = expand(calendar, period("2026-11-01", "12-31"))
    expect before.all(it => own.has(it) or not cancels(calendar, it.title, it.day))
  }
}

// How far from the period a meeting's partner may be.
import ../days { Day, Period }
import ../series { Calendars }
import ../sides { Side }

// A guess pairs no meetings that were planned more than this many days apart.
pub const reach = 14

// Returns the whole months in which a partner may be found. A meeting may have been shifted out of
// the period, or moved into it from any date. A single event's skip, and that skip's partner, may
// each be a guess's reach further out.
pub fn window_for(calendars: Calendars, period: Period) -> Period {
  claim result.first <= period.first and period.last <= result.last

  var moved_from = List<Day>()
  for side in Side.all {
    for series in calendars.of(side) {
      for planned, exception in series.exceptions {
        if exception is :move(day, _) and period.has(day) { moved_from.push(planned) }
      }
    }
  }

  near = period.with_days(moved_from).widened(2 * reach)
  near.with_month_of(near.first).with_month_of(near.last)
}

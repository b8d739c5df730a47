// Cuts a series down to some of its dates.
import ./days { Day, Period }
import ./series { Series }

// Returns the part of a series that's planned for a period, which starts on one of its own dates. A
// series that ends within the period keeps its end, so one that's endless can stay so.
pub fn clipped(series: Series, period: Period) -> Series? {
  first = try first_planned(series, period)
  var part = Series { ..series, first }
  if period.last < series.final_day() { part.last = last_planned(series, first, period.last) }
  part.exceptions.retain((day, _) => period.has(day) and series.is_planned(day))
  part
}

pub fn before(series: Series, day: Day) -> Series? {
  clipped(series, Period { first: days.earliest, last: try Day.of(day - 1) })
}

pub fn after(series: Series, day: Day) -> Series? {
  clipped(series, Period { first: try Day.of(day + 1), last: days.latest })
}

fn first_planned(series: Series, period: Period) -> Day? {
  for day in max(series.first, period.first)..=min(series.final_day(), period.last) {
    if series.is_planned(day) { return day }
  }

  none
}

fn last_planned(series: Series, first: Day, limit: Day) -> Day {
  for day in reverse first..=limit {
    if series.is_planned(day) { return day }
  }

  first
}

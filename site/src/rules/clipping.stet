// Cuts a series down to some of its dates.
import ./days { Day, Period }
import ./series { Series }

// Returns the part of a series that's planned for a period, which starts on one of its own dates. A
// series that ends within the period keeps its end, so one that's endless can stay so.
pub fn clipped(series: Series, period: Period) -> Series? {
  claim is_part(result, series, period.first, period.last)

  first = try first_planned(series, period)
  var part = Series { ..series, first }
  if period.last < series.final_day() { part.last = last_planned(series, first, period.last) }

  // Starting a repeat afresh from one of its own dates changes none of the later ones.
  prove every day: Day {
    if day >= first {
      series.repeat.falls_on(first, day) == series.repeat.falls_on(series.first, day)
    }
  }

  part.exceptions.retain((day, _) => period.has(day) and series.is_planned(day))
  part
}

// Whether it has just the series' dates from one day to another, each as it was.
pub spec fn is_part(found: Series?, series: Series, from: Int, to: Int) -> Bool {
  every day: Day {
    is_due = from <= day <= to and series.is_planned(day)
    match found {
      some(part) => (part.title, part.slot, part.zone) == (series.title, series.slot, series.zone)
        and part.is_planned(day) == is_due
        and if is_due { part.meeting_for(day) == series.meeting_for(day) }
      none => not is_due
    }
  }
}

pub fn before(series: Series, day: Day) -> Series? {
  claim is_part(result, series, days.earliest, day - 1)

  clipped(series, Period { first: days.earliest, last: try Day.of(day - 1) })
}

pub fn after(series: Series, day: Day) -> Series? {
  claim is_part(result, series, day + 1, days.latest)

  clipped(series, Period { first: try Day.of(day + 1), last: days.latest })
}

fn first_planned(series: Series, period: Period) -> Day? {
  claim if result is some(day) { period.has(day) and series.is_planned(day) }
  claim every day: Day {
    if period.has(day) and series.is_planned(day) { result is some(first) and first <= day }
  }

  for day in max(series.first, period.first)..=min(series.final_day(), period.last) {
    if series.is_planned(day) { return day }
  }

  none
}

fn last_planned(series: Series, first: Day, limit: Day) -> Day {
  claim first <= result <= max(first, limit)
  claim every day: Day {
    if result < day <= limit { not series.is_planned(day) }
  }

  for day in reverse first..=limit {
    if series.is_planned(day) { return day }
  }

  first
}

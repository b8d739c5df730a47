// A series with its dates laid out, so that they can be changed one by one.
import ../clipping { clipped }
import ../days { Day, Period }
import ../dispute { Version }
import ../series { Exception, Meeting, Series }
import ../zones

// `planned` is by the series' own clock. `usual` is the meeting if it were neither moved nor
// canceled.
pub data Date { planned: Day, version: Version, usual: Meeting }

pub fn Date.meeting(self) -> Meeting? { @version.meeting() }

// `cut` has the planned dates that are taken out of it altogether, and not just skipped.
pub data Track {
  series: Series,
  dates: List<Date>,
  // The part of the series that comes after its dates.
  tail: Series?,
  cut: Set<Day> = Set(),
  is_tail_cut: Bool = false,
}

pub fn Track.of(series: Series, window: Period, home: Str) -> Track {
  written = zones.versions_at_home(series, window, home)
  plain = Series { ..series, exceptions: Map(), is_canceled: false }
  usual = if plain == series { copy written } else { zones.versions_at_home(plain, window, home) }
  dates = List.filled_by(written.size, index => Date {
    planned: written[index].0,
    version: written[index].1,
    usual: usual[index].1.meeting() else panic("a plain series holds each of its dates"),
  })

  Track { series, dates, tail: clipping.after(series, window.last) }
}

// Gives a date this meeting. That fails if the series' zone has no way to name its time, as in the
// hour that's repeated when the clocks go back.
pub fn hold(edit series: Series, date: Date, meeting: Meeting, home: Str) -> Bool {
  if meeting == date.usual {
    series.exceptions.swap_remove(date.planned)
    return true
  }

  series.exceptions[date.planned] = move_to(series, meeting, home) else return false
  true
}

pub fn move_to(series: Series, meeting: Meeting, home: Str) -> Exception? {
  zone = series.zone else home
  there = zones.meeting_in(meeting, home, zone)
  if zones.meeting_in(there, zone, home) == meeting { :move(there.day, there.slot) } else { none }
}

pub fn Track.is_live_repeat(self) -> Bool {
  @series.repeat is not :once and not @series.is_canceled
}

pub fn Track.remaining(self) -> List<Date> { @dates.filter(date => not @cut.has(date.planned)) }

// Returns the parts that are left between the cuts.
pub fn Track.events(self) -> List<Series> {
  if @cut.is_empty() and not @is_tail_cut { return [@series] }
  end = if @is_tail_cut and @tail is some(tail) { tail.first } else { days.latest + 1 }
  bounds = [days.earliest - 1] + @cut.keys().sorted().map(day => Int(day)) + [end]
  List.filled_by(bounds.size - 1, index => index).filter_map(index => {
    gap = Period { first: try Day.of(bounds[index] + 1), last: try Day.of(bounds[index + 1] - 1) }
    plainly(try clipped(@series, gap))
  })
}

// A repeat of one date is a single event.
fn plainly(part: Series) -> Series {
  if clipping.after(part, part.first) is not none { return part }
  if part.cancels(part.first) {
    return Series { ..part, repeat: :once, last: none, exceptions: Map(), is_canceled: true }
  }

  Series { ..part, repeat: :once, last: none }
}

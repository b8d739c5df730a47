// An event as it stands in its form, where any part may be missing or wrong.
import time
import ../rules/days { Day, Period, Weekday }
import ../rules/repeat { Interval, MonthDay, Repeat }
import ../rules/series { Exception, Series, Slot }
import ./phrases
import ./words

pub table Frequency | label: Str | unit: Str {
  once              | "Never"    | ""
  daily             | "Daily"    | "Days"
  weekly            | "Weekly"   | "Weeks"
  monthly           | "Monthly"  | "Months"
}

pub type Action = skip | move

pub data ExceptionDraft {
  key planned: Day,
  action: Action,
  to: time.Date?,
  hours: Text,
  place: Text,
}

pub data Draft {
  // This supplies whatever the form has no field for.
  original: Series,
  title: Text,
  first: time.Date?,
  hours: Text,
  place: Text,
  last: time.Date?,
  exceptions: List<ExceptionDraft>,
  is_canceled: Bool,
  frequency: Frequency = :once,
  interval: Interval? = 1,
  week_start: Weekday = :monday,
  // Until they're chosen, these two follow the first date.
  chosen_weekdays: List<Weekday>? = none,
  chosen_month_days: List<MonthDay>? = none,
}

pub data Mistake { message: Text }

pub fn Draft.of(series: Series) -> Draft {
  draft = Draft {
    original: series,
    title: series.title,
    first: days.date(series.first),
    hours: words.hours(series.slot),
    place: series.slot.place,
    last: series.last.map(day => days.date(day)),
    exceptions: series.exceptions.keys().sorted().map(day => exception_draft(series, day)),
    is_canceled: series.is_canceled,
  }

  match series.repeat {
    :once => draft
    :daily(interval) => Draft { ..draft, frequency: :daily, interval }
    :weekly(interval, weekdays, week_start) => Draft {
      ..draft,
      frequency: :weekly,
      interval,
      chosen_weekdays: weekdays,
      week_start,
    }
    :monthly(interval, month_days) => Draft {
      ..draft,
      frequency: :monthly,
      interval,
      chosen_month_days: month_days,
    }
  }
}

fn exception_draft(series: Series, planned: Day) -> ExceptionDraft {
  (action, day, slot) = match series.exceptions[planned] {
    :skip => (Action.skip, planned, series.slot)
    :move(to, moved) => (Action.move, to, moved)
  }

  ExceptionDraft {
    planned,
    action,
    to: days.date(day),
    hours: words.hours(slot),
    place: slot.place,
  }
}

pub fn Draft.first_day(self) -> Day? { days.from_date(try @first) }

pub fn Draft.weekdays(self) -> List<Weekday> {
  @chosen_weekdays else [days.weekday(@first_day() else return [])]
}

pub fn Draft.month_days(self) -> List<MonthDay> {
  @chosen_month_days else [:date(@first?.day else return [])]
}

pub fn Draft.month_day_options(self) -> List<MonthDay> {
  usual = @first_day().map(day => repeat.month_days_of(day)) else []
  usual + @month_days().filter(chosen => not usual.has(chosen))
}

pub fn Draft.toggle_weekday(edit self, weekday: Weekday) {
  before = @weekdays()
  @chosen_weekdays = Weekday.all.filter(other => before.has(other) != (other == weekday))
}

// Skips a date, or puts it back to normal if it's skipped or moved.
pub fn Draft.toggle_exception(edit self, planned: Day) {
  match @exceptions.find_where(exception => exception.planned == planned) {
    some(index) => @exceptions.remove(index)
    none => {
      @exceptions.push(ExceptionDraft {
        planned,
        action: :skip,
        to: days.date(planned),
        hours: @hours,
        place: @place,
      })

      @exceptions.sort_by(exception => exception.planned)
    }
  }
}

// Returns no days while the repeat is incomplete.
pub fn Draft.planned_days(self, period: Period) -> List<Day> {
  @scheduled().planned_days(period) catch Mistake(_) { [] }
}

pub fn Draft.series(self) -> Series fails Mistake {
  if @title.is_blank() { fail Mistake { message: "Give the event a title." } }
  var series = Series {
    ..@scheduled(),
    title: @title.trim(),
    slot: read_slot(@hours, @place),
    exceptions: Map(),
    is_canceled: @is_canceled,
  }

  for exception in @exceptions {
    // If the skip were just dropped, changing the weekday would bring a canceled meeting back.
    if not series.is_planned(exception.planned) {
      fail Mistake {
        message: "{words.full_date(exception.planned)} is no longer one of this event's dates. Remove its {exception.action.name}.",
      }
    }

    series.exceptions[exception.planned] = exception.finished()
  }

  series
}

fn ExceptionDraft.finished(self) -> Exception {
  if @action == :skip { :skip } else { :move(read_day(@to), read_slot(@hours, @place)) }
}

fn Draft.scheduled(self) -> Series {
  first = read_day(@first)
  last = if @frequency == :once or @last is none { none } else { some(read_day(@last)) }
  if last is some(day) and day < first { fail Mistake { message: "It ends before it starts." } }
  Series { ..@original, first, last, repeat: @repeat() }
}

fn Draft.repeat(self) -> Repeat {
  match (@frequency, @interval) {
    (:once, _) => :once
    (_, none) => fail Mistake { message: "Say how far apart its dates are." }
    (:daily, some(interval)) => :daily(interval)
    (:weekly, _) if @weekdays().is_empty() => fail Mistake { message: "Choose a day of the week." }
    (:weekly, some(interval)) => :weekly(interval, @weekdays(), @week_start)
    (:monthly, some(interval)) => :monthly(interval, @month_days())
  }
}

fn read_day(date: time.Date?) -> Day {
  if date is some(given) and days.from_date(given) is some(day) { return day }
  fail Mistake { message: "Fill in each date, with a year from 1900 to 2199." }
}

fn read_slot(hours: Str, place: Str) -> Slot {
  slot = phrases.hours(hours.trim().lower_ascii())
    else fail Mistake { message: phrases.hours_advice }
  Slot { ..slot, place: place.trim() }
}

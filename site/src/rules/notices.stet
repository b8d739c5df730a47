// A notice is a canceled event or a changed date. It's written as the event that it's about, as
// that should now be: a changed date is a single event on its planned date, which is moved.
import ./series { Series }

pub type Role =
  | event
  | notice
  // A changed date that came with its series, which has it already. So it's never listed itself.
  | repeated_notice

// One of the things in a paste or a form.
pub data Entry { series: Series, role: Role }

// A single event that skips or moves its own date is how a changed date is typed.
pub fn Entry.typed(series: Series) -> Entry {
  is_changed_date = series.repeat is :once and series.exceptions.has(series.first)
  Entry { series, role: if series.is_canceled or is_changed_date { :notice } else { :event } }
}

// Returns the calendar that these make by themselves.
pub fn listed(entries: [Entry]) -> List<Series> {
  entries.filter(entry => entry.role != :repeated_notice).map(entry => entry.series)
}

pub fn add(calendar: [Series], entries: [Entry], _home: Str) -> List<Series> {
  calendar + listed(entries)
}

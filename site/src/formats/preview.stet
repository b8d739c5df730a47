// Says what adding some notices would do to a calendar.
import ../rules/notices { Effect, Reason }
import ../rules/series { Meeting, Occurrence, Series, Slot }
import ../rules/zones
import ./words

pub fn effect(made: Effect) -> Text {
  match made {
    :cancel(held) => "Cancels {named(held)}."
    :move(held, to) => "Moves {named(held)} to {when(to)}."
    :cancel_repeat(series) => "Cancels {whole(series)}."
  }
}

pub fn warning(notice: Series, reason: Reason, home: Str) -> Text {
  if notice.repeat is not :once {
    if reason == :done_already { return "{whole(notice)} is canceled already." }
    return "No repeat matches {whole(notice)}. It would only be listed as canceled."
  }

  zone = notice.zone else home
  planned = zones.meeting_in(
    Meeting { title: notice.title, day: notice.first, slot: notice.slot },
    zone,
    home,
  )
  subject = "“{notice.title}” on {words.full_date(planned.day)}{start(planned.slot)}"
  moved = notice.meeting_for(notice.first).map(it => when(zones.meeting_in(it, zone, home)))
  match (reason, moved) {
    (:names_none, none) => "No meeting matches {subject}. It would only be listed as canceled."
    (:names_none, some(to)) => "No meeting matches {subject}. A new one would be added on {to}."
    (:day_is_canceled, _) => "{subject} isn't moved, since that would bring back a canceled date."
    (:done_already, none) => "{subject} is canceled already."
    (:done_already, some(to)) => "{subject} is already held on {to}."
  }
}

fn named(held: Occurrence) -> Text {
  text = "“{held.meeting.title}” on {when(held.meeting)}"
  if held.days_moved() == 0 { text } else { "{text} (planned for {words.full_date(held.planned)})" }
}

fn when(meeting: Meeting) -> Text {
  "{words.full_date(meeting.day)}, {words.hours_and_place(meeting.slot)}"
}

fn whole(series: Series) -> Text {
  text = "“{series.title}” {words.schedule(series)}{start(series.slot)}"
  if series.zone is some(zone) { "{text} by the clock in {zone}" } else { text }
}

// A notice often has no length.
fn start(slot: Slot) -> Text {
  if slot.is_all_day() { "" } else { " at {words.clock(slot.start)}" }
}

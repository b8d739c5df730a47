// Says what to do to a calendar, in a line for each change.
import ../rules/changes { Change, Lasting }
import ../rules/days
import ../rules/series { Meeting, Series, Slot }
import ../rules/sides { Side }
import ./words

pub fn text(side: Side, changes: Map<Text, List<Change>>, open_count: Int, home: Str) -> Text {
  lists = changes.map((title, own) => ([title] + lines(own, home)).join("\n- "))
  heading: List<Text> = ["Changes to the {side.name}'s calendar"]
  (heading + lists + [status(changes, open_count)]).join("\n\n") + "\n"
}

pub fn status(changes: Map<Text, List<Change>>, open_count: Int) -> Text {
  open = if open_count == 0 { "No dates are" } else { open_count.with_noun("date is", "dates are") }
  is_idle = changes.all((_, own) => own.all(change => change is :keep_canceled(_, _)))
  "{if is_idle { "There's nothing to change. " } else { "" }}{open} still open."
}

// A meeting that's written twice changes twice, but that's said once.
pub fn lines(changes: [Change], home: Str) -> List<Text> {
  Set.of(changes.map(change => "{words.capitalized(phrase(change, home))}.")).keys()
}

fn phrase(change: Change, home: Str) -> Text {
  match change {
    :cancel(meeting) => "cancel {when(meeting)}"
    :move(from, to) => "move {when(from)} to {destination(from, to)}"
    :add(meeting) => "add {when(meeting)}"
    :bring_back(day, meeting) if day == meeting.day => "bring back {when(meeting)}"
    :bring_back(day, meeting) => "bring back {words.full_date(day)} on {when(meeting)}"
    :keep(meeting) => "keep {when(meeting)}"
    :keep_canceled(day, new_day) if day == new_day => "leave {words.full_date(day)} canceled"
    :keep_canceled(day, new_day) =>
      "leave {words.full_date(new_day)} canceled, in place of {words.full_date(day)}"
    :lasting(lasting) => lasting_phrase(lasting) + exceptions(lasting, home)
  }
}

fn when(meeting: Meeting) -> Text {
  "{words.full_date(meeting.day)}, {words.hours_and_place(meeting.slot)}"
}

fn destination(from: Meeting, to: Meeting) -> Text {
  "{words.full_date(to.day)}, {new_slot(to.slot, [from.slot])}"
}

fn new_slot(slot: Slot, before: [Slot]) -> Text {
  loses_place = slot.place.is_empty() and before.any(it => not it.place.is_empty())
  words.hours_and_place(slot) + if loses_place { " with no place" } else { "" }
}

fn lasting_phrase(change: Lasting) -> Text {
  span = change.span()
  end = if span.last == days.latest { "on" } else { "through {words.date(span.last)}" }
  dates = "from {words.date(span.first)} {end}"
  after = change.after else return "cancel {dates}: {replaced(change.before)}"
  hours = new_slot(after.slot, change.before.map(it => it.slot)) + clock(after)
  if change.before.is_empty() { return "add {words.schedule(after)}, {hours}" }
  start = if after.first == span.first { "" } else { " from {words.date(after.first)}" }
  until = if after.final_day() == span.last { "" } else { " until {words.date(after.final_day())}" }
  "change {dates}: {words.pattern(after.repeat)}{start}{until}, {hours}, instead of {replaced(change.before)}"
}

fn replaced(before: [Series]) -> Text {
  if before is [series] and series.repeat is not :once {
    return "{words.pattern(series.repeat)}, {words.hours_and_place(series.slot)}{clock(series)}"
  }

  hours = Set.of(before.map(series => words.hours_and_place(series.slot) + clock(series))).keys()
  "{before.size.with_noun("separate date", "separate dates")} at {words.list(hours)}"
}

fn clock(series: Series) -> Text { series.zone.map(zone => " by the clock in {zone}") else "" }

fn exceptions(change: Lasting, home: Str) -> Text {
  if change.exceptions.is_empty() { return "" }
  is_abroad = change.after?.zone is not none or change.before.any(it => it.zone is not none)
  listed = Set.of(change.exceptions.map(it => phrase(it, home))).keys().join("; ")
  ". Exceptions{if is_abroad { ", by the clock in {home}" } else { "" }}: {listed}"
}

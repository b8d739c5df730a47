// Makes the choices in each of the two calendars, and leaves the rest of them as they are.
import ./choices { Choices }
import ./compare { Calendars }
import ./days { Period }
import ./dispute { Dispute }
import ./goal { Goal }
import ./outline
import ./series { Series }
import ./sides { Both, Side }
import ./spelling

pub data Correction { calendar: List<Series> }

// Takes the calendars as they were entered, and the disputes of their comparison.
pub fn correct(
  calendars: Calendars,
  period: Period,
  home: Str,
  disputes: [Dispute],
  choices: Choices,
) -> Both<Correction> {
  spelled = spelling.unified(calendars)
  by_title = spelled.map(calendar => calendar.group_by(series => series.title))
  var rewritten = Map<Text, Both<Correction>>()
  for title, own in disputes.group_by(dispute => dispute.title) {
    if choices.count_open(own) == own.size { continue }
    events: Calendars = by_title.map(groups => groups.get(title) else [])
    rewritten[title] = both_sides.map(side => reach(Goal(side, events, period, home, own, choices)))
  }

  both_sides.map(side => {
    untouched = spelled.of(side).filter(series => not rewritten.has(series.title))
    calendar = untouched + rewritten.values().flat_map(it => it.of(side).calendar)
    Correction { calendar: spelling.restored(calendar, calendars.of(side), spelled.of(side)) }
  })
}

const both_sides = Both { director: Side.director, team: Side.team }

fn reach(goal: Goal) -> Correction {
  window = goal.window()
  wanted = goal.outline(window)
  if outline.Outline.of(goal.own(), window, goal.home).matches(wanted, goal.home) {
    return Correction { calendar: goal.own() }
  }

  Correction { calendar: wanted.calendar() }
}

// Makes the choices in each of the two calendars, and leaves the rest of them as they are.
import ./changes { Change, Rewrite }
import ./choices { Choices }
import ./compare { Calendars }
import ./days { Period }
import ./dispute { Dispute }
import ./following { Followers }
import ./goal { Goal }
import ./outline { Outline }
import ./reminders
import ./rewriting
import ./series { Series }
import ./sides { Both, Side }
import ./spelling

// It lists changes for just those titles that have some.
pub data Correction { calendar: List<Series>, changes: Map<Text, List<Change>> }

// Takes the calendars as they were entered, and the disputes of their comparison.
pub fn correct(
  calendars: Calendars,
  period: Period,
  home: Str,
  disputes: [Dispute],
  choices: Choices,
  followers: Followers,
) -> Both<Correction> {
  spelled = spelling.unified(calendars)
  by_title = spelled.map(calendar => calendar.group_by(series => series.title))
  var rewritten = Map<Text, Both<Rewrite>>()
  for title, own in disputes.group_by(dispute => dispute.title) {
    follower = followers.get(spelling.key(title))
    if choices.count_open(own) == own.size and follower is none { continue }
    events: Calendars = by_title.map(groups => groups.get(title) else [])
    reached = both_sides.map(
      side => reach(Goal(side, events, period, home, own, choices, follower == side))
    )
    open = own.filter(dispute => choices.get(dispute) is none)
    lost = reminders.needed(reached.map(it => it.events), open, period, home)
    rewritten[title] = both_sides.map(side => reminders.added_to(reached.of(side), lost.of(side)))
  }

  both_sides.map(side => {
    untouched = spelled.of(side).filter(series => not rewritten.has(series.title))
    calendar = untouched + rewritten.values().flat_map(it => it.of(side).events)
    changed = rewritten.keys().filter(title => not rewritten[title].of(side).changes.is_empty())
    Correction {
      calendar: spelling.restored(calendar, calendars.of(side), spelled.of(side)),
      changes: Map.of(changed, title => (title, rewritten[title].of(side).changes)),
    }
  })
}

const both_sides = Both { director: Side.director, team: Side.team }

// The rewriting isn't trusted. If it should miss a meeting or add one, at whatever date, the
// meetings in and around the period are written one by one.
fn reach(goal: Goal) -> Rewrite {
  window = goal.window()
  wanted = goal.outline(window)
  proposal = rewriting.propose(goal, window, wanted)
  if Outline.of(proposal.events, window, goal.home).matches(wanted, goal.home) { return proposal }
  Rewrite {
    events: wanted.calendar(),
    changes: changes.between(Outline.of(goal.own(), window, goal.home), wanted),
  }
}

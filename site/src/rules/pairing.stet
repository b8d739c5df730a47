// Works out which of one calendar's unmatched meetings stands for which of the other's. The rules
// are in pairing/, and this file puts them in order. A Comparison offers every meeting whatever the
// answer, but a wrong one asks for a yes on the wrong date.
import ./days { Period }
import ./dispute { Version }
import ./pairing/guess
import ./pairing/months { MonthlyRule }
import ./pairing/moves { BothMoved }
import ./pairing/pool { Pool }
import ./pairing/shifts
import ./pairing/weeks { LongRunning, WeeklyRule }
import ./pairing/weeks_off
import ./series { Calendars }
import ./sides { Both }

pub data Proposal {
  // A partner from the team's calendar for some of the director's versions. A day's cancellation
  // may have one for each meeting that was canceled.
  partners: Map<Version, List<Version>> = Map(),
  both_moved: BothMoved = BothMoved {},
}

pub fn propose(
  calendars: Calendars,
  unmatched: Both<List<Version>>,
  window: Period,
  period: Period,
  long_running: LongRunning,
) -> Proposal {
  var proposal = Proposal {}
  by_title = calendars.map(calendar => calendar.group_by(series => some(series.title)))
  team_by_title = unmatched.team.group_by(version => version.title())
  for title, director in unmatched.director.group_by(version => version.title()) {
    team = team_by_title.get(title) else continue
    events: Calendars = by_title.map(it => it[title])
    rules = Rules {
      period,
      monthly: MonthlyRule.of(events, window, period),
      weekly: long_running.rule_for(title, window),
    }

    singles = moves.single_meetings(events)
    var pool = Pool { free: Both { director, team }, events, singles }
    pair_title(edit pool, rules, edit proposal.both_moved)
    for (left, right) in pool.pairs { proposal.partners.get_or_insert(left, []).push(right) }
  }

  proposal
}

// What one title is paired by. If it has no weekly rule, a guess takes that one's place.
data Rules { period: Period, monthly: MonthlyRule, weekly: WeeklyRule? }

fn pair_title(edit pool: Pool, rules: Rules, edit both_moved: BothMoved) {
  // A move may be written as a skip and a single event. Those go first, before either half can be
  // taken for something else.
  var origins = moves.find_origins(pool, rules.monthly.repeats)
  moves.pair_both_moved(edit pool, edit origins, edit both_moved)
  moves.pair_as_if_moved(edit pool, origins, trial => pair_dates(edit trial, rules))

  pair_dates(edit pool, rules)

  // Sharing a month is the weakest clue, so it's only for the single events that are still alone.
  rules.monthly.pair_canceled(edit pool)
}

fn pair_dates(edit pool: Pool, rules: Rules) {
  // Each way first drops the dates that it has no use for, so that those take nobody's partner.
  if rules.weekly is some(weekly) {
    weekly.drop_spare_meetings(edit pool)
    pair_by_sure_clues(edit pool, rules.monthly)
    weekly.pair(edit pool)
  } else {
    near = guess.near_period(pool, rules.period)
    guess.drop_far_dates(edit pool, near, rules.monthly.team_day)
    pair_by_sure_clues(edit pool, rules.monthly)
    guess.pair(edit pool, rules.period, near)
  }

  // Being held on one day comes last, since a meeting may have been moved onto another week's day.
  pool.pair_alike(version => version.meeting()?.day)
}

// The surest come first, since a pair is never taken apart.
fn pair_by_sure_clues(edit pool: Pool, monthly: MonthlyRule) {
  // Meetings that were planned for one day go by their starts, and then by their order, so that a
  // day with several isn't paired crosswise.
  pool.pair_alike(version => (try version.planned(), (try version.meeting()).slot.start))
  shifts.pair_busy_days(edit pool, 0)

  // A meeting stands for another of its planned day before it stands for a cancellation.
  pool.pair_alike(version => if version is :held(_, planned) { some(planned) } else { none })

  // A month's two dates belong together however far apart, so nothing nearer may take one.
  monthly.pair(edit pool)
  pair_singles_by_day(edit pool)

  // A cancellation can now have what's left of its own day.
  shifts.pair(edit pool, 0)

  // Only now is it clear which weeks have no meeting left. That has to be known before any shift
  // reaches into them.
  weeks_off.find(edit pool)
}

// A single event doesn't say what date it was planned for, so its day is the best clue to it.
fn pair_singles_by_day(edit pool: Pool) {
  dates = Set.of(pool.free_singles().map(it => it.meeting()?.day))
  pool.pair_alike(it => if dates.has(it.meeting()?.day) { it.meeting()?.day } else { none })
}

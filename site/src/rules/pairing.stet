// Guesses which of one calendar's unmatched meetings stands for which of the other's. A bad guess
// makes for a clumsy description, but can't lose a meeting, since `compare` builds the disputes.
import ./days { Period }
import ./dispute { Version }
import ./sides { Both }

// Meetings that were planned more than this many days apart are taken to be different ones.
pub const reach = 14

// Returns a partner from the team's calendar for some of the director's versions.
pub fn propose(unmatched: Both<List<Version>>, period: Period) -> Map<Version, Version> {
  var partners = Map<Version, Version>()
  team_by_title = unmatched.team.group_by(version => version.title())
  for title, director in unmatched.director.group_by(version => version.title()) {
    team = team_by_title.get(title) else continue
    var pairing = Pairing { director, team }
    pairing.pair_all(period)
    for (left, right) in pairing.pairs { partners[left] = right }
  }

  partners
}

// `director` and `team` hold the versions of one title that have no partner yet.
type Pairing { director: List<Version>, team: List<Version>, pairs: List<(Version, Version)> = [] }

// The surest clues come first.
fn Pairing.pair_all(edit self, period: Period) {
  @pair_alike(version => (try version.planned(), (try version.meeting()).slot.start))
  @pair_alike(version => if version is :held(_, planned) { some(planned) } else { none })
  @pair_alike(version => version.meeting()?.day)
  @pair_shifted(0)
  while @best_shift(period) is some(shift) { @pair_shifted(shift) }
}

fn Pairing.pair_alike<K: Key + Copy + Owned>(edit self, clue: readonly fn(Version) -> K?) {
  @pair_by(version => clue(version), version => clue(version))
}

fn Pairing.pair_shifted(edit self, shift: Int) {
  @pair_by(version => planned_plus(version, shift), version => planned_plus(version, 0))
}

fn planned_plus(version: Version, shift: Int) -> Int? { (try version.planned()) + shift }

fn Pairing.pair_by<K: Key + Copy + Owned>(
  edit self,
  director_clue: fn(Version) -> K?,
  team_clue: fn(Version) -> K?,
) {
  var waiting = @team.group_by(version => team_clue(version))
  for version in @director.take() {
    clue = director_clue(version)
    edit candidates = waiting.get_or_insert(clue, [])
    if clue is not none and candidates.find_where(it => may_pair(version, it)) is some(index) {
      @pairs.push((version, candidates.remove(index)))
    } else {
      @director.push(version)
    }
  }

  @team = waiting.values().flatten()
}

// Two cancellations stay free, since one may be half of a move that's written as a skip and a
// single event. That event would then bring back what the other calendar really canceled.
fn may_pair(director: Version, team: Version) -> Bool {
  director is :held(_, _) or team is :held(_, _)
}

// Returns the shift, in days, that explains the most dates in the period, so that a series that
// went from Mondays to Fridays is paired as a whole, and not by nearest dates.
fn Pairing.best_shift(self, period: Period) -> Int? {
  team_by_day = @team.group_by(version => planned_plus(version, 0))
  var votes = Map<Int, Int>()
  for version in @director {
    for shift in -reach..=reach {
      candidates = team_by_day.get(planned_plus(version, shift)) else continue
      partner = candidates.first_where(it => may_pair(version, it)) else continue
      if has_vote(version, period) { votes.increment(shift) }
      if has_vote(partner, period) { votes.increment(shift) }
    }
  }

  votes.keys().max_by(shift => (votes[shift], -shift.abs(), shift))
}

fn has_vote(version: Version, period: Period) -> Bool {
  version.is_held_in(period) or (version is :canceled(_, day) and period.has(day))
}

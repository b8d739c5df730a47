// One title's versions while they're being paired. Each rule takes out the pairs that it finds, and
// leaves the rest for the next.
import ../days { Day }
import ../dispute { Version }
import ../series { Calendars, Meeting }
import ../sides { Both }

pub data Pool {
  // The versions that have no partner yet.
  free: Both<List<Version>>,
  // The director's comes first in each.
  pairs: List<(Version, Version)> = [],
  events: read Calendars,
  // The meetings that are written as single events.
  singles: read Set<Meeting>,
  // Those of them that are being tried as a repeat's moved meetings.
  moved: Set<Meeting> = Set(),
  // The cancellations in weeks and months that both calendars take off.
  time_off: Set<Version> = Set(),
}

pub fn Pool.all_free(self) -> List<Version> { @free.director + @free.team }

pub fn Pool.free_singles(self) -> Set<Version> { Set.of(@all_free().filter(it => @is_single(it))) }

pub fn Pool.is_single(self, version: Version) -> Bool {
  version is :held(meeting, _) and @singles.has(meeting) and not @moved.has(meeting)
}

// Two cancellations stay free, since one may be half of a move that's written as a skip and a
// single event. That event would then bring back what the other calendar really canceled. Time off
// can stand for such an event, but not for a repeat's meeting, which belongs to another week.
pub fn Pool.may_pair(self, director: Version, team: Version) -> Bool {
  match (director, team) {
    (:canceled(_, _), :canceled(_, _)) => false
    (:canceled(_, _), _) => not @time_off.has(director) or @is_single(team)
    (_, :canceled(_, _)) => not @time_off.has(team) or @is_single(director)
    else => true
  }
}

// Whether both are a repeat's dates, and in one week.
pub fn Pool.keeps_week(self, director: Version, team: Version) -> Bool {
  (some(from), some(to)) = (director.planned(), team.planned()) else return false
  days.share_a_week(from, to) and not @is_single(director) and not @is_single(team)
}

// Does nothing if either has a partner already.
pub fn Pool.pair(edit self, director: Version, team: Version) {
  (some(from), some(to)) = (@free.director.find(director), @free.team.find(team)) else return
  @pairs.push((@free.director.remove(from), @free.team.remove(to)))
}

// Pairs the versions whose clues are equal. One whose clue is none stays free.
pub fn Pool.pair_by<K: Key + Copy + Owned>(
  edit self,
  director_clue: fn(Version) -> K?,
  team_clue: fn(Version) -> K?,
) {
  var waiting = @free.team.group_by(version => team_clue(version))
  for version in @free.director.take() {
    clue = director_clue(version)
    edit candidates = waiting.get_or_insert(clue, [])
    if clue is not none and candidates.find_where(it => @may_pair(version, it)) is some(index) {
      @pairs.push((version, candidates.remove(index)))
    } else {
      @free.director.push(version)
    }
  }

  @free.team = waiting.values().flatten()
}

pub fn Pool.pair_alike<K: Key + Copy + Owned>(edit self, clue: readonly fn(Version) -> K?) {
  @pair_by(version => clue(version), version => clue(version))
}

pub fn by_planned_day(versions: [Version]) -> Map<Day?, List<Version>> {
  versions.group_by(version => version.planned())
}

// Returns the day that's some days after a version's planned one.
pub fn shifted_day(version: Version, shift: Int) -> Day? { Day.of((try version.planned()) + shift) }

// A week that both calendars cancel is no difference, and no other week's meeting may stand for it.
import ../days
import ../dispute { Version }
import ../sides { Side }
import ./pool { Pool }

// A week is off if each calendar cancels a date in it, and no repeat has a meeting left there.
pub fn find(edit pool: Pool) {
  versions = pool.all_free()
  canceled = pool.free.map(own => weeks_with(own, it => it is :canceled(_, _)))
  busy = weeks_with(versions, it => it is :held(_, _) and not pool.is_single(it))
  for version in versions.filter(it => it is :canceled(_, _)) {
    own = weeks_of(version)
    is_shared = Side.all.all(side => own.any(week => canceled.of(side).has(week)))
    if is_shared and not own.any(week => busy.has(week)) { pool.time_off.add(version) }
  }
}

fn weeks_with(versions: [Version], is_wanted: fn(Version) -> Bool) -> Set<Int> {
  Set.of(versions.filter(it => is_wanted(it)).flat_map(it => weeks_of(it)))
}

fn weeks_of(version: Version) -> List<Int> { days.weeks_of(version.planned() else return []) }

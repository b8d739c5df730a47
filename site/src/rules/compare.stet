// Compares two calendars, whatever their spelling and their zones.
import ./comparison { Comparison }
import ./days { Period }
import ./grounds { is_true, may_be_moved }
import ./home_time { cancels_at_home, holds_at_home }
import ./pairing/weeks { LongRunning }
import ./series { Calendars, Meeting }
import ./sides { Side }
import ./spelling

// This is what the page shows for the calendars as they were entered.
pub fn comparison_of(calendars: Calendars, period: Period, home: Str) -> Comparison {
  claim identical(result, compare(spelling.unified(calendars), period, home))

  compare(spelling.unified(calendars), period, home)
}

// Takes calendars that spell each name in one way. Its claims are those of `Comparison.of`, about
// the calendars as they're written.
pub fn compare(calendars: Calendars, period: Period, home: Str) -> Comparison {
  // The agreed meetings are those that both calendars hold.
  claim every meeting: Meeting {
    result.agreed.has(meeting)
      == (period.has(meeting.day)
        and holds_at_home(calendars.director, meeting, home)
        and holds_at_home(calendars.team, meeting, home))
  }

  // Each of the others is in a dispute, on the side that holds it, and nothing else is.
  claim every side: Side {
    every meeting: Meeting {
      is_only_here = holds_at_home(calendars.of(side), meeting, home)
        and not holds_at_home(calendars.of(side.other()), meeting, home)
      if period.has(meeting.day) {
        is_only_here == any found in result.disputes { found.meeting(side) == meeting }
      }
    }
  }

  // One of the period's meetings needs a yes if the other calendar cancels it, in whatever zone,
  // unless both may have moved that date.
  claim every found in result.disputes {
    every side: Side {
      version = found.versions.of(side)
      if version.touches(period) and cancels_at_home(calendars.of(side.other()), version, home) {
        found.needs_yes.of(side) or may_be_moved(side, found, calendars, home)
      }
    }
  }

  claim every found in result.disputes { is_true(found, calendars, home) }

  local = home_time.converted(calendars, period, home)
  proof home_time.means_the_same(local.director, calendars.director, period, home)
  proof home_time.means_the_same(local.team, calendars.team, period, home)
  Comparison.of(local, period, LongRunning.of(calendars, period, home))
}

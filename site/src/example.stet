// The calendars that the page opens with.
import ./formats/plain_text
import ./rules/days { Day, Period }
import ./rules/sides { Both }
import ./rules/workspace { Workspace }

const director = """
  Leadership sync
    every Monday from 4 Jan 2027
    9:00-10:00 in Boardroom
    skip 12 Apr 2027
  One-to-one with Priya
    every other Thursday from 14 Jan 2027
    15:00-15:30
    move 11 Mar 2027 to 12 Mar 2027 at 11:00-11:30
  Product review
    every Tuesday from 5 Jan 2027
    14:00-15:00 in Studio
  Budget check
    every Friday from 8 Jan 2027
    11:00-11:30
  All hands
    every month on the last Wednesday from 27 Jan 2027
    16:00-17:00 in Atrium
  """

const team = """
  Leadership sync
    every Monday from 4 Jan 2027 until 22 Feb 2027
    9:00-10:00 in Boardroom
  Leadership sync
    every Monday from 1 Mar 2027
    10:00-11:00 in Boardroom
  One-to-one with Priya
    every 14 days from 14 Jan 2027
    15:00-15:30
  Product review
    every Tuesday from 5 Jan 2027 until 27 Apr 2027
    14:00-15:00 in Studio
  Product review
    every Thursday from 6 May 2027
    14:00-15:00 in Studio
  Budget check
    every other Friday from 8 Jan 2027
    11:00-11:30
  Budget check
    every other Friday from 15 Jan 2027
    11:00-11:30
  All hands
    every month on the fourth Wednesday from 27 Jan 2027
    16:00-17:00 in Atrium
    move 24 Mar 2027 to 31 Mar 2027
    move 23 Jun 2027 to 30 Jun 2027
  Summer offsite
    on 17 Jun 2027
    all day in Lake House
  """

pub fn workspace() -> Workspace {
  calendars = Both {
    director: plain_text.read(director).calendar(),
    team: plain_text.read(team).calendar(),
  }

  Workspace(calendars, Period { first: in_2027(1, 1), last: in_2027(6, 30) })
}

fn in_2027(month: Int, day: Int) -> Day { days.of(2027, month, day) else panic("no such date") }

expect plain_text.read(director).problems.is_empty() and plain_text.read(team).problems.is_empty()

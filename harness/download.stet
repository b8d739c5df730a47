// For test/download.py. Takes a JSON list of .ics texts, and prints three downloads for each: the
// merged one if it's pasted into both calendars, and the two corrected ones if it's just the
// director's, and the team takes all of it and follows.
import io
import json
import /site/src/formats/ics_reader
import /site/src/formats/ics_writer
import /site/src/rules/choices { Choices }
import /site/src/rules/compare { comparison_of }
import /site/src/rules/correction { Decisions, correct }
import /site/src/rules/days { Period }
import /site/src/rules/merge { merge }
import /site/src/rules/series { Series }
import /site/src/rules/sides { Both }
import /site/src/rules/spelling

const home = "Europe/London"
const period = Period { first: 20_819, last: 21_549 }  // 2027 and 2028

fn downloads_of(pasted: Str) -> List<Text> {
  calendar = ics_reader.read(pasted, home).calendar()
  comparison = comparison_of(Both { director: calendar, team: calendar }, period, home)
  calendars: Both<List<Series>> = Both { director: calendar, team: [] }
  var decisions = Decisions { period, home, choices: Choices(), followers: Map() }
  for dispute in comparison_of(calendars, period, home).disputes {
    decisions.choices.revive(dispute, :director)
    decisions.followers[spelling.key(dispute.title)] = :team
  }

  Both { director, team } = correct(calendars, decisions)
  [merge(comparison, Choices()), director.calendar, team.calendar].map(
    it => ics_writer.write(it, Moment.epoch())
  )
}

fn main() {
  pasted = json.decode<List<Text>>(io.read_stdin())
  Console.print(json.encode(pasted.map(text => downloads_of(text))))
}

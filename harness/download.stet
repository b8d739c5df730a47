// For test/download.py. Takes a JSON list of .ics texts, and prints what each would download as,
// if it were pasted into both calendars.
import io
import json
import /site/src/formats/ics_reader
import /site/src/formats/ics_writer
import /site/src/rules/choices { Choices }
import /site/src/rules/days { Period }
import /site/src/rules/merge { merge }
import /site/src/rules/sides { Both }
import /site/src/rules/workspace { comparison_of }

const home = "Europe/London"
const period = Period { first: 20_819, last: 21_549 }  // 2027 and 2028

fn download_of(pasted: Str) -> Text {
  calendar = ics_reader.read(pasted, home).calendar()
  comparison = comparison_of(Both { director: calendar, team: calendar }, period, home)
  ics_writer.write(merge(comparison, Choices()), Moment.epoch())
}

fn main() {
  pasted = json.decode<List<Text>>(io.read_stdin())
  Console.print(json.encode(pasted.map(text => download_of(text))))
}

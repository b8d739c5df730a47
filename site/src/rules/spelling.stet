// "Team Lunch" and "team lunch" are the same meeting, and likewise for places.
import unicode
import ./compare { Calendars }
import ./sides { Side }

// Spells each title and each place as it's first written, with the director's calendar first.
pub fn unified(take calendars: Calendars) -> Calendars {
  var titles = Map<Text, Text>(), places = Map<Text, Text>()
  for side in Side.all {
    for edit series in calendars.of(side) {
      respell(edit series.title, edit titles)
      respell(edit series.slot.place, edit places)
      for _, edit exception in series.exceptions {
        if edit exception is :move(_, slot) { respell(edit slot.place, edit places) }
      }
    }
  }

  calendars
}

fn respell(edit name: Text, edit seen: Map<Text, Text>) {
  name = seen.get_or_insert(unicode.name_key(name.words().list().join(" ")), name)
}

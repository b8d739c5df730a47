// Splits iCalendar text into events and their properties, without asking what those mean.
import ./reading { Problem }

pub data Property { line: Size, name: Text, parameters: Map<Text, Text>, value: Text }

pub fn Property.problem(self, message: Str) -> Problem { Problem { line: @line, message } }

pub data Event { line: Size, properties: List<Property> = [], is_complete: Bool = false }

pub fn Event.get(self, name: Str) -> Property? {
  @properties.first_where(property => property.name == name)
}

// Returns a property for each value in lists such as EXDATE's, of which there may be several.
pub fn Event.each_value(self, name: Str) -> List<Property> {
  named = @properties.filter(property => property.name == name)
  named.flat_map(property => property.value.split(',')
    .list()
    .map(value => Property { ..property, value }))
}

// Returns a text property without its escapes, and on one line.
pub fn Event.text(self, name: Str) -> Text {
  property = @get(name) else return ""
  parts = property.value.split_text(`\\`)
    .map(part => part.replace(`\n`, " ").replace(`\N`, " ").replace(`\`, ""))
  parts.join(`\`).trim()
}

// Each event also gets the METHOD of the calendar that it's in.
pub fn events(text: Str) -> List<Event> {
  // An alarm inside an event has a SUMMARY and a DURATION of its own, at a depth of 2.
  var found = List<Event>(), depth = 0, inherited = List<Property>()
  for (line, content) in unfolded(text) {
    property = read_property(line, content) else continue
    if property.name == "BEGIN" and property.value.upper_ascii() == "VEVENT" {
      found.push(Event { line, properties: inherited })
      depth = 1
    } else if depth > 0 {
      edit event = found[found.size - 1]
      match property.name {
        "BEGIN" => depth += 1
        "END" => depth -= 1
        else => if depth == 1 { event.properties.push(property) }
      }

      event.is_complete = depth == 0
    } else if property.name == "METHOD" {
      inherited = [property]
    } else if property.value.upper_ascii() == "VCALENDAR" {
      inherited = []
    }
  }

  found
}

// A line that begins with a space or a tab continues the one before.
fn unfolded(text: Str) -> List<(Size, Text)> {
  var lines = List<(Size, Text)>()
  for index, line in text.lines() {
    if line.get(0) is some(' ' | '\t') and not lines.is_empty() {
      lines[lines.size - 1].1 += line[1..]
    } else {
      lines.push((index + 1, line))
    }
  }

  lines
}

fn read_property(line: Size, content: Str) -> Property? {
  colon = try unquoted_colon(content)
  heading = content[..colon].split(';').list()
  var parameters = Map<Text, Text>()
  for parameter in heading[1..] {
    (name, value) = parameter.cut('=')
    parameters[name.upper_ascii()] = (value else "").replace(`"`, "")
  }

  Property { line, name: heading[0].upper_ascii(), parameters, value: content[colon + 1..].trim() }
}

fn unquoted_colon(content: Str) -> Int? {
  var is_quoted = false
  for index, byte in content.bytes {
    if byte == '"' { is_quoted = not is_quoted }
    if byte == ':' and not is_quoted { return index }
  }

  none
}

// Finds the activities in a TCX file, and the text of their trackpoints' elements.
import scan { LineIndex }
import ./damage { Damage }
import ./xml_file { Element }

table TcxProblem | message: Str {
  bad_encoding   | "the file isn't in UTF-8, UTF-16 or an 8-bit encoding that it declares"
  no_activity    | "this export has no activity"
}

fn TcxProblem.at(self, line: Int) -> Damage { Damage { line, message: @message } }

// A missing element's text is empty.
pub data Trackpoint {
  line: Int,
  time: Text = "",
  distance: Text = "",
  height: Text = "",
  heart_rate: Text = "",
  cadence: Text = "",
}

pub data Activity { line: Int, trackpoints: List<Trackpoint> }

pub fn activities(file: [u8]) -> List<Activity> fails Damage {
  text = xml_file.decode(file) else fail TcxProblem.bad_encoding.at(1)
  elements = xml_file.parse(text) catch e {
    fail Damage { line: e.line, message: "this isn't well-formed XML: {e.message}" }
  }

  found = find_all(elements, "Activity", 0, elements.size)
  if found.is_empty() { fail TcxProblem.no_activity.at(1) }
  lines = LineIndex(text)
  found.map(at => Activity {
    line: lines.line_at(elements[at].offset),
    trackpoints: find_all(elements, "Trackpoint", at, elements[at].end)
      .map(point => read_trackpoint(elements, point, lines)),
  })
}

// The positions of the elements of this name, at any depth, apart from those that are ignored.
fn find_all(elements: [Element], name: Str, start: Size, end: Size) -> List<Size> {
  var found = List<Size>(), at = start
  while at < end {
    own = name_of(elements[at])
    if own == name { found.push(at) }
    at = if own == name or own is "Courses" | "Extensions" { elements[at].end } else { at + 1 }
  }

  found
}

fn read_trackpoint(elements: [Element], at: Size, lines: LineIndex) -> Trackpoint {
  var point = Trackpoint { line: lines.line_at(elements[at].offset) }
  for child in children(elements, at) {
    text = elements[child].text
    match name_of(elements[child]) {
      "Time" => point.time = text
      "DistanceMeters" => point.distance = text
      "AltitudeMeters" => point.height = text
      "Cadence" => point.cadence = text
      "HeartRateBpm" => for inner in children(elements, child) {
        if name_of(elements[inner]) == "Value" { point.heart_rate = elements[inner].text }
      }
      else => {}
    }
  }

  point
}

fn children(elements: [Element], parent: Size) -> List<Size> {
  var found = List<Size>(), at: Size = parent + 1
  while at < elements[parent].end {
    found.push(at)
    at = elements[at].end
  }

  found
}

// Leaves out any namespace's prefix.
fn name_of(element: Element) -> Str {
  (first, rest) = element.name.cut(':')
  rest else first
}

// Finds the activities in a TCX file, and the text of their trackpoints' elements.
import charset
import scan
import xml
import ./recording_file { Damage, Problem }

// A missing element's text is empty.
pub data Trackpoint {
  line: Int,
  time: Text = "",
  distance: Text = "",
  height: Text = "",
  heart_rate: Text = "",
  cadence: Text = "",
}

pub data Activity { line: Int, trackpoints: List<Trackpoint> }

// The XML reader refuses a prefix that isn't declared. Namespaces are to be ignored, so it's shown
// this letter in place of each colon, and sees none.
const hidden_colon = "\u{2d0}"

pub fn activities(file: [u8]) -> List<Activity> fails Damage {
  decoded = charset.decode_strict(file, charset.xml_encoding(file) else "utf-8") catch _ {
    fail Problem.bad_encoding.at(1)
  }

  found = read_activities(decoded.replace(":", hidden_colon)) catch e {
    fail Damage { line: e.line, message: "this isn't well-formed XML: {e.kind.message}" }
  }

  if found.is_empty() { fail Problem.no_activity.at(1) }
  found
}

fn read_activities(text: Str) -> List<Activity> {
  no_limits = xml.Limits { max_depth: Int.max_value(), max_attributes: Int.max_value() }
  lines = scan.LineIndex(text)
  var reader = xml.new_reader(text, no_limits), found = List<Activity>()
  while find_element(edit reader, "Activity", 0) {
    var activity = Activity { line: lines.line_at(reader.tag_offset()), trackpoints: [] }
    depth = reader.depth()
    while find_element(edit reader, "Trackpoint", depth) {
      line = lines.line_at(reader.tag_offset())
      activity.trackpoints.push(read_trackpoint(edit reader, line))
    }

    found.push(activity)
  }

  found
}

// Opens the next element of this name, anywhere inside the one at `depth`. The whole file is at 0.
fn find_element(edit reader: xml.Reader, name: Str, depth: Int) -> Bool {
  while reader.next() is some(event) and reader.depth() >= depth {
    if event != :open { continue }
    if name_of(reader) == name { return true }
    if name_of(reader) is "Courses" | "Extensions" {
      ignored = reader.depth()
      while reader.next_child(ignored) {}
    }
  }

  false
}

fn read_trackpoint(edit reader: xml.Reader, line: Int) -> Trackpoint {
  var point = Trackpoint { line }
  depth = reader.depth()
  while reader.next_child(depth) {
    match name_of(reader) {
      "Time" => point.time = read_value(edit reader)
      "DistanceMeters" => point.distance = read_value(edit reader)
      "AltitudeMeters" => point.height = read_value(edit reader)
      "Cadence" => point.cadence = read_value(edit reader)
      "HeartRateBpm" => while reader.next_child(depth + 1) {
        if name_of(reader) == "Value" { point.heart_rate = read_value(edit reader) }
      }
      else => {}
    }
  }

  point
}

// The open element's name, without any prefix.
fn name_of(reader: xml.Reader) -> Str {
  (first, rest) = reader.local_name.cut_text(hidden_colon)
  rest else first
}

fn read_value(edit reader: xml.Reader) -> Text { reader.inner_text().replace(hidden_colon, ":") }

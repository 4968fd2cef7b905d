// What a session was done on and in, which decides what it may be compared with.
import unicode

pub table Venue | title: Str {
  track         | "Track"
  road          | "Road"
  roller        | "Indoor roller"
}

// The texts are name keys, so that "Wet" and "wet" are the same conditions.
pub data Conditions {
  venue: Venue,
  surface: Text,  // What the note adds to the venue, such as "wet". It may be empty.
  chair: Text,
}

pub fn Conditions.surface_note(self) -> Text {
  if @surface.is_empty() { @venue.name } else { "{@venue.name}, {@surface}" }
}

// A spreadsheet pads a note's line with separators when it saves the file.
const padding = ascii_set(",; \t\r")

pub fn note_key(note: Str) -> Text { unicode.name_key(note.trim_chars(padding)) }

pub data Surface { venue: Venue, detail: Text }

pub const surface_rule = "the surface must be track, road or roller, with any detail after a comma"

// Reads a note such as "Road, wet".
pub fn Surface.parse(note: Str) -> Surface? {
  key = note_key(note)
  (kind, detail) = key.cut(',')
  Surface { venue: try Venue.from_name(kind.trim()), detail: (detail else "").trim() }
}

// What a recording says of its own conditions.
pub data Notes { surface: Surface? = none, chair: Text? = none }

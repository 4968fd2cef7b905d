// What a session was done on and in, which decides what it may be compared with.

pub table Venue | title: Str {
  track         | "Track"
  road          | "Road"
  roller        | "Indoor roller"
}

// The texts are name keys, so that "Wet" and "wet" are the same conditions.
pub data Conditions {
  venue: Venue,
  surface: Text,  // What the note adds to the venue, such as "wet". It may be empty.
  chair: Text,
}

pub fn Conditions.surface_note(self) -> Text {
  if @surface.is_empty() { @venue.name } else { "{@venue.name}, {@surface}" }
}

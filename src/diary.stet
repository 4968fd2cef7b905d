// The racer's diary, which gives a recording the notes that it lacks.
import time
import zone { LocalTime }
import ./conditions { Conditions, Notes, Surface }

// A line of the diary. It runs from `from` to the end of the day `to`.
pub data Entry { from: LocalTime, to: time.Date, surface: Surface, chair: Text }

// The notes that a recording was left with, of which at least one is missing.
pub data MissingNotes { start: LocalTime, found: Notes }

pub fn MissingNotes.message(self) -> Text {
  lacking = match (@found.surface, @found.chair) {
    (none, none) => "surface or chair"
    (none, some(_)) => "surface"
    (some(_), _) => "chair"
  }

  clock = "{@start.time.hour.zero_pad(2)}:{@start.time.minute.zero_pad(2)}"
  "no note or diary line gives a {lacking} for {@start.date} {clock}"
}

spec fn holds(entry: Entry, start: LocalTime) -> Bool {
  entry.from.date <= start.date <= entry.to
    and (start.date != entry.from.date or start.time >= entry.from.time)
}

// True if this is the diary's last line that holds the time.
spec fn is_line_for(diary: [Entry], at: Int, start: LocalTime) -> Bool {
  diary.get(at) is some(entry)
    and holds(entry, start)
    and every later in at + 1..diary.size { not holds(diary[later], start) }
}

// True if the surface and the chair are each the recording's own, or else its diary line's.
pub spec fn are_given(
  conditions: Conditions,
  own: Notes,
  diary: [Entry],
  start: LocalTime,
) -> Bool {
  surface = Surface { venue: conditions.venue, detail: conditions.surface }
  (own.surface == surface and own.chair == conditions.chair) or any at, entry in diary {
    is_line_for(diary, at, start)
      and surface == (own.surface else entry.surface)
      and conditions.chair == (own.chair else entry.chair)
  }
}

// `start` is the local time of the recording's first row.
pub fn complete(own: Notes, diary: [Entry], start: LocalTime) -> Conditions fails MissingNotes {
  claim if succeeds { are_given(result, own, diary, start) }
  claim fails
    == ((own.surface is none or own.chair is none)
      and every entry in diary { not holds(entry, start) })

  line = diary.last_where(
    entry => (entry.from.date, entry.from.time) <= (start.date, start.time)
      and start.date <= entry.to
  )
  found = Notes { surface: own.surface else line?.surface, chair: own.chair else line?.chair }
  (some(surface), some(chair)) = (found.surface, found.chair)
    else fail MissingNotes { start, found }
  Conditions { venue: surface.venue, surface: surface.detail, chair }
}

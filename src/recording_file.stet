// Reads a recording's file: lines of notes that begin with #, and then a CSV table of samples.
import csv
import time
import zone { LocalTime }
import ./conditions { Conditions, Notes, Surface, Venue, note_key }
import ./diary { Entry, MissingNotes, are_given }
import ./recording {
  Cadence, Distance, HeartRate, Height, Mark, Point, Pushes, Recording, Sample, kilometre, metre,
}

// Without this, one row with a wrong date would overlap a whole season and make it one session.
const max_silence = 12h

// Hardly any road keeps exactly the same height for this far.
const stuck_distance = 2 * kilometre

pub table Problem | message: Str {
  repeated_note   | "this note was already given"
  bad_surface     | "the surface must be track, road or roller, with any detail after a comma"
  missing_column  | "the table needs the columns time and distance"
  bad_time        | "the time must be like 2026-04-06T09:00:00+02:00"
  bad_distance    | "the distance must be from 0 to 1,000,000,000 metres"
  bad_height      | "the height must be from -10,000 to 10,000 metres"
  bad_heart_rate  | "the heart rate must be a whole number from 0 to 300"
  bad_pushes      | "the pushes must be a whole number from 0 to 1,000,000,000"
  bad_cadence     | "the cadence must be a whole number from 0 to 254"
  time_not_later  | "the time must be later than in the row before"
  long_silence    | "this is over 12 hours after the row before, so correct it or split the file"
  distance_fell   | "the distance is a running total, so it can't fall"
  pushes_fell     | "the pushes are a running total, so they can't fall"
  too_short       | "a recording needs at least two rows with a distance"
  bad_encoding    | "the file isn't in UTF-8, UTF-16 or an 8-bit encoding that it declares"
  no_activity     | "this export has no activity"
  diary_columns   | "the diary needs the columns from, to, surface and chair"
  bad_from        | "'from' must be like 2026-04-07 or 2026-04-07 16:00"
  bad_to          | "'to' must be blank, or like 2026-04-07"
  ends_too_soon   | "this line ends before it begins"
  blank_chair     | "this line needs a chair"
}

pub data Damage { line: Int, message: Text }

pub fn Damage.in_file(self, file: Str) -> Text { "{file}: line {@line}: {@message}" }

pub fn Problem.at(self, line: Int) -> Damage { Damage { line, message: @message } }

pub fn parse(file: Str, text: Str, entries: [Entry] = []) -> Recording fails Damage | MissingNotes {
  (notes, sheet) = split_notes(text.trim_prefix("\u{feff}"))
  parse_table(file, sheet, notes.size, parse_notes(notes), entries) catch csv.ParseError(e) {
    fail Damage { line: notes.size + e.line, message: "{e.kind.message()}" }
  }
}

fn parse_table(
  file: Str,
  sheet: Str,
  lines_above: Size,
  own: Notes,
  entries: [Entry],
) -> Recording {
  claim if succeeds {
    any began: LocalTime {
      began.date == result.date and are_given(result.conditions, own, entries, began)
    }
  }

  header_line = lines_above + 1
  var reader = table_reader(sheet)
  if not reader.names.has("time") or not reader.names.has("distance") {
    fail Problem.missing_column.at(header_line)
  }

  // The first row's time settles the venue, which says how to read the heights.
  if not reader.next() { fail Problem.too_short.at(header_line) }
  (moment, offset) = parse_time(cell(reader, "time"), lines_above + reader.line)
  wall = moment + 1m * offset
  start = LocalTime { date: time.date(wall), time: time.time_of_day(wall) }
  conditions = diary.complete(own, entries, start)
  var rows = List<Row>()
  loop {
    rows.push(parse_row(cells_of(reader, lines_above + reader.line), conditions.venue))
    if not reader.next() { break }
  }

  to_recording(file, start.date, conditions, rows, header_line)
}

// `line` is the one to blame if there are too few rows.
pub fn to_recording(
  file: Str,
  date: time.Date,
  conditions: Conditions,
  rows: [Row],
  line: Int,
) -> Recording {
  claim if succeeds {
    result.date == date and result.conditions == conditions and result.start() == rows[0].time
  }

  if rows.count(row => row.distance is not none) < 2 { fail Problem.too_short.at(line) }
  samples = to_samples(rows)
  Recording {
    file,
    date,
    is_stuck: conditions.venue == :road and has_stuck_height(rows),
    has_pushes: samples.any(sample => sample.pushes > samples[0].pushes),
    conditions,
    samples,
    profile: to_profile(rows),
    marks: to_marks(rows),
  }
}

// Returns the lines above the table, and the table.
fn split_notes(text: Str) -> (List<Str>, Str) {
  var notes = List<Str>(), rest = text
  while not rest.is_empty() {
    (line, after) = rest.cut('\n')
    if not line.is_blank() and not line.starts_with("#") { break }
    notes.push(line)
    rest = after else ""
  }

  (notes, rest)
}

data Note { line: Int, value: Text }

fn find_note(notes: [Str], name: Str) -> Note? {
  var found: Note? = none
  for index, note in notes {
    (key, some(value)) = note.trim_prefix("#").cut(':') else continue
    if not key.trim().equals_no_case_ascii(name) { continue }
    if found is not none { fail Problem.repeated_note.at(index + 1) }
    found = Note { line: index + 1, value: note_key(value) }
  }

  if found?.value == "" { none } else { found }
}

fn parse_notes(notes: [Str]) -> Notes {
  var own = Notes {}
  if find_note(notes, "surface") is some(note) {
    own.surface = Surface.parse(note.value) else fail Problem.bad_surface.at(note.line)
  }

  own.chair = find_note(notes, "chair")?.value
  own
}

// A row of the table, with none for each blank cell.
pub data Row {
  line: Int,
  time: Moment,
  distance: Distance? = none,
  height: Height? = none,
  heart_rate: HeartRate? = none,
  pushes: Pushes? = none,
  cadence: Cadence? = none,  // Only an export has one.
}

pub fn table_reader(sheet: Str) -> csv.Reader {
  var reader = csv.named_reader(sheet, csv.guess_separator(sheet))
  reader.rename_columns(name => name.trim().lower_ascii().replace(" ", "_"))
  reader
}

// Returns the moment, to the millisecond, and the offset that it was written with.
pub fn parse_time(text: Str?, line: Int) -> (Moment, time.Offset) {
  written = text else fail Problem.bad_time.at(line)
  (stamp, offset) = time.Timestamp.parse_zoned(written) catch _ { fail Problem.bad_time.at(line) }
  (Moment.from_ms(stamp.moment().ms()), offset)
}

// A row of which only the time has been read.
pub data Cells {
  line: Int,
  time: Moment,
  distance: Str?,
  height: Str?,
  heart_rate: Str?,
  pushes: Str?,
}

fn cells_of(reader: csv.Reader, line: Int) -> Cells {
  Cells {
    line,
    time: parse_time(cell(reader, "time"), line).0,
    distance: cell(reader, "distance"),
    height: cell(reader, "height"),
    heart_rate: cell(reader, "heart_rate"),
    pushes: cell(reader, "pushes"),
  }
}

pub fn parse_row(cells: Cells, venue: Venue) -> Row {
  line = cells.line
  var row = Row { line, time: cells.time }
  if cells.distance is some(text) {
    length = parse_length(text) else fail Problem.bad_distance.at(line)
    row.distance = Distance.of(length) else fail Problem.bad_distance.at(line)
  }

  // Rollers go nowhere, so a change in height there is only the weather.
  if venue != :roller and cells.height is some(text) {
    length = parse_length(text) else fail Problem.bad_height.at(line)
    row.height = Height.of(length) else fail Problem.bad_height.at(line)
  }

  // A strap that has lost contact reports 0.
  if cells.heart_rate is some(text) and text != "0" {
    beats = text.to_int() else fail Problem.bad_heart_rate.at(line)
    row.heart_rate = HeartRate.of(beats) else fail Problem.bad_heart_rate.at(line)
  }

  if cells.pushes is some(text) {
    count = text.to_int() else fail Problem.bad_pushes.at(line)
    row.pushes = Pushes.of(count) else fail Problem.bad_pushes.at(line)
  }

  row
}

// Returns none if the cell is blank, or the table has no such column.
pub fn cell(reader: csv.Reader, column: Str) -> Str? { filled(try reader.get(column)) }

pub fn filled(written: Str) -> Str? {
  text = written.trim()
  if text.is_empty() { none } else { text }
}

// Reads a number of metres, to the nearest millimetre.
fn parse_length(text: Str) -> Int? { ((try text.to_float()) * F64(metre)).round().to_int() }

// True if the row's distance, height or push count is blank, and not because the whole column is.
spec fn has_blank(row: Row, rows: [Row]) -> Bool {
  row.distance is none
    or (row.height is none and rows.any(other => other.height is not none))
    or (row.pushes is none and rows.any(other => other.pushes is not none))
}

spec fn is_read_from(sample: Sample, row: Row) -> Bool {
  sample.time == row.time
    and sample.distance == row.distance
    and sample.pushes == (row.pushes else 0)
}

// A row that lacks a distance, a height or a push count is left out, so that a run of them becomes
// a gap. The first and last rows stay, marked as partial, so that the totals lose nothing. So do
// the first and last with a push count, which say when the counter ran.
fn to_samples(rows: [Row]) -> List<Sample> {
  // No reading that was filled in can pass for a real one, and no whole row is lost.
  claim if succeeds {
    every sample in result {
      sample.is_partial
        or any row in rows { not has_blank(row, rows) and is_read_from(sample, row) }
    }
  }

  claim if succeeds {
    every row in rows {
      has_blank(row, rows)
        or any sample in result { not sample.is_partial and is_read_from(sample, row) }
    }
  }

  claim if succeeds { result.first()?.time == rows.first()?.time }

  has_heights = rows.any(row => row.height is not none)
  first_pushes = rows.first_where(row => row.pushes is not none)?.pushes
  first_count = rows.find_where(row => row.pushes is not none)
  last_count = rows.find_last_where(row => row.pushes is not none)
  var distance: Distance = rows.first_where(row => row.distance is not none)?.distance else 0
  var pushes: Pushes = first_pushes else 0
  var samples = List<Sample>()
  samples.reserve(rows.size)
  for index, row in rows {
    invariant first_pushes is not none or pushes == 0
    invariant if index == 0 { samples.is_empty() } else { samples.first()?.time == rows[0].time }

    if index > 0 { check_time(rows[index - 1], row) }
    if row.distance is some(total) and total < distance { fail Problem.distance_fell.at(row.line) }
    if row.pushes is some(total) and total < pushes { fail Problem.pushes_fell.at(row.line) }
    distance = row.distance else distance
    pushes = row.pushes else pushes

    is_partial = row.distance is none
      or (row.height is none and has_heights)
      or (row.pushes is none and first_pushes is not none)
    is_edge = index == 0 or index == rows.size - 1 or index == first_count or index == last_count
    if is_partial and not is_edge { continue }
    samples.push(Sample {
      time: row.time,
      distance,
      pushes,
      heart_rate: row.heart_rate,
      is_partial,
      has_count: row.pushes is not none,
    })
  }

  samples
}

fn to_profile(rows: [Row]) -> List<Point> {
  // No height is lost, whatever else its row lacks.
  claim every row in rows {
    if row.height is some(height) { result.has(Point { time: row.time, height }) }
  }

  rows.filter_map(row => Point { time: row.time, height: try row.height })
}

fn to_marks(rows: [Row]) -> List<Mark> {
  // No distance is lost, whatever else its row lacks.
  claim every row in rows {
    if row.distance is some(distance) { result.has(Mark { time: row.time, distance }) }
  }

  rows.filter_map(row => Mark { time: row.time, distance: try row.distance })
}

// True if two rows that are `stuck_distance` apart have the same height, and no row between has
// another. If either has a blank distance, the rows between say how far apart they are at least.
fn has_stuck_height(rows: [Row]) -> Bool {
  var height: Height? = none, same_since: Distance? = none, distance: Distance = 0
  for row in rows {
    has_height = row.height is not none
    if has_height and row.height != height {
      height = row.height
      same_since = none
    }

    same_since = same_since else row.distance
    distance = row.distance else distance
    if has_height and same_since is some(start) and distance - start >= stuck_distance {
      return true
    }
  }

  false
}

pub fn check_time(before: Row, row: Row) {
  if row.time <= before.time { fail Problem.time_not_later.at(row.line) }
  if row.time - before.time > max_silence { fail Problem.long_silence.at(row.line) }
}

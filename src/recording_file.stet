// Reads a recording's file: lines of notes that begin with #, and then a CSV table of samples.
import csv
import time
import zone { LocalTime }
import ./assembly { assemble }
import ./conditions { Notes, Surface, note_key, surface_rule }
import ./damage { Damage }
import ./diary { Entry, MissingNotes, are_given }
import ./recording { Recording }
import ./rows { Cells, Row, RowProblem, parse_row, parse_time }
import ./sheets { cell, damage_of, table_reader }

table CsvProblem | message: Str {
  repeated_note  | "this note was already given"
  bad_surface    | surface_rule
  missing_column | "the table needs the columns time and distance"
}

fn CsvProblem.at(self, line: Int) -> Damage { Damage { line, message: @message } }

pub fn parse(file: Str, text: Str, entries: [Entry] = []) -> Recording fails Damage | MissingNotes {
  (notes, sheet) = split_notes(text.trim_prefix("\u{feff}"))
  parse_table(file, sheet, notes.size, parse_notes(notes), entries) catch csv.ParseError(e) {
    fail damage_of(e, notes.size)
  }
}

fn parse_table(
  file: Str,
  sheet: Str,
  lines_above: Size,
  own: Notes,
  entries: [Entry],
) -> Recording {
  claim if succeeds {
    any began: LocalTime {
      began.date == result.date and are_given(result.conditions, own, entries, began)
    }
  }

  header_line = lines_above + 1
  var reader = table_reader(sheet)
  if not reader.names.has("time") or not reader.names.has("distance") {
    fail CsvProblem.missing_column.at(header_line)
  }

  // The first row's time settles the venue, which says how to read the heights.
  if not reader.next() { fail RowProblem.too_short.at(header_line) }
  (moment, offset) = parse_time(cell(reader, "time"), lines_above + reader.line)
  wall = moment + 1m * offset
  start = LocalTime { date: time.date(wall), time: time.time_of_day(wall) }
  conditions = diary.complete(own, entries, start)
  var rows = List<Row>()
  loop {
    rows.push(parse_row(cells_of(reader, lines_above + reader.line), conditions.venue))
    if not reader.next() { break }
  }

  assemble(file, start.date, conditions, rows, header_line)
}

// Returns the lines above the table, and the table.
fn split_notes(text: Str) -> (List<Str>, Str) {
  var notes = List<Str>(), rest = text
  while not rest.is_empty() {
    (line, after) = rest.cut('\n')
    if not line.is_blank() and not line.starts_with("#") { break }
    notes.push(line)
    rest = after else ""
  }

  (notes, rest)
}

data Note { line: Int, value: Text }

fn find_note(notes: [Str], name: Str) -> Note? {
  var found: Note? = none
  for index, note in notes {
    (key, some(value)) = note.trim_prefix("#").cut(':') else continue
    if not key.trim().equals_no_case_ascii(name) { continue }
    if found is not none { fail CsvProblem.repeated_note.at(index + 1) }
    found = Note { line: index + 1, value: note_key(value) }
  }

  if found?.value == "" { none } else { found }
}

fn parse_notes(notes: [Str]) -> Notes {
  var own = Notes {}
  if find_note(notes, "surface") is some(note) {
    own.surface = Surface.parse(note.value) else fail CsvProblem.bad_surface.at(note.line)
  }

  own.chair = find_note(notes, "chair")?.value
  own
}

fn cells_of(reader: csv.Reader, line: Int) -> Cells {
  Cells {
    line,
    time: parse_time(cell(reader, "time"), line).0,
    distance: cell(reader, "distance"),
    height: cell(reader, "height"),
    heart_rate: cell(reader, "heart_rate"),
    pushes: cell(reader, "pushes"),
  }
}

// Reads the diary's file, which is a CSV table.
import csv
import time
import zone { LocalTime }
import ./conditions { Surface, note_key, surface_rule }
import ./damage { Damage }
import ./diary { Entry }
import ./sheets { cell, damage_of, table_reader }

table DiaryProblem | message: Str {
  missing_column   | "the diary needs the columns from, to, surface and chair"
  bad_from         | "'from' must be like 2026-04-07 or 2026-04-07 16:00"
  bad_to           | "'to' must be blank, or like 2026-04-07"
  ends_too_soon    | "this line ends before it begins"
  bad_surface      | surface_rule
  blank_chair      | "this line needs a chair"
}

fn DiaryProblem.at(self, line: Int) -> Damage { Damage { line, message: @message } }

pub fn parse(text: Str) -> List<Entry> fails Damage {
  parse_entries(text) catch csv.ParseError(e) { fail damage_of(e) }
}

fn parse_entries(text: Str) -> List<Entry> {
  var reader = table_reader(text)
  if not ["from", "to", "surface", "chair"].all(name => reader.names.has(name)) {
    fail DiaryProblem.missing_column.at(1)
  }

  var entries = List<Entry>()
  while reader.next() { entries.push(parse_entry(reader)) }
  entries
}

fn parse_entry(reader: csv.Reader) -> Entry {
  line = reader.line
  from = parse_from(cell(reader, "from") else "") else fail DiaryProblem.bad_from.at(line)
  var to = from.date
  if cell(reader, "to") is some(text) {
    to = time.Date.parse(text) else fail DiaryProblem.bad_to.at(line)
  }

  if to < from.date { fail DiaryProblem.ends_too_soon.at(line) }
  surface =
    Surface.parse(cell(reader, "surface") else "") else fail DiaryProblem.bad_surface.at(line)
  chair = note_key(cell(reader, "chair") else "")
  if chair.is_empty() { fail DiaryProblem.blank_chair.at(line) }
  Entry { from, to, surface, chair }
}

fn parse_from(text: Str) -> LocalTime? {
  (day, clock) = text.cut(if text.has('T') { 'T' } else { ' ' })
  LocalTime { date: try time.Date.parse(day), time: try time.TimeOfDay.parse(clock else "00:00") }
}

// Reads the diary's file, which is a CSV table.
import csv
import time
import zone { LocalTime }
import ./conditions { Surface, note_key }
import ./diary { Entry }
import ./recording_file { Damage, Problem, cell, table_reader }

pub fn parse(text: Str) -> List<Entry> fails Damage {
  parse_entries(text) catch csv.ParseError(e) {
    fail Damage { line: e.line, message: "{e.kind.message()}" }
  }
}

fn parse_entries(text: Str) -> List<Entry> {
  var reader = table_reader(text)
  if not ["from", "to", "surface", "chair"].all(name => reader.names.has(name)) {
    fail Problem.diary_columns.at(1)
  }

  var entries = List<Entry>()
  while reader.next() { entries.push(parse_entry(reader)) }
  entries
}

fn parse_entry(reader: csv.Reader) -> Entry {
  line = reader.line
  from = parse_from(cell(reader, "from") else "") else fail Problem.bad_from.at(line)
  var to = from.date
  if cell(reader, "to") is some(text) {
    to = time.Date.parse(text) else fail Problem.bad_to.at(line)
  }

  if to < from.date { fail Problem.ends_too_soon.at(line) }
  surface = Surface.parse(cell(reader, "surface") else "") else fail Problem.bad_surface.at(line)
  chair = note_key(cell(reader, "chair") else "")
  if chair.is_empty() { fail Problem.blank_chair.at(line) }
  Entry { from, to, surface, chair }
}

fn parse_from(text: Str) -> LocalTime? {
  (day, clock) = text.cut(if text.has('T') { 'T' } else { ' ' })
  LocalTime { date: try time.Date.parse(day), time: try time.TimeOfDay.parse(clock else "00:00") }
}

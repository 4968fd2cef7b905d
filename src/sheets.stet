// Reads a CSV table by the names of its columns, for recordings and the diary alike.
import csv
import ./damage { Damage }
import ./rows { filled }

pub fn table_reader(sheet: Str) -> csv.Reader {
  var reader = csv.named_reader(sheet, csv.guess_separator(sheet))
  reader.rename_columns(name => name.trim().lower_ascii().replace(" ", "_"))
  reader
}

// Returns none if the cell is blank, or the table has no such column.
pub fn cell(reader: csv.Reader, column: Str) -> Str? { filled(try reader.get(column)) }

pub fn damage_of(error: csv.ParseError, lines_above: Size = 0) -> Damage {
  Damage { line: lines_above + error.line, message: "{error.kind.message()}" }
}

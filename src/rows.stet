// A row of readings, which is a line of a CSV or a trackpoint of an export, and how its cells are
// read.
import time
import ./conditions { Venue }
import ./damage { Damage }
import ./recording { Cadence, Distance, HeartRate, Height, Pushes, metre }

// Without this, one row with a wrong date would overlap a whole season and make it one session.
const max_silence = 12h

pub table RowProblem | message: Str {
  bad_time           | "the time must be like 2026-04-06T09:00:00+02:00"
  bad_distance       | "the distance must be from 0 to 1,000,000,000 metres"
  bad_height         | "the height must be from -10,000 to 10,000 metres"
  bad_heart_rate     | "the heart rate must be a whole number from 0 to 300"
  bad_pushes         | "the pushes must be a whole number from 0 to 1,000,000,000"
  bad_cadence        | "the cadence must be a whole number from 0 to 254"
  time_not_later     | "the time must be later than in the row before"
  long_silence       | "this is over 12 hours after the row before, so correct it or split the file"
  distance_fell      | "the distance is a running total, so it can't fall"
  pushes_fell        | "the pushes are a running total, so they can't fall"
  too_short          | "a recording needs at least two rows with a distance"
}

pub fn RowProblem.at(self, line: Int) -> Damage { Damage { line, message: @message } }

// It has none for each blank cell.
pub data Row {
  line: Int,
  time: Moment,
  distance: Distance? = none,
  height: Height? = none,
  heart_rate: HeartRate? = none,
  pushes: Pushes? = none,
  cadence: Cadence? = none,  // Only an export has one.
}

// Returns the moment, to the millisecond, and the offset that it was written with.
pub fn parse_time(text: Str?, line: Int) -> (Moment, time.Offset) {
  written = text else fail RowProblem.bad_time.at(line)
  (stamp, offset) = time.Timestamp.parse_zoned(written) catch _ {
    fail RowProblem.bad_time.at(line)
  }

  (Moment.from_ms(stamp.moment().ms()), offset)
}

// A row of which only the time has been read.
pub data Cells {
  line: Int,
  time: Moment,
  distance: Str?,
  height: Str?,
  heart_rate: Str?,
  pushes: Str?,
}

pub fn parse_row(cells: Cells, venue: Venue) -> Row {
  line = cells.line
  var row = Row { line, time: cells.time }
  if cells.distance is some(text) {
    length = parse_length(text) else fail RowProblem.bad_distance.at(line)
    row.distance = Distance.of(length) else fail RowProblem.bad_distance.at(line)
  }

  // Rollers go nowhere, so a change in height there is only the weather.
  if venue != :roller and cells.height is some(text) {
    length = parse_length(text) else fail RowProblem.bad_height.at(line)
    row.height = Height.of(length) else fail RowProblem.bad_height.at(line)
  }

  // A strap that has lost contact reports 0.
  if cells.heart_rate is some(text) and text != "0" {
    beats = text.to_int() else fail RowProblem.bad_heart_rate.at(line)
    row.heart_rate = HeartRate.of(beats) else fail RowProblem.bad_heart_rate.at(line)
  }

  if cells.pushes is some(text) {
    count = text.to_int() else fail RowProblem.bad_pushes.at(line)
    row.pushes = Pushes.of(count) else fail RowProblem.bad_pushes.at(line)
  }

  row
}

pub fn filled(written: Str) -> Str? {
  text = written.trim()
  if text.is_empty() { none } else { text }
}

// Reads a number of metres, to the nearest millimetre.
fn parse_length(text: Str) -> Int? { ((try text.to_float()) * F64(metre)).round().to_int() }

pub fn check_time(before: Row, row: Row) {
  if row.time <= before.time { fail RowProblem.time_not_later.at(row.line) }
  if row.time - before.time > max_silence { fail RowProblem.long_silence.at(row.line) }
}

// Makes a recording of an exported activity, by the rules for a CSV's rows.
import zone { Zone }
import ./assembly { assemble }
import ./cadence
import ./conditions { Notes, Venue }
import ./damage { Damage }
import ./diary { Entry, MissingNotes, are_given }
import ./recording { Cadence, Export, Pushes, Recording }
import ./rows { Cells, Row, RowProblem, check_time, filled, parse_row, parse_time }
import ./tcx { Activity, Trackpoint }

// `name` is the file's, with any number that the activity has. Returns none if it has under two
// rows.
pub fn to_recording(
  file: Str,
  name: Str,
  activity: Activity,
  entries: [Entry],
  local: Zone,
  max_gap: Duration,
) -> Recording? fails Damage | MissingNotes {
  claim if succeeds and result is some(found) {
    found.date == local.to_local(found.start()).date
      and are_given(found.conditions, Notes {}, entries, local.to_local(found.start()))
  }

  points = without_repeats(activity.trackpoints)
  if points.size < 2 { return none }
  start = local.to_local(points[0].time)
  conditions = diary.complete(Notes {}, entries, start)
  var rows = points.map(point => point.to_row(conditions.venue))
  if rows.all(row => row.distance is none) {
    for edit row in rows { row.distance = 0 }
  }

  count_pushes(edit rows, max_gap)
  lapses = cadence.lapses(rows, max_gap)
  export = Export { file, rolled_in_lapses: cadence.rolled_in(lapses, rows), lapses }
  assemble(name, start.date, conditions, rows, activity.line, export)
}

data Timed { time: Moment, point: read Trackpoint }

// A lap often begins with the trackpoint that ended the one before.
fn without_repeats(points: [Trackpoint]) -> List<Timed> {
  var kept = List<Timed>()
  for point in points {
    (time, _) = parse_time(filled(point.time), point.line)
    if kept.last()?.time != time { kept.push(Timed { time, point }) }
  }

  kept
}

fn Timed.to_row(self, venue: Venue) -> Row {
  cells = Cells {
    line: @point.line,
    time: @time,
    distance: filled(@point.distance),
    height: filled(@point.height),
    heart_rate: filled(@point.heart_rate),
    pushes: none,
  }

  var row = parse_row(cells, venue)
  if filled(@point.cadence) is some(text) {
    rate = text.to_int() else fail RowProblem.bad_cadence.at(row.line)
    row.cadence = Cadence.of(rate) else fail RowProblem.bad_cadence.at(row.line)
  }

  row
}

fn count_pushes(edit rows: List<Row>, max_gap: Duration) {
  for at, count in cadence.counts(rows, max_gap) {
    // A wrong time gives a wrong count, and it's the time that she has to correct.
    if at > 0 { check_time(rows[at - 1], rows[at]) }
    if count is some(pushes) {
      rows[at].pushes = Pushes.of(pushes) else fail RowProblem.bad_pushes.at(rows[at].line)
    }
  }
}

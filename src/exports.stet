// Makes a recording of an exported activity, by the rules for a CSV's rows.
import zone { Zone }
import ./conditions { Notes }
import ./diary { Entry, MissingNotes }
import ./recording { Recording }
import ./recording_file { Cells, Damage, Row, filled, parse_row, parse_time }
import ./tcx { Activity, Trackpoint }

// Returns none if the activity has under two rows.
pub fn to_recording(name: Str, activity: Activity, entries: [Entry], local: Zone) -> Recording?
    fails Damage | MissingNotes {
  points = without_repeats(activity.trackpoints)
  if points.size < 2 { return none }
  start = local.to_local(points[0].time)
  conditions = diary.complete(Notes {}, entries, start)
  var rows = points.map(point => parse_row(point.cells(), conditions.venue))
  if rows.all(row => row.distance is none) {
    for edit row in rows { row.distance = 0 }
  }

  recording_file.to_recording(name, start.date, conditions, rows, activity.line)
}

data Timed { time: Moment, point: read Trackpoint }

// A lap often begins with the trackpoint that ended the one before.
fn without_repeats(points: [Trackpoint]) -> List<Timed> {
  var kept = List<Timed>()
  for point in points {
    (time, _) = parse_time(filled(point.time), point.line)
    if kept.last()?.time != time { kept.push(Timed { time, point }) }
  }

  kept
}

fn Timed.cells(self) -> Cells {
  Cells {
    line: @point.line,
    time: @time,
    distance: filled(@point.distance),
    height: filled(@point.height),
    heart_rate: filled(@point.heart_rate),
    pushes: none,
  }
}

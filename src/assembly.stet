// Puts a recording together from its rows, whichever kind of file they came from.
import time
import ./conditions { Conditions }
import ./recording { Distance, Export, Height, Mark, Point, Pushes, Recording, Sample, kilometre }
import ./rows { Row, RowProblem, check_time }

// Hardly any road keeps exactly the same height for this far.
const stuck_distance = 2 * kilometre

// `line` is the one to blame if there are too few rows.
pub fn assemble(
  file: Str,
  date: time.Date,
  conditions: Conditions,
  rows: [Row],
  line: Int,
  export: Export? = none,
) -> Recording {
  claim if succeeds {
    result.date == date and result.conditions == conditions and result.start() == rows[0].time
  }

  if rows.count(row => row.distance is not none) < 2 { fail RowProblem.too_short.at(line) }
  samples = to_samples(rows)
  Recording {
    file,
    date,
    is_stuck: conditions.venue == :road and has_stuck_height(rows),
    has_pushes: samples.any(sample => sample.pushes > samples[0].pushes),
    conditions,
    samples,
    profile: to_profile(rows),
    marks: to_marks(rows),
    export,
  }
}

// True if the row's distance, height or push count is blank, and not because the whole column is.
spec fn has_blank(row: Row, rows: [Row]) -> Bool {
  row.distance is none
    or (row.height is none and rows.any(other => other.height is not none))
    or (row.pushes is none and rows.any(other => other.pushes is not none))
}

spec fn is_read_from(sample: Sample, row: Row) -> Bool {
  sample.time == row.time
    and sample.distance == row.distance
    and sample.pushes == (row.pushes else 0)
}

// A row that lacks a distance, a height or a push count is left out, so that a run of them becomes
// a gap. The first and last rows stay, marked as partial, so that the totals lose nothing. So do
// the first and last with a push count, which say when the counter ran.
fn to_samples(rows: [Row]) -> List<Sample> {
  // No reading that was filled in can pass for a real one, and no whole row is lost.
  claim if succeeds {
    every sample in result {
      sample.is_partial
        or any row in rows { not has_blank(row, rows) and is_read_from(sample, row) }
    }
  }

  claim if succeeds {
    every row in rows {
      has_blank(row, rows)
        or any sample in result { not sample.is_partial and is_read_from(sample, row) }
    }
  }

  claim if succeeds { result.first()?.time == rows.first()?.time }

  has_heights = rows.any(row => row.height is not none)
  first_pushes = rows.first_where(row => row.pushes is not none)?.pushes
  first_count = rows.find_where(row => row.pushes is not none)
  last_count = rows.find_last_where(row => row.pushes is not none)
  var distance: Distance = rows.first_where(row => row.distance is not none)?.distance else 0
  var pushes: Pushes = first_pushes else 0
  var samples = List<Sample>()
  samples.reserve(rows.size)
  for index, row in rows {
    invariant first_pushes is not none or pushes == 0
    invariant if index == 0 { samples.is_empty() } else { samples.first()?.time == rows[0].time }

    if index > 0 { check_time(rows[index - 1], row) }
    if row.distance is some(total) and total < distance {
      fail RowProblem.distance_fell.at(row.line)
    }

    if row.pushes is some(total) and total < pushes { fail RowProblem.pushes_fell.at(row.line) }
    distance = row.distance else distance
    pushes = row.pushes else pushes

    is_partial = row.distance is none
      or (row.height is none and has_heights)
      or (row.pushes is none and first_pushes is not none)
    is_edge = index == 0 or index == rows.size - 1 or index == first_count or index == last_count
    if is_partial and not is_edge { continue }
    samples.push(Sample {
      time: row.time,
      distance,
      pushes,
      heart_rate: row.heart_rate,
      is_partial,
      has_count: row.pushes is not none,
    })
  }

  samples
}

fn to_profile(rows: [Row]) -> List<Point> {
  // No height is lost, whatever else its row lacks.
  claim every row in rows {
    if row.height is some(height) { result.has(Point { time: row.time, height }) }
  }

  rows.filter_map(row => Point { time: row.time, height: try row.height })
}

fn to_marks(rows: [Row]) -> List<Mark> {
  // No distance is lost, whatever else its row lacks.
  claim every row in rows {
    if row.distance is some(distance) { result.has(Mark { time: row.time, distance }) }
  }

  rows.filter_map(row => Mark { time: row.time, distance: try row.distance })
}

// True if two rows that are `stuck_distance` apart have the same height, and no row between has
// another. If either has a blank distance, the rows between say how far apart they are at least.
fn has_stuck_height(rows: [Row]) -> Bool {
  var height: Height? = none, same_since: Distance? = none, distance: Distance = 0
  for row in rows {
    has_height = row.height is not none
    if has_height and row.height != height {
      height = row.height
      same_since = none
    }

    same_since = same_since else row.distance
    distance = row.distance else distance
    if has_height and same_since is some(start) and distance - start >= stuck_distance {
      return true
    }
  }

  false
}

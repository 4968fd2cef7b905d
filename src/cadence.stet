// Estimates an export's pushes from its cadence.
import ./rows { Row }
import ./spans { Span, without }
import ./thresholds { is_rolling_speed }

// Fractions are kept exactly, in parts of which a cadence of 1 adds one each millisecond.
const parts_per_push = 60_000

// The time of the last row with a cadence before row `at`.
spec fn last_reading(rows: [Row], at: Int) -> Moment? {
  row = try rows.get(at - 1)
  if row.cadence is none { last_reading(rows, at - 1) } else { row.time }
}

// The unrounded pushes up to and including row `at`, times the 60,000 milliseconds in a minute.
spec fn exact_total(rows: [Row], at: Int, max_gap: Duration) -> Int {
  row = rows.get(at) else return 0
  earlier = exact_total(rows, at - 1, max_gap)
  if row.cadence is some(rate)
      and last_reading(rows, at) is some(last)
      and row.time - last <= max_gap {
    earlier + rate * (row.time - last).ms()
  } else {
    earlier
  }
}

// Returns the running total of pushes at each row that has a cadence.
pub fn counts(rows: [Row], max_gap: Duration) -> List<Int?> {
  claim result.size == rows.size
  claim every at, count in result { (count is none) == (rows[at].cadence is none) }

  // Rounding adds nothing, and loses less than one push however long the recording is.
  claim every at, count in result {
    if count is some(pushes) {
      0 <= exact_total(rows, at, max_gap) - pushes * 60_000 < 60_000
    }
  }

  // There are no pushes across more than `max_gap` without a reading.
  claim every last in 0..rows.size {
    every first in 0..last {
      if is_lapse(rows, first, last, max_gap) { result[last] == result[first] }
    }
  }

  var found = List<Int?>(), parts = 0, last_read: Moment? = none
  for at, row in rows {
    invariant last_read == last_reading(rows, at) and parts == exact_total(rows, at - 1, max_gap)

    rate = row.cadence else {
      found.push(none)
      continue
    }

    if last_read is some(last) and row.time - last <= max_gap {
      parts += rate * (row.time - last).ms()
    }

    last_read = row.time
    found.push(parts.floor_div(parts_per_push))
  }

  found
}

spec fn is_lapse(rows: [Row], first: Int, last: Int, max_gap: Duration) -> Bool {
  0 <= first < last < rows.size
    and rows[first].cadence is not none
    and rows[last].cadence is not none
    and rows[last].time - rows[first].time > max_gap
    and every at in first + 1..last { rows[at].cadence is none }
}

// The times between two readings that are too long to add any pushes.
pub fn lapses(rows: [Row], max_gap: Duration) -> List<Span> {
  readings = rows.filter(row => row.cadence is not none)
  var found = List<Span>()
  for at in 1..readings.size {
    (start, end) = (readings[at - 1].time, readings[at].time)
    if end - start > max_gap { found.push(Span { start, end }) }
  }

  found
}

// The parts of these times in which she was rolling, from each row with a distance to the next.
pub fn rolled_in(times: [Span], rows: [Row]) -> List<Span> {
  places = rows.filter_map(row => (row.time, try row.distance))
  var rolling = List<Span>()
  for at in 1..places.size {
    ((start, from), (end, to)) = (places[at - 1], places[at])
    if is_rolling_speed(to - from, end - start) { rolling.push(Span { start, end }) }
  }

  without(times, without(times, rolling))
}

import ./helpers { at_second }
import ./recording { Cadence }

// Each reading has its time in milliseconds.
fn counts_of(readings: [(Int, Cadence?)], max_gap: Duration = 10s) -> List<Int?> {
  counts(
    readings.map(((ms, cadence)) => Row { line: 1, time: at_second(0) + 1ms * ms, cadence }),
    max_gap,
  )
}

test "each reading adds its own cadence for the time since the last" {
  expect counts_of([(0, none), (1000, 254), (2000, 120), (3000, none), (5000, 60), (9000, 0)])
    == [none, 0, 2, none, 5, 5]
}

test "fractions are kept, even across a lapse" {
  expect counts_of([(0, 20), (1000, 20), (2000, 20), (60_000, 20), (61_000, 20)]) == [0, 0, 0, 0, 1]
  expect counts_of(List.filled_by(36_001, at => (100 * at, Cadence.of(7))))[36_000] == 420
}

test "only more than the longest gap adds nothing" {
  expect counts_of([(0, 60), (10_000, 60), (20_001, 60)]) == [0, 10, 10]
  expect counts_of([(0, 60), (10_000, 60), (20_001, 60)], 11s) == [0, 10, 20]
}

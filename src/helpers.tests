// Builds recordings for the other modules' tests.
import time
import ./conditions { Conditions, Venue }
import ./recording { Recording, Sample }

// Some steps that are all alike. The lengths and the pushes are each step's.
pub data Leg { steps: Int = 1, seconds: Int = 1, mm: Int = 5000, rise: Int = 0, pushes: Int = 1 }

// Counts from 09:00 UTC on Monday, 6 April 2026.
pub fn at_second(second: Int) -> Moment { Moment.from_seconds(1_775_466_000 + second) }

pub const day = 86_400

pub fn record(legs: [Leg], start: Int = 0, file: Str = "a", venue: Venue = :road) -> Recording {
  var sample = Sample { time: at_second(start), distance: 0, pushes: 0, height: 0 }
  var samples: List<Sample> = [sample]
  for leg in legs {
    for _ in 0..leg.steps {
      sample.time += 1s * leg.seconds
      sample.distance += leg.mm
      sample.height += leg.rise
      sample.pushes += leg.pushes
      samples.push(sample)
    }
  }

  Recording {
    file,
    date: time.date(at_second(start)),
    conditions: Conditions { venue, surface: "", chair: "carbon" },
    has_heights: true,
    has_pushes: legs.any(leg => leg.pushes > 0),
    samples,
  }
}

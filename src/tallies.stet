// Finds the most that some recordings give together without overlapping.
import ./recording { Recording }
import ./timeline { Quantity }

// All the pushes, or all the distance, of one recording.
pub data Tally { start: Moment, end: Moment, count: Size } where start < end

pub fn tallies_of(recordings: [Recording], quantity: Quantity) -> List<Tally> {
  recordings.map(each => Tally {
    start: each.start(),
    end: each.end(),
    count: if quantity == :pushes { each.pushes() } else { each.distance() },
  })
}

// True if these are some of the tallies, and each ends by the time that the next begins.
spec fn is_series(series: [Tally], tallies: [Tally]) -> Bool {
  (every each in series { tallies.has(each) })
    and every at in 1..series.size { series[at - 1].end <= series[at].start }
}

spec fn count_in(series: [Tally]) -> Int { series.sum(each => each.count) }

// True if no tallies that don't overlap have more than `total` together.
pub spec fn covers(total: Int, tallies: [Tally]) -> Bool {
  every series: List<Tally> { not is_series(series, tallies) or count_in(series) <= total }
}

// True if some tallies that don't overlap have just `total` together.
pub spec fn is_given_by(total: Int, tallies: [Tally]) -> Bool {
  any series: List<Tally> { is_series(series, tallies) and count_in(series) == total }
}

pub fn most_apart(tallies: [Tally]) -> Int {
  claim covers(result, tallies) and is_given_by(result, tallies)

  sorted = tallies.sorted_by(each => each.start)
  var most = List<Int>()  // For each tally, the most that a series which ends with it has.
  spec var found: List<List<Tally>> = []
  for last, tally in sorted {
    invariant most.size == found.size == last and extends_each(most, sorted)
    invariant every at, series in found {
      is_series(series, tallies) and series.last() == sorted[at] and count_in(series) == most[at]
    }

    invariant every series in found { series.size <= last }

    var before = 0
    spec var lead: List<Tally> = []
    for at, reached in most {
      invariant every other in 0..at { sorted[other].end > tally.start or most[other] <= before }
      invariant is_series(lead, tallies) and count_in(lead) == before and lead.size <= last
      invariant lead.is_empty() or lead[lead.size - 1].end <= tally.start

      if sorted[at].end <= tally.start and reached > before {
        before = reached
        spec lead = found[at]
      }
    }

    most.push(before + tally.count)
    spec found = found + [lead + [tally]]
  }

  best = most.max() else 0
  prove every series: List<Tally> {
    not is_series(series, tallies) or count_in(series) <= best
  } by {
    is_reached(series, sorted, most)
  }

  prove is_series([], tallies) and count_in([]) == 0
  best
}

// True if each of `most` has its own tally, on top of any other that ends by its start.
spec fn extends_each(most: [Int], sorted: [Tally]) -> Bool {
  most.size <= sorted.size and every last, reached in most {
    reached >= sorted[last].count and every at in 0..last {
      sorted[at].end > sorted[last].start or reached >= most[at] + sorted[last].count
    }
  }
}

proof fn is_reached(series: [Tally], sorted: [Tally], most: [Int]) {
  require most.size == sorted.size and extends_each(most, sorted)
  require every later in 0..sorted.size {
    every at in 0..later { sorted[at].start <= sorted[later].start }
  }

  claim every at, tally in sorted {
    if is_series(series, sorted) and series.last() == tally { count_in(series) <= most[at] }
  }

  if series.size > 1 { is_reached(series[..series.size - 1], sorted, most) }
}

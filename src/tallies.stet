// Finds the most that some recordings give together without overlapping.
import ./recording { Recording }

// All the pushes, or all the distance, of one recording.
pub data Tally { start: Moment, end: Moment, count: Size } where start < end

pub fn of_pushes(each: Recording) -> Tally {
  Tally { start: each.start(), end: each.end(), count: each.pushes() }
}

pub fn of_distance(each: Recording) -> Tally {
  Tally { start: each.start(), end: each.end(), count: each.distance() }
}

// True if these are some of the tallies, and each ends by the time that the next begins.
spec fn is_series(series: [Tally], tallies: [Tally]) -> Bool {
  (every each in series { tallies.has(each) })
    and every at in 1..series.size { series[at - 1].end <= series[at].start }
}

spec fn count_in(series: [Tally]) -> Int { series.sum(each => each.count) }

// True if no tallies that don't overlap have more than `total` together.
pub spec fn covers(total: Int, tallies: [Tally]) -> Bool {
  every series: List<Tally> { not is_series(series, tallies) or count_in(series) <= total }
}

// True if some tallies that don't overlap have just `total` together.
pub spec fn is_given_by(total: Int, tallies: [Tally]) -> Bool {
  any series: List<Tally> { is_series(series, tallies) and count_in(series) == total }
}

pub fn most_apart(tallies: [Tally]) -> Int {
  claim covers(result, tallies) and is_given_by(result, tallies)
  claim every each in tallies { each.count <= result }

  sorted = tallies.sorted_by(each => each.start)
  var most = List<Int>()  // For each tally, the most that a series which ends with it has.
  for tally in sorted {
    var before = 0
    for at, reached in most {
      if sorted[at].end <= tally.start { before = max(before, reached) }
    }

    most.push(before + tally.count)
  }

  most.max() else 0
}

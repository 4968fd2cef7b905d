// Says what to make of a distance that stands still. This goes by every row that has a distance,
// since a blank elsewhere in a row doesn't make its distance any fresher.
import ./recording { Distance, Mark, Recording, Sample }
import ./thresholds { Thresholds, is_faster_than, is_rolling_speed }

// A standing start is no faster than this in its first step, so a faster one ends a stall.
const max_starting_km_per_hour = 15

// A distance that moves again within this time is only slow to update.
const longest_update = 5s

spec fn is_repeat(marks: [Mark], at: Int) -> Bool {
  0 < at < marks.size and marks[at - 1].distance == marks[at].distance
}

// True if the distance of row `at` next moves at over 15 km in an hour.
spec fn ends_fast(marks: [Mark], at: Int) -> Bool {
  0 <= at and any next in at + 1..marks.size {
    marks[next - 1].distance == marks[at].distance
      and (marks[next].distance - marks[at].distance) * 3_600_000
        > 15_000_000 * (marks[next].time - marks[next - 1].time).ms()
  }
}

// True if the row at this moment is one of two or more with a distance that ends so fast. The first
// of them is let off if the row before it repeated a distance.
pub spec fn is_in_stall(marks: [Mark], moment: Moment) -> Bool {
  any at in 0..marks.size {
    marks[at].time == moment
      and (is_repeat(marks, at) or (is_repeat(marks, at + 1) and not is_repeat(marks, at - 1)))
      and ends_fast(marks, at)
  }
}

// A stretch that began at such a row could be given ground that she had already covered.
pub fn is_stalled(recording: Recording, moment: Moment) -> Bool {
  claim result == is_in_stall(recording.marks, moment)

  marks = recording.marks
  proof are_in_order(recording)
  at = marks.partition_point(mark => mark.time < moment)
  if marks.get(at)?.time != moment { return false }

  // A distance that updates slowly is always standing still, but is fresh each time that it moves.
  is_first = repeats(marks, at + 1) and not repeats(marks, at - 1)
  if not repeats(marks, at) and not is_first { return false }

  next = marks.partition_point(mark => mark.distance <= marks[at].distance)
  moved = marks.get(next) else return false
  last = marks[next - 1]
  is_faster_than(max_starting_km_per_hour, moved.distance - last.distance, moved.time - last.time)
}

proof fn are_in_order(recording: Recording) {
  claim every later, mark in recording.marks {
    every earlier in recording.marks[..later] {
      earlier.time < mark.time and earlier.distance <= mark.distance
    }
  }
}

fn repeats(marks: [Mark], at: Int) -> Bool {
  0 < at < marks.size and marks[at - 1].distance == marks[at].distance
}

// When the distance of row `last` next has a chance to move, or else that row's own time.
spec fn next_time(marks: [Mark], last: Int) -> Moment? {
  (marks.get(last + 1) else marks.get(last))?.time
}

// True if any of the time between two moments is in more than 5 s from a row whose distance repeats
// to the row that ends that.
pub spec fn stood_still(marks: [Mark], start: Moment, end: Moment) -> Bool {
  any last in 0..marks.size {
    any first in 0..last {
      marks[first].distance == marks[last].distance
        and next_time(marks, last) is some(until)
        and until - marks[first].time > 5s
        and marks[first].time < end
        and start < until
    }
  }
}

// From when a repeated distance last moved to when it next does, or else to its last row.
data Standstill {
  start: Moment,
  end: Moment,
  distance: Distance,
  update: Size?,  // How far she rolled evenly in that time, if the distance was only slow.
}

// True if they're in order, and have each distance that repeats in the first `rows`.
spec fn are_found(standstills: [Standstill], marks: [Mark], rows: Int) -> Bool {
  (every later, still in standstills {
    still.start < still.end
      and (still.update is none or still.end - still.start <= 5s)
      and every at in 0..later { standstills[at].end <= still.start }
  })
    and rows <= marks.size
    and every last in 0..rows {
      every first in 0..last {
        marks[first].distance != marks[last].distance or any still in standstills {
          still.start <= marks[first].time
            and next_time(marks, last) is some(until)
            and until <= still.end
        }
      }
    }
}

fn standstills_of(recording: Recording, thresholds: Thresholds) -> List<Standstill> {
  claim are_found(result, recording.marks, recording.marks.size)

  marks = recording.marks
  var found = List<Standstill>(), first: Size = 0
  for last, mark in marks {
    invariant first <= last and are_found(found, marks, first)
    invariant first == last or (last < marks.size and marks[first].distance == marks[last].distance)
    invariant first == 0 or first == marks.size or marks[first - 1].distance < marks[first].distance
    invariant first > 0 or found.is_empty()
    invariant first == marks.size or every still in found { still.end <= marks[first].time }

    next = marks.get(last + 1)
    if next?.distance == mark.distance { continue }
    if first < last {
      start = if first == 0 { recording.start() } else { marks[first].time }
      end = next?.time else mark.time
      is_slow = end - start <= longest_update and not has_gap(recording, start, end, thresholds)
      update = if is_slow and next is some(moved) {
        some(moved.distance - mark.distance)
      } else {
        none
      }

      found.push(Standstill { start, end, distance: mark.distance, update })
    }

    first = last + 1
  }

  found
}

// True if a gap has any of the time between two moments of the recording.
fn has_gap(recording: Recording, start: Moment, end: Moment, thresholds: Thresholds) -> Bool {
  samples = recording.samples
  for at in samples.partition_point(sample => sample.time <= start)..samples.size {
    if samples[at - 1].time >= end { break }
    if thresholds.is_gap(samples[at - 1], samples[at]) { return true }
  }

  false
}

// How she's taken to have moved from one sample to the next.
pub data Motion {
  is_rolling: Bool,
  ground: Size?,  // None if the distance stood still, so that it says nothing of her speed.
}

// Returns a motion for each pair of neighbouring samples.
pub fn motions(recording: Recording, thresholds: Thresholds) -> List<Motion> {
  claim result.size == recording.samples.size - 1
  claim every at, each in result {
    each.ground is none
      or not stood_still(
        recording.marks,
        recording.samples[at].time,
        recording.samples[at + 1].time,
      )
  }

  samples = recording.samples
  standstills = standstills_of(recording, thresholds)
  List.filled_by(samples.size - 1, at => {
    (before, after) = (samples[at], samples[at + 1])
    rest = standstills[standstills.partition_point(each => each.end <= before.time)..]
    motion(before, after, rest[..rest.partition_point(each => each.start < after.time)])
  })
}

// `standstills` are those that have any of the time between the two samples.
fn motion(before: Sample, after: Sample, standstills: [Standstill]) -> Motion {
  ground = place(after, standstills.last()) - place(before, standstills.first())

  // Within one update, each step has the speed of the whole, however its own part was rounded.
  is_rolling = if standstills is [only]
      and only.start <= before.time
      and after.time <= only.end
      and only.update is some(update) {
    is_rolling_speed(update, only.end - only.start)
  } else {
    is_rolling_speed(ground, after.time - before.time)
  }

  Motion {
    is_rolling,
    ground: if standstills.all(each => each.update is not none) { ground } else { none },
  }
}

// How far she had come at this sample, if she rolled evenly while the distance was slow to update.
fn place(sample: Sample, near: Standstill?) -> Int {
  if near is some(still)
      and still.start < sample.time < still.end
      and still.update is some(update) {
    still.distance + update * (sample.time - still.start).ms() / (still.end - still.start).ms()
  } else {
    sample.distance
  }
}

// Says what to make of a distance that stands still. This goes by every row that has a distance,
// since a blank elsewhere in a row doesn't make its distance any fresher.
import ./recording { Mark, Recording }
import ./thresholds { is_faster_than }

// A standing start is no faster than this in its first step, so a faster one is a catch-up.
const max_starting_km_per_hour = 15

spec fn is_repeat(marks: [Mark], at: Int) -> Bool {
  0 < at < marks.size and marks[at - 1].distance == marks[at].distance
}

// True if the distance of row `at` next moves at over 15 km in an hour.
spec fn ends_fast(marks: [Mark], at: Int) -> Bool {
  0 <= at and any next in at + 1..marks.size {
    marks[next - 1].distance == marks[at].distance
      and (marks[next].distance - marks[at].distance) * 3_600_000
        > 15_000_000 * (marks[next].time - marks[next - 1].time).ms()
  }
}

// True if the row at this moment is one of two or more with a distance that ends so fast. The first
// of them is let off if the row before it repeated a distance.
pub spec fn is_in_stall(marks: [Mark], moment: Moment) -> Bool {
  any at in 0..marks.size {
    marks[at].time == moment
      and (is_repeat(marks, at) or (is_repeat(marks, at + 1) and not is_repeat(marks, at - 1)))
      and ends_fast(marks, at)
  }
}

// A stretch that began at such a row could be given ground that she had already covered.
pub fn is_stalled(recording: Recording, moment: Moment) -> Bool {
  claim result == is_in_stall(recording.marks, moment)

  marks = recording.marks
  at = marks.partition_point(mark => mark.time < moment)
  if marks.get(at)?.time != moment { return false }

  // A distance that updates slowly is always standing still, but is fresh each time that it moves.
  is_first = repeats(marks, at + 1) and not repeats(marks, at - 1)
  if not repeats(marks, at) and not is_first { return false }

  next = marks.partition_point(mark => mark.distance <= marks[at].distance)
  moved = marks.get(next) else return false
  last = marks[next - 1]
  is_faster_than(max_starting_km_per_hour, moved.distance - last.distance, moved.time - last.time)
}

fn repeats(marks: [Mark], at: Int) -> Bool {
  0 < at < marks.size and marks[at - 1].distance == marks[at].distance
}

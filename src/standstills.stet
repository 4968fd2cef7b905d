// Says what to make of a distance that stands still. This goes by every row that has a distance,
// since a blank elsewhere in a row doesn't make its distance any fresher.
import ./recording { Distance, Mark, Recording, Sample }
import ./thresholds { Thresholds, is_faster_than, is_rolling_speed }

// A standing start is no faster than this in its first step, so a faster one is a catch-up.
const max_starting_km_per_hour = 15

// A distance that moves again within this time is only slow to update.
const longest_update = 5s

spec fn is_repeat(marks: [Mark], at: Int) -> Bool {
  0 < at < marks.size and marks[at - 1].distance == marks[at].distance
}

// True if the distance of row `at` next moves at over 15 km in an hour.
spec fn ends_fast(marks: [Mark], at: Int) -> Bool {
  0 <= at and any next in at + 1..marks.size {
    marks[next - 1].distance == marks[at].distance
      and (marks[next].distance - marks[at].distance) * 3_600_000
        > 15_000_000 * (marks[next].time - marks[next - 1].time).ms()
  }
}

// True if the row at this moment is one of two or more with a distance that ends so fast. The first
// of them is let off if the row before it repeated a distance.
pub spec fn is_in_stall(marks: [Mark], moment: Moment) -> Bool {
  any at in 0..marks.size {
    marks[at].time == moment
      and (is_repeat(marks, at) or (is_repeat(marks, at + 1) and not is_repeat(marks, at - 1)))
      and ends_fast(marks, at)
  }
}

// A stretch that began at such a row could be given ground that she had already covered.
pub fn is_stalled(recording: Recording, moment: Moment) -> Bool {
  claim result == is_in_stall(recording.marks, moment)

  marks = recording.marks
  at = marks.partition_point(mark => mark.time < moment)
  if marks.get(at)?.time != moment { return false }

  // A distance that updates slowly is always standing still, but is fresh each time that it moves.
  is_first = repeats(marks, at + 1) and not repeats(marks, at - 1)
  if not repeats(marks, at) and not is_first { return false }

  next = marks.partition_point(mark => mark.distance <= marks[at].distance)
  moved = marks.get(next) else return false
  last = marks[next - 1]
  is_faster_than(max_starting_km_per_hour, moved.distance - last.distance, moved.time - last.time)
}

fn repeats(marks: [Mark], at: Int) -> Bool {
  0 < at < marks.size and marks[at - 1].distance == marks[at].distance
}

// From when a repeated distance last moved to when it next does, or else to its last row.
data Standstill {
  start: Moment,
  end: Moment,
  distance: Distance,
  update: Size?,  // How far she rolled evenly in that time, if the distance was only slow.
}

fn standstills_of(recording: Recording, thresholds: Thresholds) -> List<Standstill> {
  marks = recording.marks
  var found = List<Standstill>(), first: Size = 0
  for last, mark in marks {
    next = marks.get(last + 1)
    if next?.distance == mark.distance { continue }
    if first < last {
      start = if first == 0 { recording.start() } else { marks[first].time }
      end = next?.time else mark.time
      is_slow = end - start <= longest_update and not has_gap(recording, start, end, thresholds)
      update = if is_slow and next is some(moved) {
        some(moved.distance - mark.distance)
      } else {
        none
      }

      found.push(Standstill { start, end, distance: mark.distance, update })
    }

    first = last + 1
  }

  found
}

// True if a gap has any of the time between two moments of the recording.
fn has_gap(recording: Recording, start: Moment, end: Moment, thresholds: Thresholds) -> Bool {
  samples = recording.samples
  for at in samples.partition_point(sample => sample.time <= start)..samples.size {
    if samples[at - 1].time >= end { break }
    if thresholds.is_gap(samples[at - 1], samples[at]) { return true }
  }

  false
}

// How she's taken to have moved from one sample to the next.
pub data Motion {
  is_rolling: Bool,
  ground: Size?,  // None if the distance stood still, so that it says nothing of her speed.
}

// Returns a motion for each pair of neighbouring samples.
pub fn motions(recording: Recording, thresholds: Thresholds) -> List<Motion> {
  samples = recording.samples
  standstills = standstills_of(recording, thresholds)
  List.filled_by(samples.size - 1, at => {
    (before, after) = (samples[at], samples[at + 1])
    rest = standstills[standstills.partition_point(each => each.end <= before.time)..]
    motion(before, after, rest[..rest.partition_point(each => each.start < after.time)])
  })
}

// `standstills` are those that have any of the time between the two samples.
fn motion(before: Sample, after: Sample, standstills: [Standstill]) -> Motion {
  ground = place(after, standstills.last()) - place(before, standstills.first())

  // Within one update, each step has the speed of the whole, however its own part was rounded.
  is_rolling = if standstills is [only]
      and only.start <= before.time
      and after.time <= only.end
      and only.update is some(update) {
    is_rolling_speed(update, only.end - only.start)
  } else {
    is_rolling_speed(ground, after.time - before.time)
  }

  Motion {
    is_rolling,
    ground: if standstills.all(each => each.update is not none) { ground } else { none },
  }
}

// How far she had come at this sample, if she rolled evenly while the distance was slow to update.
fn place(sample: Sample, near: Standstill?) -> Int {
  if near is some(still)
      and still.start < sample.time < still.end
      and still.update is some(update) {
    still.distance + update * (sample.time - still.start).ms() / (still.end - still.start).ms()
  } else {
    sample.distance
  }
}

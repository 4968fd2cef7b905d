// Finds the fastest fair stretch of a given length in one recording.
import ./recording { Recording, Sample }
import ./terrain { run_up }
import ./thresholds { Thresholds, is_unbroken }

// A stretch starts at sample `first`, and finishes at sample `last` or on the way to it.
pub data Stretch { first: Size, last: Size, time: Duration }

pub data Span { start: Moment, end: Moment }

pub spec fn has_no_gap(samples: [Sample], stretch: Stretch, max_gap: Duration) -> Bool {
  every at in stretch.first..stretch.last { is_unbroken(samples[at], samples[at + 1], max_gap) }
}

// True if no sample of the stretch or its run-up is more than `allowed` below an earlier one. The
// step that crosses the start of the run-up is part of it.
pub spec fn keeps_descent(samples: [Sample], stretch: Stretch, allowed: Int) -> Bool {
  every high in 0..stretch.last {
    every low in high + 1..=stretch.last {
      if samples[high + 1].distance > samples[stretch.first].distance - run_up {
        samples[high].height - samples[low].height <= allowed
      }
    }
  }
}

// True if its time runs until `length` was covered, at a steady speed within its last step, rounded
// up to a millisecond.
spec fn is_timed(samples: [Sample], stretch: Stretch, length: Int) -> Bool {
  start = samples[stretch.first]
  before = samples[stretch.last - 1]
  after = samples[stretch.last]
  rest = length - (before.distance - start.distance)
  step = after.distance - before.distance
  0 < rest <= step
    and stretch.time.micros()
      == (before.time - start.time).micros()
        + 1000 * ((after.time - before.time).ms() * rest).ceil_div(step)
}

// True if the stretch counts as an effort, by all that its own recording shows.
pub spec fn counts(
  recording: Recording,
  stretch: Stretch,
  length: Int,
  allowed: Int,
  max_gap: Duration,
) -> Bool {
  samples = recording.samples
  recording.has_heights
    and stretch.first < stretch.last < samples.size
    and is_timed(samples, stretch, length)
    and has_no_gap(samples, stretch, max_gap)
    and keeps_descent(samples, stretch, allowed)
    and (not recording.has_pushes or samples[stretch.last].pushes != samples[stretch.first].pushes)
}

// Only the stretches for which `is_wanted` is true are considered.
pub fn fastest(
  recording: Recording,
  length: Size,
  allowed: Size,
  thresholds: Thresholds,
  is_wanted: fn(Stretch) -> Bool,
) -> Stretch? {
  require length > 0
  claim if result is some(found) {
    counts(recording, found, length, allowed, thresholds.max_gap) and is_wanted(found)
  }

  // No stretch that counts is missed, or is faster.
  claim every other: Stretch {
    if counts(recording, other, length, allowed, thresholds.max_gap) and is_wanted(other) {
      result is some(found) and found.time <= other.time
    }
  }

  samples = recording.samples
  proof never_falls(recording)
  total = samples[samples.size - 1].distance
  if not recording.has_heights or total - samples[0].distance < length { return none }

  gentle_since = terrain.gentle_since(samples.map(sample => sample.height), allowed)
  var best: Stretch? = none, last: Size = 0, unbroken_since: Size = 0
  for first, start in samples {
    invariant if best is some(found) {
      counts(recording, found, length, allowed, thresholds.max_gap) and is_wanted(found)
    }

    invariant every other: Stretch {
      if other.first < first
          and counts(recording, other, length, allowed, thresholds.max_gap)
          and is_wanted(other) {
        best is some(found) and found.time <= other.time
      }
    }

    invariant unbroken_since <= last < samples.size
    invariant unbroken_since == 0
      or not is_unbroken(samples[unbroken_since - 1], samples[unbroken_since], thresholds.max_gap)
    invariant last <= first
      or first == 0
      or samples[last - 1].distance < samples[first - 1].distance + length
    invariant first == samples.size
      or last <= first
      or samples[last - 1].distance < samples[first].distance + length

    finish = start.distance + length
    if finish > total { break }
    while last <= first or samples[last].distance < finish {
      invariant every at in unbroken_since..last {
        is_unbroken(samples[at], samples[at + 1], thresholds.max_gap)
      }

      invariant last <= first or samples[last - 1].distance < finish
      invariant unbroken_since <= last < samples.size
      invariant unbroken_since == 0
        or not is_unbroken(samples[unbroken_since - 1], samples[unbroken_since], thresholds.max_gap)

      last += 1
      if thresholds.is_gap(samples[last - 1], samples[last]) { unbroken_since = last }
    }

    end = samples[last]
    prove every other: Stretch {
      if other.first == first and counts(recording, other, length, allowed, thresholds.max_gap) {
        other.last == last
          and unbroken_since <= first
          and terrain.covers_run_up(samples, gentle_since[last], first)
      }
    } by {
      prove other.last == last
      fall_is_before_run_up(samples, other, gentle_since[last], allowed)
    }

    if first < unbroken_since { continue }
    if not terrain.covers_run_up(samples, gentle_since[last], first) { continue }
    if recording.has_pushes and end.pushes == start.pushes { continue }

    time = crossing(samples[last - 1], end, finish) - start.time
    prove every other: Stretch {
      if other.first == first and counts(recording, other, length, allowed, thresholds.max_gap) {
        other == Stretch { first, last, time }
      }
    }

    if best is some(found) and found.time <= time { continue }
    if not is_wanted(Stretch { first, last, time }) { continue }
    prove keeps_descent(samples, Stretch { first, last, time }, allowed) by {
      run_up_is_gentle(samples, Stretch { first, last, time }, gentle_since[last], allowed)
    }

    prove is_timed(samples, Stretch { first, last, time }, length)
    best = Stretch { first, last, time }
  }

  best
}

proof fn never_falls(recording: Recording) {
  claim every later in 0..recording.samples.size {
    every at in 0..later {
      recording.samples[at].distance <= recording.samples[later].distance
    }
  }
}

proof fn fall_is_before_run_up(samples: [Sample], stretch: Stretch, since: Int, allowed: Int) {
  require stretch.first < stretch.last < samples.size and 0 <= since <= stretch.last
  require terrain.is_after_fall(samples.map(sample => sample.height), since, stretch.last, allowed)
  require keeps_descent(samples, stretch, allowed)
  claim since == 0 or samples[since].distance <= samples[stretch.first].distance - run_up
}

proof fn run_up_is_gentle(samples: [Sample], stretch: Stretch, since: Int, allowed: Int) {
  require stretch.first < stretch.last < samples.size and 0 <= since < samples.size
  require every at in 1..samples.size { samples[at - 1].distance <= samples[at].distance }
  require terrain.is_gentle(samples.map(sample => sample.height), since, stretch.last, allowed)
  require since == 0 or samples[since].distance <= samples[stretch.first].distance - run_up
  claim keeps_descent(samples, stretch, allowed)
}

// When the chair reached `distance`, at a steady speed between two samples. This rounds up.
fn crossing(before: Sample, after: Sample, distance: Int) -> Moment {
  require before.time < after.time and before.distance < distance <= after.distance
  claim (result - before.time).micros()
    == 1000 * ((after.time - before.time).ms() * (distance - before.distance)).ceil_div(
      after.distance - before.distance
    )

  ms = (after.time - before.time).ms()
      .mul_div(distance - before.distance, after.distance - before.distance, :up)
    else panic("a part of a time is no longer than the whole")
  before.time + Duration.from_ms(ms)
}

pub fn Stretch.is_within(self, samples: [Sample], spans: [Span]) -> Bool {
  spans.any(span => span.start <= samples[@first].time and samples[@last].time <= span.end)
}

// The times that the recording covers without a gap.
pub fn unbroken_spans(recording: Recording, thresholds: Thresholds) -> List<Span> {
  samples = recording.samples
  var spans = List<Span>(), first = 0
  for next in 1..=samples.size {
    if next < samples.size and not thresholds.is_gap(samples[next - 1], samples[next]) { continue }
    if first < next - 1 {
      spans.push(Span { start: samples[first].time, end: samples[next - 1].time })
    }

    first = next
  }

  spans
}

// The greatest fall from one sample to a later one, in the stretch and its run-up.
pub fn Stretch.descent(self, samples: [Sample]) -> Int {
  behind = samples.partition_point(sample => sample.distance <= samples[@first].distance - run_up)
  terrain.greatest_fall(samples[max(behind - 1, 0)..@last + 1])
}

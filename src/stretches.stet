// Finds the fastest fair stretch of a given length in one recording.
import ./hills { Hills, is_clear }
import ./recording { Recording, Sample, Stretch }
import ./spans { Span }
import ./standstills { is_in_stall, is_stalled }
import ./thresholds { Thresholds, has_no_gap, is_unbroken }

// True if its time runs until `length` was covered, at a steady speed within its last step, rounded
// up to a millisecond.
spec fn is_timed(samples: [Sample], stretch: Stretch, length: Int) -> Bool {
  start = samples[stretch.first]
  before = samples[stretch.last - 1]
  after = samples[stretch.last]
  rest = length - (before.distance - start.distance)
  step = after.distance - before.distance
  0 < rest <= step
    and stretch.time.micros()
      == (before.time - start.time).micros()
        + 1000 * ((after.time - before.time).ms() * rest).ceil_div(step)
}

// True if the stretch counts as an effort, as far as anything but the terrain goes.
pub spec fn counts(recording: Recording, stretch: Stretch, length: Int, max_gap: Duration) -> Bool {
  samples = recording.samples
  stretch.first < stretch.last < samples.size
    and is_timed(samples, stretch, length)
    and not is_in_stall(recording.marks, samples[stretch.first].time)
    and has_no_gap(samples, stretch.first, stretch.last, max_gap)
    and (not recording.has_pushes or samples[stretch.last].pushes != samples[stretch.first].pushes)
}

// True if the stretch counts, has no hill held against it, and isn't within a searched span.
spec fn is_wanted(stretch: Stretch, hills: Hills, length: Int, searched: [Span]) -> Bool {
  recording = hills.recordings[hills.source]
  counts(recording, stretch, length, hills.thresholds.max_gap)
    and is_clear(hills.recordings, hills.source, stretch, hills.allowed, hills.thresholds.max_gap)
    and not is_within(stretch, recording.samples, searched)
}

// Searches the recording that `hills` is about, apart from the spans that were already searched.
pub fn fastest(hills: Hills, length: Size, searched: [Span]) -> Stretch? {
  require length > 0
  claim if result is some(found) { is_wanted(found, hills, length, searched) }

  // No stretch that counts is missed, or is faster.
  claim every other: Stretch {
    if is_wanted(other, hills, length, searched) {
      result is some(found) and found.time <= other.time
    }
  }

  recording = hills.recordings[hills.source]
  thresholds = hills.thresholds
  samples = recording.samples
  proof never_falls(recording)
  total = samples[samples.size - 1].distance
  if total - samples[0].distance < length { return none }

  var best: Stretch? = none, last: Size = 0, unbroken_since: Size = 0
  for first, start in samples {
    invariant if best is some(found) { is_wanted(found, hills, length, searched) }

    invariant every other: Stretch {
      if other.first < first and is_wanted(other, hills, length, searched) {
        best is some(found) and found.time <= other.time
      }
    }

    invariant unbroken_since <= last < samples.size
    invariant unbroken_since == 0
      or not is_unbroken(samples[unbroken_since - 1], samples[unbroken_since], thresholds.max_gap)
    invariant last <= first
      or first == 0
      or samples[last - 1].distance < samples[first - 1].distance + length
    invariant first == samples.size
      or last <= first
      or samples[last - 1].distance < samples[first].distance + length

    finish = start.distance + length
    if finish > total { break }
    while last <= first or samples[last].distance < finish {
      invariant every at in unbroken_since..last {
        is_unbroken(samples[at], samples[at + 1], thresholds.max_gap)
      }

      invariant last <= first or samples[last - 1].distance < finish
      invariant unbroken_since <= last < samples.size
      invariant unbroken_since == 0
        or not is_unbroken(samples[unbroken_since - 1], samples[unbroken_since], thresholds.max_gap)

      last += 1
      if thresholds.is_gap(samples[last - 1], samples[last]) { unbroken_since = last }
    }

    end = samples[last]
    prove every other: Stretch {
      if other.first == first and counts(recording, other, length, thresholds.max_gap) {
        other.last == last and unbroken_since <= first
      }
    } by {
      prove other.last == last
    }

    if first < unbroken_since { continue }
    if recording.has_pushes and end.pushes == start.pushes { continue }

    time = crossing(samples[last - 1], end, finish) - start.time
    prove every other: Stretch {
      if other.first == first and counts(recording, other, length, thresholds.max_gap) {
        other == Stretch { first, last, time }
      }
    }

    if best is some(found) and found.time <= time { continue }
    if is_stalled(recording, start.time) { continue }
    stretch = Stretch { first, last, time }
    if is_within(stretch, samples, searched) or not hills.allow(stretch) { continue }
    prove is_timed(samples, stretch, length)
    best = stretch
  }

  best
}

proof fn never_falls(recording: Recording) {
  claim every later in 0..recording.samples.size {
    every at in 0..later {
      recording.samples[at].distance <= recording.samples[later].distance
    }
  }
}

// When the chair reached `distance`, at a steady speed between two samples. This rounds up.
fn crossing(before: Sample, after: Sample, distance: Int) -> Moment {
  require before.time < after.time and before.distance < distance <= after.distance
  claim (result - before.time).micros()
    == 1000 * ((after.time - before.time).ms() * (distance - before.distance)).ceil_div(
      after.distance - before.distance
    )

  ms = (after.time - before.time).ms()
      .mul_div(distance - before.distance, after.distance - before.distance, :up)
    else panic("a part of a time is no longer than the whole")
  before.time + Duration.from_ms(ms)
}

fn is_within(stretch: Stretch, samples: [Sample], spans: [Span]) -> Bool {
  (start, end) = (samples[stretch.first].time, samples[stretch.last].time)
  spans.any(span => span.start <= start and end <= span.end)
}

// The times that the recording covers without a gap.
pub fn unbroken_spans(recording: Recording, thresholds: Thresholds) -> List<Span> {
  samples = recording.samples
  var spans = List<Span>(), first = 0
  for next in 1..=samples.size {
    if next < samples.size and not thresholds.is_gap(samples[next - 1], samples[next]) { continue }
    if first < next - 1 {
      spans.push(Span { start: samples[first].time, end: samples[next - 1].time })
    }

    first = next
  }

  spans
}

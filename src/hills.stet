// Holds the hills that any of a session's devices recorded against a stretch of one of them.
import ./recording { Recording, Sample, Stretch, never_falls }
import ./terrain { is_after_fall, is_gentle, run_up }
import ./thresholds { Thresholds, has_no_gap, is_unbroken }

// True if the device measured a whole run-up between these moments.
spec fn has_rolled_out(recording: Recording, start: Moment, end: Moment) -> Bool {
  any first in recording.samples {
    any last in recording.samples {
      start <= first.time and last.time <= end and last.distance - first.distance >= run_up
    }
  }
}

// True if the device has no gap from this moment to the stretch's finish.
spec fn saw_since(own: Recording, stretch: Stretch, moment: Moment, max_gap: Duration) -> Bool {
  any first in 0..=stretch.last {
    own.samples[first].time <= moment and has_no_gap(own.samples, first, stretch.last, max_gap)
  }
}

// True if either device measured a whole run-up from this moment to the stretch's start.
spec fn is_behind(moment: Moment, own: Recording, witness: Recording, stretch: Stretch) -> Bool {
  start = own.samples[stretch.first].time
  has_rolled_out(own, moment, start) or has_rolled_out(witness, moment, start)
}

// True if each fall of more than `allowed` that the witness recorded by the stretch's finish began
// before the run-up. The step that crosses the start of the run-up is part of it.
spec fn keeps_descent(own: Recording, witness: Recording, stretch: Stretch, allowed: Int) -> Bool {
  samples = witness.samples
  every high in 0..samples.size {
    every low in high + 1..samples.size {
      samples[high].height - samples[low].height <= allowed
        or samples[low].time > own.samples[stretch.last].time
        or is_behind(samples[high + 1].time, own, witness, stretch)
    }
  }
}

// True if the stretch's own altimeter saw all that the witness recorded of it and its run-up.
spec fn saw_it_all(
  own: Recording,
  witness: Recording,
  stretch: Stretch,
  max_gap: Duration,
) -> Bool {
  samples = witness.samples
  own.has_altimeter() and every at in 0..samples.size - 1 {
    is_behind(samples[at + 1].time, own, witness, stretch)
      or saw_since(own, stretch, samples[at].time, max_gap)
  }
}

// True if the device `other`, which may be the stretch's own, holds no hill against it.
spec fn is_clear_of(
  recordings: [Recording],
  source: Int,
  other: Int,
  stretch: Stretch,
  allowed: Int,
  max_gap: Duration,
) -> Bool {
  own = recordings.get(source) else return false
  witness = recordings.get(other) else return false
  if stretch.first >= stretch.last or stretch.last >= own.samples.size { return false }
  keeps_descent(own, witness, stretch, allowed)
    or (source < other and saw_it_all(own, witness, stretch, max_gap))
}

pub spec fn is_clear(
  recordings: [Recording],
  source: Int,
  stretch: Stretch,
  allowed: Int,
  max_gap: Duration,
) -> Bool {
  every other in 0..recordings.size {
    is_clear_of(recordings, source, other, stretch, allowed, max_gap)
  }
}

// What a session's recordings say about stretches of the one at `source`.
pub type Hills {
  pub readonly recordings: [Recording],  // The most trusted is first.
  pub readonly source: Size,
  pub readonly allowed: Size,
  pub readonly thresholds: Thresholds,
  gentle_since: List<List<Size>>,  // For each sample of each recording.
  unbroken_since: List<Size>,      // For each of the source's, or empty if it overrules nobody.
} where source < recordings.size and gentle_since.size == recordings.size
  claim every other, recording in @recordings {
    is_gentle_since(recording, @gentle_since[other], @allowed)
  }

  claim if @source < @recordings.size - 1 and @recordings[@source].has_altimeter() {
    is_unbroken_since(@recordings[@source].samples, @unbroken_since, @thresholds.max_gap)
  } else {
    @unbroken_since.is_empty()
  }

spec fn is_gentle_since(recording: Recording, since: [Size], allowed: Int) -> Bool {
  heights = recording.samples.map(sample => sample.height)
  since.size == heights.size and every last, first in since {
    first <= last
      and is_gentle(heights, first, last, allowed)
      and is_after_fall(heights, first, last, allowed)
  }
}

spec fn is_unbroken_since(samples: [Sample], since: [Size], max_gap: Duration) -> Bool {
  since.size == samples.size and every last, first in since {
    first <= last
      and (first == 0 or not is_unbroken(samples[first - 1], samples[first], max_gap))
      and every at in first..last { is_unbroken(samples[at], samples[at + 1], max_gap) }
  }
}

pub fn Hills.new(
  recordings: [Recording],
  source: Size,
  allowed: Size,
  thresholds: Thresholds,
) -> Hills {
  require source < recordings.size

  own = recordings[source]
  overrules = source < recordings.size - 1 and own.has_altimeter()
  Hills {
    recordings,
    source,
    allowed,
    thresholds,
    gentle_since: recordings.map(
      each => terrain.gentle_since(each.samples.map(sample => sample.height), allowed)
    ),
    unbroken_since: if overrules { find_unbroken_since(own.samples, thresholds) } else { [] },
  }
}

// For each sample, finds the earliest one since which there's been no gap.
fn find_unbroken_since(samples: [Sample], thresholds: Thresholds) -> List<Size> {
  claim is_unbroken_since(samples, result, thresholds.max_gap)

  var found = List<Size>(), first: Size = 0
  for last, sample in samples {
    invariant every at in first..last - 1 {
      is_unbroken(samples[at], samples[at + 1], thresholds.max_gap)
    }

    if last > 0 and thresholds.is_gap(samples[last - 1], sample) { first = last }
    found.push(first)
  }

  found
}

pub fn Hills.allow(self, stretch: Stretch) -> Bool {
  claim result == is_clear(@recordings, @source, stretch, @allowed, @thresholds.max_gap)

  for other in 0..@recordings.size {
    if not @is_clear_of(other, stretch) { return false }
  }

  true
}

fn Hills.is_clear_of(self, other: Size, stretch: Stretch) -> Bool {
  require other < @recordings.size
  require stretch.first < stretch.last < @recordings[@source].samples.size
  claim result == is_clear_of(@recordings, @source, other, stretch, @allowed, @thresholds.max_gap)

  own = @recordings[@source]
  witness = @recordings[other]
  first = run_up_start(own, witness, stretch)
  last = sample_at(witness, own.samples[stretch.last].time) else return true
  since = @gentle_since[other][last]
  proof falls_are_found(own, witness, stretch, @allowed, first, last, since)
  if since <= first { return true }
  prove saw_it_all(own, witness, stretch, @thresholds.max_gap)
    == (own.has_altimeter()
      and saw_since(own, stretch, witness.samples[first].time, @thresholds.max_gap))
  @overrules(other, stretch, witness.samples[first].time)
}

proof fn falls_are_found(
  own: Recording,
  witness: Recording,
  stretch: Stretch,
  allowed: Int,
  first: Int,
  last: Int,
  since: Int,
) {
  spec samples = witness.samples

  require stretch.first < stretch.last < own.samples.size
  require 0 <= first and 0 <= since <= last < samples.size and allowed >= 0
  require every at in 1..samples.size {
    is_behind(samples[at].time, own, witness, stretch) == (at <= first)
  }

  require every at, sample in samples {
    (sample.time <= own.samples[stretch.last].time) == (at <= last)
  }

  require is_gentle(samples.map(sample => sample.height), since, last, allowed)
  require is_after_fall(samples.map(sample => sample.height), since, last, allowed)

  claim keeps_descent(own, witness, stretch, allowed) == (since <= first)
}

// The greatest fall that any device holds against the stretch.
pub fn Hills.descent(self, stretch: Stretch) -> Int {
  own = @recordings[@source]
  var greatest = 0
  for other, witness in @recordings {
    first = run_up_start(own, witness, stretch)
    last = sample_at(witness, own.samples[stretch.last].time) else continue
    if @overrules(other, stretch, witness.samples[first].time) { continue }
    greatest = max(greatest, terrain.greatest_fall(witness.samples[first..last + 1]))
  }

  greatest
}

// True if the source is more trusted than the other, and its altimeter has no gap from `moment` on.
// A phone's noise would otherwise take away what a watch had measured.
fn Hills.overrules(self, other: Size, stretch: Stretch, moment: Moment) -> Bool {
  require other < @recordings.size and stretch.last < @recordings[@source].samples.size
  claim result
    == (@source < other
      and @recordings[@source].has_altimeter()
      and saw_since(@recordings[@source], stretch, moment, @thresholds.max_gap))

  @source < other
    and @unbroken_since.get(stretch.last) is some(since)
    and @recordings[@source].samples[since].time <= moment
}

// The witness's first sample of the run-up, which reaches back until either device has measured it.
fn run_up_start(own: Recording, witness: Recording, stretch: Stretch) -> Size {
  claim result < witness.samples.size
  claim every at in 1..witness.samples.size {
    is_behind(witness.samples[at].time, own, witness, stretch) == (at <= result)
  }

  start = own.samples[stretch.first].time
  max(sample_behind(witness, own, start), sample_behind(witness, witness, start))
}

// The witness's last sample that's a whole run-up before `start` by this odometer, or else its
// first.
fn sample_behind(witness: Recording, odometer: Recording, start: Moment) -> Size {
  began = run_up_began(odometer, start) else return 0
  sample_at(witness, began) else 0
}

// The last sample that isn't after this moment.
fn sample_at(recording: Recording, moment: Moment) -> Size? {
  claim every at, sample in recording.samples {
    (sample.time <= moment) == (result is some(found) and at <= found)
  }

  claim if result is some(found) { found < recording.samples.size }

  Size.of(recording.samples.partition_point(sample => sample.time <= moment) - 1)
}

// When the device was last a whole run-up short of where it was at this moment.
fn run_up_began(recording: Recording, moment: Moment) -> Moment? {
  claim every earlier: Moment {
    has_rolled_out(recording, earlier, moment) == (result is some(began) and earlier <= began)
  }

  proof never_falls(recording)
  samples = recording.samples
  reached = samples[try sample_at(recording, moment)].distance
  samples.get(samples.partition_point(sample => sample.distance <= reached - run_up) - 1)?.time
}

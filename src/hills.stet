// Holds the hills that a session's other devices recorded against a stretch of one device.
import ./recording { Recording, Sample }
import ./stretches { Stretch, has_no_gap }
import ./terrain { is_gentle, run_up }
import ./thresholds { Thresholds, is_unbroken }

// True if the device measured a whole run-up between these moments.
spec fn has_rolled_out(recording: Recording, start: Moment, end: Moment) -> Bool {
  any first in recording.samples {
    any last in recording.samples {
      start <= first.time and last.time <= end and last.distance - first.distance >= run_up
    }
  }
}

// True if the device has no gap from this moment to the stretch's finish.
spec fn saw_since(own: Recording, stretch: Stretch, moment: Moment, max_gap: Duration) -> Bool {
  any first in 0..=stretch.last {
    own.samples[first].time <= moment
      and has_no_gap(own.samples, Stretch { ..stretch, first }, max_gap)
  }
}

// True if each fall of more than `allowed` that the device `other` recorded by the stretch's finish
// began before the run-up, or is on ground that a more trusted altimeter saw for itself.
pub spec fn is_clear_of(
  recordings: [Recording],
  source: Int,
  other: Int,
  stretch: Stretch,
  allowed: Int,
  max_gap: Duration,
) -> Bool {
  own = recordings.get(source) else return false
  witness = recordings.get(other) else return false
  if stretch.first >= stretch.last or stretch.last >= own.samples.size { return false }
  samples = witness.samples
  start = own.samples[stretch.first].time
  every high in 0..samples.size {
    every low in high + 1..samples.size {
      samples[high].height - samples[low].height <= allowed
        or samples[low].time > own.samples[stretch.last].time
        or has_rolled_out(own, samples[high + 1].time, start)
        or has_rolled_out(witness, samples[high + 1].time, start)
        or (source < other
          and own.has_altimeter()
          and saw_since(own, stretch, samples[high].time, max_gap))
    }
  }
}

// What the other recordings say about stretches of the one at `source`.
pub type Hills {
  pub readonly recordings: [Recording],  // The most trusted is first.
  pub readonly source: Size,
  pub readonly allowed: Size,
  pub readonly max_gap: Duration,
  gentle_since: List<List<Size>>,  // For each sample of each other recording.
  unbroken_since: List<Size>,      // For each of the source's, or empty if it overrules nobody.
} where source < recordings.size and gentle_since.size == recordings.size
  claim every other, recording in @recordings {
    other == @source or is_gentle_since(recording, @gentle_since[other], @allowed)
  }

  claim @unbroken_since.is_empty()
    or (@recordings[@source].has_altimeter()
      and is_unbroken_since(@recordings[@source].samples, @unbroken_since, @max_gap))

spec fn is_gentle_since(recording: Recording, since: [Size], allowed: Int) -> Bool {
  heights = recording.samples.map(sample => sample.height)
  since.size == heights.size
    and every last, first in since { is_gentle(heights, first, last, allowed) }
}

spec fn is_unbroken_since(samples: [Sample], since: [Size], max_gap: Duration) -> Bool {
  since.size == samples.size and every last, first in since {
    first <= last and every at in first..last { is_unbroken(samples[at], samples[at + 1], max_gap) }
  }
}

pub fn Hills.new(
  recordings: [Recording],
  source: Size,
  allowed: Size,
  thresholds: Thresholds,
) -> Hills {
  require source < recordings.size

  own = recordings[source]
  overrules = source < recordings.size - 1 and own.has_altimeter()
  Hills {
    recordings,
    source,
    allowed,
    max_gap: thresholds.max_gap,
    gentle_since: List.filled_by(recordings.size, other => if other == source {
      List<Size>()
    } else {
      terrain.gentle_since(recordings[other].samples.map(sample => sample.height), allowed)
    }),
    unbroken_since: if overrules { find_unbroken_since(own.samples, thresholds) } else { [] },
  }
}

// For each sample, finds the earliest one since which there's been no gap.
fn find_unbroken_since(samples: [Sample], thresholds: Thresholds) -> List<Size> {
  claim is_unbroken_since(samples, result, thresholds.max_gap)

  var found = List<Size>(), first: Size = 0
  for last, sample in samples {
    invariant every at in first..last - 1 {
      is_unbroken(samples[at], samples[at + 1], thresholds.max_gap)
    }

    if last > 0 and thresholds.is_gap(samples[last - 1], sample) { first = last }
    found.push(first)
  }

  found
}

pub fn Hills.allow(self, stretch: Stretch) -> Bool {
  claim if result {
    every other in 0..@recordings.size {
      other == @source or is_clear_of(@recordings, @source, other, stretch, @allowed, @max_gap)
    }
  }

  for other in 0..@recordings.size {
    if other != @source and not @is_clear(other, stretch) { return false }
  }

  true
}

fn Hills.is_clear(self, other: Size, stretch: Stretch) -> Bool {
  require other < @recordings.size and other != @source
  require stretch.first < stretch.last < @recordings[@source].samples.size
  claim if result {
    is_clear_of(@recordings, @source, other, stretch, @allowed, @max_gap)
  }

  (first, last) = @ground(other, stretch) else return true
  @gentle_since[other][last] <= first
}

// The greatest fall that another device holds against the stretch.
pub fn Hills.descent(self, stretch: Stretch) -> Int {
  var greatest = 0
  for other, recording in @recordings {
    if other == @source { continue }
    (first, last) = @ground(other, stretch) else continue
    greatest = max(greatest, terrain.greatest_fall(recording.samples[first..last + 1]))
  }

  greatest
}

// Returns the first and last of the other device's samples of the stretch and its run-up. Returns
// none if it has none, or if a more trusted altimeter saw the same ground, since a phone's noise
// would otherwise take away what a watch had measured.
fn Hills.ground(self, other: Size, stretch: Stretch) -> (Size, Size)? {
  own = @recordings[@source]
  witness = @recordings[other]
  start = own.samples[stretch.first].time
  last = try sample_at(witness, own.samples[stretch.last].time)

  // The run-up reaches back until either device has measured its length.
  first = max(sample_behind(witness, own, start), sample_behind(witness, witness, start))
  is_overruled = @source < other
    and @unbroken_since.get(stretch.last) is some(since)
    and own.samples[since].time <= witness.samples[first].time
  if is_overruled { none } else { (first, last) }
}

// The witness's last sample that's a whole run-up before `start` by this odometer, or else its
// first.
fn sample_behind(witness: Recording, odometer: Recording, start: Moment) -> Size {
  began = run_up_began(odometer, start) else return 0
  sample_at(witness, began) else 0
}

// The last sample that isn't after this moment.
fn sample_at(recording: Recording, moment: Moment) -> Size? {
  claim every at, sample in recording.samples {
    (sample.time <= moment) == (result is some(found) and at <= found)
  }

  claim if result is some(found) { found < recording.samples.size }

  Size.of(recording.samples.partition_point(sample => sample.time <= moment) - 1)
}

// When the device was last a whole run-up short of where it was at this moment.
fn run_up_began(recording: Recording, moment: Moment) -> Moment? {
  claim if result is some(began) {
    began <= moment and every earlier: Moment {
      if earlier <= began { has_rolled_out(recording, earlier, moment) }
    }
  }

  samples = recording.samples
  reached = samples[try sample_at(recording, moment)].distance
  samples.get(samples.partition_point(sample => sample.distance <= reached - run_up) - 1)?.time
}

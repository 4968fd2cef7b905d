// Holds the hills that were recorded in a session, or just before it, against a stretch of it.
import ./recording { Recording, Sample, Stretch }
import ./terrain { is_after_fall, is_gentle, run_up }
import ./thresholds { Thresholds, has_no_gap, is_unbroken }

// How far the device saw her roll up to sample `last`. What it counted in a gap is left out, since
// that may be for ground that she covered earlier, such as the hill itself.
spec fn rolled(samples: [Sample], last: Int, max_gap: Duration) -> Int {
  if last <= 0 or last >= samples.size { return 0 }
  step = samples[last].distance - samples[last - 1].distance
  rolled(samples, last - 1, max_gap)
    + if is_unbroken(samples[last - 1], samples[last], max_gap) { step } else { 0 }
}

// True if the device saw her roll a whole run-up between these moments.
spec fn has_rolled_out(
  recording: Recording,
  start: Moment,
  end: Moment,
  max_gap: Duration,
) -> Bool {
  samples = recording.samples
  any first in 0..samples.size {
    any last in 0..samples.size {
      start <= samples[first].time
        and samples[last].time <= end
        and rolled(samples, last, max_gap) - rolled(samples, first, max_gap) >= run_up
    }
  }
}

// True if the device has no gap from this moment to the stretch's finish.
spec fn saw_since(own: Recording, stretch: Stretch, moment: Moment, max_gap: Duration) -> Bool {
  any first in 0..=stretch.last {
    own.samples[first].time <= moment and has_no_gap(own.samples, first, stretch.last, max_gap)
  }
}

// True if either device measured a whole run-up from this moment to the stretch's start.
spec fn is_behind(
  moment: Moment,
  own: Recording,
  witness: Recording,
  stretch: Stretch,
  max_gap: Duration,
) -> Bool {
  start = own.samples[stretch.first].time
  has_rolled_out(own, moment, start, max_gap) or has_rolled_out(witness, moment, start, max_gap)
}

// True if each fall of more than `allowed` that the witness recorded by the stretch's finish began
// before the run-up. The step that crosses the start of the run-up is part of it.
spec fn keeps_descent(
  own: Recording,
  witness: Recording,
  stretch: Stretch,
  allowed: Int,
  max_gap: Duration,
) -> Bool {
  profile = witness.profile
  every high in 0..profile.size {
    every low in high + 1..profile.size {
      profile[high].height - profile[low].height <= allowed
        or profile[low].time > own.samples[stretch.last].time
        or is_behind(profile[high + 1].time, own, witness, stretch, max_gap)
    }
  }
}

// True if the stretch's own altimeter saw all that the witness recorded of it and its run-up.
spec fn saw_it_all(
  own: Recording,
  witness: Recording,
  stretch: Stretch,
  max_gap: Duration,
) -> Bool {
  profile = witness.profile
  own.has_altimeter() and every at in 0..profile.size - 1 {
    is_behind(profile[at + 1].time, own, witness, stretch, max_gap)
      or saw_since(own, stretch, profile[at].time, max_gap)
  }
}

// True if the device `other`, which may be the stretch's own, holds no hill against it.
spec fn is_clear_of(
  recordings: [Recording],
  source: Int,
  other: Int,
  stretch: Stretch,
  allowed: Int,
  max_gap: Duration,
) -> Bool {
  own = recordings.get(source) else return false
  witness = recordings.get(other) else return false
  if stretch.first >= stretch.last or stretch.last >= own.samples.size { return false }
  keeps_descent(own, witness, stretch, allowed, max_gap)
    or (source < other and saw_it_all(own, witness, stretch, max_gap))
}

// True if the stretch is on rollers, or no recording holds a hill against it.
pub spec fn is_clear(
  recordings: [Recording],
  source: Int,
  stretch: Stretch,
  allowed: Int,
  max_gap: Duration,
) -> Bool {
  recordings.get(source)?.conditions.venue == :roller or every other in 0..recordings.size {
    is_clear_of(recordings, source, other, stretch, allowed, max_gap)
  }
}

// What some recordings say about stretches of the one at `source`.
pub type Hills {
  pub readonly recordings: [Recording],  // The most trusted is first.
  pub readonly source: Size,
  pub readonly allowed: Size,
  pub readonly thresholds: Thresholds,
  gentle_since: List<List<Size>>,  // For each point of each profile.
  odometers: List<List<Int>>,      // For each sample of each recording.
  unbroken_since: List<Size>,      // For each of the source's, or empty if it overrules nobody.
} where source < recordings.size and gentle_since.size == odometers.size == recordings.size
  claim every other, recording in @recordings {
    is_gentle_since(recording, @gentle_since[other], @allowed)
      and is_odometer(recording.samples, @odometers[other], @thresholds.max_gap)
  }

  claim if @source < @recordings.size - 1 and @recordings[@source].has_altimeter() {
    is_unbroken_since(@recordings[@source].samples, @unbroken_since, @thresholds.max_gap)
  } else {
    @unbroken_since.is_empty()
  }

spec fn is_gentle_since(recording: Recording, since: [Size], allowed: Int) -> Bool {
  heights = recording.profile.map(point => point.height)
  since.size == heights.size and every last, first in since {
    first <= last
      and is_gentle(heights, first, last, allowed)
      and is_after_fall(heights, first, last, allowed)
  }
}

spec fn is_odometer(samples: [Sample], odometer: [Int], max_gap: Duration) -> Bool {
  odometer.size == samples.size
    and (every at, reading in odometer { reading == rolled(samples, at, max_gap) })
    and every later, reading in odometer {
      every at in 0..later { odometer[at] <= reading }
    }
}

spec fn is_unbroken_since(samples: [Sample], since: [Size], max_gap: Duration) -> Bool {
  since.size == samples.size and every last, first in since {
    first <= last
      and (first == 0 or not is_unbroken(samples[first - 1], samples[first], max_gap))
      and every at in first..last { is_unbroken(samples[at], samples[at + 1], max_gap) }
  }
}

pub fn Hills.new(
  recordings: [Recording],
  source: Size,
  allowed: Size,
  thresholds: Thresholds,
) -> Hills {
  require source < recordings.size

  own = recordings[source]
  overrules = source < recordings.size - 1 and own.has_altimeter()
  Hills {
    recordings,
    source,
    allowed,
    thresholds,
    gentle_since: recordings.map(
      each => terrain.gentle_since(each.profile.map(point => point.height), allowed)
    ),
    odometers: recordings.map(each => odometer_of(each, thresholds)),
    unbroken_since: if overrules { find_unbroken_since(own.samples, thresholds) } else { [] },
  }
}

// For each sample, finds how far the device had seen her roll.
fn odometer_of(recording: Recording, thresholds: Thresholds) -> List<Int> {
  claim is_odometer(recording.samples, result, thresholds.max_gap)

  samples = recording.samples
  var readings = List<Int>(), reading = 0
  readings.reserve(samples.size)
  for at, sample in samples {
    invariant readings.size == at and reading == rolled(samples, at - 1, thresholds.max_gap)

    if at > 0 and not thresholds.is_gap(samples[at - 1], sample) {
      reading += sample.distance - samples[at - 1].distance
    }

    readings.push(reading)
  }

  readings
}

// For each sample, finds the earliest one since which there's been no gap.
fn find_unbroken_since(samples: [Sample], thresholds: Thresholds) -> List<Size> {
  claim is_unbroken_since(samples, result, thresholds.max_gap)

  var found = List<Size>(), first: Size = 0
  for last, sample in samples {
    invariant every at in first..last - 1 {
      is_unbroken(samples[at], samples[at + 1], thresholds.max_gap)
    }

    if last > 0 and thresholds.is_gap(samples[last - 1], sample) { first = last }
    found.push(first)
  }

  found
}

pub fn Hills.allow(self, stretch: Stretch) -> Bool {
  claim result == is_clear(@recordings, @source, stretch, @allowed, @thresholds.max_gap)

  if @recordings[@source].is_on_rollers() { return true }
  for other in 0..@recordings.size {
    if not @is_clear_of(other, stretch) { return false }
  }

  true
}

fn Hills.is_clear_of(self, other: Size, stretch: Stretch) -> Bool {
  require other < @recordings.size
  require stretch.first < stretch.last < @recordings[@source].samples.size
  claim result == is_clear_of(@recordings, @source, other, stretch, @allowed, @thresholds.max_gap)

  own = @recordings[@source]
  witness = @recordings[other]
  first = @run_up_start(other, stretch)
  last = point_at(witness, own.samples[stretch.last].time) else return true
  since = @gentle_since[other][last]
  proof falls_are_found(own, witness, stretch, @allowed, @thresholds.max_gap, first, last, since)
  if since <= first { return true }
  prove saw_it_all(own, witness, stretch, @thresholds.max_gap)
    == (own.has_altimeter()
      and saw_since(own, stretch, witness.profile[first].time, @thresholds.max_gap))
  @overrules(other, stretch, witness.profile[first].time)
}

proof fn falls_are_found(
  own: Recording,
  witness: Recording,
  stretch: Stretch,
  allowed: Int,
  max_gap: Duration,
  first: Int,
  last: Int,
  since: Int,
) {
  spec profile = witness.profile

  require stretch.first < stretch.last < own.samples.size
  require 0 <= first and 0 <= since <= last < profile.size and allowed >= 0
  require every at in 1..profile.size {
    is_behind(profile[at].time, own, witness, stretch, max_gap) == (at <= first)
  }

  require every at, point in profile {
    (point.time <= own.samples[stretch.last].time) == (at <= last)
  }

  require is_gentle(profile.map(point => point.height), since, last, allowed)
  require is_after_fall(profile.map(point => point.height), since, last, allowed)

  claim keeps_descent(own, witness, stretch, allowed, max_gap) == (since <= first)
}

// The greatest fall that any of the first `witnesses` recordings holds against the stretch.
pub fn Hills.descent(self, stretch: Stretch, witnesses: Size) -> Int {
  var greatest = 0
  for other, witness in @recordings[..witnesses] {
    last = point_at(witness, @recordings[@source].samples[stretch.last].time) else continue
    first = @first_held(other, stretch) else continue
    greatest = max(greatest, terrain.greatest_fall(witness.profile[first..last + 1]))
  }

  greatest
}

// For each pair of the source's neighbouring samples, says whether the ground between them and in
// their run-up was level: no device holds a fall against it, or a rise of the same size.
pub fn level_steps(recordings: [Recording], source: Size, thresholds: Thresholds) -> List<Bool> {
  hills = Hills(recordings, source, thresholds.allowed_descent(run_up), thresholds)
  no_rise_since = recordings.map(
    each => terrain.gentle_since(each.profile.map(point => -point.height), hills.allowed)
  )
  samples = recordings[source].samples
  List.filled_by(samples.size - 1, at => {
    step = Stretch { first: at, last: at + 1, time: samples[at + 1].time - samples[at].time }
    for other, witness in recordings {
      last = point_at(witness, samples[step.last].time) else continue
      since = max(hills.gentle_since[other][last], no_rise_since[other][last])
      if since > 0 and hills.first_held(other, step) is some(first) and first < since {
        return false
      }
    }

    true
  })
}

// The first of a device's points that's held against the stretch, or none if it has no say.
fn Hills.first_held(self, other: Size, stretch: Stretch) -> Size? {
  if @recordings[@source].is_on_rollers() { return none }
  first = @run_up_start(other, stretch)
  if @overrules(other, stretch, @recordings[other].profile[first].time) { none } else { first }
}

// True if the source is more trusted than the other, and its altimeter has no gap from `moment` on.
// A phone's noise would otherwise take away what a watch had measured.
fn Hills.overrules(self, other: Size, stretch: Stretch, moment: Moment) -> Bool {
  require other < @recordings.size and stretch.last < @recordings[@source].samples.size
  claim result
    == (@source < other
      and @recordings[@source].has_altimeter()
      and saw_since(@recordings[@source], stretch, moment, @thresholds.max_gap))

  @source < other
    and @unbroken_since.get(stretch.last) is some(since)
    and @recordings[@source].samples[since].time <= moment
}

// The witness's first point of the run-up, which reaches back until either device has measured it.
fn Hills.run_up_start(self, other: Size, stretch: Stretch) -> Size {
  require other < @recordings.size and stretch.first < @recordings[@source].samples.size
  claim result == 0 or result < @recordings[other].profile.size
  claim every at, point in @recordings[other].profile {
    at == 0
      or (at <= result) == is_behind(
        point.time,
        @recordings[@source],
        @recordings[other],
        stretch,
        @thresholds.max_gap,
      )
  }

  start = @recordings[@source].samples[stretch.first].time
  behind = @point_behind(other, @source, start)
  if other == @source { behind } else { max(behind, @point_behind(other, other, start)) }
}

// The witness's last point that's a whole run-up before `start` by this odometer, or else its
// first.
fn Hills.point_behind(self, witness: Size, odometer: Size, start: Moment) -> Size {
  began = @run_up_began(odometer, start) else return 0
  point_at(@recordings[witness], began) else 0
}

// The last point that isn't after this moment.
fn point_at(recording: Recording, moment: Moment) -> Size? {
  claim every at, point in recording.profile {
    (point.time <= moment) == (result is some(found) and at <= found)
  }

  claim if result is some(found) { found < recording.profile.size }

  Size.of(recording.profile.partition_point(point => point.time <= moment) - 1)
}

// When the device was last a whole run-up short of where it was at this moment.
fn Hills.run_up_began(self, device: Size, moment: Moment) -> Moment? {
  require device < @recordings.size
  claim every earlier: Moment {
    has_rolled_out(@recordings[device], earlier, moment, @thresholds.max_gap)
      == (result is some(began) and earlier <= began)
  }

  recording = @recordings[device]
  odometer = @odometers[device]
  reached = try odometer.get(recording.samples.partition_point(sample => sample.time <= moment) - 1)
  recording.samples.get(odometer.partition_point(reading => reading <= reached - run_up) - 1)?.time
}

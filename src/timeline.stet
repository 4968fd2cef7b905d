// Says what the racer was doing from each sample to the next, and adds that up.
import ./recording { HeartRate, Recording }
import ./standstills { Motion, stood_still }
import ./thresholds { Thresholds, distance_leaps, pushes_leap }

// A stroke can take longer than a sample, so it's still pushing for this long after a push.
const stroke_time = 2s

// More coasting than this, with no push counted meanwhile, means that the counter has failed.
const longest_coasting = 15m

pub type Counter = working | estimated | failed | missing  // The most trusted is first.

pub type Phase =
  | pushing
  | coasting
  | resting
  | moving  // Pushing or coasting, by a device that wasn't counting pushes.
  | gap

// The two things that a device keeps a running total of.
pub type Quantity = pushes | distance

// An impossibly fast count in the step after a gap, which may be for the gap's time too.
pub data CatchUp {
  since: Moment,  // When the gap began.
  in_gap: Size,   // What the device counted in it.
  count: Size,
}

pub data Step {
  source: Size,  // Which of its session's recordings it's from.
  start: Moment,
  end: Moment,
  phase: Phase,
  distance: Size,
  last_moved: Moment,  // Its distance may be for any of the time since then.
  ground: Size?,       // What it adds to level pushing, or none if its distance stood still.
  pushes: Size,
  is_uncounted: Bool,  // She was rolling, and its device wasn't counting pushes.
  heart_rate: HeartRate?,
  is_level: Bool?,  // None if the device doesn't know its terrain.
  push_catch_up: CatchUp? = none,
  distance_catch_up: CatchUp? = none,
} where start < end

pub fn Step.duration(self) -> Duration { @end - @start }

// True if each step ends before any later one starts, so that no moment is in two of them.
pub spec fn in_order(steps: [Step]) -> Bool {
  every later in 0..steps.size {
    every at in 0..later { steps[at].end <= steps[later].start }
  }
}

pub spec fn pushes_in(steps: [Step]) -> Int { steps.sum(step => step.pushes) }
pub spec fn distance_in(steps: [Step]) -> Int { steps.sum(step => step.distance) }

// True if the step has just what the device counted from one of its samples to the next, and no
// ground if the device's distance stood still for over 5 s.
pub spec fn is_counted_by(step: Step, recording: Recording) -> Bool {
  samples = recording.samples
  (step.ground is none or not stood_still(recording.marks, step.start, step.end))
    and any at in 1..samples.size {
      step.start == samples[at - 1].time
        and step.end == samples[at].time
        and step.pushes == samples[at].pushes - samples[at - 1].pushes
        and step.distance == samples[at].distance - samples[at - 1].distance
    }
}

// Returns the steps that lie wholly between two moments.
pub fn between(steps: [Step], start: Moment, end: Moment) -> [Step] {
  claim every step in result { steps.has(step) }
  claim if in_order(steps) {
    in_order(result) and every step in result { start <= step.start and step.end <= end }
  }

  rest = steps[steps.partition_point(step => step.start < start)..]
  rest[..rest.partition_point(step => step.end <= end)]
}

// Returns the steps that have any of the time between two moments.
pub fn overlapping(steps: [Step], start: Moment, end: Moment) -> [Step] {
  rest = steps[steps.partition_point(step => step.end <= start)..]
  rest[..rest.partition_point(step => step.start < end)]
}

// True if the distance stood still before this step, so that some of it may be for earlier ground.
pub fn Step.ends_standstill(self) -> Bool { @distance > 0 and @last_moved < @start }

// True if the device's distance never stands still and then moves again.
pub spec fn ends_no_standstill(recording: Recording) -> Bool {
  samples = recording.samples
  every at in 2..samples.size {
    samples[at - 2].distance < samples[at - 1].distance
      or samples[at - 1].distance == samples[at].distance
  }
}

// True if just a count of over 300 pushes a minute, or of over 120 km in an hour, is a catch-up.
spec fn is_marked_fairly(step: Step) -> Bool {
  ms = (step.end - step.start).ms()
  (step.push_catch_up is none or step.pushes * 60_000 > 300 * ms)
    and (step.distance_catch_up is none or step.distance * 3_600_000 > 120_000_000 * ms)
}

// A pause, which is a gap in which the device counted nothing, gets no step. `levels` has an entry
// for each pair of neighbouring samples, or is none if the recording's terrain isn't known.
pub fn steps_of(
  recording: Recording,
  source: Size,
  levels: List<Bool>?,
  thresholds: Thresholds,
) -> List<Step> {
  // Each push and millimetre that the device counted is in one step, even if it fell in a gap.
  claim pushes_in(result) == recording.pushes() and distance_in(result) == recording.distance()
  claim in_order(result) and every step in result { is_counted_by(step, recording) }
  claim every step in result { is_marked_fairly(step) }
  claim if ends_no_standstill(recording) {
    every step in result { not step.ends_standstill() }
  }

  samples = recording.samples
  motions = standstills.motions(recording, thresholds)
  phases = phases_of(recording, motions, thresholds)
  var steps = List<Step>(), last_moved = recording.start()
  for at in 1..samples.size {
    invariant in_order(steps) and every step in steps { step.end <= samples[at - 1].time }

    before = samples[at - 1]
    after = samples[at]
    distance = after.distance - before.distance
    pushes = after.pushes - before.pushes
    phase = phases[at - 1]
    if phase == :gap and distance == 0 and pushes == 0 { continue }

    is_counted = recording.has_pushes and phase != :moving and before.has_count and after.has_count
    gap_start = if at > 1 and phases[at - 2] == :gap { some(samples[at - 2]) } else { none }
    steps.push(Step {
      source,
      start: before.time,
      end: after.time,
      phase,
      distance,
      last_moved,
      ground: motions[at - 1].ground,
      pushes,
      is_uncounted: motions[at - 1].is_rolling and not is_counted,
      heart_rate: after.heart_rate,
      is_level: if levels is some(known) { known[at - 1] } else { none },
      push_catch_up: if gap_start is some(first) and pushes_leap(before, after) {
        CatchUp { since: first.time, in_gap: before.pushes - first.pushes, count: pushes }
      } else {
        none
      },
      distance_catch_up: if gap_start is some(first) and distance_leaps(before, after) {
        CatchUp { since: first.time, in_gap: before.distance - first.distance, count: distance }
      } else {
        none
      },
    })

    if distance > 0 { last_moved = after.time }
  }

  steps
}

pub fn counter_of(recording: Recording, thresholds: Thresholds) -> Counter {
  if not recording.has_pushes { return :missing }
  motions = standstills.motions(recording, thresholds)
  if phases_of(recording, motions, thresholds).has(:moving) { return :failed }
  if recording.export is none { :working } else { :estimated }
}

// Returns a phase for each pair of neighbouring samples.
fn phases_of(recording: Recording, motions: [Motion], thresholds: Thresholds) -> List<Phase> {
  samples = recording.samples
  var phases = List<Phase>(), last_push: Moment? = none
  var coasted = 0s, believed = List<Size>()  // The coasting since that push, and where it is.
  for at in 0..samples.size - 1 {
    before = samples[at]
    after = samples[at + 1]
    has_push = after.pushes > before.pushes
    phases.push(
      phase_of(
        thresholds.is_gap(before, after),
        has_push,
        motions[at].is_rolling,
        recording.has_pushes,
        last_push is some(pushed) and after.time - pushed <= stroke_time,
      )
    )

    if has_push {
      last_push = after.time
      coasted = 0s
      believed.clear()
    } else if phases[at] == :coasting {
      coasted += after.time - before.time
      believed.push(at)
    }

    if coasted > longest_coasting {
      for step in believed { phases[step] = :moving }
      believed.clear()
    }
  }

  phases
}

table phase_of(is_gap: Bool, pushed: Bool, rolling: Bool, counts: Bool, mid_stroke: Bool) -> Phase {
  true | _    | _     | _     | _     => :gap
  _    | true | _     | _     | _     => :pushing
  _    | _    | false | _     | _     => :resting
  _    | _    | _     | false | _     => :moving
  _    | _    | _     | _     | true  => :pushing
  _    | _    | _     | _     | false => :coasting
}

pub data Totals {
  time: Duration = 0s,
  distance: Int = 0,
  pushes: Int = 0,
  heart_time: Duration = 0s,  // The part of the time that has a heart rate.
  heart_rate_ms: Int = 0,     // Each heart rate times the milliseconds that it lasted.
}

pub fn Totals.of(steps: [Step], include: fn(Step) -> Bool) -> Totals {
  claim result.time.micros() <= steps.sum(step => (step.end - step.start).micros())

  var totals = Totals {}
  for at, step in steps {
    invariant totals.time.micros() <= steps[..at].sum(each => (each.end - each.start).micros())

    if not include(step) { continue }
    totals.time += step.duration()
    totals.distance += step.distance
    totals.pushes += step.pushes
    if step.phase != :gap and step.heart_rate is some(rate) {
      totals.heart_time += step.duration()
      totals.heart_rate_ms += rate * step.duration().ms()
    }
  }

  totals
}

pub fn Totals.add(edit self, other: Totals) {
  @time += other.time
  @distance += other.distance
  @pushes += other.pushes
  @heart_time += other.heart_time
  @heart_rate_ms += other.heart_rate_ms
}

// The average over time, or none if no heart rate was recorded.
pub fn Totals.heart_rate(self) -> Int? {
  if @heart_time == 0s { none } else { @heart_rate_ms.mul_div(1, @heart_time.ms(), :half_up) }
}

// None if no push was counted.
pub fn Totals.pushes_per_minute(self) -> Int? {
  if @pushes == 0 { none } else { @pushes.mul_div(60_000, @time.ms(), :half_up) }
}

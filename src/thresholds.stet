// The lines that the review draws, which the racer can move.
import ./recording { Sample, kilometre, metre }

// No chair goes faster than this. A device that says so had lost its place.
const max_km_per_hour = 120

// Nor does anyone push faster than this.
const max_pushes_per_minute = 300

// Covering less than this in a second, with no push, is resting.
const resting_speed = metre / 2

pub data Thresholds {
  max_gap: Duration = 10s,
  descent_per_km: Size = metre,
  height_noise: Size = metre,
}

pub fn Thresholds.allowed_descent(self, distance: Size) -> Size {
  @height_noise + @descent_per_km * distance / kilometre
}

// True if there's no gap of any kind between two samples: no silence, no leap at over 120 km in an
// hour, and no blank cell.
pub spec fn is_unbroken(before: Sample, after: Sample, max_gap: Duration) -> Bool {
  after.time - before.time <= max_gap
    and (after.distance - before.distance) * 3_600_000
      <= 120_000_000 * (after.time - before.time).ms()
    and not before.is_partial
    and not after.is_partial
}

pub spec fn has_no_gap(samples: [Sample], first: Int, last: Int, max_gap: Duration) -> Bool {
  every at in first..last { is_unbroken(samples[at], samples[at + 1], max_gap) }
}

// True if the recording doesn't show what happened between these neighbouring samples.
pub fn Thresholds.is_gap(self, before: Sample, after: Sample) -> Bool {
  claim result == not is_unbroken(before, after, @max_gap)

  after.time - before.time > @max_gap
    or distance_leaps(before, after)
    or before.is_partial
    or after.is_partial
}

pub fn distance_leaps(before: Sample, after: Sample) -> Bool {
  is_faster_than(max_km_per_hour, after.distance - before.distance, after.time - before.time)
}

pub fn pushes_leap(before: Sample, after: Sample) -> Bool {
  (after.pushes - before.pushes) * 60_000 > max_pushes_per_minute * (after.time - before.time).ms()
}

pub fn is_faster_than(km_per_hour: u8, distance: Int, time: Duration) -> Bool {
  // A millimetre in a millisecond is 3.6 km/h.
  distance * 36 > time.ms() * km_per_hour * 10
}

pub fn is_rolling_speed(distance: Int, time: Duration) -> Bool {
  distance * 1000 >= resting_speed * time.ms()
}

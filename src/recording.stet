// What one device recorded. Throughout the program, lengths are whole millimetres.
import time
import ./conditions { Conditions }
import ./spans { Span }

pub const metre = 1000
pub const kilometre = 1000 * metre

// These ranges have room for a counter that's never reset, and for any place on land.
pub type Distance = Int where 0 <= it <= 1_000_000 * kilometre
pub type Height = Int where -10 * kilometre <= it <= 10 * kilometre
pub type Pushes = Int where 0 <= it <= 1_000_000_000
pub type HeartRate = Int where 1 <= it <= 300
pub type Cadence = Int where 0 <= it <= 254  // Pushes a minute.

pub data Sample {
  time: Moment,
  distance: Distance,  // A running total, as pushes is.
  pushes: Pushes,
  heart_rate: HeartRate? = none,
  is_partial: Bool = false,  // Its row had a blank, which was filled from another row.
  has_count: Bool = true,    // False if its row had no push count.
}

fn Sample.follows(self, before: Sample) -> Bool {
  @time > before.time and @distance >= before.distance and @pushes >= before.pushes
}

// Heights are kept apart from samples, since a row that gives no sample may still show a hill.
pub data Point { time: Moment, height: Height }

// So is each row's distance, since such a row may still show that it stood still.
pub data Mark { time: Moment, distance: Distance }

fn Mark.follows(self, before: Mark) -> Bool { @time > before.time and @distance >= before.distance }

// A stretch starts at sample `first`, and finishes at sample `last` or on the way to it.
pub data Stretch { first: Size, last: Size, time: Duration }

// What only an activity of an export has. Its pushes are estimated from a cadence.
pub data Export {
  file: Text,                         // The whole export's name, with no activity's number.
  lapses: List<Span> = [],            // Each time that's too long between two cadence readings.
  rolled_in_lapses: List<Span> = [],  // The parts of those in which she was rolling.
}

pub data Recording {
  file: Text,
  date: time.Date,  // The day that it began, by the device's own clock.
  conditions: Conditions,
  is_stuck: Bool,    // Its altimeter stuck, so its profile can show a hill but can't rule one out.
  has_pushes: Bool,  // False if the counter never moved, as when it was not fitted.
  samples: List<Sample>,
  profile: List<Point>,
  marks: List<Mark>,
  export: Export? = none,
}
  where samples.size >= 2
    and (not is_stuck or conditions.venue == :road)
    and (every at in 1..samples.size { samples[at].follows(samples[at - 1]) })
    and (marks.is_empty() or samples[0].time <= marks[0].time)
    and (every at in 1..marks.size { marks[at].follows(marks[at - 1]) })
    and every at in 1..profile.size { profile[at - 1].time < profile[at].time }

pub fn Recording.start(self) -> Moment { @samples[0].time }
pub fn Recording.end(self) -> Moment { @samples[@samples.size - 1].time }

// Rollers go nowhere, so no device's heights say anything about them.
pub fn Recording.is_on_rollers(self) -> Bool { @conditions.venue == :roller }

pub fn Recording.has_heights(self) -> Bool { not @is_stuck and not @profile.is_empty() }

// A height that never changes may be a stuck reading, or one that the device made up.
pub fn Recording.has_altimeter(self) -> Bool {
  not @is_stuck and @profile.any(point => point.height != @profile[0].height)
}

pub fn Recording.lapses(self) -> [Span] {
  if @export is some(export) { export.lapses } else { [] }
}

// All that the device counted.
pub fn Recording.pushes(self) -> Int { @samples[@samples.size - 1].pushes - @samples[0].pushes }

pub fn Recording.distance(self) -> Int {
  @samples[@samples.size - 1].distance - @samples[0].distance
}

// The running total in the last sample that isn't after this moment.
pub fn Recording.distance_at(self, moment: Moment) -> Distance {
  require moment >= @start()

  @samples[@samples.partition_point(sample => sample.time <= moment) - 1].distance
}

// False if the distance never changed, as for a watch that's worn on rollers.
pub fn Recording.has_odometer(self) -> Bool { @distance() > 0 }

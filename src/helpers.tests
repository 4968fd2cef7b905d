// Builds recordings and their files for the other modules' tests.
import time
import ./conditions { Conditions, Venue }
import ./grouping { group }
import ./recording { Height, Mark, Point, Recording, Sample }
import ./seasons
import ./sessions { Session }
import ./summary { Summary }
import ./thresholds { Thresholds }

// Some steps that are all alike. The lengths and the pushes are each step's.
pub data Leg { steps: Int = 1, seconds: Int = 1, mm: Int = 5000, rise: Int = 0, pushes: Int = 1 }

pub const cruise = Leg { seconds: 10, mm: 50_000, pushes: 10 }  // 18 km/h.
pub const stride = Leg { seconds: 10, mm: 60_000, pushes: 10 }  // 21.6 km/h.

// A minute of pushing, and then this many steps of 10 s with no push counted.
pub fn freezing(steps: Int) -> List<Leg> {
  [Leg { ..stride, steps: 6 }, Leg { ..stride, steps, pushes: 0 }]
}

// The same legs, on ground that's 0.1 m higher at every other row.
pub fn rippled(legs: [Leg]) -> List<Leg> {
  steps = legs.flat_map(leg => List.filled(leg.steps, Leg { ..leg, steps: 1 }))
  List.filled_by(steps.size, at => Leg { ..steps[at], rise: if at % 2 == 0 { 100 } else { -100 } })
}

// Counts from 09:00 UTC on Monday, 6 April 2026.
pub fn at_second(second: Int) -> Moment { Moment.from_seconds(1_775_466_000 + second) }

pub const day = 86_400

pub fn record(legs: [Leg], start: Int = 0, file: Str = "a", venue: Venue = :road) -> Recording {
  var sample = Sample { time: at_second(start), distance: 0, pushes: 0 }, height = 0
  var samples: List<Sample> = [sample], profile: List<Point> = [Point { time: sample.time, height }]
  for leg in legs {
    for _ in 0..leg.steps {
      sample.time += 1s * leg.seconds
      sample.distance += leg.mm
      height += leg.rise
      sample.pushes += leg.pushes
      samples.push(sample)
      profile.push(Point { time: sample.time, height })
    }
  }

  Recording {
    file,
    date: time.date(at_second(start)),
    conditions: Conditions { venue, surface: "", chair: "carbon" },
    is_stuck: false,
    has_pushes: legs.any(leg => leg.pushes > 0),
    samples,
    profile,
    marks: marks_of(samples),
  }
}

fn marks_of(samples: [Sample]) -> List<Mark> {
  samples.map(sample => Mark { time: sample.time, distance: sample.distance })
}

pub fn with_samples(recording: Recording, samples: [Sample]) -> Recording {
  Recording { ..recording, samples, marks: marks_of(samples) }
}

// The steps are long, so that a few of them outlast a run-up.
pub table Move | seconds: Int | metres: Int | rise: Int {
  slow         | 10           | 70          | 0
  fast         | 10           | 250         | 0
  dip          | 4            | 100         | -600
  plunge       | 3            | 90          | -2000
  climb        | 7            | 50          | 600
  silence      | 11           | 350         | -300
}

pub type Moves = List<Move> where 1 <= it.size <= 12

pub fn legs_of(moves: [Move]) -> List<Leg> {
  moves.map(move => Leg { seconds: move.seconds, mm: move.metres * 1000, rise: move.rise })
}

pub fn ride_of(moves: [Move]) -> Recording { record(legs_of(moves)) }

pub fn ride_on(venue: Venue, moves: [Move]) -> Recording {
  var recording = ride_of(moves)
  recording.conditions.venue = venue
  recording
}

pub fn ride_from(start: Int, seconds: Int) -> Recording { record([Leg { steps: seconds }], start) }

// What a second device recorded if it ran for just these steps of the ride.
pub fn part_of(whole: Recording, first: Int, steps: Int) -> Recording {
  end = first + steps + 1
  Recording { ..with_samples(whole, whole.samples[first..end]), profile: whole.profile[first..end] }
}

pub fn at_height(take recording: Recording, height: Height) -> Recording {
  for edit point in recording.profile { point.height = height }
  recording
}

pub fn without_heights(recording: Recording) -> Recording { Recording { ..recording, profile: [] } }

// Each row is "second,distance,height,heart rate,cadence", and a blank cell gets no element.
pub fn activity_of(rows: [Str], start: Moment = at_second(0)) -> Text {
  var text = "<Activity><Lap><Track>\n"
  for row in rows {
    cells = row.split(',').list()
    stamp = cells[0].to_int().map(second => time.format(start + 1s * second)) else ""
    text.add("<Trackpoint>" + element("Time", stamp) + element("AltitudeMeters", cells[2]))
    text.add(
      element("DistanceMeters", cells[1]) + element("HeartRateBpm", element("Value", cells[3]))
    )
    text.add(element("Cadence", cells[4]) + "</Trackpoint>\n")
  }

  text + "</Track></Lap></Activity>\n"
}

fn element(name: Str, content: Str) -> Text {
  if content.is_empty() { "" } else { "<{name}>{content}</{name}>" }
}

pub fn export_of(activities: [Text]) -> Text {
  element("TrainingCenterDatabase", element("Activities", "\n" + activities.join("")))
}

pub fn moment(written: Str) -> Moment { time.parse(written) else panic("that's a time") }

// 100 m in 20 s.
pub fn dash_at(start: Str) -> Text {
  activity_of(["0,0,500,140,60", "10,50,500,140,60", "20,100,500,140,60"], moment(start))
}

pub const diary_header = "from,to,surface,chair\n"

pub const season_diary = "from,to,surface,chair\n2026-03-01,2026-10-31,road,carbon\n"

// A file whose rows, which begin on line 4, are a second apart and have these other cells.
pub fn csv_with_rows(rows: [Str], surface: Str = "road") -> Text {
  var text = "# surface: {surface}\n# chair: carbon\ntime,distance,height,heart_rate,pushes\n"
  for second, row in rows {
    text.add("2026-04-06T09:{(second / 60).zero_pad(2)}:{(second % 60).zero_pad(2)}Z,{row}\n")
  }

  text
}

// A CSV recording of the legs.
pub fn csv_of(surface: Str, legs: [Leg], start: Int = 0, heart_rate: Int = 150) -> Text {
  var text = "# surface: {surface}\n# chair: carbon\ntime,distance,height,heart_rate,pushes\n"
  ride = record(legs, start)
  for at, sample in ride.samples {
    lengths = "{F64(sample.distance) / 1000.0},{F64(ride.profile[at].height) / 1000.0}"
    text.add("{time.format(sample.time)},{lengths},{heart_rate},{sample.pushes}\n")
  }

  text
}

pub type Column = time | distance | height | heart_rate | pushes  // In the order of `csv_of`.

// Blanks these rows' cells in one column.
pub fn with_blanks(file: Str, column: Column, first: Int, last: Int) -> Text {
  var lines = file.lines().map(line => "{line}")
  for edit line in lines[3 + first..4 + last] {
    var cells = line.split(',').map(cell => "{cell}")
    cells[Int(column)] = ""
    line = cells.join(",")
  }

  lines.join("\n")
}

pub fn without_notes(file: Str) -> Text {
  file.lines().filter(line => not line.starts_with("#")).join("\n")
}

// Reviews recordings that make one session.
pub fn summary_of(recordings: [Recording], struck: [Text] = []) -> Summary {
  [only] = seasons.summarize(recordings, Thresholds {}, struck) else panic("these overlap")
  only
}

// Returns each session that the recordings make.
pub fn sessions_of(recordings: [Recording]) -> List<Session> {
  group(recordings).map(members => Session(members, Thresholds {}))
}

// The pushes in each of those sessions' steps.
pub fn pushes_in_steps(recordings: [Recording]) -> List<Int> {
  sessions_of(recordings).map(session => session.steps.sum(step => Int(step.pushes)))
}

import ./grouping { group }
import ./helpers { Leg, Moves, at_height, part_of, record, ride_of, with_samples, without_heights }
import ./recording { Export, Height, Sample }
import ./timeline { Totals }

fn join(recordings: [Recording]) -> List<Session> {
  group(recordings).map(members => Session(members, Thresholds {}))
}

fn pushes(recordings: [Recording]) -> List<Int> {
  join(recordings).map(session => session.steps.sum(step => Int(step.pushes)))
}

fn ride(start: Int, seconds: Int) -> Recording { record([Leg { steps: seconds }], start) }

type Second = Int where 0 <= it <= 20

test "each second counts once, however many devices recorded it" (spans: List<(Second, Second)>) {
  var seconds = Set<Int>()
  for (start, length) in spans {
    for second in start..=start + length { seconds.add(second) }
  }

  expect pushes(spans.map(((start, length)) => ride(start, length + 1))).sum() == seconds.size
}

test "recordings are one session if they overlap, even through a third" {
  expect pushes([ride(100, 50), ride(0, 100)]) == [100, 50]
  expect pushes([ride(99, 50), ride(0, 100)]) == [149]
  expect pushes([ride(0, 100), ride(10, 5), ride(90, 20), ride(200, 1)]) == [110, 1]
}

test "the device with a push counter is trusted, and then the longer recording" {
  watch = record([Leg { steps: 100, pushes: 0 }], file: "watch")
  short = record([Leg { steps: 50, pushes: 3 }], 20, file: "short")
  long = record([Leg { steps: 80, pushes: 2 }], 10, file: "long")
  recordings = each([watch, short, long], [long, watch, short], [short, long, watch])
  expect join(recordings)[0].recordings.map(each => each.file) == ["long", "short", "watch"]
  expect pushes(recordings) == [160]
}

test "heights are trusted before length, and then more samples before a name" {
  long = without_heights(record([Leg { steps: 20 }], file: "a"))
  sparse = record([Leg { steps: 5, seconds: 2 }], file: "b")
  dense = record([Leg { steps: 10 }], file: "c")
  expect join([long, sparse, dense])[0].recordings.map(each => each.file) == ["c", "b", "a"]
}

test "a gap stays one unless the other device counted more" {
  main = record([Leg {}, Leg { seconds: 20, mm: 100_000, pushes: 20 }, Leg {}])
  expect join([main, ride(1, 20)])[0].steps.map(step => step.phase) == [:pushing, :gap, :pushing]
  steps = join([main, record([Leg { steps: 20, mm: 5001 }], 1)])[0].steps
  expect steps.size == 22 and steps.all(step => step.phase == :pushing)
}

test "a heart rate isn't borrowed from the other device's gap" {
  var watch = record([Leg { seconds: 20, pushes: 0 }])
  watch.samples[1].heart_rate = 150
  expect join([ride(0, 20), watch])[0].steps.all(step => step.heart_rate is none)
}

test "a gap keeps its own count, unless the other device counted more in it" {
  (in_gap, total) = each((0, 100), (1, 100), (45, 105))
  main = record([
    Leg { steps: 30 },
    Leg { seconds: 40, mm: 5000 * in_gap, pushes: in_gap },
    Leg { steps: 30 },
  ])
  expect pushes([main, ride(10, 80)]) == [total]
  expect pushes([main, main]) == [60 + in_gap]
}

test "a gap keeps the higher count of pushes and of distance, whichever device has each" {
  main = record([Leg {}, Leg { seconds: 1200, mm: 5_000_000, pushes: 10 }, Leg {}])
  (other, totals) = each(
    (Leg { steps: 11 }, (13, 5_010_000)),
    (Leg { steps: 1000, mm: 6000, pushes: 0 }, (12, 6_010_000)),
    (Leg { steps: 1000, mm: 6000 }, (1002, 6_010_000)),
  )
  found = Totals.of(join([main, record([other], 100)])[0].steps, _ => true)
  expect (found.pushes, found.distance) == totals
}

test "a wheel sensor's pushes get the watch's heart rate and ground" {
  sensor = without_heights(ride(0, 10))
  var watch = record([Leg { steps: 3, seconds: 2, pushes: 0 }])
  for edit sample in watch.samples { sample.heart_rate = 150 }
  steps = join([watch, sensor])[0].steps
  expect steps.size == 10 and steps.all(step => step.phase == :pushing)
  expect steps[..6].all(step => step.heart_rate == 150 and step.is_level == true)
  expect steps[6..].all(step => step.heart_rate is none and step.is_level is none)
}

// Six seconds of a ride, and which of three devices took a sample at their end.
data Beat { pushes: Second, metres: Second, is_sampled: [Bool; 3] }

test "devices that each miss parts of a ride never count more than she did" (beats: List<Beat>) {
  whole = record(
    [Leg {}] + beats.map(beat => Leg { seconds: 6, mm: beat.metres * 1000, pushes: beat.pushes })
  )
  var devices = List<Recording>()
  for device in 0..3 {
    var samples = List<Sample>()
    for at, beat in beats {
      if beat.is_sampled[device] { samples.push(whole.samples[at + 2]) }
    }

    if samples.size >= 2 { devices.push(with_samples(whole, samples)) }
  }

  for session in join(devices) {
    samples = session.recordings.flat_map(each => each.samples).sorted_by(each => each.time)
    (first, last) = (samples[0], samples[samples.size - 1])
    totals = Totals.of(session.steps, _ => true)
    expect totals.pushes <= last.pushes - first.pushes
    expect totals.distance <= last.distance - first.distance
  }
}

fn levels(recordings: [Recording]) -> List<Bool?> {
  join(recordings)[0].steps.filter(step => step.phase != :gap).map(step => step.is_level)
}

test "the same ground is level, whichever device speaks for it" (
  before: Moves,
  both: Moves,
  stuck: Height,
) {
  whole = ride_of(before + both)
  part = part_of(whole, before.size, both.size)
  phone = Recording { ..whole, has_pushes: false }
  expect levels([phone, part]) == levels([whole])
  expect levels([phone, at_height(part, stuck)]) == levels([whole])
}

test "a failed counter is trusted after a working one and before none, whatever else they have" {
  working = without_heights(record([Leg {}], file: "working"))
  frozen = record([Leg { steps: 91, seconds: 10, pushes: 0 }, Leg {}], file: "failed")
  missing = record([Leg { steps: 100, seconds: 10, pushes: 0 }], file: "missing")
  recordings = join([missing, without_heights(frozen), working])[0].recordings
  expect recordings.map(each => each.file) == ["working", "failed", "missing"]
}

test "a working cadence is trusted after a working counter, and a failed one like any other" {
  estimated: Export? = Export { file: "export" }
  counted: Export? = none
  counter = without_heights(record([Leg {}], file: "counter"))
  cadence = Recording { ..record([Leg { steps: 2 }], file: "cadence"), export: estimated }
  frozen = Leg { steps: 91, seconds: 10, pushes: 0 }
  (export, other) = each((estimated, counted), (counted, estimated))
  long = Recording { ..record([frozen, Leg { steps: 2 }], file: "long"), export }
  short = Recording { ..record([frozen, Leg {}], file: "short"), export: other }
  missing = Recording { ..record([frozen, frozen], file: "missing"), export }
  expect join([missing, short, long, cadence, counter])[0].recordings.map(each => each.file)
    == ["counter", "cadence", "long", "short", "missing"]
}

test "a watch that measured a track is trusted before rollers that measured no heights" {
  rollers = Recording { ..record([Leg { steps: 2 }], venue: :roller), profile: [] }
  expect join([rollers, record([Leg { rise: 1 }], venue: :track)])[0].conditions().venue == :track
}

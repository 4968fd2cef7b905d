import ./helpers {
  Leg, Moves, at_height, part_of, pushes_in_steps, record, ride_from, ride_of, sessions_of,
  with_samples, without_heights,
}
import ./recording { Height, Sample }
import ./timeline { Totals }

type Second = Int where 0 <= it <= 20

test "each second counts once, however many devices recorded it" (spans: List<(Second, Second)>) {
  var seconds = Set<Int>()
  for (start, length) in spans {
    for second in start..=start + length { seconds.add(second) }
  }

  expect pushes_in_steps(spans.map(((start, length)) => ride_from(start, length + 1))).sum()
    == seconds.size
}

test "a gap stays one unless the other device counted more" {
  main = record([Leg {}, Leg { seconds: 20, mm: 100_000, pushes: 20 }, Leg {}])
  expect sessions_of([main, ride_from(1, 20)])[0].steps.map(step => step.phase)
    == [:pushing, :gap, :pushing]
  steps = sessions_of([main, record([Leg { steps: 20, mm: 5001 }], 1)])[0].steps
  expect steps.size == 22 and steps.all(step => step.phase == :pushing)
}

test "a heart rate isn't borrowed from the other device's gap" {
  var watch = record([Leg { seconds: 20, pushes: 0 }])
  watch.samples[1].heart_rate = 150
  expect sessions_of([ride_from(0, 20), watch])[0].steps.all(step => step.heart_rate is none)
}

test "a gap keeps its own count, unless the other device counted more in it" {
  (in_gap, total) = each((0, 100), (1, 100), (45, 105))
  main = record([
    Leg { steps: 30 },
    Leg { seconds: 40, mm: 5000 * in_gap, pushes: in_gap },
    Leg { steps: 30 },
  ])
  expect pushes_in_steps([main, ride_from(10, 80)]) == [total]
  expect pushes_in_steps([main, main]) == [60 + in_gap]
}

test "a gap keeps the higher count of pushes and of distance, whichever device has each" {
  main = record([Leg {}, Leg { seconds: 1200, mm: 5_000_000, pushes: 10 }, Leg {}])
  (other, totals) = each(
    (Leg { steps: 11 }, (13, 5_010_000)),
    (Leg { steps: 1000, mm: 6000, pushes: 0 }, (12, 6_010_000)),
    (Leg { steps: 1000, mm: 6000 }, (1002, 6_010_000)),
  )
  found = Totals.of(sessions_of([main, record([other], 100)])[0].steps, _ => true)
  expect (found.pushes, found.distance) == totals
}

test "a wheel sensor's pushes get the watch's heart rate and ground" {
  sensor = without_heights(ride_from(0, 10))
  var watch = record([Leg { steps: 3, seconds: 2, pushes: 0 }])
  for edit sample in watch.samples { sample.heart_rate = 150 }
  steps = sessions_of([watch, sensor])[0].steps
  expect steps.size == 10 and steps.all(step => step.phase == :pushing)
  expect steps[..6].all(step => step.heart_rate == 150 and step.is_level == true)
  expect steps[6..].all(step => step.heart_rate is none and step.is_level is none)
}

// Six seconds of a ride, and which of three devices took a sample at their end.
data Beat { pushes: Second, metres: Second, is_sampled: [Bool; 3] }

test "devices that each miss parts of a ride never count more than she did" (beats: List<Beat>) {
  whole = record(
    [Leg {}] + beats.map(beat => Leg { seconds: 6, mm: beat.metres * 1000, pushes: beat.pushes })
  )
  var devices = List<Recording>()
  for device in 0..3 {
    var samples = List<Sample>()
    for at, beat in beats {
      if beat.is_sampled[device] { samples.push(whole.samples[at + 2]) }
    }

    if samples.size >= 2 { devices.push(with_samples(whole, samples)) }
  }

  for session in sessions_of(devices) {
    samples = session.recordings.flat_map(each => each.samples).sorted_by(each => each.time)
    (first, last) = (samples[0], samples[samples.size - 1])
    totals = Totals.of(session.steps, _ => true)
    expect totals.pushes <= last.pushes - first.pushes
    expect totals.distance <= last.distance - first.distance
  }
}

fn levels(recordings: [Recording]) -> List<Bool?> {
  sessions_of(recordings)[0].steps.filter(step => step.phase != :gap).map(step => step.is_level)
}

test "the same ground is level, whichever device speaks for it" (
  before: Moves,
  both: Moves,
  stuck: Height,
) {
  whole = ride_of(before + both)
  part = part_of(whole, before.size, both.size)
  phone = Recording { ..whole, has_pushes: false }
  expect levels([phone, part]) == levels([whole])
  expect levels([phone, at_height(part, stuck)]) == levels([whole])
}

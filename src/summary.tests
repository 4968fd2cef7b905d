import random
import ./conditions { Venue }
import ./grouping { group }
import ./helpers {
  Leg, Move, Moves, day, legs_of, part_of, record, ride_of, summary_of, with_samples,
  without_heights,
}
import ./hills { Hills }
import ./recording { Distance, Recording, Sample, Stretch }
import ./seasons { summarize }

test "over a minute of movement with no counter marks the pushes as incomplete" {
  seconds = each(60, 61)
  phone = record([Leg { steps: 10 + seconds, pushes: 0 }])
  expect summary_of([record([Leg { steps: 10 }]), phone]).lacks_pushes == (seconds > 60)
}

test "a longer recording whose counter failed takes away none of the other's pushes" {
  failed = record([Leg { steps: 10 }, Leg { steps: 90, pushes: 0 }])
  expect summary_of([failed, record([Leg { steps: 95 }], 5)]).totals.pushes == 95
}

test "a gap that began before the other device stopped keeps its pushes" {
  phone = record([Leg {}, Leg { seconds: 90, mm: 900_000, pushes: 180 }], 98)
  totals = summary_of([record([Leg { steps: 100 }]), phone]).totals
  expect (totals.pushes, totals.distance) == (279, 1_395_000)
}

test "a tunnel counts once if one device measured it and the other's distance stood still in it" {
  watch = record([Leg {}, Leg { seconds: 200, mm: 0, pushes: each(0, 200) }, Leg { mm: 1_005_000 }])
  expect summary_of([watch, record([Leg { steps: 201 }])]).totals.distance == 1_010_000
}

test "a session lacks heights only if every device does" {
  watch = record([Leg {}])
  sensor = without_heights(watch)
  expect summary_of([sensor]).lacks_heights and not summary_of([sensor, watch]).lacks_heights
}

test "a session is dated by the device that began first, and not by the more trusted one" {
  midnight = day - 9 * 3600
  phone = record([Leg { steps: 20, pushes: 0 }], midnight - 10, "phone")
  found = summary_of([record([Leg { steps: 30 }], midnight + 5, "watch"), phone])
  expect found.files == ["watch", "phone"] and "{found.date}" == "2026-04-06"
  expect found.efforts.map(effort => effort.date) == [found.date]
}

test "a recording that's all one pause is a session with nothing in it" {
  found = summary_of([record([Leg { seconds: 60, mm: 0, pushes: 0 }])])
  expect found.totals == Totals {} and found.unknown_time() == 0s and found.efforts.is_empty()
}

fn ride_on(venue: Venue, moves: [Move]) -> Recording {
  var recording = ride_of(moves)
  recording.conditions.venue = venue
  recording
}

test "a recording of another venue gives a session no result" (own: Moves, other: Moves) {
  (venue, other_venue) = (each(Venue.all), each(Venue.all))
  if venue == other_venue { return }
  trusted = each(ride_on(venue, own), without_heights(ride_on(venue, own)))
  alone = summary_of([trusted])

  // The other runs alongside and can lend its heights, or runs on and has steps of its own.
  alongside = Recording { ..ride_on(other_venue, other), has_pushes: false }
  running_on = part_of(ride_on(other_venue, own + other), own.size - 1, 2)
  both = summary_of([trusted, each(alongside, running_on)])
  if both.conditions.venue != venue { return }
  expect both.level_pushing.time <= alone.level_pushing.time
  expect both.lacks_heights or not alone.lacks_heights
  for effort in both.efforts {
    expect alone.efforts.any(
      each => each.race == effort.race and each.stretch.time <= effort.stretch.time
    )
  }
}

test "a device that measured no distance has no say in times or speeds" (
  moves: Moves,
  stuck: Distance,
) {
  ride = Recording { ..ride_on(:roller, moves), has_pushes: each(true, false), profile: [] }
  longer = ride_on(:roller, moves + [Move.slow])
  samples = longer.samples.map(sample => Sample { ..sample, distance: stuck })
  watch = Recording { ..with_samples(longer, samples), profile: [] }
  (alone, both) = (summary_of([ride]), summary_of([ride, watch]))
  expect both.efforts.map(each => each.stretch) == alone.efforts.map(each => each.stretch)

  // No move is slower than 7 m/s.
  expect both.level_pushing.distance >= 7 * both.level_pushing.time.ms()
}

// What each of two devices wrote at the end of a move. A stale row repeats the distance before it.
type Row = fresh | stale | missing
data Beat { move: Move, rows: [Row; 2] }

test "devices whose distances stand still never measure more than she rode" (beats: List<Beat>) {
  whole = ride_of([Move.slow] + beats.map(beat => beat.move))
  var devices = List<Recording>()
  for device in 0..2 {
    var samples = copy whole.samples[..2]
    for at, beat in beats {
      sample = whole.samples[at + 2]
      match beat.rows[device] {
        :fresh => samples.push(sample)
        :stale => samples.push(Sample { ..sample, distance: samples[samples.size - 1].distance })
        :missing => {}
      }
    }

    devices.push(with_samples(whole, samples))
  }

  expect summary_of(devices).totals.distance <= whole.distance()
}

test "two devices that share a ride have all of it between them" (a: Moves, both: Moves, b: Moves) {
  whole = ride_of(a + both + b)
  halves = [part_of(whole, 0, a.size + both.size), part_of(whole, a.size, both.size + b.size)]
  totals = summary_of(halves).totals
  expect (totals.pushes, totals.distance) == (whole.pushes(), whole.distance())
}

table Spell | steps: Int | seconds: Int | metres: Int | pushes: Int {
  push      | 1          | 10           | 60          | 10
  glide     | 1          | 10           | 60          | 0
  descent   | 45         | 10           | 60          | 0
  rest      | 3          | 10           | 0           | 0
  pause     | 1          | 600          | 0           | 0
  silence   | 1          | 600          | 3000        | 0
  tunnel    | 1          | 60           | 300         | 1
}

test "coasting is unknown just when over 15 minutes of it have no push" (drawn: List<Spell>) {
  spells = [Spell.push] + drawn + [each(Spell.push, :rest)]
  var between_pushes: List<Duration> = [0s]
  for spell in spells {
    if spell.pushes > 0 { between_pushes.push(0s) }
    if spell is :glide | :descent { between_pushes[between_pushes.size - 1] += 10s * spell.steps }
  }

  legs = spells.map(spell => Leg {
    steps: spell.steps,
    seconds: spell.seconds,
    mm: spell.metres * 1000,
    pushes: spell.pushes,
  })

  found = summary_of([record(legs)])
  session = Session([record(legs)], Thresholds {})
  frozen = between_pushes.filter(coasted => coasted > 15m).sum(coasted => coasted.seconds())
  expect found.time_in(:coasting).seconds()
    == between_pushes.sum(coasted => coasted.seconds()) - frozen
  expect found.time_in(:moving).seconds() == frozen
    and uncounted.uncounted_time(session).seconds() == frozen
  expect found.lacks_pushes == (frozen > 0)
  expect found.time_in(:pushing) == 10s * spells.count(spell => spell == :push)
  expect found.time_in(:resting) == 30s * spells.count(spell => spell == :rest)
}

test "the step that ends a standstill loses just what the other device measured meanwhile" (
  unseen: Moves,
  seen: Moves,
  after: Moves,
) {
  whole = ride_of(unseen + seen + [Move.slow] + after)
  var watch = part_of(whole, 0, unseen.size + seen.size + 1)
  for at in 1..watch.samples.size - 1 { watch.samples[at].distance = 0 }
  watch = with_samples(watch, watch.samples)
  phone = Recording { ..part_of(whole, unseen.size, seen.size + 1 + after.size), has_pushes: false }
  expect summary_of([watch, phone]).totals.distance == whole.distance()
}

// Leaves out the samples between these two, which makes a gap through which the device counted.
fn with_gap(recording: Recording, first: Int, last: Int) -> Recording {
  with_samples(recording, recording.samples[..first + 1] + recording.samples[last..])
}

test "devices that start and stop in another's gap have the whole ride between them" (
  before: Moves,
  both: Moves,
  missed: Moves,
  after: Moves,
) {
  in_gap = both + missed + [Move.silence] + missed + both
  whole = ride_of(before + in_gap + after)
  phone = without_heights(with_gap(part_of(whole, before.size, in_gap.size), 0, in_gap.size))
  early = part_of(whole, 0, before.size + both.size)
  middle = part_of(whole, before.size + both.size + missed.size, 1)
  late = part_of(whole, before.size + in_gap.size - both.size, both.size + after.size)
  for devices in 3..=4 {
    found = summary_of([phone, early, late, middle][..devices])
    expect (found.totals.pushes, found.totals.distance) == (whole.pushes(), whole.distance())
  }

  expect summary_of([phone, early]).elapsed == phone.end() - whole.start()
  expect summary_of([phone, late]).elapsed == whole.end() - phone.start()
}

test "a gap adds what's left of its pushes and of its distance, and never less than none" {
  (pushes, more_pushes) = each((5, 0), (30, 20))
  (mm, more_mm) = each((20_000, 0), (150_000, 100_000))
  found = summary_of([record([Leg { steps: 100 }]), record([Leg { seconds: 40, mm, pushes }], 90)])
  expect (found.totals.pushes, found.totals.distance) == (100 + more_pushes, 500_000 + more_mm)
  expect found.unknown_time() == 30s
}

test "the uncovered time of a gap gets a + just if it's over a minute with no counter" {
  (seconds, pushes) = (each(70, 71), each(0, 70))
  watch = record([Leg { steps: 100 }])
  other = record([Leg { seconds, mm: 350_000, pushes }], 90)
  phone = record([Leg { steps: seconds, pushes: 0 }], 90)
  for devices in 2..=3 {
    expect summary_of([watch, other, phone][..devices]).lacks_pushes
      == (seconds > 70 and pushes == 0)
  }
}

test "a gap's ground counts once, wherever the watch stalls in or around it" {
  (start, stall) = (each(0, 30), each(5, 15, 35, 45))
  legs = [
    Leg { steps: stall },
    Leg { steps: 10, mm: 0 },
    Leg { mm: 55_000 },
    Leg { steps: 50 - stall },
  ]
  gap = Leg { seconds: 50, mm: 250_000, pushes: 50 }
  phone = without_heights(record([Leg { steps: 10 }, gap, Leg { steps: 10 }], 10))
  found = summary_of([record(legs, start), phone])
  seconds = if start == 0 { 80 } else { 81 }

  // A step that overlaps the gap is taken off whole, even if it has earlier ground too.
  straddled = if (start, stall) == (0, 15) { 25_000 } else { 0 }
  expect (found.totals.pushes, found.totals.distance) == (seconds, 5000 * seconds - straddled)
}

test "a gap that ends its own device's standstill adds only new ground" {
  legs = [Leg { steps: 10, mm: 0 }, Leg { seconds: 40, mm: 250_000, pushes: 40 }]
  expect summary_of([record([Leg { steps: 100 }]), record(legs, 80)]).totals.distance == 650_000
}

// Two or three devices each start late, stop early, miss rows and fall behind.
test "no push or metre counts twice, however the devices' gaps overlap" (seed: Int) {
  var rng = random.new(seed)
  for _ in 0..200 {
    whole = record(List.filled_by(12, _ => Leg {
      seconds: 4,
      mm: 10_000 * rng.below(4),
      pushes: rng.below(2),
    }))

    var devices = List<Recording>()
    for _ in 0..2 + rng.below(2) {
      var samples = List<Sample>()
      for sample in whole.samples {
        match Row.all[rng.below(3)] {
          :fresh => samples.push(sample)
          :stale if samples.last() is some(last) =>
            samples.push(Sample { ..sample, distance: last.distance })
          else => {}
        }
      }

      if samples.size >= 2 {
        device = with_samples(whole, samples)
        devices.push(if rng.below(2) == 0 { device } else { without_heights(device) })
      }
    }

    for members in group(devices) {
      ridden = whole.samples.filter(
        sample => members.any(each => each.start() <= sample.time <= each.end())
      )
      truth = with_samples(whole, ridden)
      totals = summary_of(members).totals
      expect totals.pushes <= truth.pushes() and totals.distance <= truth.distance()
    }
  }
}

type Pause = Int where 0 <= it <= 120

test "a restart hides no hill from an effort or from level ground" (
  before: Moves,
  after: Moves,
  pause: Pause,
) {
  onward = legs_of(after).map(leg => Leg { ..leg, rise: 0 })
  whole = record(legs_of(before) + onward)
  stopped = before.sum(move => move.seconds)
  var files: List<Recording> = [
    record(legs_of(before), 0, "first"),
    record(onward, stopped + pause, "second", each(Venue.road, :track)),
  ]

  // A false start in between is a session of its own.
  if pause > 0 and each(true, false) { files.push(record([Leg { mm: 0 }], stopped)) }
  season = summarize(files, Thresholds {}, [each("first", "none")])
  expect season.size == files.size
  found = season[season.size - 1]
  for effort in found.efforts {
    (first, last) = (before.size + effort.stretch.first, before.size + effort.stretch.last)
    unsplit = Hills([whole], 0, Thresholds {}.allowed_descent(effort.race.length), Thresholds {})
    expect unsplit.allow(Stretch { ..effort.stretch, first, last })
  }

  levels = hills.level_steps([whole], 0, Thresholds {})[before.size..]
  expect found.level_pushing.pushes <= levels.count(is_level => is_level)
}

test "each recording's own end says whether its hill counts, and it gives nothing else" {
  ended = each(9, 10)
  hill = record([Leg { steps: ended, rise: -1000, pushes: 0 }], venue: :track)
  counter = without_heights(record([Leg { steps: 100 }], venue: :track))
  sensor = Recording { ..record([Leg { steps: 120 }], 130, venue: :track), profile: [] }
  found = summarize([hill, counter, sensor], Thresholds {})[1]
  expect found.level_pushing.time == if ended == 10 { 20s } else { 120s }
  expect found.efforts.size == if ended == 10 { 1 } else { 3 }
  expect found.totals == summary_of([sensor]).totals and found.files.size == 1
}

test "no other recording's heights change a roller session's results" (own: Moves, other: Moves) {
  rollers = Recording { ..ride_on(:roller, own), profile: [] }
  legs = legs_of(other).map(leg => Leg { ..leg, pushes: 0 })
  start = each(0, -other.sum(move => move.seconds))
  watch = record(legs, start, "watch", each(Venue.road, :track))
  season = summarize([watch, rollers], Thresholds {}, [each("watch", "none")])
  (found, alone) = (season[season.size - 1], summary_of([rollers]))
  expect found.efforts == alone.efforts and found.downhill_runs.is_empty()
  expect found.level_pushing == alone.level_pushing and not found.lacks_heights
}

type Few = Int where 0 <= it <= 9
data File { start: Few, length: Few, pushes: Few, metres: Few }
type Files = List<File> where it.size <= 6

test "a device that undercounts leaves a session the most that any files apart give" (
  drawn: Files,
) {
  files = drawn.map(
    file => record(
      [Leg { steps: file.length + 1, mm: file.metres * 1000, pushes: file.pushes }],
      file.start,
    )
  )

  // This tries every set of the files.
  var pushes = 1, distance = 0
  for set in 0..2.pow(files.size) {
    var chosen = List<Recording>()
    for at, file in files {
      if set / 2.pow(at) % 2 == 1 { chosen.push(file) }
    }

    if group(chosen).size < chosen.size { continue }
    pushes = max(pushes, chosen.sum(file => file.pushes()))
    distance = max(distance, chosen.sum(file => file.distance()))
  }

  frozen = record([Leg { mm: 0 }, Leg { steps: 20, mm: 0, pushes: 0 }])
  totals = summary_of([frozen] + files).totals
  expect (totals.pushes, totals.distance) == (pushes, distance)
}

type Behind = Int where 0 <= it <= 5  // In tens of seconds.

// The watch has a gap from second 50 to 100, in which it falls behind, and catches up a second
// later. The phone rides through it, perhaps with a gap of its own in which it counts truly.
test "a ride counts just once, however far a device fell behind in a gap" (
  pushes: Behind,
  metres: Behind,
) {
  whole = record([Leg { steps: 200 }])
  after = each(0, 29)
  watch = record([
    Leg { steps: 50 },
    Leg { seconds: 50, mm: 250_000 - 50_000 * metres, pushes: 50 - 10 * pushes },
    Leg { mm: 5000 + 50_000 * metres, pushes: 1 + 10 * pushes },
    Leg { steps: after },
  ])

  end = each(100, 101, 200)
  (first, last) = each((10, 11), (20, 50), (45, 100), (60, 90), (100, 150))
  var phone = part_of(whole, 10, end - 10)
  if last <= end { phone = with_gap(phone, first - 10, last - 10) }
  trusts_watch = each(true, false)
  devices: List<Recording> = if trusts_watch {
    [watch, without_heights(phone)]
  } else {
    [without_heights(watch), phone]
  }

  totals = summary_of(List.filled(each(1, 2), devices).flat_map(copies => copies)).totals
  seconds = max(end, 101 + after)

  // The step that ends a standstill has another rule: it takes the place of a trusted gap's
  // lower count, and then loses what was measured meanwhile. That leaves just the phone's total.
  is_replaced = metres == 5 and not trusts_watch and first == 100 and last <= end
  distance = if is_replaced { phone.distance() } else { 5000 * seconds }
  expect (totals.pushes, totals.distance) == (seconds, distance)
}

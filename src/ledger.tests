import random
import server/scenarios { CommandResult, run_command, write_file }
import ./grouping { group }
import ./helpers {
  Leg, Move, Moves, cruise, csv_of, day, part_of, record, ride_of, rippled, stride, summary_of,
  with_blanks, with_samples, without_heights,
}
import ./recording { Sample }
import ./tool { with_tool }

fn pushes_and_metres(recordings: [Recording]) -> (Int, Int) {
  totals = summary_of(recordings).totals
  (totals.pushes, totals.distance / 1000)
}

// Its gap is from second 100 to 160, and has just 1 push and 5 m.
fn watch(next: [Leg]) -> Recording { record([Leg { steps: 100 }, Leg { seconds: 60 }] + next) }

// It has the whole gap, and the 10 s before it.
fn phone() -> Recording { without_heights(record([Leg { steps: 70 }], 90)) }

test "a catch-up is over 300 pushes a minute, or over 120 km/h, and each count is judged alone" {
  (pushes, net_pushes) = each((45, 45), (46, 0), (68, 9))
  (metres, net_metres) = each((300, 300), (301, 6), (340, 45))
  expect pushes_and_metres([watch([Leg { seconds: 9, mm: metres * 1000, pushes }]), phone()])
    == (160 + net_pushes, 800 + net_metres)
}

test "only the step straight after the gap loses anything, and no more than it has" {
  leap = Leg { mm: 50_000, pushes: 10 }
  expect pushes_and_metres([watch([leap, leap]), phone()]) == (170, 850)
  expect pushes_and_metres([watch([Leg {}, leap]), phone()]) == (171, 855)
}

test "a catch-up loses nothing that the other device didn't count" {
  early = without_heights(record([Leg { steps: 140 }], -10))
  expect pushes_and_metres([watch([Leg { mm: 300_000, pushes: 60 }]), early]) == (171, 855)
}

test "a session keeps what one device gives alone, however much comes off" {
  ride = watch([Leg { mm: 300_000, pushes: 60 }])
  spinning = without_heights(record([Leg { steps: 60, mm: 20_000, pushes: 4 }], 100))
  expect pushes_and_metres([ride, spinning]) == (340, 1700)
}

test "two devices that fell behind in the same time each lose it once" {
  ride = watch([Leg { mm: 300_000, pushes: 60 }])
  later = record([Leg { seconds: 66 }, Leg { mm: 330_000, pushes: 66 }, Leg { steps: 8 }], 95)
  expect pushes_and_metres([ride, phone(), without_heights(later)]) == (170, 850)
}

test "the other device's own stall doesn't lose the catch-up again" {
  stall = [Leg { steps: 70 }, Leg { steps: 4, mm: 0 }, Leg { mm: 25_000 }]
  ride = watch([Leg { mm: 300_000, pushes: 60 }])
  expect pushes_and_metres([ride, without_heights(record(stall, 90))]) == (165, 825)
}

test "a less trusted device's catch-up comes off a gap that takes its count" {
  trusted = record([Leg { steps: 170 }, Leg { seconds: 20, mm: 100_001, pushes: 20 }], -10)
  behind = watch([Leg { pushes: 60 }, Leg { steps: 19 }])
  expect pushes_and_metres([trusted, without_heights(behind)]) == (190, 950)
}

test "a catch-up that the trusted device covers in part comes off what it adds" {
  trusted = record([Leg { steps: 172 }], -10)
  behind = watch([Leg { seconds: 5, mm: 320_000, pushes: 64 }])
  expect pushes_and_metres([trusted, without_heights(behind)]) == (175, 875)
}

test "a gap that spans one catch-up, and ends in the next gap, counts once" {
  pause = Leg { seconds: 30, mm: 0, pushes: 0 }
  catch_up = Leg { mm: 155_000, pushes: 31 }
  ride = record([Leg { steps: 20 }, pause, catch_up, Leg { steps: 9 }, pause, catch_up])
  other = record([Leg { steps: 35 }, Leg { seconds: 25, mm: 125_000, pushes: 25 }], 15)
  expect pushes_and_metres([ride, without_heights(other)]) == (91, 455)
}

test "a catch-up after a gap that the other device recorded counts once" with scenarios {
  with_tool(() => {
    (out, gap) = (Leg { ..cruise, steps: 10 }, Leg { seconds: 60, mm: 300_000, pushes: 0 })
    write_file("lag.csv", csv_of("road", [
      out,
      gap,
      Leg { ..cruise, pushes: 70 },
      Leg { ..cruise, steps: 3 },
    ]))
    write_file("other.csv", csv_of("road", [Leg { ..cruise, steps: 18 }], 10))
    behind = [Leg { seconds: 210, mm: 450_000, pushes: 210 }, Leg { ..cruise, mm: 650_000 }]
    write_file("behind.csv", csv_of("road", behind, day))
    write_file(
      "ahead.csv",
      csv_of("road", [Leg { seconds: 190, mm: 950_000, pushes: 190 }], day + 20),
    )
    write_file("paused.csv", csv_of("road", [out, gap, Leg { ..cruise, steps: 4 }], 2 * day))
    write_file("spare.csv", csv_of("road", [Leg { ..cruise, steps: 18 }], 2 * day + 10))
    expected = """
      SESSIONS

      Date        Surface  Chair    km  Pushing  Coasting  Resting  Unknown  Pushes   HR  Files
      2026-04-06  road     carbon  1.0     3:20      0:00     0:00     0:00     200  150  lag.csv + other.csv
      2026-04-07  road     carbon  1.1     0:00      0:00     0:00     3:40     220    -  behind.csv + ahead.csv
      2026-04-08  road     carbon  1.0     3:20      0:00     0:00     0:00     200  150  paused.csv + spare.csv

      """
    files = "lag.csv other.csv behind.csv ahead.csv paused.csv spare.csv"
    expect run_command("{files} --show sessions") == CommandResult { stdout: expected }
  })
}

test "two catch-ups each lose just what the phone has of their pause" with scenarios {
  with_tool(() => {
    pause = Leg { seconds: 300, mm: 0, pushes: 0 }
    catch_up = Leg { seconds: 10, mm: 1_550_000, pushes: 310 }
    watch = [
      Leg { ..cruise, steps: 20 },
      pause,
      catch_up,
      Leg { ..cruise, steps: 9 },
      pause,
      catch_up,
      cruise,
    ]
    write_file("watch.csv", csv_of("road", rippled(watch)))
    phone = [Leg { ..cruise, steps: 35 }, Leg { seconds: 250, mm: 1_250_000, pushes: 250 }]
    write_file("phone.csv", with_blanks(csv_of("road", phone, 150), :height, 0, 36))
    expected = """
      SESSIONS

      Date        Surface  Chair    km  Pushing  Coasting  Resting  Unknown  Pushes   HR  Files
      2026-04-06  road     carbon  4.6    10:00      0:00     0:00     5:20     920  150  watch.csv + phone.csv

      """
    expect run_command("watch.csv phone.csv --show sessions") == CommandResult { stdout: expected }
  })
}

test "the step that ends a standstill keeps the ground that the phone didn't measure"
    with scenarios {
  with_tool(() => {
    steady = Leg { steps: 10, seconds: 10, mm: 50_000, pushes: 10 }
    tunnel = [Leg { seconds: 200, mm: 0, pushes: 0 }, Leg { ..steady, steps: 1, mm: 1_050_000 }]
    write_file("watch.csv", csv_of("track", [steady] + tunnel + [Leg { ..steady, steps: 19 }]))
    write_file("phone.csv", csv_of("track", [Leg { ..steady, steps: 50, pushes: 0 }], 200))
    expect run_command("watch.csv phone.csv --show sessions").stdout
      .contains("3.5     4:50      0:00     0:00     6:50    300+  150  watch.csv + phone.csv")
  })
}

test "a watch that dies in the phone's gap loses none of what the phone counted" with scenarios {
  with_tool(() => {
    gap = Leg { seconds: 250, mm: 1_500_000, pushes: 250 }
    write_file("watch.csv", csv_of("track", [Leg { ..stride, steps: 30 }]))
    write_file("phone.csv", csv_of("track", [stride, gap, stride], 280))
    expect run_command("watch.csv phone.csv --show sessions").stdout
      .contains("3.3     5:10      0:00     0:00     4:00     550  150  watch.csv + phone.csv")
  })
}

// Leaves out the samples between these two, which makes a gap through which the device counted.
fn with_gap(recording: Recording, first: Int, last: Int) -> Recording {
  with_samples(recording, recording.samples[..first + 1] + recording.samples[last..])
}

type Behind = Int where 0 <= it <= 5  // In tens of seconds.

// The watch has a gap from second 50 to 100, in which it falls behind, and catches up a second
// later. The phone rides through it, perhaps with a gap of its own in which it counts truly.
test "a ride counts just once, however far a device fell behind in a gap" (
  pushes: Behind,
  metres: Behind,
) {
  whole = record([Leg { steps: 200 }])
  after = each(0, 29)
  watch = record([
    Leg { steps: 50 },
    Leg { seconds: 50, mm: 250_000 - 50_000 * metres, pushes: 50 - 10 * pushes },
    Leg { mm: 5000 + 50_000 * metres, pushes: 1 + 10 * pushes },
    Leg { steps: after },
  ])

  end = each(100, 101, 200)
  (first, last) = each((10, 11), (20, 50), (45, 100), (60, 90), (100, 150))
  var phone = part_of(whole, 10, end - 10)
  if last <= end { phone = with_gap(phone, first - 10, last - 10) }
  trusts_watch = each(true, false)
  devices: List<Recording> = if trusts_watch {
    [watch, without_heights(phone)]
  } else {
    [without_heights(watch), phone]
  }

  totals = summary_of(List.filled(each(1, 2), devices).flat_map(copies => copies)).totals
  seconds = max(end, 101 + after)

  // The step that ends a standstill has another rule: it takes the place of a trusted gap's
  // lower count, and then loses what was measured meanwhile. That leaves just the phone's total.
  is_replaced = metres == 5 and not trusts_watch and first == 100 and last <= end
  distance = if is_replaced { phone.distance() } else { 5000 * seconds }
  expect (totals.pushes, totals.distance) == (seconds, distance)
}

test "a tunnel counts once if one device measured it and the other's distance stood still in it" {
  watch = record([Leg {}, Leg { seconds: 200, mm: 0, pushes: each(0, 200) }, Leg { mm: 1_005_000 }])
  expect summary_of([watch, record([Leg { steps: 201 }])]).totals.distance == 1_010_000
}

test "the step that ends a standstill loses just what the other device measured meanwhile" (
  unseen: Moves,
  seen: Moves,
  after: Moves,
) {
  whole = ride_of(unseen + seen + [Move.slow] + after)
  var watch = part_of(whole, 0, unseen.size + seen.size + 1)
  for at in 1..watch.samples.size - 1 { watch.samples[at].distance = 0 }
  watch = with_samples(watch, watch.samples)
  phone = Recording { ..part_of(whole, unseen.size, seen.size + 1 + after.size), has_pushes: false }
  expect summary_of([watch, phone]).totals.distance == whole.distance()
}

// What each of two devices wrote at the end of a move. A stale row repeats the distance before it.
type Row = fresh | stale | missing

data Beat { move: Move, rows: [Row; 2] }

test "devices whose distances stand still never measure more than she rode" (beats: List<Beat>) {
  whole = ride_of([Move.slow] + beats.map(beat => beat.move))
  var devices = List<Recording>()
  for device in 0..2 {
    var samples = copy whole.samples[..2]
    for at, beat in beats {
      sample = whole.samples[at + 2]
      match beat.rows[device] {
        :fresh => samples.push(sample)
        :stale => samples.push(Sample { ..sample, distance: samples[samples.size - 1].distance })
        :missing => {}
      }
    }

    devices.push(with_samples(whole, samples))
  }

  expect summary_of(devices).totals.distance <= whole.distance()
}

test "two devices that share a ride have all of it between them" (a: Moves, both: Moves, b: Moves) {
  whole = ride_of(a + both + b)
  halves = [part_of(whole, 0, a.size + both.size), part_of(whole, a.size, both.size + b.size)]
  totals = summary_of(halves).totals
  expect (totals.pushes, totals.distance) == (whole.pushes(), whole.distance())
}

test "a gap that began before the other device stopped keeps its pushes" {
  phone = record([Leg {}, Leg { seconds: 90, mm: 900_000, pushes: 180 }], 98)
  totals = summary_of([record([Leg { steps: 100 }]), phone]).totals
  expect (totals.pushes, totals.distance) == (279, 1_395_000)
}

test "devices that start and stop in another's gap have the whole ride between them" (
  before: Moves,
  both: Moves,
  missed: Moves,
  after: Moves,
) {
  in_gap = both + missed + [Move.silence] + missed + both
  whole = ride_of(before + in_gap + after)
  phone = without_heights(with_gap(part_of(whole, before.size, in_gap.size), 0, in_gap.size))
  early = part_of(whole, 0, before.size + both.size)
  middle = part_of(whole, before.size + both.size + missed.size, 1)
  late = part_of(whole, before.size + in_gap.size - both.size, both.size + after.size)
  for devices in 3..=4 {
    found = summary_of([phone, early, late, middle][..devices])
    expect (found.totals.pushes, found.totals.distance) == (whole.pushes(), whole.distance())
  }

  expect summary_of([phone, early]).elapsed == phone.end() - whole.start()
  expect summary_of([phone, late]).elapsed == whole.end() - phone.start()
}

test "a gap adds what's left of its pushes and of its distance, and never less than none" {
  (pushes, more_pushes) = each((5, 0), (30, 20))
  (mm, more_mm) = each((20_000, 0), (150_000, 100_000))
  found = summary_of([record([Leg { steps: 100 }]), record([Leg { seconds: 40, mm, pushes }], 90)])
  expect (found.totals.pushes, found.totals.distance) == (100 + more_pushes, 500_000 + more_mm)
  expect found.unknown_time() == 30s
}

test "a gap's ground counts once, wherever the watch stalls in or around it" {
  (start, stall) = (each(0, 30), each(5, 15, 35, 45))
  legs = [
    Leg { steps: stall },
    Leg { steps: 10, mm: 0 },
    Leg { mm: 55_000 },
    Leg { steps: 50 - stall },
  ]
  gap = Leg { seconds: 50, mm: 250_000, pushes: 50 }
  phone = without_heights(record([Leg { steps: 10 }, gap, Leg { steps: 10 }], 10))
  found = summary_of([record(legs, start), phone])
  seconds = if start == 0 { 80 } else { 81 }

  // A step that overlaps the gap is taken off whole, even if it has earlier ground too.
  straddled = if (start, stall) == (0, 15) { 25_000 } else { 0 }
  expect (found.totals.pushes, found.totals.distance) == (seconds, 5000 * seconds - straddled)
}

test "a gap that ends its own device's standstill adds only new ground" {
  legs = [Leg { steps: 10, mm: 0 }, Leg { seconds: 40, mm: 250_000, pushes: 40 }]
  expect summary_of([record([Leg { steps: 100 }]), record(legs, 80)]).totals.distance == 650_000
}

// Two or three devices each start late, stop early, miss rows and fall behind.
test "no push or metre counts twice, however the devices' gaps overlap" (seed: Int) {
  var rng = random.new(seed)
  for _ in 0..200 {
    whole = record(List.filled_by(12, _ => Leg {
      seconds: 4,
      mm: 10_000 * rng.below(4),
      pushes: rng.below(2),
    }))

    var devices = List<Recording>()
    for _ in 0..2 + rng.below(2) {
      var samples = List<Sample>()
      for sample in whole.samples {
        match Row.all[rng.below(3)] {
          :fresh => samples.push(sample)
          :stale if samples.last() is some(last) =>
            samples.push(Sample { ..sample, distance: last.distance })
          else => {}
        }
      }

      if samples.size >= 2 {
        device = with_samples(whole, samples)
        devices.push(if rng.below(2) == 0 { device } else { without_heights(device) })
      }
    }

    for members in group(devices) {
      ridden = whole.samples.filter(
        sample => members.any(each => each.start() <= sample.time <= each.end())
      )
      truth = with_samples(whole, ridden)
      totals = summary_of(members).totals
      expect totals.pushes <= truth.pushes() and totals.distance <= truth.distance()
    }
  }
}

import ./conditions { Venue }
import ./efforts { Effort }
import ./helpers {
  Leg, Moves, at_height, legs_of, part_of, record, ride_of, summary_of, without_heights,
}
import ./seasons
import ./weeks

const struck_out: List<Text> = ["bad"]

fn times(efforts: [Effort]) -> List<Duration> { efforts.map(effort => effort.stretch.time) }

test "a struck recording gives no effort and no downhill run" {
  found = summary_of(
    [record([Leg { steps: 30 }, Leg { steps: 30, mm: 9000, rise: -500 }], 0, "bad")],
    struck_out,
  )
  expect found.efforts.is_empty() and found.downhill_runs.is_empty() and not found.lacks_heights
}

test "the other device times a struck stretch, with the whole session's pushes" {
  watch = record([Leg { steps: 20, mm: 9000, pushes: 2 }], 0, "bad")
  found = summary_of([watch, record([Leg { steps: 20, pushes: 0 }])], struck_out)
  expect times(found.efforts) == [20s] and found.efforts[0].pushes_per_minute == 120
}

test "a hill that only the struck device recorded still rules out an effort at its foot" {
  above = record([Leg { steps: 8, mm: 10_000, rise: -1000, pushes: each(0, 1) }, Leg {}], 0, "bad")
  fast = Leg { steps: 50, mm: 10_000, rise: 1 }
  found = summary_of([above, record([fast], 8)], struck_out)
  expect found.efforts.is_empty() and found.downhill_runs.is_empty()
  expect times(summary_of([above, record([fast, Leg { steps: 20 }], 8)], struck_out).efforts)
    == [20s]
}

test "a struck device's fall is overruled only by an altimeter that saw the same ground" {
  watch = record([Leg { steps: 30, rise: -500 }], 0, "bad")
  phone = record([Leg { steps: 30, rise: 1, pushes: 0 }])
  expect times(summary_of([watch, phone], struck_out).efforts) == [20s]
  expect summary_of([watch, at_height(phone, 0)], struck_out).efforts.is_empty()
}

test "a struck device's fall isn't shown as a descent" {
  watch = record([Leg { rise: -900 }, Leg {}], 0, "bad")
  expect summary_of([watch, record([Leg { steps: 20 }], 1)], struck_out).efforts[0].descent == 0
}

test "a track is level again once the device that measured it is struck, unless it saw a hill" {
  sensor = Recording { ..record([Leg { steps: 30 }], venue: :track), profile: [] }
  rise = each(10, -500)
  watch = record([Leg { steps: 30, rise, pushes: 0 }], 0, "bad", :track)
  expect times(summary_of([sensor, watch], struck_out).efforts) == if rise > 0 { [20s] } else { [] }
}

test "a session keeps a struck recording's date and notes, and takes no effort of another venue" {
  watch = record([Leg { steps: 40 }], 15 * 3600 - 5, "bad")
  venue = each(Venue.all)
  var phone = record([Leg { steps: 20, pushes: 0 }], 15 * 3600 + 5, venue: venue)
  phone.conditions.chair = "alu"
  kept =
    summary_of([watch, phone], struck_out).efforts.map(effort => (effort.date, effort.conditions))
  expect kept == if venue == :road { [(watch.date, watch.conditions)] } else { [] }
}

test "a session that a struck recording joins keeps one effort at each distance" {
  watch = record([Leg { steps: 100 }], 0, "bad")
  halves = [record([Leg { steps: 20 }]), record([Leg { steps: 20, mm: 6250 }], 50)]
  expect times(summary_of([watch, halves[0], halves[1]], struck_out).efforts) == [16s]
}

type Sensors = all | no_counter | no_heights

fn device(file: Str, moves: Moves, sensors: Sensors, venue: Venue) -> Recording {
  whole = record(legs_of(moves), 0, file, venue)
  match sensors {
    :all => whole
    :no_counter => Recording { ..whole, has_pushes: false }
    :no_heights => without_heights(whole)
  }
}

fn results(efforts: [Effort]) -> List<Text> {
  efforts.map(effort => "{effort.race} {effort.stretch} {effort.descent}")
}

test "but for its hills, the efforts are as if a struck recording weren't there" (
  moves: [Moves; 3],
  sensors: [Sensors; 3],
  venue: Venue,
) {
  others = [device("a", moves[0], sensors[0], venue), device("b", moves[1], sensors[1], venue)]
  without = summary_of(others)
  var bad = device("bad", moves[2], sensors[2], venue)
  expect results(summary_of([bad, others[0], others[1]], struck_out).downhill_runs)
    == results(without.downhill_runs)

  // Now it never falls by more than a metre.
  for edit point in bad.profile { point.height = point.height.floor_mod(1000) }
  expect results(summary_of([bad, others[0], others[1]], struck_out).efforts)
    == results(without.efforts)
}

test "a strike lets no effort past a hill of the real ride" (
  before: Moves,
  both: Moves,
  after: Moves,
) {
  whole = ride_of(before + both + after)
  early = Recording { ..part_of(whole, 0, before.size + both.size), file: "bad" }
  late = part_of(whole, before.size, both.size + after.size)
  unstruck = summary_of([early, late]).efforts
  for effort in summary_of([early, late], struck_out).efforts {
    expect unstruck.any(
      fair => fair.race == effort.race and fair.stretch.time <= effort.stretch.time
    )
  }
}

test "a strike changes nothing in a session or a week but the efforts" (
  moves: [Moves; 2],
  sensors: [Sensors; 2],
  venues: [Venue; 2],
) {
  both = [
    device("a", moves[0], sensors[0], venues[0]),
    device("bad", moves[1], sensors[1], venues[1]),
  ]
  (plain, struck) = (summary_of(both), summary_of(both, struck_out))
  expect struck.totals == plain.totals and struck.level_pushing == plain.level_pushing
  expect struck.phase_times == plain.phase_times and struck.lacks_pushes == plain.lacks_pushes
  expect struck.files == plain.files and struck.disputed_files == plain.disputed_files
  expect struck.conditions == plain.conditions and struck.lacks_heights == plain.lacks_heights
  expect weeks.of([struck]) == weeks.of([plain])
}

test "a struck recording's hill counts against the next session, but isn't shown there" {
  above = record([Leg { steps: 8, rise: -1000 }], 0, each("bad", "good"))
  below = record([Leg { steps: 20 }], 60)
  found = seasons.summarize([above, below], Thresholds {}, ["bad"])[1]
  expect found.efforts.is_empty() and found.level_pushing.time == 0s
  expect found.downhill_runs.map(run => run.descent)
    == if above.file == "bad" { [] } else { [8000] }
}

import server/scenarios { run_command, write_file }
import ./helpers { Column, Leg, at_second, csv_of, record, with_blanks }
import ./tool { with_tool }

// These allow 1 m of descent.
fn fastest_fair(recording: Recording, length: Size) -> Stretch? {
  fastest(Hills([recording], 0, 1000, Thresholds {}), length, [])
}

fn descent_of(stretch: Stretch, recording: Recording) -> Int {
  Hills([recording], 0, 1000, Thresholds {}).descent(stretch, witnesses: 1)
}

fn best_time(legs: [Leg]) -> Duration? { fastest_fair(record(legs), 100_000)?.time }

const steady = Leg { steps: 20 }
const sprint = Leg { steps: 10, mm: 10_000 }

test "finds the fastest stretch, and times its finish between two samples" {
  expect best_time([steady, sprint, steady]) == 10s
  expect best_time([Leg { steps: 20, mm: 7000 }]) == 14_286ms
  expect best_time([Leg { steps: 19 }]) is none
}

test "a stretch doesn't span a gap" {
  expect best_time([steady, Leg { seconds: 11, mm: 110_000 }, steady]) == 20s
  expect best_time([steady, Leg { mm: 90_000 }, steady]) == 20s
}

test "a hill's speed doesn't count on it, in a dip or just after it" {
  expect best_time([steady, Leg { ..sprint, rise: -100 }]) == 10s
  expect best_time([Leg { ..sprint, rise: -101 }]) is none
  expect best_time([Leg { ..sprint, steps: 5, rise: -900 }, Leg { ..sprint, steps: 5, rise: 900 }])
    is none

  hill = Leg { rise: -3000 }
  expect best_time([hill, Leg { ..sprint, steps: 59 }]) is none
  expect best_time([hill, Leg { ..sprint, steps: 60 }]) == 10s
}

test "a stretch's descent includes the step that crosses the start of its run-up" {
  ride = record([Leg {}, Leg { mm: 10_000, rise: -3000 }, Leg { ..sprint, steps: 60 }])
  expect descent_of(Stretch { first: 51, last: 61, time: 10s }, ride) == 3000
  expect descent_of(Stretch { first: 52, last: 62, time: 10s }, ride) == 0
}

test "a climb counts, but not coasting" {
  expect best_time([Leg { ..steady, rise: 300 }]) == 20s
  expect best_time([Leg { ..sprint, pushes: 0 }, Leg { seconds: 60 }]) is none
}

test "a device with no push counter still gives a time" {
  expect best_time([Leg { ..sprint, pushes: 0 }]) == 10s
}

test "lists the spans between the gaps" {
  silence = Leg { steps: 2, seconds: 15 }
  expect unbroken_spans(record([steady, silence, sprint]), Thresholds {}) == [
    Span { start: at_second(0), end: at_second(20) },
    Span { start: at_second(50), end: at_second(60) },
  ]
}

// The steps are long, so that a few of them outlast a run-up.
table Move | seconds: Int | metres: Int | rise: Int | pushes: Int {
  slow     | 10           | 70          | 0         | 9
  fast     | 10           | 250         | 0         | 9
  dip      | 4            | 100         | -600      | 1
  plunge   | 3            | 90          | -2000     | 1
  climb    | 7            | 50          | 600       | 9
  coast    | 5            | 150         | 0         | 0
  start    | 6            | 25          | 0         | 9
  rest     | 2            | 0           | 0         | 0
  silence  | 11           | 350         | 0         | 9
  leap     | 1            | 100         | 0         | 1
}

fn metres_seen(move: Move) -> Int {
  if move is :silence | :leap { 0 } else { move.metres }
}

// The time of the stretch that begins with move `first`, if it's fair, by the rules' own words.
fn plain_time(moves: [Move], first: Int, metres: Int) -> Int? {
  var ms = 0, left = metres, end = first
  while left > 0 {
    move = try moves.get(end)
    ms += if move.metres < left {
      move.seconds * 1000
    } else {
      (move.seconds * 1000 * left).ceil_div(move.metres)
    }

    left -= move.metres
    end += 1
  }

  if moves[first..end].any(move => move is :silence | :leap) { return none }
  next = try moves[first..].first_where(move => move.metres > 0)
  is_repeat = first > 0 and moves[first - 1].metres == 0
  updates_slowly = first > 1 and moves[first - 2].metres == 0
  is_first = moves[first].metres == 0 and not updates_slowly
  if (is_repeat or is_first) and next.metres * 3600 > 15_000 * next.seconds { return none }
  has_counter = moves.any(move => move.pushes > 0)
  if has_counter and moves[first..end].all(move => move.pushes == 0) { return none }
  for high in 0..end {
    if high < first and moves[high + 1..first].sum(metres_seen) >= 500 { continue }
    for low in high..=end {
      if moves[high..low].sum(move => move.rise) < -1000 { return none }
    }
  }

  ms
}

test "matches a search that tries every start" (first_move: Move, more: List<Move>) {
  moves = [first_move] + more
  recording = record(moves.map(move => Leg {
    seconds: move.seconds,
    mm: move.metres * 1000,
    rise: move.rise,
    pushes: move.pushes,
  }))

  for metres in [100, 400, 800] {
    times = List.filled_by(moves.size, first => plain_time(moves, first, metres))
    found = fastest_fair(recording, metres * 1000)
    expect found?.time.ms() == times.filter_map(ms => ms).min()
    if found is some(stretch) { expect descent_of(stretch, recording) <= 1000 }
  }
}

type Speed = Int where 4167 <= it <= 12_000  // In millimetres a second, and over 15 km/h.
type Stall = Int where 0 <= it <= 7

test "however its distance stalls, a steady ride has no time faster than she rode" (
  mm: Speed,
  stalls: List<Stall>,
) {
  var legs = List<Leg>()
  for steps in stalls {
    legs.append([Leg { steps, mm: 0 }, Leg { mm: mm * (steps + 1) }])
  }

  even = Leg { steps: 25, mm }
  expect best_time(legs + [even]) == best_time([even])
}

test "a stretch may run through a stall, but not start in one that ends above 15 km/h" {
  (mm, time) = each((25_000, 16s), (25_001, 19s))
  legs = [
    Leg { mm: 1 },
    Leg { steps: 2, mm: 0 },
    Leg { seconds: 6, mm },
    Leg { seconds: 10, mm: 100_000 - mm },
  ]
  expect best_time(legs) == time
}

test "a distance that updates slowly has efforts from each update, but not from its first row" {
  update = [Leg { steps: 4, mm: 0 }, Leg { mm: 25_000 }]
  expect best_time(List.filled(4, update).flat_map(legs => legs)) is none
  expect best_time(List.filled(5, update).flat_map(legs => legs)) == 20s
}

test "an effort doesn't span a run of blank cells, or begin at one" with scenarios {
  with_tool(() => {
    // 100 m in 20 s, with a row each second.
    file = csv_of("road", [Leg { steps: 20 }])
    for column in [Column.distance, :height, :pushes] {
      for (first, last, counts) in [(5, 13, true), (5, 14, false), (0, 0, false), (20, 20, false)] {
        write_file("a", with_blanks(file, column, first, last))
        outcome = run_command("a --show best")
        expect outcome.exit_code == 0 and outcome.stdout.contains("0:20.0") == counts
      }
    }
  })
}

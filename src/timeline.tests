import server/scenarios { CommandResult, run_command, write_file }
import ./helpers { Leg, csv_of, day, freezing, record, summary_of }
import ./sessions { Session }
import ./tool { with_tool }
import ./uncounted { uncounted_time }

fn steps_in(recording: Recording) -> List<Step> {
  steps_of(recording, 0, List.filled(recording.samples.size - 1, true), Thresholds {})
}

fn phases(legs: [Leg]) -> Text {
  steps_in(record(legs)).map(step => step.phase.name).join(" ")
}

test "separates pushing, coasting and resting" {
  expect phases([
    Leg {},
    Leg { steps: 3, pushes: 0 },
    Leg { mm: 500, pushes: 0 },
    Leg { mm: 499, pushes: 0 },
  ]) == "pushing pushing pushing coasting coasting resting"
}

test "a crawl up a steep hill is pushing" { expect phases([Leg { mm: 300 }]) == "pushing" }

test "without a push counter, nothing is called coasting" {
  expect phases([Leg { pushes: 0 }, Leg { mm: 0, pushes: 0 }]) == "moving resting"
}

test "a silence or a leap is a gap, and a pause is no step at all" {
  expect phases([Leg { seconds: 10 }, Leg { seconds: 11 }]) == "pushing gap"
  expect phases([Leg { mm: 33_333 }, Leg { mm: 33_334 }]) == "pushing gap"
  expect phases([Leg {}, Leg { seconds: 60, mm: 0, pushes: 0 }, Leg {}]) == "pushing pushing"
}

test "the step beside a partial sample is a gap" {
  var recording = record([Leg { steps: 3 }])
  recording.samples[0].is_partial = true
  recording.samples[3].is_partial = true
  expect steps_in(recording).map(step => step.phase) == [:gap, :pushing, :gap]
}

test "the heart rate is averaged over the time that has one" {
  var recording = record([Leg {}, Leg { seconds: 3 }, Leg {}, Leg { seconds: 600 }])
  recording.samples[1].heart_rate = 100
  recording.samples[2].heart_rate = 140
  recording.samples[4].heart_rate = 60
  totals = Totals.of(steps_in(recording), _ => true)
  expect totals.heart_rate() == 130
  expect (totals.time, totals.distance, totals.pushes) == (605s, 20_000, 4)
  expect Totals {}.heart_rate() is none
}

test "the stroke before a counter fails, and the coasting after it recovers, both stand" {
  found = phases([Leg {}, Leg { steps: 903, pushes: 0 }, Leg {}, Leg { seconds: 5, pushes: 0 }])
  expect found == "pushing ".repeat(3) + "moving ".repeat(901) + "pushing coasting"
}

fn grounds(legs: [Leg]) -> List<Size?> { steps_in(record(legs)).map(step => step.ground) }

test "a slow distance is shared out by time, and loses nothing to rounding" {
  expect grounds([Leg { mm: 0 }, Leg { seconds: 2, mm: 10_000 }, Leg {}])
    == [some(3333), some(6667), some(5000)]
}

test "a standstill has no ground if it's over 5 s, has a gap or never ends" {
  still = Leg { mm: 0 }
  expect grounds([Leg {}, still, Leg { seconds: 5 }, Leg {}])
    == [some(5000), none, none, some(5000)]
  expect grounds([Leg {}, still, Leg { mm: 40_000 }, Leg {}])
    == [some(5000), none, none, some(5000)]
  expect grounds([Leg {}, Leg { seconds: 60, mm: 0, pushes: 0 }, Leg {}]) == [some(5000), none]
  expect grounds([Leg {}, still]) == [some(5000), none]
}

test "a slow distance is rolling or resting by its speed over the whole update" {
  (mm, phase) = each((2500, "coasting"), (2499, "resting"))
  found = phases([Leg { steps: 4, mm: 0, pushes: 0 }, Leg { mm, pushes: 0 }, Leg {}])
  expect found == "{phase} ".repeat(5) + "pushing"
}

test "a counter can fail beside a slow distance, and all of that time is uncounted" {
  update = [Leg { steps: 4, mm: 0, pushes: 0 }, Leg { mm: 25_000, pushes: 0 }]
  ride = record(List.filled(181, update).flat_map(legs => legs) + [Leg {}])
  expect counter_of(ride, Thresholds {}) == :failed
  expect Totals.of(steps_in(ride), step => step.is_uncounted).time == 905s
}

test "a counter that stands still for over 15 minutes of coasting has failed" with scenarios {
  with_tool(() => {
    write_file("frozen.csv", csv_of("track", freezing(91)))
    write_file("pass.csv", csv_of("road", freezing(90).map(leg => Leg { ..leg, rise: -3000 }), day))
    expected = """
      SESSIONS

      Date        Surface  Chair    km  Pushing  Coasting  Resting  Unknown  Pushes   HR  Files
      2026-04-06  track    carbon  5.8     1:00      0:00     0:00    15:10     60+  150  frozen.csv
      2026-04-07  road     carbon  5.8     1:00     15:00     0:00     0:00      60  150  pass.csv

      A + after the pushes means that some of the time had no push counter.

      """
    expect run_command("frozen.csv pass.csv --show sessions") == CommandResult { stdout: expected }
  })
}

table Spell | steps: Int | seconds: Int | metres: Int | pushes: Int {
  push      | 1          | 10           | 60          | 10
  glide     | 1          | 10           | 60          | 0
  descent   | 45         | 10           | 60          | 0
  rest      | 3          | 10           | 0           | 0
  pause     | 1          | 600          | 0           | 0
  silence   | 1          | 600          | 3000        | 0
  tunnel    | 1          | 60           | 300         | 1
}

test "coasting is unknown just when over 15 minutes of it have no push" (drawn: List<Spell>) {
  spells = [Spell.push] + drawn + [each(Spell.push, :rest)]
  var between_pushes: List<Duration> = [0s]
  for spell in spells {
    if spell.pushes > 0 { between_pushes.push(0s) }
    if spell is :glide | :descent { between_pushes[between_pushes.size - 1] += 10s * spell.steps }
  }

  legs = spells.map(spell => Leg {
    steps: spell.steps,
    seconds: spell.seconds,
    mm: spell.metres * 1000,
    pushes: spell.pushes,
  })

  found = summary_of([record(legs)])
  session = Session([record(legs)], Thresholds {})
  frozen = between_pushes.filter(coasted => coasted > 15m).sum(coasted => coasted.seconds())
  expect found.time_in(:coasting).seconds()
    == between_pushes.sum(coasted => coasted.seconds()) - frozen
  expect found.time_in(:moving).seconds() == frozen and uncounted_time(session).seconds() == frozen
  expect found.lacks_pushes == (frozen > 0)
  expect found.time_in(:pushing) == 10s * spells.count(spell => spell == :push)
  expect found.time_in(:resting) == 30s * spells.count(spell => spell == :rest)
}

// Runs the real main on a simulated machine, for the other modules' tests.
import server/scenarios { write_file }
import ./helpers { Leg, csv_of, day }
import ./main

// 150 m of level pushing, 150 m of coasting downhill at three times that speed, and a rest.
pub const hill = [
  Leg { steps: 3, seconds: 10, mm: 50_000, pushes: 15 },
  Leg { steps: 2, seconds: 5, mm: 75_000, rise: -5000, pushes: 0 },
  Leg { seconds: 8, mm: 0, pushes: 0 },
]

pub const sprint = [Leg { steps: 3, seconds: 10, mm: 80_000, pushes: 25 }]

// The machine starts with two sessions in the folder log, and two files that aren't recordings.
pub fn with_tool(scene: fn()) {
  scenarios.run(main.main, autostart: false, () => {
    write_file("log/watch.csv", csv_of("road", hill))
    write_file("log/phone/a.CSV", csv_of("road", hill[..2]))
    write_file("log/track.csv", csv_of("track", sprint, 7 * day))
    write_file("log/._watch.csv", "not a recording")
    write_file("log/plan.txt", "not a recording")
    scene()
  })
}

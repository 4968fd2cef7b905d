import server/scenarios { CommandResult, run_command, write_file }
import ./helpers { Leg, cruise, csv_of, day, record, with_blanks }
import ./recording { Recording }
import ./seasons
import ./thresholds { Thresholds }
import ./tool { sprint, with_tool }

fn months_of(recordings: [Recording]) -> List<List<Month>> {
  season = seasons.summarize(recordings, Thresholds {})
  conditions_in(season).map(conditions => of(season, conditions))
}

const level = Leg { steps: 100 }

test "another venue, surface or chair is compared by itself" {
  var rides = List.filled_by(5, at => record([level], at * 31 * day))
  rides[1].conditions.chair = "steel"
  rides[2].conditions.surface = "wet"
  rides[3].conditions.venue = :track
  expect months_of(rides).map(months => months.map(each => "{each.month}").join(" "))
    == ["2026-07", "2026-04 2026-08", "2026-05", "2026-06"]
}

test "a warm-up on rollers that overlaps a road session isn't in the road's speed" {
  warm_up = record([Leg { steps: 50, mm: 10_000 }], -49, venue: :roller)
  expect months_of([warm_up, record([level])])[0][0].level_speed() == 5.0
}

test "a month has all of its sessions, and the same month of another year is apart" {
  rides = [365, 0, 24, 25, 3].map(days => record([level], days * day))
  months = months_of(rides)[0]
  expect months.map(each => "{each.month} {each.sessions.size} {each.level_pushing().pushes}")
    == ["2026-04 3 300", "2026-05 1 100", "2027-04 1 100"]
}

test "a month's heart rate is the average of its sessions' by time" {
  var rides: List<Recording> = [record([level]), record([Leg { steps: 300 }], day)]
  for edit sample in rides[0].samples { sample.heart_rate = 120 }
  for edit sample in rides[1].samples { sample.heart_rate = 160 }
  expect months_of(rides)[0][0].level_pushing().heart_rate() == 150
}

test "a month's best time is that of its fastest session" {
  rides =
    [(0, 5000), (1, 6250), (2, 4000)].map(((days, mm)) => record([Leg { ..level, mm }], days * day))
  month = months_of(rides)[0][0]
  expect month.best_time(:m100) == 16s and month.best_time(:m800) is none
}

test "hills, coasting and rests don't change a month's speed" {
  hilly = [
    level,
    Leg { steps: 30, mm: 0, pushes: 0 },
    Leg { steps: 30, mm: 2000, pushes: 0 },
    Leg { steps: 30, mm: 15_000, rise: -1600 },
    Leg { steps: 40, mm: 12_000 },
    Leg { steps: 30, seconds: 10, mm: 20_000, rise: 1600 },
  ]
  months = months_of([record([level]), record(hilly, 31 * day)])[0]
  expect months[1].level_speed() == 5.0
  expect speed_change(months, 1) == 0.0
  expect months[1].best_time(:m100) == 20s
}

test "a hill's speed isn't level speed because another device or a leap hid the hill" {
  foot = Leg { steps: 30, mm: 13_000 }
  phone = record([Leg { steps: 61, mm: 14_000, rise: -800, pushes: 0 }], day)
  tunnel = record([Leg { steps: 60, mm: 0, rise: -800, pushes: 0 }, Leg { mm: 840_000 }, foot], day)
  second_day: List<Recording> = if each(true, false) {
    [phone, record([foot], day + 60)]
  } else {
    [tunnel]
  }

  expect months_of(second_day + [record([level])])[0][0].level_speed() == 5.0
}

test "a month with too little level pushing is passed over" {
  brief = record([Leg { steps: 59, mm: 9000 }], 31 * day)
  months = months_of([record([level]), brief, record([Leg { ..level, mm: 6250 }], 62 * day)])[0]
  expect List.filled_by(3, at => speed_change(months, at)) == [none, none, some(25.0)]
}

test "a watch that measures no distance on rollers costs no effort and no speed" {
  rollers = record([Leg { ..level, pushes: 0 }], venue: :roller)
  watch = record([Leg { ..level, mm: 0 }], venue: :roller)
  expect months_of([rollers, watch])[0][0].best_time(:m100) == 20s
  expect months_of([watch, record([level], day, venue: :roller)])[0][0].level_speed() == 5.0
}

test "a month whose device measured no distance has no speed" {
  months = months_of([record([Leg { ..level, mm: 0 }]), record([level], 31 * day)])[0]
  expect months[0].level_speed() is none and speed_change(months, 1) is none
}

test "compares like conditions across months" with scenarios {
  with_tool(() => {
    april = Leg { steps: 6, seconds: 10, mm: 60_000, pushes: 15 }
    write_file("a", csv_of("road, wet", [april]))
    write_file("b", csv_of("Road,Wet", [Leg { ..april, mm: 69_000 }], 30 * day))
    expected = """
      MONTH BY MONTH

      Surface: road. Chair: carbon.
      Month    Sessions  Level pushing  km/h  Change  m/push  HR
      2026-04         1           0:30

      Best of   100 m   200 m
      2026-04  0:12.5  0:25.0

      Surface: road, wet. Chair: carbon.
      Month    Sessions  Level pushing  km/h  Change  m/push   HR
      2026-04         1           1:00  21.6       -    4.00  150
      2026-05         1           1:00  24.8  +15.0%    4.60  150

      Best of   100 m   200 m   400 m
      2026-04  0:16.7  0:33.4       -
      2026-05  0:14.5  0:29.0  0:58.0

      The speed, metres per push and heart rate are only from pushing on level ground.

      """
    write_file("c", csv_of("road", sprint, day))
    expect run_command("b a c --show months") == CommandResult { stdout: expected }
  })
}

test "a tunnel, and a counter with no distance, are left out of a month's speed" with scenarios {
  with_tool(() => {
    write_file("april.csv", csv_of("road", [Leg { ..cruise, steps: 7 }]))
    tunnel: List<Leg> = [Leg { ..cruise, steps: 7, mm: 0 }, Leg { ..cruise, mm: 400_000 }]
    legs = [Leg { ..cruise, steps: 6 }] + tunnel + [Leg { ..cruise, steps: 3 }]
    write_file("tunnel.csv", csv_of("road", legs, 30 * day))
    write_file("phone.csv", csv_of("road", [Leg { ..cruise, steps: 7, pushes: 0 }], 31 * day))
    write_file("counter.csv", with_blanks(csv_of("road", tunnel[..1], 31 * day), :height, 0, 7))
    expected = """
      MONTH BY MONTH

      Surface: road. Chair: carbon.
      Month    Sessions  Level pushing  km/h  Change  m/push   HR
      2026-04         1           1:10  18.0       -    5.00  150
      2026-05         2           1:30  18.0    0.0%    5.00  150

      Best of   100 m   200 m
      2026-04  0:20.0  0:40.0
      2026-05  0:20.0  0:40.0

      The speed, metres per push and heart rate are only from pushing on level ground.

      """
    expect run_command("april.csv tunnel.csv phone.csv counter.csv --show months")
      == CommandResult { stdout: expected }
  })
}

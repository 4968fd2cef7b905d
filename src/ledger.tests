import server/scenarios { CommandResult, run_command, write_file }
import ./helpers {
  Leg, cruise, csv_of, day, record, rippled, stride, summary_of, with_blanks, without_heights,
}
import ./tool { with_tool }

fn pushes_and_metres(recordings: [Recording]) -> (Int, Int) {
  totals = summary_of(recordings).totals
  (totals.pushes, totals.distance / 1000)
}

// Its gap is from second 100 to 160, and has just 1 push and 5 m.
fn watch(next: [Leg]) -> Recording { record([Leg { steps: 100 }, Leg { seconds: 60 }] + next) }

// It has the whole gap, and the 10 s before it.
fn phone() -> Recording { without_heights(record([Leg { steps: 70 }], 90)) }

test "a catch-up is over 300 pushes a minute, or over 120 km/h, and each count is judged alone" {
  (pushes, net_pushes) = each((45, 45), (46, 0), (68, 9))
  (metres, net_metres) = each((300, 300), (301, 6), (340, 45))
  expect pushes_and_metres([watch([Leg { seconds: 9, mm: metres * 1000, pushes }]), phone()])
    == (160 + net_pushes, 800 + net_metres)
}

test "only the step straight after the gap loses anything, and no more than it has" {
  leap = Leg { mm: 50_000, pushes: 10 }
  expect pushes_and_metres([watch([leap, leap]), phone()]) == (170, 850)
  expect pushes_and_metres([watch([Leg {}, leap]), phone()]) == (171, 855)
}

test "a catch-up loses nothing that the other device didn't count" {
  early = without_heights(record([Leg { steps: 140 }], -10))
  expect pushes_and_metres([watch([Leg { mm: 300_000, pushes: 60 }]), early]) == (171, 855)
}

test "a session keeps what one device gives alone, however much comes off" {
  ride = watch([Leg { mm: 300_000, pushes: 60 }])
  spinning = without_heights(record([Leg { steps: 60, mm: 20_000, pushes: 4 }], 100))
  expect pushes_and_metres([ride, spinning]) == (340, 1700)
}

test "two devices that fell behind in the same time each lose it once" {
  ride = watch([Leg { mm: 300_000, pushes: 60 }])
  later = record([Leg { seconds: 66 }, Leg { mm: 330_000, pushes: 66 }, Leg { steps: 8 }], 95)
  expect pushes_and_metres([ride, phone(), without_heights(later)]) == (170, 850)
}

test "the other device's own stall doesn't lose the catch-up again" {
  stall = [Leg { steps: 70 }, Leg { steps: 4, mm: 0 }, Leg { mm: 25_000 }]
  ride = watch([Leg { mm: 300_000, pushes: 60 }])
  expect pushes_and_metres([ride, without_heights(record(stall, 90))]) == (165, 825)
}

test "a less trusted device's catch-up comes off a gap that takes its count" {
  trusted = record([Leg { steps: 170 }, Leg { seconds: 20, mm: 100_001, pushes: 20 }], -10)
  behind = watch([Leg { pushes: 60 }, Leg { steps: 19 }])
  expect pushes_and_metres([trusted, without_heights(behind)]) == (190, 950)
}

test "a catch-up that the trusted device covers in part comes off what it adds" {
  trusted = record([Leg { steps: 172 }], -10)
  behind = watch([Leg { seconds: 5, mm: 320_000, pushes: 64 }])
  expect pushes_and_metres([trusted, without_heights(behind)]) == (175, 875)
}

test "a gap that spans one catch-up, and ends in the next gap, counts once" {
  pause = Leg { seconds: 30, mm: 0, pushes: 0 }
  catch_up = Leg { mm: 155_000, pushes: 31 }
  ride = record([Leg { steps: 20 }, pause, catch_up, Leg { steps: 9 }, pause, catch_up])
  other = record([Leg { steps: 35 }, Leg { seconds: 25, mm: 125_000, pushes: 25 }], 15)
  expect pushes_and_metres([ride, without_heights(other)]) == (91, 455)
}

test "a catch-up after a gap that the other device recorded counts once" with scenarios {
  with_tool(() => {
    (out, gap) = (Leg { ..cruise, steps: 10 }, Leg { seconds: 60, mm: 300_000, pushes: 0 })
    write_file("lag.csv", csv_of("road", [
      out,
      gap,
      Leg { ..cruise, pushes: 70 },
      Leg { ..cruise, steps: 3 },
    ]))
    write_file("other.csv", csv_of("road", [Leg { ..cruise, steps: 18 }], 10))
    behind = [Leg { seconds: 210, mm: 450_000, pushes: 210 }, Leg { ..cruise, mm: 650_000 }]
    write_file("behind.csv", csv_of("road", behind, day))
    write_file(
      "ahead.csv",
      csv_of("road", [Leg { seconds: 190, mm: 950_000, pushes: 190 }], day + 20),
    )
    write_file("paused.csv", csv_of("road", [out, gap, Leg { ..cruise, steps: 4 }], 2 * day))
    write_file("spare.csv", csv_of("road", [Leg { ..cruise, steps: 18 }], 2 * day + 10))
    expected = """
      SESSIONS

      Date        Surface  Chair    km  Pushing  Coasting  Resting  Unknown  Pushes   HR  Files
      2026-04-06  road     carbon  1.0     3:20      0:00     0:00     0:00     200  150  lag.csv + other.csv
      2026-04-07  road     carbon  1.1     0:00      0:00     0:00     3:40     220    -  behind.csv + ahead.csv
      2026-04-08  road     carbon  1.0     3:20      0:00     0:00     0:00     200  150  paused.csv + spare.csv

      """
    files = "lag.csv other.csv behind.csv ahead.csv paused.csv spare.csv"
    expect run_command("{files} --show sessions") == CommandResult { stdout: expected }
  })
}

test "two catch-ups each lose just what the phone has of their pause" with scenarios {
  with_tool(() => {
    pause = Leg { seconds: 300, mm: 0, pushes: 0 }
    catch_up = Leg { seconds: 10, mm: 1_550_000, pushes: 310 }
    watch = [
      Leg { ..cruise, steps: 20 },
      pause,
      catch_up,
      Leg { ..cruise, steps: 9 },
      pause,
      catch_up,
      cruise,
    ]
    write_file("watch.csv", csv_of("road", rippled(watch)))
    phone = [Leg { ..cruise, steps: 35 }, Leg { seconds: 250, mm: 1_250_000, pushes: 250 }]
    write_file("phone.csv", with_blanks(csv_of("road", phone, 150), :height, 0, 36))
    expected = """
      SESSIONS

      Date        Surface  Chair    km  Pushing  Coasting  Resting  Unknown  Pushes   HR  Files
      2026-04-06  road     carbon  4.6    10:00      0:00     0:00     5:20     920  150  watch.csv + phone.csv

      """
    expect run_command("watch.csv phone.csv --show sessions") == CommandResult { stdout: expected }
  })
}

test "the step that ends a standstill keeps the ground that the phone didn't measure"
    with scenarios {
  with_tool(() => {
    steady = Leg { steps: 10, seconds: 10, mm: 50_000, pushes: 10 }
    tunnel = [Leg { seconds: 200, mm: 0, pushes: 0 }, Leg { ..steady, steps: 1, mm: 1_050_000 }]
    write_file("watch.csv", csv_of("track", [steady] + tunnel + [Leg { ..steady, steps: 19 }]))
    write_file("phone.csv", csv_of("track", [Leg { ..steady, steps: 50, pushes: 0 }], 200))
    expect run_command("watch.csv phone.csv --show sessions").stdout
      .contains("3.5     4:50      0:00     0:00     6:50    300+  150  watch.csv + phone.csv")
  })
}

test "a watch that dies in the phone's gap loses none of what the phone counted" with scenarios {
  with_tool(() => {
    gap = Leg { seconds: 250, mm: 1_500_000, pushes: 250 }
    write_file("watch.csv", csv_of("track", [Leg { ..stride, steps: 30 }]))
    write_file("phone.csv", csv_of("track", [stride, gap, stride], 280))
    expect run_command("watch.csv phone.csv --show sessions").stdout
      .contains("3.3     5:10      0:00     0:00     4:00     550  150  watch.csv + phone.csv")
  })
}

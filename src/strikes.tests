import server/scenarios { CommandResult, run_command, write_file }
import ./helpers {
  Leg, activity_of, csv_of, dash_at, day, diary_header, export_of, moment, season_diary,
}
import ./tool { sprint, with_tool }

// 6 m/s, but for three seconds of GPS drift.
const drift = [
  Leg { steps: 10, mm: 6000 },
  Leg { steps: 3, mm: 30_000 },
  Leg { steps: 12, mm: 6000 },
]

const clean = [Leg { steps: 9, seconds: 5, mm: 25_000, pushes: 5 }]

test "a struck recording gives no best effort and no downhill row" with scenarios {
  with_tool(() => {
    downhill = [Leg { steps: 5, seconds: 2, mm: 30_000, rise: -2000 }]
    write_file("rides/clean.csv", csv_of("road", clean, day))
    expected = """
      BEST EFFORTS

      Road
      Distance  Place    Time  km/h  Descent  Pushes/min   HR  Date        Surface  Chair
      100 m         1  0:20.0  18.0    0.0 m          60  150  2026-04-07  road     carbon
      200 m         1  0:40.0  18.0    0.0 m          60  150  2026-04-07  road     carbon

      Struck out: 1 recording.

      """
    for (file, boast) in [
      (csv_of("road", drift), "0:04.7"),
      (csv_of("road", downhill), "downhill"),
    ] {
      write_file("rides/bad.csv", file)
      expect run_command("rides --show best").stdout.contains(boast)
      for twice in ["", "--strike rides/bad.csv", "rides/bad.csv"] {
        expect run_command("rides --show best --strike rides/bad.csv {twice}".trim())
          == CommandResult { stdout: expected }
      }
    }
  })
}

test "a struck recording counts in everything but its month's best times" with scenarios {
  with_tool(() => {
    onward = Leg { steps: 11, seconds: 5, mm: 30_000, pushes: 5 }
    write_file("drift.csv", csv_of("road", [
      drift[0],
      drift[1],
      Leg { steps: 2, mm: 6000 },
      onward,
    ]))
    write_file("clean.csv", csv_of("road", clean, day))
    expected = """
      SESSIONS

      Date        Surface  Chair    km  Pushing  Coasting  Resting  Unknown  Pushes   HR  Files
      2026-04-06  road     carbon  0.5     1:10      0:00     0:00     0:00      70  150  drift.csv
      2026-04-07  road     carbon  0.2     0:45      0:00     0:00     0:00      45  150  clean.csv

      MONTH BY MONTH

      Surface: road. Chair: carbon.
      Month    Sessions  Level pushing  km/h  Change  m/push   HR
      2026-04         2           1:55  22.4       -    6.23  150

      Best of   100 m   200 m
      2026-04  0:20.0  0:40.0

      The speed, metres per push and heart rate are only from pushing on level ground.

      WEEKLY LOAD

      Week of     Sessions   km  Pushing  Pushes  Change
      2026-04-06         2  0.7     1:55     115       -

      Change compares the pushes with the average of up to 4 weeks before. Above +30% is sudden.

      """
    sections = "--show sessions --show months --show weeks"
    expect run_command("drift.csv clean.csv {sections} --strike drift.csv")
      == CommandResult { stdout: expected }
  })
}

test "the phone times a stretch that the struck watch timed before" with scenarios {
  with_tool(() => {
    write_file("watch.csv", csv_of("road", drift))
    phone = csv_of("road", [Leg { steps: 10, seconds: 2, mm: 12_000, pushes: 0 }], 2)
    write_file("phone.csv", phone.replace("heart_rate", "other"))
    expected = """
      BEST EFFORTS

      Road
      Distance  Place    Time  km/h  Descent  Pushes/min   HR  Date        Surface  Chair
      100 m         1  0:16.7  21.6    0.0 m          60  150  2026-04-06  road     carbon

      Struck out: 1 recording.

      """
    expect run_command("watch.csv phone.csv --show best --strike watch.csv")
      == CommandResult { stdout: expected }
  })
}

test "an activity is struck by its number, and all of them by the export's name" with scenarios {
  with_tool(() => {
    fast = activity_of(
      ["0,0,,140,60", "10,80,,140,60", "20,160,,140,60"],
      moment("2026-04-08T08:00:00Z"),
    )
    write_file("watch.tcx", export_of([dash_at("2026-04-07T08:00:00Z"), fast]))
    write_file("diary.csv", diary_header + "2026-04-01,2026-04-30,track,carbon")
    expected = """
      BEST EFFORTS

      Track
      Distance  Place    Time  km/h  Descent  Pushes/min   HR  Date        Surface  Chair
      100 m         1  0:20.0  18.0    0.0 m          60  140  2026-04-07  track    carbon

      Struck out: 1 recording.

      """
    command = "watch.tcx --diary diary.csv --show best"
    expect run_command("{command} --strike watch.tcx#2") == CommandResult { stdout: expected }
    expect run_command("{command} --strike watch.tcx --strike watch.tcx#1") == CommandResult {
      stdout: "BEST EFFORTS\n\nNo stretch of 100 m counts as an effort.\n\nStruck out: 2 recordings.\n",
    }
  })
}

test "a strike leaves the warnings and the count that lack heights, and its line comes last"
    with scenarios {
  with_tool(() => {
    write_file("stuck", csv_of("road", [Leg { steps: 16, seconds: 10, mm: 125_000 }]))
    write_file("other", csv_of("track", sprint))
    plain = run_command("stuck other")
    expect plain.stderr.lines().size == 2
    expect run_command("stuck other --strike stuck --strike other").stderr == plain.stderr
    expect run_command("stuck --strike stuck").stdout
      .contains("lack of heights: 1 session.\n\nStruck out: 1 recording.\n\nMONTH BY MONTH")
  })
}

test "a name with an invisible mark is struck with it, or as the Files column shows it"
    with scenarios {
  with_tool(() => {
    write_file("new/\u{200e}may.csv", csv_of("road", drift))
    expect run_command("new").stdout.contains("  new/may.csv\n")
    for name in ["new/may.csv", "new/\u{200e}may.csv"] {
      expect run_command("new --strike {name}").stdout.contains("an effort.\n\nStruck out: 1 ")
    }
  })
}

fn no_match(name: Str) -> Text {
  "season: --strike {name} matches no recording's name in the Files column\n"
}

test "each name that matches no recording is named, with exit code 2" with scenarios {
  with_tool(() => {
    write_file("diary.csv", season_diary)
    write_file("log/one.tcx", export_of([dash_at("2026-04-07T08:00:00Z")]))
    write_file("a#1", csv_of("road", clean, 2 * day))
    command = "log a#1 --diary diary.csv --strike log/one.tcx"
    for name in ["watch.csv", "./log/watch.csv", "log/Watch.csv", "log", "log/one.tcx#1", "a"] {
      expect run_command("{command} --strike {name}")
        == CommandResult { exit_code: 2, stderr: no_match(name) }
    }

    expect run_command("{command} --strike x --strike y --strike x").stderr
      == no_match("x") + no_match("y")
    write_file("log/two.tcx", export_of([dash_at("2026-04-09T08:00:00Z"), activity_of([])]))
    expect run_command("{command} --strike log/two.tcx#2").exit_code == 2
  })
}

test "a damaged file comes before any strike, even its own" with scenarios {
  with_tool(() => {
    write_file("bad.csv", csv_of("road", clean).replace(",50,", ",4,"))
    expect run_command("log bad.csv --strike bad.csv --strike nowhere") == CommandResult {
      exit_code: 1,
      stderr: "season: bad.csv: line 6: the distance is a running total, so it can't fall\n",
    }
  })
}

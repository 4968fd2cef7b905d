import zone { Zone }
import server/scenarios { CommandResult, run_command, write_file }
import ./diary_file
import ./exports
import ./helpers {
  Leg, Moves, activity_of, at_second, cruise, csv_of, day, diary_header, export_of, legs_of,
  part_of, record, rippled, season_diary, summary_of, with_blanks,
}
import ./recording { Recording }
import ./recording_file
import ./tcx
import ./thresholds { Thresholds }
import ./tool { with_tool }

// What a watch wrote for 10 s of a ride, or for a longer silence.
table Spell | seconds: Int | metres: Int | cadence: Str {
  push      | 10           | 50          | "60"
  unread    | 10           | 50          | ""
  rest      | 10           | 0           | ""
  tunnel    | 30           | 150         | "60"
  pause     | 900          | 0           | "60"
}

fn watch_of(rows: [Text]) -> Recording {
  activity = tcx.activities(export_of([activity_of(rows.map(row => row[..]))]))[0]
  entries = diary_file.parse("from,to,surface,chair\n2026-04-06,,road,carbon")
  exports.to_recording("watch", "watch", activity, entries, Zone.new_utc(), 10s)
    else panic("it has rows")
}

fn ride(spells: [Spell]) -> Recording {
  var rows: List<Text> = ["0,0,,,60"], second = 0, metres = 0
  for spell in spells {
    second += spell.seconds
    metres += spell.metres
    rows.push("{second},{metres},,,{spell.cadence}")
  }

  watch_of(rows)
}

fn uncounted(recordings: [Recording]) -> Duration {
  uncounted_with_lapses(Session(recordings, Thresholds {}))
}

// Each spell, and whether a push counter ran through it.
type Beats = List<(Spell, Bool)> where it.size <= 16

test "a lapse counts just where she rolled and no counter ran" (drawn: Beats) {
  beats = [(Spell.push, false)] + drawn + [(Spell.push, false)]
  watch = ride(beats.map(beat => beat.0))
  var devices = List.filled(each(1, 2), watch), second = 0, missed = 0
  for at, (spell, has_counter) in beats {
    leg = Leg { steps: spell.seconds / 10, seconds: 10, mm: min(spell.metres, 50) * 1000 }
    if has_counter { devices.push(record([leg], second)) }
    is_read = spell == :push and (at == 0 or beats[at - 1].0.cadence != "")
    if spell.metres > 0 and not is_read and not has_counter { missed += spell.seconds }
    second += spell.seconds
  }

  expect uncounted(devices) == 1s * missed
  expect summary_of(devices).lacks_pushes == (missed > 60)
}

test "a lapse adds to the time before the first reading, and a minute in all gets no +" {
  end = each(70, 71)
  watch = watch_of(["0,0,,,", "30,150,,,60", "40,200,,,60", "{end},350,,,60"])
  expect summary_of([watch]).lacks_pushes == (end == 71)
}

test "a gap with cadence readings is no lapse, and doesn't hide one beside it" {
  var rows: List<Text> = ["0,0,,,60"]
  for at in 1..=10 { rows.push("{10 * at},,,,60") }
  expect not summary_of([watch_of(rows + ["110,550,,,60"])]).lacks_pushes
  expect uncounted([watch_of(rows + ["170,850,,,60"])]) == 70s
}

test "a phone with no counter neither excuses a lapse nor doubles it" {
  watch = ride([:push, each(Spell.tunnel, :pause), :push])
  seconds = (watch.end() - watch.start()).seconds()
  expect uncounted([watch, record([Leg { steps: seconds, pushes: 0 }])]) == 1s * (seconds - 20)
}

test "another device's gap excuses a lapse only if the session has that gap's pushes" {
  watch = ride([:pause, :push, :tunnel, :push])
  end = each(950, 960)
  var rows: List<Text> = ["900,0,,,60"]
  for second in 910..end by 10 { rows.push("{second},,,,60") }
  expect uncounted([watch, watch_of(rows + ["{end},300,,,60"])])
    == if end == 950 { 30s } else { 0s }
}

test "a gap with no counter loses the time that each less trusted device counted inside it" {
  (counters, seconds) = each((0, 140), (1, 100), (2, 60), (4, 0))
  var late = record([Leg { seconds: 140, mm: 700_000, pushes: 0 }, Leg {}])
  late.samples[0].has_count = false
  others = List.filled(counters, record([Leg { steps: 40 }], 10))
  expect uncounted_time(Session([late] + others, Thresholds {})) == 1s * seconds
}

test "marks the pushes of a session whose push sensor died" with scenarios {
  with_tool(() => {
    write_file("a", with_blanks(csv_of("road", [Leg { steps: 200 }]), :pushes, 51, 200))
    expect run_command("a --show sessions --show weeks").stdout.count(" 50+") == 2
  })
}

test "pushes get a + just when she rolled for over a minute with no counter" (
  before: Moves,
  counted: Moves,
  after: Moves,
) {
  legs = legs_of(before + counted + after)
  (first, last) = (before.size, before.size + counted.size)
  file = csv_of("road", legs)
  whole = recording_file.parse("whole", file)
  patchy = with_blanks(with_blanks(file, :pushes, 0, first - 1), :pushes, last + 1, legs.size)
  sensor = recording_file.parse("sensor", each(patchy, with_blanks(patchy, :height, first, last)))
  phone = recording_file.parse("phone", with_blanks(file, :pushes, 0, legs.size))
  is_lacking = (before + after).sum(move => move.seconds) > 60
  expect summary_of([sensor]).lacks_pushes == is_lacking
  expect summary_of([sensor, phone]).lacks_pushes == is_lacking
  expect summary_of([part_of(whole, first, counted.size), phone]).lacks_pushes == is_lacking
  expect not summary_of([sensor, part_of(whole, 1, legs.size - 1)]).lacks_pushes
}

test "a lapse in the cadence adds no pushes, and gets a +" with scenarios {
  with_tool(() => {
    rows = List.filled_by(8, at => "{at},{5 * at},500,140,50") + [
      "17,85,500,140,0", "137,685,500,140,80", "141,705,500,140,", "147,735,500,140,80",
      "148,740,500,140,50",
    ]
    write_file("ride.tcx", export_of([activity_of(rows.map(row => row[..]))]))
    write_file("diary.csv", season_diary)
    expected = """
      SESSIONS

      Date        Surface  Chair    km  Pushing  Coasting  Resting  Unknown  Pushes   HR  Files
      2026-04-06  road     carbon  0.7     0:17      0:11     0:00     2:00     20+  140  ride.tcx

      A + after the pushes means that some of the time had no push counter.

      """
    expect run_command("ride.tcx --diary diary.csv --show sessions")
      == CommandResult { stdout: expected }
    expect run_command("ride.tcx --diary diary.csv --max-gap 2m").stdout.contains(" 180  140 ")
  })
}

test "a lapse gets a + only if a counter leaves over a minute of it" with scenarios {
  with_tool(() => {
    rows = List.filled_by(
      19,
      at => "{10 * at},{50 * at},500.{at % 2},140,{if 3 < at < 15 { "" } else { "60" }}",
    )
    activities = [0, day].map(start => activity_of(rows.map(row => row[..]), at_second(start)))
    write_file("watch.tcx", export_of(activities))
    write_file("monday.csv", csv_of("road", rippled([Leg { ..cruise, steps: 6 }]), 30))
    write_file("tuesday.csv", csv_of("road", rippled([Leg { ..cruise, steps: 5 }]), day + 30))
    write_file("diary.csv", diary_header + "2026-04-06,2026-04-07,road,carbon\n")
    expected = """
      SESSIONS

      Date        Surface  Chair    km  Pushing  Coasting  Resting  Unknown  Pushes   HR  Files
      2026-04-06  road     carbon  0.9     2:00      0:00     0:00     1:00     120  145  monday.csv + watch.tcx#1
      2026-04-07  road     carbon  0.9     1:50      0:00     0:00     1:10    110+  145  tuesday.csv + watch.tcx#2

      A + after the pushes means that some of the time had no push counter.

      WEEKLY LOAD

      Week of     Sessions   km  Pushing  Pushes  Change
      2026-04-06         2  1.8     3:50    230+       -

      Change compares the pushes with the average of up to 4 weeks before. Above +30% is sudden.

      A + after the pushes means that some of the time had no push counter.

      """
    options = "--show sessions --show weeks --diary diary.csv"
    expect run_command("watch.tcx monday.csv tuesday.csv {options}")
      == CommandResult { stdout: expected }
  })
}

test "over a minute of movement with no counter marks the pushes as incomplete" {
  seconds = each(60, 61)
  phone = record([Leg { steps: 10 + seconds, pushes: 0 }])
  expect summary_of([record([Leg { steps: 10 }]), phone]).lacks_pushes == (seconds > 60)
}

test "the uncovered time of a gap gets a + just if it's over a minute with no counter" {
  (seconds, pushes) = (each(70, 71), each(0, 70))
  watch = record([Leg { steps: 100 }])
  other = record([Leg { seconds, mm: 350_000, pushes }], 90)
  phone = record([Leg { steps: seconds, pushes: 0 }], 90)
  for devices in 2..=3 {
    expect summary_of([watch, other, phone][..devices]).lacks_pushes
      == (seconds > 70 and pushes == 0)
  }
}

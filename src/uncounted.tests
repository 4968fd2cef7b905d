import zone { Zone }
import ./diary_file
import ./exports
import ./helpers { Leg, activity_of, export_of, record, summary_of }
import ./recording { Recording }
import ./tcx
import ./thresholds { Thresholds }

// What a watch wrote for 10 s of a ride, or for a longer silence.
table Spell | seconds: Int | metres: Int | cadence: Str {
  push      | 10           | 50          | "60"
  unread    | 10           | 50          | ""
  rest      | 10           | 0           | ""
  tunnel    | 30           | 150         | "60"
  pause     | 900          | 0           | "60"
}

fn watch_of(rows: [Text]) -> Recording {
  activity = tcx.activities(export_of([activity_of(rows.map(row => row[..]))]))[0]
  entries = diary_file.parse("from,to,surface,chair\n2026-04-06,,road,carbon")
  exports.to_recording("watch", "watch", activity, entries, Zone.new_utc(), 10s)
    else panic("it has rows")
}

fn ride(spells: [Spell]) -> Recording {
  var rows: List<Text> = ["0,0,,,60"], second = 0, metres = 0
  for spell in spells {
    second += spell.seconds
    metres += spell.metres
    rows.push("{second},{metres},,,{spell.cadence}")
  }

  watch_of(rows)
}

fn uncounted(recordings: [Recording]) -> Duration {
  uncounted_with_lapses(Session(recordings, Thresholds {}))
}

// Each spell, and whether a push counter ran through it.
type Beats = List<(Spell, Bool)> where it.size <= 16

test "a lapse counts just where she rolled and no counter ran" (drawn: Beats) {
  beats = [(Spell.push, false)] + drawn + [(Spell.push, false)]
  watch = ride(beats.map(beat => beat.0))
  var devices = List.filled(each(1, 2), watch), second = 0, missed = 0
  for at, (spell, has_counter) in beats {
    leg = Leg { steps: spell.seconds / 10, seconds: 10, mm: min(spell.metres, 50) * 1000 }
    if has_counter { devices.push(record([leg], second)) }
    is_read = spell == :push and (at == 0 or beats[at - 1].0.cadence != "")
    if spell.metres > 0 and not is_read and not has_counter { missed += spell.seconds }
    second += spell.seconds
  }

  expect uncounted(devices) == 1s * missed
  expect summary_of(devices).lacks_pushes == (missed > 60)
}

test "a lapse adds to the time before the first reading, and a minute in all gets no +" {
  end = each(70, 71)
  watch = watch_of(["0,0,,,", "30,150,,,60", "40,200,,,60", "{end},350,,,60"])
  expect summary_of([watch]).lacks_pushes == (end == 71)
}

test "a gap with cadence readings is no lapse, and doesn't hide one beside it" {
  var rows: List<Text> = ["0,0,,,60"]
  for at in 1..=10 { rows.push("{10 * at},,,,60") }
  expect not summary_of([watch_of(rows + ["110,550,,,60"])]).lacks_pushes
  expect uncounted([watch_of(rows + ["170,850,,,60"])]) == 70s
}

test "a phone with no counter neither excuses a lapse nor doubles it" {
  watch = ride([:push, each(Spell.tunnel, :pause), :push])
  seconds = (watch.end() - watch.start()).seconds()
  expect uncounted([watch, record([Leg { steps: seconds, pushes: 0 }])]) == 1s * (seconds - 20)
}

test "another device's gap excuses a lapse only if the session has that gap's pushes" {
  watch = ride([:pause, :push, :tunnel, :push])
  end = each(950, 960)
  var rows: List<Text> = ["900,0,,,60"]
  for second in 910..end by 10 { rows.push("{second},,,,60") }
  expect uncounted([watch, watch_of(rows + ["{end},300,,,60"])])
    == if end == 950 { 30s } else { 0s }
}

test "a gap with no counter loses the time that each less trusted device counted inside it" {
  (counters, seconds) = each((0, 140), (1, 100), (2, 60), (4, 0))
  var late = record([Leg { seconds: 140, mm: 700_000, pushes: 0 }, Leg {}])
  late.samples[0].has_count = false
  others = List.filled(counters, record([Leg { steps: 40 }], 10))
  expect uncounted_time(Session([late] + others, Thresholds {})) == 1s * seconds
}

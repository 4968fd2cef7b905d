import ./helpers { Leg, day, record }

fn summary_of(recordings: [Recording]) -> Summary { summarize(recordings, Thresholds {})[0] }

test "over a minute of movement with no counter marks the pushes as incomplete" {
  seconds = each(60, 61)
  phone = record([Leg { steps: 10 + seconds, pushes: 0 }])
  expect summary_of([record([Leg { steps: 10 }]), phone]).lacks_pushes == (seconds > 60)
}

test "a session lacks heights only if every device does" {
  watch = record([Leg {}])
  sensor = Recording { ..watch, has_heights: false }
  expect summary_of([sensor]).lacks_heights and not summary_of([sensor, watch]).lacks_heights
}

test "a session is dated by the device that began first, and not by the more trusted one" {
  midnight = day - 9 * 3600
  phone = record([Leg { steps: 20, pushes: 0 }], midnight - 10, "phone")
  found = summary_of([record([Leg { steps: 30 }], midnight + 5, "watch"), phone])
  expect found.files == ["watch", "phone"] and "{found.date}" == "2026-04-06"
  expect found.efforts.map(effort => effort.date) == [found.date]
}

test "a recording that's all one pause is a session with nothing in it" {
  found = summary_of([record([Leg { seconds: 60, mm: 0, pushes: 0 }])])
  expect found.totals == Totals {} and found.unknown_time() == 0s and found.efforts.is_empty()
}

import ./helpers { Leg, record, summary_of, without_heights }

fn pushes_and_metres(recordings: [Recording]) -> (Int, Int) {
  totals = summary_of(recordings).totals
  (totals.pushes, totals.distance / 1000)
}

// Its gap is from second 100 to 160, and has just 1 push and 5 m.
fn watch(next: [Leg]) -> Recording { record([Leg { steps: 100 }, Leg { seconds: 60 }] + next) }

// It has the whole gap, and the 10 s before it.
fn phone() -> Recording { without_heights(record([Leg { steps: 70 }], 90)) }

test "a catch-up is over 300 pushes a minute, or over 120 km/h, and each count is judged alone" {
  (pushes, net_pushes) = each((45, 45), (46, 0), (68, 9))
  (metres, net_metres) = each((300, 300), (301, 6), (340, 45))
  expect pushes_and_metres([watch([Leg { seconds: 9, mm: metres * 1000, pushes }]), phone()])
    == (160 + net_pushes, 800 + net_metres)
}

test "only the step straight after the gap loses anything, and no more than it has" {
  leap = Leg { mm: 50_000, pushes: 10 }
  expect pushes_and_metres([watch([leap, leap]), phone()]) == (170, 850)
  expect pushes_and_metres([watch([Leg {}, leap]), phone()]) == (171, 855)
}

test "a catch-up loses nothing that the other device didn't count" {
  early = without_heights(record([Leg { steps: 140 }], -10))
  expect pushes_and_metres([watch([Leg { mm: 300_000, pushes: 60 }]), early]) == (171, 855)
}

test "a session keeps what one device gives alone, however much comes off" {
  ride = watch([Leg { mm: 300_000, pushes: 60 }])
  spinning = without_heights(record([Leg { steps: 60, mm: 20_000, pushes: 4 }], 100))
  expect pushes_and_metres([ride, spinning]) == (340, 1700)
}

test "two devices that fell behind in the same time each lose it once" {
  ride = watch([Leg { mm: 300_000, pushes: 60 }])
  later = record([Leg { seconds: 66 }, Leg { mm: 330_000, pushes: 66 }, Leg { steps: 8 }], 95)
  expect pushes_and_metres([ride, phone(), without_heights(later)]) == (170, 850)
}

test "the other device's own stall doesn't lose the catch-up again" {
  stall = [Leg { steps: 70 }, Leg { steps: 4, mm: 0 }, Leg { mm: 25_000 }]
  ride = watch([Leg { mm: 300_000, pushes: 60 }])
  expect pushes_and_metres([ride, without_heights(record(stall, 90))]) == (165, 825)
}

test "a less trusted device's catch-up comes off a gap that takes its count" {
  trusted = record([Leg { steps: 170 }, Leg { seconds: 20, mm: 100_001, pushes: 20 }], -10)
  behind = watch([Leg { pushes: 60 }, Leg { steps: 19 }])
  expect pushes_and_metres([trusted, without_heights(behind)]) == (190, 950)
}

test "a catch-up that the trusted device covers in part comes off what it adds" {
  trusted = record([Leg { steps: 172 }], -10)
  behind = watch([Leg { seconds: 5, mm: 320_000, pushes: 64 }])
  expect pushes_and_metres([trusted, without_heights(behind)]) == (175, 875)
}

test "a gap that spans one catch-up, and ends in the next gap, counts once" {
  pause = Leg { seconds: 30, mm: 0, pushes: 0 }
  catch_up = Leg { mm: 155_000, pushes: 31 }
  ride = record([Leg { steps: 20 }, pause, catch_up, Leg { steps: 9 }, pause, catch_up])
  other = record([Leg { steps: 35 }, Leg { seconds: 25, mm: 125_000, pushes: 25 }], 15)
  expect pushes_and_metres([ride, without_heights(other)]) == (91, 455)
}

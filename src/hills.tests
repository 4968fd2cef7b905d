import ./helpers { Leg, record }

test "the ground is level again 500 m after a hill" {
  hill = Leg { rise: each(-2000, 2000) }
  levels = level_steps([record([Leg { steps: 10 }, hill, Leg { steps: 110 }])], 0, Thresholds {})
  expect levels == List.filled(10, true) + List.filled(101, false) + List.filled(10, true)
}

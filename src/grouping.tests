import ./helpers { pushes_in_steps, ride_from }

test "recordings are one session if they overlap, even through a third" {
  expect pushes_in_steps([ride_from(100, 50), ride_from(0, 100)]) == [100, 50]
  expect pushes_in_steps([ride_from(99, 50), ride_from(0, 100)]) == [149]
  expect pushes_in_steps([
    ride_from(0, 100),
    ride_from(10, 5),
    ride_from(90, 20),
    ride_from(200, 1),
  ]) == [110, 1]
}

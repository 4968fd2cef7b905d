import ./conditions { Venue }
import ./helpers {
  Leg, Move, Moves, day, part_of, record, ride_on, summary_of, with_samples, without_heights,
}
import ./recording { Distance, Recording, Sample }

test "a session lacks heights only if every device does" {
  watch = record([Leg {}])
  sensor = without_heights(watch)
  expect summary_of([sensor]).lacks_heights and not summary_of([sensor, watch]).lacks_heights
}

test "a session is dated by the device that began first, and not by the more trusted one" {
  midnight = day - 9 * 3600
  phone = record([Leg { steps: 20, pushes: 0 }], midnight - 10, "phone")
  found = summary_of([record([Leg { steps: 30 }], midnight + 5, "watch"), phone])
  expect found.files == ["watch", "phone"] and "{found.date}" == "2026-04-06"
  expect found.efforts.map(effort => effort.date) == [found.date]
}

test "a recording that's all one pause is a session with nothing in it" {
  found = summary_of([record([Leg { seconds: 60, mm: 0, pushes: 0 }])])
  expect found.totals == Totals {} and found.unknown_time() == 0s and found.efforts.is_empty()
}

test "a recording of another venue gives a session no result" (own: Moves, other: Moves) {
  (venue, other_venue) = (each(Venue.all), each(Venue.all))
  if venue == other_venue { return }
  trusted = each(ride_on(venue, own), without_heights(ride_on(venue, own)))
  alone = summary_of([trusted])

  // The other runs alongside and can lend its heights, or runs on and has steps of its own.
  alongside = Recording { ..ride_on(other_venue, other), has_pushes: false }
  running_on = part_of(ride_on(other_venue, own + other), own.size - 1, 2)
  both = summary_of([trusted, each(alongside, running_on)])
  if both.conditions.venue != venue { return }
  expect both.level_pushing.time <= alone.level_pushing.time
  expect both.lacks_heights or not alone.lacks_heights
  for effort in both.efforts {
    expect alone.efforts.any(
      each => each.race == effort.race and each.stretch.time <= effort.stretch.time
    )
  }
}

test "a device that measured no distance has no say in times or speeds" (
  moves: Moves,
  stuck: Distance,
) {
  ride = Recording { ..ride_on(:roller, moves), has_pushes: each(true, false), profile: [] }
  longer = ride_on(:roller, moves + [Move.slow])
  samples = longer.samples.map(sample => Sample { ..sample, distance: stuck })
  watch = Recording { ..with_samples(longer, samples), profile: [] }
  (alone, both) = (summary_of([ride]), summary_of([ride, watch]))
  expect both.efforts.map(each => each.stretch) == alone.efforts.map(each => each.stretch)

  // No move is slower than 7 m/s.
  expect both.level_pushing.distance >= 7 * both.level_pushing.time.ms()
}

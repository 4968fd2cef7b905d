import ./helpers { Leg, Moves, at_height, day, part_of, record, ride_of, without_heights }
import ./recording { Height, Recording }

fn efforts_of(recordings: [Recording]) -> List<Effort> {
  thresholds = Thresholds {}
  best_efforts(Session(recordings, thresholds), Lineup(recordings, [], thresholds), thresholds)
}

fn runs_of(recordings: [Recording]) -> List<Effort> {
  thresholds = Thresholds {}
  downhill_runs(Session(recordings, thresholds), Lineup(recordings, [], thresholds), thresholds)
}

fn times(recordings: [Recording]) -> List<Duration> {
  efforts_of(recordings).map(effort => effort.stretch.time)
}

test "a session has one effort at each distance that it reached" {
  ride = record([Leg { steps: 100 }])
  expect times([ride]) == [20s, 40s, 80s]
  expect times([ride, ride]) == [20s, 40s, 80s]
  expect efforts_of([ride])[0].pushes_per_minute == 60
}

test "a road with no heights gives no effort" {
  expect times([without_heights(record([Leg { steps: 10, mm: 10_000 }]))]).is_empty()
}

test "the allowed descent grows with the distance" {
  (fall, races) = each((1100, "m100 m200"), (1101, "m200"), (1200, "m200"), (1201, ""))
  ride = record([Leg { rise: -fall }, Leg { steps: 39 }])
  expect efforts_of([ride]).map(effort => effort.race.name).join(" ") == races
  expect efforts_of([ride]).all(effort => effort.descent == fall)
  expect runs_of([ride]).size == 2 - times([ride]).size
}

test "a second device can't flatter a stretch, but it can cover a gap" {
  flattering = record([Leg { steps: 20, mm: 10_000 }], 10)
  expect times([record([Leg { steps: 50 }]), flattering]) == [20s, 40s]
  broken = record([Leg { steps: 15 }, Leg { seconds: 11 }, Leg { steps: 20 }])
  expect times([broken, flattering]) == [10s, 20s]
}

test "the watch's heights give an effort, and the wheel sensor its pushes" {
  sensor = without_heights(record([Leg { steps: 20, pushes: 2 }]))
  watch = record([Leg { steps: 20, pushes: 0 }])
  expect efforts_of([sensor, watch]).map(effort => effort.pushes_per_minute) == [some(120)]
}

test "pushes a minute leave out the time that had no counter" {
  sensor = without_heights(record([Leg { steps: 10, pushes: 2 }]))
  watch = record([Leg { steps: 20, pushes: 0 }])
  expect efforts_of([sensor, watch])[0].pushes_per_minute == 120
  expect efforts_of([watch])[0].pushes_per_minute is none
}

test "a track isn't taken to be level once another device has measured it" {
  sensor = record([Leg { steps: 30 }], venue: :track)
  watch = record([Leg { rise: 100, pushes: 0 }], venue: :track)
  expect times([sensor, watch]).is_empty()
}

test "a downhill run shows the greater of the two devices' falls" {
  slope = record([Leg { steps: 10, rise: -200 }])
  phone = record([Leg { steps: 20, rise: -10, pushes: 0 }])
  expect runs_of([slope, phone]).map(run => run.descent) == [2000]
}

test "a wheel sensor doesn't hide the hill on the way to the track" {
  sensor = record([Leg { steps: 30 }], venue: :track)
  watch = record([Leg { steps: 25, rise: -500, pushes: 0 }], 2, venue: :track)
  expect times([sensor]) == [20s]
  expect times([sensor, watch]).is_empty()
}

// 30 m down over 300 m, and then 20 m on the level.
const descent = [Leg { steps: 30, mm: 10_000, rise: -1000 }, Leg { steps: 2, mm: 10_000 }]

test "a hill counts against an effort at its foot, though only the other device recorded it" {
  // The device that has a push counter is the more trusted.
  pushes = each(0, 1)
  above = record(descent.map(leg => Leg { ..leg, pushes: 1 - pushes }))
  below = record([Leg { steps: 15, mm: 10_000, pushes }], 30)
  expect times([below]) == [10s]
  expect times([above, below]).is_empty()
  runs = runs_of([above, below])
  expect runs.all(run => run.descent > 1000) and runs.size == 2

  rolled_out = record([Leg { steps: 50, mm: 10_000, pushes }, Leg { steps: 20, pushes }], 30)
  expect times([above, rolled_out]) == [20s]
}

test "a hill counts if the other device recorded it while this one was paused" {
  paused = record([
    Leg { steps: 60, seconds: 2, mm: 10_000 },
    Leg { seconds: 100, mm: 0, pushes: 0 },
    Leg { steps: 11, mm: 10_000 },
  ])
  over_the_top = record([Leg { steps: 70, mm: 3000, rise: 400, pushes: 0 }] + descent, 120)
  expect times([paused])[0] == 10s
  expect times([paused, Recording { ..over_the_top, has_pushes: false }])[0] == 20s
}

test "a watch whose distance leaps after a downhill tunnel hasn't left the hill behind" {
  tunnel = [Leg { steps: 60, mm: 0, rise: -800 }, Leg { seconds: each(1, 30), mm: 840_000 }]
  ride = record([Leg { steps: 20 }] + tunnel + [Leg { steps: 10, mm: 13_000 }])
  expect times([ride]) == [20s]
}

test "a hill counts whatever the other device's notes say, but not against rollers" {
  sensor = record([Leg { steps: 30 }], venue: each(Venue.all))
  watch = record([Leg { steps: 25, rise: -500, pushes: 0 }], 2)
  expect times([sensor, watch]) == if sensor.conditions.venue == :roller { [20s] } else { [] }
}

test "a phone's noise takes no effort from a more trusted altimeter that saw the same ground" {
  watch = record([Leg { rise: 100 }, Leg { steps: 19 }])
  phone = record([Leg { steps: 5, rise: -900, pushes: 0 }, Leg { steps: 9, pushes: 0 }], 2)
  expect times([watch, phone]) == [20s]
}

test "an altimeter that's stuck doesn't overrule the phone's hill" {
  watch = at_height(record([Leg { steps: 32, mm: 10_000 }]), 504_000)
  expect times([watch, record(descent.map(leg => Leg { ..leg, pushes: 0 }))]).is_empty()
}

test "a device that was set to roller gives no road effort" {
  hill = record([Leg { steps: 30, rise: -500 }])
  expect times([hill, record([Leg { steps: 25 }], 20, venue: :roller)]).is_empty()
}

test "each venue is ranked by itself, and a tie goes to the earlier day" {
  rides = [(Venue.road, 5000), (:roller, 10_000), (:road, 6250), (:track, 8000), (:road, 5000)]
  var all = List<Effort>()
  for at, (venue, mm) in rides {
    all.append(efforts_of([record([Leg { steps: 20, mm }], at * day, venue: venue)]))
  }

  expect rank(all, :road, :m100).map(effort => Int(effort.date.day)) == [8, 6, 10]
  expect rank(all, :track, :m100).map(effort => effort.stretch.time) == [12.5s]
  expect rank(all, :roller, :m200).map(effort => effort.stretch.time) == [20s]
}

fn results(recordings: [Recording]) -> List<(Race, Duration)> {
  efforts = efforts_of(recordings)
  expect efforts.all(effort => effort.descent <= 1000 + effort.race.length / 1000)
  efforts.map(effort => (effort.race, effort.stretch.time))
}

test "a device that saw part of the same ride changes no time" (
  before: Moves,
  both: Moves,
  after: Moves,
) {
  whole = ride_of(before + both + after)
  part = part_of(whole, before.size, both.size)
  expect results([whole, part]) == results([whole])

  // Without its push counter, the whole recording is the less trusted.
  expect results([Recording { ..whole, has_pushes: false }, part]) == results([whole])
}

test "a device that gives one height throughout hides no hill" (moves: Moves, height: Height) {
  var ride = ride_of(moves)
  ride.conditions.venue = each(Venue.road, :track)
  phone = Recording { ..ride, has_pushes: false }
  expect results([at_height(ride, height), phone]) == results([ride])
}

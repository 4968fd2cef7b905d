import ./helpers { Leg, day, record }
import ./recording { Recording }

fn efforts_of(recordings: [Recording]) -> List<Effort> {
  best_efforts(Session(recordings, Thresholds {}), Thresholds {})
}

fn times(recordings: [Recording]) -> List<Duration> {
  efforts_of(recordings).map(effort => effort.stretch.time)
}

test "a session has one effort at each distance that it reached" {
  ride = record([Leg { steps: 100 }])
  expect times([ride]) == [20s, 40s, 80s]
  expect times([ride, ride]) == [20s, 40s, 80s]
  expect efforts_of([ride])[0].pushes_per_minute == 60
}

test "the allowed descent grows with the distance" {
  (fall, races) = each((1100, "m100 m200"), (1101, "m200"), (1200, "m200"), (1201, ""))
  ride = record([Leg { rise: -fall }, Leg { steps: 39 }])
  expect efforts_of([ride]).map(effort => effort.race.name).join(" ") == races
  expect efforts_of([ride]).all(effort => effort.descent == fall)
  expect downhill_runs(Session([ride], Thresholds {}), Thresholds {}).size == 2 - times([ride]).size
}

test "a second device can't flatter a stretch, but it can cover a gap" {
  flattering = record([Leg { steps: 20, mm: 10_000 }], 10)
  expect times([record([Leg { steps: 50 }]), flattering]) == [20s, 40s]
  broken = record([Leg { steps: 15 }, Leg { seconds: 11 }, Leg { steps: 20 }])
  expect times([broken, flattering]) == [10s, 20s]
}

test "the watch's heights give an effort, and the wheel sensor its pushes" {
  sensor = Recording { ..record([Leg { steps: 20, pushes: 2 }]), has_heights: false }
  watch = record([Leg { steps: 20, pushes: 0 }])
  expect efforts_of([sensor, watch]).map(effort => effort.pushes_per_minute) == [some(120)]
}

test "a wheel sensor doesn't hide the hill on the way to the track" {
  sensor = record([Leg { steps: 30 }], venue: :track)
  watch = record([Leg { steps: 25, rise: -500, pushes: 0 }], 2, venue: :track)
  expect times([sensor]) == [20s]
  expect times([sensor, watch]).is_empty()
}

test "a device that was set to roller gives no road effort" {
  hill = record([Leg { steps: 30, rise: -500 }])
  expect times([hill, record([Leg { steps: 25 }], 20, venue: :roller)]).is_empty()
}

test "each venue is ranked by itself, and a tie goes to the earlier day" {
  rides = [(Venue.road, 5000), (:roller, 10_000), (:road, 6250), (:track, 8000), (:road, 5000)]
  var all = List<Effort>()
  for at, (venue, mm) in rides {
    all.append(efforts_of([record([Leg { steps: 20, mm }], at * day, venue: venue)]))
  }

  expect rank(all, :road, :m100).map(effort => Int(effort.date.day)) == [8, 6, 10]
  expect rank(all, :track, :m100).map(effort => effort.stretch.time) == [12.5s]
  expect rank(all, :roller, :m200).map(effort => effort.stretch.time) == [20s]
}

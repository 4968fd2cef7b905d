// A session's best effort at each racing distance, and the rankings that they go into.
import time
import ./conditions { Conditions, Venue }
import ./hills { Hills, is_clear }
import ./lineup { Lineup }
import ./recording { Stretch, kilometre }
import ./sessions { Session }
import ./spans { Span }
import ./stretches { counts }
import ./thresholds { Thresholds }
import ./timeline { Totals }
import ./trust { is_terrain_known, knows_terrain }

pub table Race | title: Str      | length: Size {
  m100         | "100 m"         | 100_000
  m200         | "200 m"         | 200_000
  m400         | "400 m"         | 400_000
  m800         | "800 m"         | 800_000
  m1500        | "1500 m"        | 1_500_000
  m5000        | "5000 m"        | 5_000_000
  km10         | "10 km"         | 10_000_000
  half         | "Half marathon" | 21_097_500
  marathon     | "Marathon"      | 42_195_000
}

pub data Effort {
  race: Race,
  date: time.Date,
  conditions: Conditions,
  source: Size,  // Which of its lineup's standing recordings the stretch is in.
  stretch: Stretch,
  descent: Int,
  pushes_per_minute: Int?,
  heart_rate: Int?,
}

// True if this stretch of the recording at `source` counts, and no hill is held against it.
spec fn counts_in(
  session: Session,
  lineup: Lineup,
  source: Int,
  stretch: Stretch,
  race: Race,
  allowed: Int,
  max_gap: Duration,
) -> Bool {
  lineup.standing.get(source) is some(recording)
    and recording.conditions.venue == session.recordings[0].conditions.venue
    and is_terrain_known(recording, lineup.standing)
    and counts(recording, stretch, race.length, max_gap)
    and is_clear(lineup.witnesses, source, stretch, allowed, max_gap)
}

spec fn is_fair(
  effort: Effort,
  session: Session,
  lineup: Lineup,
  allowed: Int,
  max_gap: Duration,
) -> Bool {
  effort.date == session.date
    and effort.conditions == session.recordings[0].conditions
    and counts_in(session, lineup, effort.source, effort.stretch, effort.race, allowed, max_gap)
}

spec fn allowance(race: Race, thresholds: Thresholds) -> Int {
  thresholds.height_noise + thresholds.descent_per_km * race.length / 1_000_000
}

// True if these are fair efforts of this session, with no two at the same distance. The most
// trusted recording that stands has no faster stretch that counts.
pub spec fn are_efforts_of(
  efforts: [Effort],
  session: Session,
  lineup: Lineup,
  thresholds: Thresholds,
) -> Bool {
  efforts.all_distinct(effort => effort.race)
    and (every effort in efforts {
      is_fair(effort, session, lineup, allowance(effort.race, thresholds), thresholds.max_gap)
    })
    and every race: Race {
      every stretch: Stretch {
        if counts_in(
          session,
          lineup,
          0,
          stretch,
          race,
          allowance(race, thresholds),
          thresholds.max_gap,
        ) {
          any effort in efforts { effort.race == race and effort.stretch.time <= stretch.time }
        }
      }
    }
}

pub fn best_efforts(session: Session, lineup: Lineup, thresholds: Thresholds) -> List<Effort> {
  claim are_efforts_of(result, session, lineup, thresholds)

  var found = List<Effort>()
  for race in Race.all {
    allowed = thresholds.allowed_descent(race.length)
    if best_at(session, lineup, race, allowed, thresholds) is some(effort) { found.push(effort) }
  }

  found
}

// No two heights are further apart than this.
const any_descent = 20 * kilometre

// The stretches that would have been best efforts but for their descent.
pub fn downhill_runs(session: Session, lineup: Lineup, thresholds: Thresholds) -> List<Effort> {
  claim every run in result {
    is_fair(run, session, lineup, any_descent, thresholds.max_gap)
  }

  Race.all
    .filter_map(race => best_at(session, lineup, race, any_descent, thresholds))
    .filter(run => run.descent > thresholds.allowed_descent(run.race.length))
}

// A stretch is never pieced together from two devices, whose heights and clocks differ. One that a
// more trusted device recorded is left to it, or the more flattering device would always win.
fn best_at(
  session: Session,
  lineup: Lineup,
  race: Race,
  allowed: Size,
  thresholds: Thresholds,
) -> Effort? {
  claim if result is some(effort) {
    effort.race == race and is_fair(effort, session, lineup, allowed, thresholds.max_gap)
  }

  claim every stretch: Stretch {
    if counts_in(session, lineup, 0, stretch, race, allowed, thresholds.max_gap) {
      result is some(effort) and effort.stretch.time <= stretch.time
    }
  }

  var best: Effort? = none, searched = List<Span>()
  for source, recording in lineup.standing {
    invariant source > 0 or searched.is_empty()
    invariant source == 0 or every stretch: Stretch {
      if counts_in(session, lineup, 0, stretch, race, allowed, thresholds.max_gap) {
        best is some(effort) and effort.stretch.time <= stretch.time
      }
    }

    if recording.conditions.venue != session.conditions().venue { continue }
    if not knows_terrain(recording, lineup.standing) { continue }

    hills = Hills(lineup.witnesses, source, allowed, thresholds)
    found = stretches.fastest(hills, race.length, searched)
    is_last = source == lineup.standing.size - 1
    if not is_last and recording.has_odometer() {
      searched.append(stretches.unbroken_spans(recording, thresholds))
    }

    stretch = found else continue
    if best is some(effort) and effort.stretch.time <= stretch.time { continue }
    best = Effort(session, lineup, race, hills, stretch)
  }

  best
}

fn Effort.new(
  session: Session,
  lineup: Lineup,
  race: Race,
  hills: Hills,
  stretch: Stretch,
) -> Effort {
  source = hills.source
  samples = lineup.standing[source].samples
  steps = timeline.between(session.steps, samples[stretch.first].time, samples[stretch.last].time)
  Effort {
    race,
    date: session.date,
    conditions: session.conditions(),
    source,
    stretch,
    descent: lineup.descent(hills, stretch),
    pushes_per_minute: Totals.of(steps, step => step.phase != :moving).pushes_per_minute(),
    heart_rate: Totals.of(steps, _ => true).heart_rate(),
  }
}

// Returns one venue's efforts at one distance, fastest first. Those that tie keep their order.
pub fn rank(efforts: [Effort], venue: Venue, race: Race) -> List<Effort> {
  claim every effort in result {
    effort.conditions.venue == venue and effort.race == race and efforts.has(effort)
  }

  claim every effort in efforts {
    if effort.conditions.venue == venue and effort.race == race { result.has(effort) }
  }

  claim every at in 1..result.size { result[at - 1].stretch.time <= result[at].stretch.time }

  efforts
    .filter(effort => effort.conditions.venue == venue and effort.race == race)
    .sorted_by(effort => effort.stretch.time)
}

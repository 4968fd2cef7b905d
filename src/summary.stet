// What the review keeps of each session.
import time
import ./conditions { Conditions }
import ./efforts { Effort, are_efforts_of }
import ./lineup { Lineup }
import ./sessions { Session }
import ./thresholds { Thresholds }
import ./timeline { Phase, Step, Totals }
import ./trust
import ./uncounted

part summary_rules

pub data Summary {
  session: ProofOnly<Session>,  // Only claims can read this, so its samples take no memory.
  lineup: ProofOnly<Lineup>,
  date: time.Date,
  conditions: Conditions,
  files: List<Text>,
  disputed_files: List<Text>,  // Those whose notes differ from the first's.
  elapsed: Duration,
  totals: Totals,
  level_pushing: Totals,
  phase_times: List<Duration>,  // In the order of Phase.all.
  lacks_pushes: Bool,           // Some of it had no push counter.
  lacks_heights: Bool,
  efforts: List<Effort>,
  downhill_runs: List<Effort>,
}

pub fn Summary.time_in(self, phase: Phase) -> Duration { @phase_times[Int(phase)] }

// The time in pauses, in gaps, and moving with no push counter.
pub fn Summary.unknown_time(self) -> Duration {
  @elapsed - @time_in(:pushing) - @time_in(:coasting) - @time_in(:resting)
}

pub fn Summary.new(session: Session, lineup: Lineup, thresholds: Thresholds) -> Summary {
  claim result.session == session and result.lineup == lineup and is_faithful(result, thresholds)
  claim have_same_load(result, load_of(session))

  Summary {
    ..load_of(session),
    lineup: proof_only(lineup),
    efforts: efforts.best_efforts(session, lineup, thresholds),
    downhill_runs: efforts.downhill_runs(session, lineup, thresholds),
  }
}

// A summary with no efforts, which is the part that no strike can change.
pub fn load_of(session: Session) -> Summary {
  conditions = session.conditions()
  totals = Totals {
    ..Totals.of(session.steps, _ => true),
    pushes: session.pushes.total,
    distance: session.distance.total,
  }

  Summary {
    session: proof_only(session),
    lineup: proof_only(Lineup.empty()),
    date: session.date,
    conditions,
    files: session.recordings.map(each => each.file),
    disputed_files: session.recordings.filter_map(each => if each.conditions == conditions {
      none
    } else {
      some(each.file)
    }),
    elapsed: session.elapsed(),
    totals,
    level_pushing: level_pushing(session.steps),
    lacks_pushes: uncounted.lacks_pushes(session),
    phase_times: Phase.all.map(phase => Totals.of(session.steps, step => step.phase == phase).time),
    lacks_heights: not session.recordings.any(
      each => each.conditions.venue == conditions.venue
        and trust.knows_terrain(each, session.recordings)
    ),
    efforts: [],
    downhill_runs: [],
  }
}

fn level_pushing(steps: [Step]) -> Totals {
  claim is_level_pushing_of(result, steps)

  level = steps.filter(
    step => step.phase == :pushing and step.is_level == true and step.ground is not none
  )
  Totals { ..Totals.of(level, _ => true), distance: level.sum(step => step.ground else 0) }
}

// What the review keeps of each session.
import time
import ./conditions { Conditions }
import ./efforts { Effort }
import ./recording { Recording }
import ./sessions { Session }
import ./thresholds { Thresholds }
import ./timeline { Phase, Totals }

// Two devices are never started at once, so this much movement without a counter isn't remarked on.
const uncounted_grace = 1m

pub data Summary {
  date: time.Date,
  conditions: Conditions,
  files: List<Text>,
  disputed_files: List<Text>,  // Those whose notes differ from the first's.
  elapsed: Duration,
  totals: Totals,
  level_pushing: Totals,
  phase_times: List<Duration>,  // In the order of Phase.all.
  lacks_pushes: Bool,           // Some of it had no push counter.
  lacks_heights: Bool,
  efforts: List<Effort>,
  downhill_runs: List<Effort>,
}

pub fn Summary.time_in(self, phase: Phase) -> Duration { @phase_times[Int(phase)] }

// The time in pauses, in gaps, and moving with no push counter.
pub fn Summary.unknown_time(self) -> Duration {
  @elapsed - @time_in(:pushing) - @time_in(:coasting) - @time_in(:resting)
}

// Returns a summary for each session, earliest first.
pub fn summarize(take recordings: List<Recording>, thresholds: Thresholds) -> List<Summary> {
  var summaries = List<Summary>()
  for members in take sessions.group(recordings) {
    summaries.push(Summary(Session(members, thresholds), thresholds))
  }

  summaries
}

fn Summary.new(session: Session, thresholds: Thresholds) -> Summary {
  claim result.totals.pushes == session.steps.sum(step => step.pushes)

  conditions = session.conditions()
  phase_times = Phase.all.map(phase => Totals.of(session.steps, step => step.phase == phase).time)
  Summary {
    date: session.date,
    conditions,
    files: session.recordings.map(each => each.file),
    disputed_files: session.recordings.filter_map(each => if each.conditions == conditions {
      none
    } else {
      some(each.file)
    }),
    elapsed: session.elapsed(),
    totals: Totals.of(session.steps, _ => true),
    level_pushing: Totals.of(
      session.steps,
      step => step.phase == :pushing and step.is_level == true,
    ),
    lacks_pushes: phase_times[Int(Phase.moving)] > uncounted_grace
      or not session.recordings.any(each => each.has_pushes),
    phase_times,
    lacks_heights: not session.recordings.any(each => each.has_heights),
    efforts: efforts.best_efforts(session, thresholds),
    downhill_runs: efforts.downhill_runs(session, thresholds),
  }
}

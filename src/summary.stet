// What the review keeps of each session.
import time
import ./conditions { Conditions }
import ./efforts { Effort, are_efforts_of }
import ./lapses
import ./lineup { Lineup }
import ./recording { Recording }
import ./sessions { Session, are_apart, as_recorded, is_joined }
import ./thresholds { Thresholds }
import ./timeline { Phase, Totals, distance_in, never_catches_up, pushes_in }

// Two devices are never started at once, so this much movement without a counter isn't remarked on.
const uncounted_grace = 1m

pub data Summary {
  session: ProofOnly<Session>,  // Only claims can read this, so its samples take no memory.
  lineup: ProofOnly<Lineup>,
  date: time.Date,
  conditions: Conditions,
  files: List<Text>,
  disputed_files: List<Text>,  // Those whose notes differ from the first's.
  elapsed: Duration,
  totals: Totals,
  level_pushing: Totals,
  phase_times: List<Duration>,  // In the order of Phase.all.
  lacks_pushes: Bool,           // Some of it had no push counter.
  lacks_heights: Bool,
  efforts: List<Effort>,
  downhill_runs: List<Effort>,
}

pub fn Summary.time_in(self, phase: Phase) -> Duration { @phase_times[Int(phase)] }

// The time in pauses, in gaps, and moving with no push counter.
pub fn Summary.unknown_time(self) -> Duration {
  @elapsed - @time_in(:pushing) - @time_in(:coasting) - @time_in(:resting)
}

// True if what the summary says is true of its own session.
spec fn is_faithful(summary: Summary, thresholds: Thresholds) -> Bool {
  session = summary.session
  summary.date == session.date
    and summary.conditions == session.recordings[0].conditions
    and summary.files == session.recordings.map(each => each.file)
    and counts_once(summary.totals, session)
    and loses_nothing(summary.totals, session)
    and are_efforts_of(summary.efforts, session, summary.lineup, thresholds)
}

// True if each count is that of the session's steps, which never overlap, and its remainders, or
// else just one device's higher count. The distance is less than theirs only if a device catches
// up.
spec fn counts_once(totals: Totals, session: Session) -> Bool {
  pushes = pushes_in(session.steps) + session.remainders.sum(each => each.pushes)
  distance = distance_in(session.steps) + session.remainders.sum(each => each.distance)
  totals.pushes >= pushes
    and (totals.pushes == pushes
      or any each in session.recordings { totals.pushes == each.pushes() })
    and (totals.distance <= distance
      or any each in session.recordings { totals.distance == each.distance() })
    and (totals.distance >= distance
      or any each in session.recordings { not never_catches_up(each) })
}

// True if no device has taken away a push or a metre from what another gives alone.
spec fn loses_nothing(totals: Totals, session: Session) -> Bool {
  every each in session.recordings {
    totals.pushes >= each.pushes() and totals.distance >= each.distance()
  }
}

spec fn recordings_of(summary: Summary) -> List<Recording> {
  summary.session.recordings.map(as_recorded)
}

// Returns a summary for each session, earliest first. The recordings that `struck` names count in
// everything but the efforts.
pub fn summarize(
  take recordings: List<Recording>,
  thresholds: Thresholds,
  struck: [Text] = [],
) -> List<Summary> {
  claim every summary in result { is_faithful(summary, thresholds) }

  // Each recording is in exactly one summary, along with just those that it's joined to in time.
  claim is_permutation(result.flat_map(recordings_of), (old recordings).map(as_recorded))
  claim are_apart(result.map(recordings_of))
  claim every summary in result { is_joined(recordings_of(summary)) }

  groups = sessions.group(recordings)
  spec all = groups
  var summaries = List<Summary>()
  for at, members in take groups {
    invariant summaries.size == at
    invariant is_permutation(
      summaries.flat_map(recordings_of),
      all[..at].flat_map(each => each).map(as_recorded),
    )

    // A session reorders its group, but keeps the times that make it joined and apart.
    invariant every done, summary in summaries {
      have_same_times(recordings_of(summary), all[done])
    }

    lineup = Lineup(members, struck, thresholds)
    summary = Summary(Session(members, thresholds), lineup, thresholds)
    proof times_are_kept(recordings_of(summary), all[at])
    summaries.push(summary)
  }

  prove every at, summary in summaries { is_joined(recordings_of(summary)) } by {
    stays_joined(recordings_of(summary), all[at])
  }

  proof stay_apart(summaries.map(recordings_of), all)
  summaries
}

spec fn is_timed_as_one_of(recording: Recording, others: [Recording]) -> Bool {
  any other in others {
    other.start() == recording.start() and other.end() == recording.end()
  }
}

spec fn have_same_times(a: [Recording], b: [Recording]) -> Bool {
  (every each in a { is_timed_as_one_of(each, b) })
    and every each in b { is_timed_as_one_of(each, a) }
}

proof fn times_are_kept(kept: [Recording], given: [Recording]) {
  require is_permutation(kept, given.map(as_recorded))
  claim have_same_times(kept, given)
}

proof fn stays_joined(kept: [Recording], given: [Recording]) {
  require have_same_times(kept, given) and is_joined(given)
  claim is_joined(kept)
}

proof fn stay_apart(kept: [List<Recording>], given: [List<Recording>]) {
  require kept.size == given.size and are_apart(given)
  require every at in 0..kept.size { have_same_times(kept[at], given[at]) }
  claim are_apart(kept)
}

fn Summary.new(session: Session, lineup: Lineup, thresholds: Thresholds) -> Summary {
  claim result.session == session and result.lineup == lineup and is_faithful(result, thresholds)

  conditions = session.conditions()
  totals = totals_of(session)
  Summary {
    session: proof_only(session),
    lineup: proof_only(lineup),
    date: session.date,
    conditions,
    files: session.recordings.map(each => each.file),
    disputed_files: session.recordings.filter_map(each => if each.conditions == conditions {
      none
    } else {
      some(each.file)
    }),
    elapsed: session.elapsed(),
    totals,
    level_pushing: Totals.of(
      session.steps,
      step => step.phase == :pushing and step.is_level == true,
    ),
    lacks_pushes: totals.uncounted > uncounted_grace
      or (lapses.uncounted_time(session, thresholds) is some(rolled) and rolled > uncounted_grace)
      or not session.recordings.any(each => each.has_pushes),
    phase_times: Phase.all.map(phase => Totals.of(session.steps, step => step.phase == phase).time),
    lacks_heights: not session.recordings.any(
      each => each.has_heights and each.conditions.venue == conditions.venue
    ),
    efforts: efforts.best_efforts(session, lineup, thresholds),
    downhill_runs: efforts.downhill_runs(session, lineup, thresholds),
  }
}

// The steps follow the most trusted device even if it undercounts, and leave out a sample that
// straddles a changeover, so one device alone may have counted more.
fn totals_of(session: Session) -> Totals {
  claim counts_once(result, session) and loses_nothing(result, session)

  var totals = Totals.of(session.steps, _ => true)
  totals.distance -= timeline.repeated_distance(session.steps)
  totals.pushes += session.remainders.sum(each => each.pushes)
  totals.distance += session.remainders.sum(each => each.distance)
  for each in session.recordings {
    totals.pushes = max(totals.pushes, each.pushes())
    totals.distance = max(totals.distance, each.distance())
  }

  totals
}

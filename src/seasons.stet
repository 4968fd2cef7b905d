// Turns all the recordings into a season, which is a summary of each session.
import ./efforts { Effort }
import ./grouping { are_apart, group, is_joined }
import ./lineup { Lineup, is_lineup_of }
import ./recording { Recording }
import ./restarts { is_just_before, just_before }
import ./sessions { Session }
import ./summary { Summary, have_same_load, is_faithful, load_of }
import ./thresholds { Thresholds }

part seasons_rules

// Returns a summary for each session, earliest first. The recordings that `struck` names count in
// everything but the efforts.
pub fn summarize(
  take recordings: List<Recording>,
  thresholds: Thresholds,
  struck: [Text] = [],
) -> List<Summary> {
  claim every summary in result { is_faithful(summary, thresholds) }
  claim every summary in result { is_lined_up(summary, struck) }
  claim every summary in result { looks_back(summary, old recordings) }

  // A struck recording times nothing.
  claim every summary in result {
    (every effort in summary.efforts { is_unstruck(effort, summary, struck) })
      and every run in summary.downhill_runs { is_unstruck(run, summary, struck) }
  }

  // Nothing else depends on what's struck.
  claim result.size == group(old recordings).size
  claim every at in 0..result.size {
    have_same_load(result[at], load_of(session_of(group(old recordings), at, thresholds)))
  }

  // Each recording is in exactly one summary, along with just those that it's joined to in time.
  claim is_permutation(result.flat_map(recordings_of), old recordings)
  claim are_apart(result.map(recordings_of))
  claim every summary in result { is_joined(recordings_of(summary)) }

  groups = group(recordings)
  var summaries = List<Summary>()
  for at, members in groups {
    invariant summaries.size == at

    // The summaries so far have just the recordings of the groups so far.
    invariant is_permutation(summaries.flat_map(recordings_of), groups[..at].flat_map(each => each))

    // None of them has a load that depends on a strike.
    invariant every done, summary in summaries {
      have_same_load(summary, load_of(session_of(groups, done, thresholds)))
    }

    // Each has the hills of the recordings that ended just before it.
    invariant every summary in summaries { looks_back(summary, old recordings) }

    // A session only reorders its group, which leaves it joined and apart.
    invariant every done, summary in summaries {
      is_permutation(recordings_of(summary), groups[done])
    }

    earlier = just_before(groups, at)
    lineup = Lineup(members, struck, thresholds, earlier)
    summary = Summary(session_of(groups, at, thresholds), lineup, thresholds)
    proof stays_lined_up(summary, members, struck)
    proof still_looks_back(summary, members, earlier, groups, old recordings)
    proof stays_whole(summaries, summary, groups, at)
    summaries.push(summary)
  }

  prove every at, summary in summaries { is_joined(recordings_of(summary)) } by {
    stays_joined(recordings_of(summary), groups[at])
  }

  proof stay_apart(summaries.map(recordings_of), groups)
  summaries
}

fn session_of(groups: [List<Recording>], at: Size, thresholds: Thresholds) -> Session {
  require at < groups.size

  Session(groups[at], thresholds, just_before(groups, at))
}

pub proof fn striking_keeps_the_load(
  recordings: List<Recording>,
  thresholds: Thresholds,
  struck: [Text],
) {
  claim if summarize(recordings, thresholds) returns plain {
    if summarize(recordings, thresholds, struck) returns season {
      season.size == plain.size
        and every at, summary in season { have_same_load(summary, plain[at]) }
    }
  }
}

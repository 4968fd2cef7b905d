// The terms that a season's claims use, and the lemmas that prove them. None of this runs.
part of seasons

// True if the efforts were found from the session's own recordings, which keep their order of trust
// unless one is struck.
spec fn is_lined_up(summary: Summary, struck: [Text]) -> Bool {
  recordings = summary.session.recordings
  is_lineup_of(summary.lineup, recordings, struck)
    and (summary.lineup.standing == recordings or any each in recordings { struck.has(each.file) })
}

// True if the other hills that count against its efforts are those of just the recordings that
// ended two minutes or less before it.
spec fn looks_back(summary: Summary, season: [Recording]) -> Bool {
  own = summary.session.recordings
  earlier = summary.lineup.earlier + summary.lineup.struck_earlier
  (every each in earlier { is_just_before(each, own) })
    and every each in season { not is_just_before(each, own) or earlier.has(each) }
}

spec fn is_unstruck(effort: Effort, summary: Summary, struck: [Text]) -> Bool {
  summary.lineup.standing.get(effort.source) is some(timer) and not struck.has(timer.file)
}

spec fn recordings_of(summary: Summary) -> List<Recording> { summary.session.recordings }

proof fn stays_lined_up(summary: Summary, members: [Recording], struck: [Text]) {
  require is_lineup_of(summary.lineup, members, struck)
  require is_permutation(recordings_of(summary), members)
  require summary.lineup.standing == summary.session.recordings
    or any each in members { struck.has(each.file) }
  claim is_lined_up(summary, struck)
}

proof fn still_looks_back(
  summary: Summary,
  members: [Recording],
  earlier: [Recording],
  groups: [List<Recording>],
  season: [Recording],
) {
  require is_permutation(recordings_of(summary), members)
  require is_permutation(summary.lineup.earlier + summary.lineup.struck_earlier, earlier)
  require is_permutation(groups.flat_map(each => each), season)
  require every each in earlier { is_just_before(each, members) }
  require every others in groups {
    every each in others { not is_just_before(each, members) or earlier.has(each) }
  }

  claim looks_back(summary, season)

  prove every each in season {
    any others in groups { others.has(each) }
  }
}

proof fn stays_joined(kept: [Recording], given: [Recording]) {
  require is_permutation(kept, given) and is_joined(given)
  claim is_joined(kept)
}

proof fn stay_apart(kept: [List<Recording>], given: [List<Recording>]) {
  require kept.size == given.size and are_apart(given)
  require every at in 0..kept.size { is_permutation(kept[at], given[at]) }
  claim are_apart(kept)
}

proof fn stays_whole(done: [Summary], next: Summary, groups: [List<Recording>], at: Int) {
  require 0 <= at < groups.size and is_permutation(recordings_of(next), groups[at])
  require is_permutation(done.flat_map(recordings_of), groups[..at].flat_map(each => each))
  claim is_permutation(
    (done + [next]).flat_map(recordings_of),
    groups[..at + 1].flat_map(each => each),
  )
}

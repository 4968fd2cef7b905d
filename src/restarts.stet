// Looks back from a session for the recordings that ended just before it.
import ./grouping { are_apart }
import ./recording { Recording }

// A restart that takes no longer than this may leave her with the speed of the last recording's
// hill.
const longest_restart = 2m

// True if the recording ended two minutes or less before the first of these began.
pub spec fn is_just_before(recording: Recording, members: [Recording]) -> Bool {
  (every member in members { recording.end() <= member.start() })
    and any member in members { member.start() - recording.end() <= 120s }
}

// Returns the other sessions' recordings whose hills count against the session of group `at`.
pub fn just_before(groups: [List<Recording>], at: Size) -> List<Recording> {
  require at < groups.size
  claim every each in result { is_just_before(each, groups[at]) }
  claim if are_apart(groups) and every members in groups { members.size > 0 } {
    every members in groups {
      every each in members { not is_just_before(each, groups[at]) or result.has(each) }
    }
  }

  start = groups[at].map(member => member.start()).min() else panic("a group isn't empty")
  since = start - longest_restart
  first = groups[..at].find_last_where(members => members.all(each => each.end() < since)) else 0
  spec is_season = are_apart(groups) and every members in groups { members.size > 0 }
  prove if is_season and first > 0 { groups[first][0].start() < since }
  prove every other in 0..first {
    every each in groups[other] { not is_season or each.end() < since }
  }

  prove every other in at..groups.size {
    every each in groups[other] { not is_season or each.end() > start }
  }

  groups[first..at].flat_map(members => members.filter(each => since <= each.end() <= start))
}

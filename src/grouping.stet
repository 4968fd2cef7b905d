// Finds the recordings that overlap in time, which are one session.
import ./recording { Recording }

// Sorts recordings into a group for each session, earliest first.
pub fn group(take recordings: List<Recording>) -> List<List<Recording>> {
  claim is_permutation(result.flat_map(members => members), old recordings)
  claim every members in result { members.size > 0 and is_joined(members) }

  // Two recordings of the same moment are never in different sessions.
  claim are_apart(result)

  recordings.sort_by(recording => recording.start())
  spec sorted = recordings
  var groups = List<List<Recording>>(), end = Moment.epoch()
  for at, recording in take recordings {
    invariant every members in groups { ends_by(members, end) }
    invariant every closed in 0..groups.size - 1 {
      every next in at..sorted.size { ends_by(groups[closed], sorted[next].start()) }
    }

    invariant groups.flat_map(members => members) == sorted[..at]
    invariant every members in groups { members.size > 0 and is_joined(members) }
    invariant every members in groups {
      every member in members {
        every next in at..sorted.size { member.start() <= sorted[next].start() }
      }
    }

    invariant groups.is_empty() or any member in groups[groups.size - 1] { member.end() == end }

    is_new = groups.is_empty() or end <= recording.start()
    end = if groups.is_empty() { recording.end() } else { max(end, recording.end()) }
    if is_new { groups.push([recording]) } else { groups[groups.size - 1].push(recording) }
  }

  groups
}

spec fn ends_by(members: [Recording], moment: Moment) -> Bool {
  every member in members { member.end() <= moment }
}

// True if each recording but the earliest began while another was running.
pub spec fn is_joined(members: [Recording]) -> Bool {
  every member in members {
    (every other in members { member.start() <= other.start() })
      or any other in members { other.start() < member.start() < other.end() }
  }
}

pub spec fn are_apart(groups: [List<Recording>]) -> Bool {
  every later in 0..groups.size {
    every at in 0..later {
      every member in groups[later] { ends_by(groups[at], member.start()) }
    }
  }
}

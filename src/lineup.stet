// Says which of a session's recordings may time its efforts, and how far each is trusted.
import ./recording { Recording }
import ./sessions
import ./thresholds { Thresholds }

// The first `standing` recordings may time an effort, and are trusted as they would be without the
// rest. The rest are struck. They stay, as the least trusted, because a hill that only a struck
// device recorded is still a hill.
pub type Lineup { pub readonly recordings: List<Recording>, pub readonly standing: Size }
  where standing <= recordings.size

// `struck` has the names of the recordings that are struck out.
pub fn Lineup.new(members: [Recording], struck: [Text], thresholds: Thresholds) -> Lineup {
  standing = sessions.by_trust(members.filter(each => not struck.has(each.file)), thresholds)
  Lineup {
    standing: standing.size,
    recordings: standing + members.filter(each => struck.has(each.file)),
  }
}

// Says which of a session's recordings may time its efforts, and how far each is trusted.
import ./recording { Recording }
import ./thresholds { Thresholds }
import ./trust { by_trust }

// The first `standing` recordings may time an effort, and are trusted as they would be without the
// rest. The rest are the session's struck ones, and then those that ended just before it. They're
// here, as the least trusted, because a hill that only one of them recorded is still a hill.
pub data Lineup {
  recordings: List<Recording>,
  standing: Size,
  struck: List<Text>,  // The names of the recordings that are struck out.
} where standing <= recordings.size

// True if it has each of the members, so that no hill is lost, and just the unstruck ones stand.
pub spec fn is_lineup_of(lineup: Lineup, members: [Recording], struck: [Text]) -> Bool {
  if not lineup.standing <= members.size <= lineup.recordings.size { return false }
  own = lineup.recordings[..members.size]
  is_permutation(own, members)
    and every at, each in own { (at < lineup.standing) == not struck.has(each.file) }
}

pub fn Lineup.new(
  members: [Recording],
  struck: [Text],
  thresholds: Thresholds,
  earlier: [Recording] = [],
) -> Lineup {
  claim is_lineup_of(result, members, struck) and result.recordings[members.size..] == earlier
  claim result.recordings[..result.standing]
    == by_trust(members.filter(each => not struck.has(each.file)), thresholds)

  claim if every each in members { not struck.has(each.file) } {
    result.recordings[..members.size] == by_trust(members, thresholds)
  }

  standing = by_trust(members.filter(each => not struck.has(each.file)), thresholds)
  witnesses = members.filter(each => struck.has(each.file))
  spec kept = members.filter(each => not struck.has(each.file))
  prove is_permutation(kept + witnesses, members)
  prove is_permutation(standing + witnesses, kept + witnesses)
  prove every each in standing { not struck.has(each.file) }
  Lineup { standing: standing.size, recordings: standing + witnesses + earlier, struck }
}

// Says which recordings may time a session's efforts, and which only bear witness to a hill.
import ./hills { Hills }
import ./recording { Recording, Stretch }
import ./thresholds { Thresholds }
import ./trust { by_trust }

// Only the standing recordings may time an effort. The rest are here because a hill that only one
// of them recorded is still a hill.
pub type Lineup {
  pub readonly standing: List<Recording> = [],  // The session's unstruck ones, most trusted first.
  pub readonly struck: List<Recording> = [],
  pub readonly earlier: List<Recording> = [],  // The unstruck ones that ended just before it.
  pub readonly struck_earlier: List<Recording> = [],
  pub readonly witnesses: List<Recording> = [],  // All of those, in the order that `Hills` takes.
}
  claim @witnesses == @standing + @earlier + @struck + @struck_earlier

pub fn Lineup.empty() -> Lineup { Lineup {} }

// True if it has each of the members, so that no hill is lost, and just the unstruck ones stand.
pub spec fn is_lineup_of(lineup: Lineup, members: [Recording], names: [Text]) -> Bool {
  is_permutation(lineup.standing + lineup.struck, members)
    and (every each in lineup.standing { not names.has(each.file) })
    and every each in lineup.struck { names.has(each.file) }
}

// `names` are those of the struck recordings. The others are trusted as they would be without them.
pub fn Lineup.new(
  members: [Recording],
  names: [Text],
  thresholds: Thresholds,
  before: [Recording] = [],
) -> Lineup {
  claim is_lineup_of(result, members, names)
  claim is_permutation(result.earlier + result.struck_earlier, before)
  claim result.standing == by_trust(members.filter(each => not names.has(each.file)), thresholds)
  claim if every each in members { not names.has(each.file) } {
    result.standing == by_trust(members, thresholds)
  }

  standing = by_trust(members.filter(each => not names.has(each.file)), thresholds)
  struck = members.filter(each => names.has(each.file))
  earlier = before.filter(each => not names.has(each.file))
  struck_earlier = before.filter(each => names.has(each.file))
  Lineup {
    witnesses: standing + earlier + struck + struck_earlier,
    standing,
    struck,
    earlier,
    struck_earlier,
  }
}

// The descent that's shown, which is never a struck recording's. `hills` must be of the witnesses.
pub fn Lineup.descent(self, hills: Hills, stretch: Stretch) -> Int {
  hills.descent(stretch, @standing.size + @earlier.size)
}

// The terms that a ledger's claims use. None of this runs.
part of ledger

// True if the total is that of the steps' shares, which never overlap, and of the remainders, or
// else just a higher one from recordings that don't overlap.
pub spec fn counts_once(
  ledger: Ledger,
  quantity: Quantity,
  recordings: [Recording],
  steps: [Step],
) -> Bool {
  pieced = ledger.shares.sum(each => each.net) + ledger.remainders.sum(each => each.net)
  are_shares_of(ledger.shares, quantity, steps)
    and are_left_by(ledger.remainders, quantity, recordings, ledger.shares)
    and ledger.total >= pieced
    and (ledger.total == pieced or is_given_by(ledger.total, tallies_of(recordings, quantity)))
}

// True if no device has taken away a push or a metre from what a recording gives alone, or from
// what those that don't overlap give together.
pub spec fn loses_nothing(ledger: Ledger, quantity: Quantity, recordings: [Recording]) -> Bool {
  covers(ledger.total, tallies_of(recordings, quantity))
}

spec fn recorded_in(step: Step, quantity: Quantity) -> Int {
  if quantity == :pushes { step.pushes } else { step.distance }
}

spec fn catch_up_in(step: Step, quantity: Quantity) -> Int {
  (if quantity == :pushes { step.push_catch_up } else { step.distance_catch_up })?.count else 0
}

// True if the count is the step's, less at most its catch-up.
spec fn is_less_catch_up(count: Int, step: Step, quantity: Quantity) -> Bool {
  0 <= recorded_in(step, quantity) - count <= catch_up_in(step, quantity)
}

spec fn is_share_of(share: Share, quantity: Quantity, step: Step) -> Bool {
  stood_still = quantity == :distance and step.ends_standstill()
  (share.start, share.end) == (step.start, step.end)
    and share.since == (if stood_still { step.last_moved } else { step.start })
    and share.recorded == recorded_in(step, quantity)
    and share.net <= share.recorded
    and (share.catch_up?.count else 0) <= catch_up_in(step, quantity)
}

// True if each step adds all that it recorded, unless it ends a standstill or is a catch-up. The
// first loses just what was measured meanwhile, as far as it has that much.
spec fn are_shares_of(shares: [Share], quantity: Quantity, steps: [Step]) -> Bool {
  shares.size == steps.size and every at, share in shares {
    is_share_of(share, quantity, steps[at])
      and if share.since < share.start {
        share.net == max(0, share.recorded - measured_since(share.since, shares[..at]))
      } else {
        is_less_catch_up(share.net, steps[at], quantity)
      }
  }
}

spec fn measured_since(moment: Moment, shares: [Share]) -> Int {
  shares.sum(each => if each.end <= moment {
    0
  } else if each.since < each.start {
    each.recorded
  } else {
    each.net
  })
}

spec fn shares_in_order(shares: [Share]) -> Bool {
  every later in 0..shares.size {
    every at in 0..later { shares[at].end <= shares[later].start }
  }
}

// True if each list has just gaps of the recording in the same place.
pub spec fn are_counted_by(gaps: [List<Step>], recordings: [Recording]) -> Bool {
  gaps.size <= recordings.size and every source, own in gaps {
    every gap in own { is_counted_by(gap, recordings[source]) }
  }
}

// True if each remainder is from a device's gap, and has no more than is left of that gap by the
// steps and the earlier remainders that overlap it. It has all of those pushes, but for its
// catch-up.
spec fn are_left_by(
  remainders: [Share],
  quantity: Quantity,
  recordings: [Recording],
  shares: [Share],
) -> Bool {
  every at, remainder in remainders {
    is_left_by(remainder, quantity, recordings, left_by(remainder, shares, remainders[..at]))
  }
}

spec fn is_left_by(
  remainder: Share,
  quantity: Quantity,
  recordings: [Recording],
  left: Int,
) -> Bool {
  remainder.net <= max(0, left)
    and (quantity == :distance or remainder.net >= left - (remainder.catch_up?.count else 0))
    and any gap: Step {
      is_share_of(remainder, quantity, gap) and any each in recordings { is_counted_by(gap, each) }
    }
}

spec fn left_by(gap: Share, shares: [Share], earlier: [Share]) -> Int {
  gap.recorded
    - shares.sum(each => if each.start < gap.end and gap.since < each.end { each.net } else { 0 })
    - earlier.sum(each => if each.since < gap.end and gap.since < each.end { each.net } else { 0 })
}

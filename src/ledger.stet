// Adds up a session's pushes, or its distance, so that what two devices counted is in it once.
//
// 1. Each of the session's steps adds its *share*, which is what its device recorded, less what it
//    repeats. Two kinds of step can repeat anything: a *catch-up*, which is an impossibly fast
//    count just after a gap, and the one that ends a *standstill*, in which a distance didn't move.
// 2. Each split gap adds its *remainder*, which is what it has beyond the steps in its time.
// 3. The total is no less than what recordings that don't overlap give together.
import ./recording { Recording }
import ./tallies { covers, is_given_by, most_apart, tallies_of }
import ./timeline { CatchUp, Quantity, Step, in_order, is_counted_by }

part ledger_rules

pub data Ledger {
  total: Int,
  shares: ProofOnly<List<Share>>,      // One for each step.
  remainders: ProofOnly<List<Share>>,  // One for each split gap.
}

// What a step or a split gap adds to the total.
pub data Share {
  start: Moment,
  end: Moment,
  since: Moment,  // It may have ground from then on. That's its start, unless it ends a standstill.
  catch_up: CatchUp?,
  recorded: Size,
  net: Size,
} where start < end

// `split_gaps` has a list for each recording.
pub fn Ledger.new(
  quantity: Quantity,
  recordings: [Recording],
  steps: [Step],
  split_gaps: [List<Step>],
) -> Ledger {
  proved require in_order(steps) and are_counted_by(split_gaps, recordings)
  claim counts_once(result, quantity, recordings, steps)
    and loses_nothing(result, quantity, recordings)
  claim result.remainders.size == split_gaps.sum(own => own.size)

  var shares = net_shares(steps, quantity, []), remainders = List<Share>()
  if split_gaps.any(own => not own.is_empty()) {
    // A remainder is what the shares leave of a gap, but a later catch-up may repeat a remainder.
    // So a draft of the remainders settles the shares, and those settle the remainders.
    draft = remainders_of(split_gaps, quantity, recordings, shares)
    shares = net_shares(steps, quantity, draft)
    remainders = remainders_of(split_gaps, quantity, recordings, shares)
  }

  // The steps follow the most trusted device even if it undercounts, and leave out one that
  // straddles a changeover, so recordings that don't overlap may have counted more.
  least = most_apart(tallies_of(recordings, quantity))
  Ledger {
    total: max(least, net_of(shares) + net_of(remainders)),
    shares: proof_only(shares),
    remainders: proof_only(remainders),
  }
}

// Pushes and distance differ only here, where just a distance is taken to stand still. The step
// that ends that loses all that was measured meanwhile, so it mustn't lose a catch-up too.
fn Share.of(step: Step, quantity: Quantity) -> Share {
  (recorded, since, catch_up) = match quantity {
    :pushes => (step.pushes, step.start, step.push_catch_up)
    :distance => (
      step.distance,
      if step.ends_standstill() { step.last_moved } else { step.start },
      if step.ends_standstill() { none } else { step.distance_catch_up },
    )
  }

  Share { start: step.start, end: step.end, since, catch_up, recorded, net: recorded }
}

fn Share.ends_standstill(self) -> Bool { @since < @start }

fn net_shares(steps: [Step], quantity: Quantity, remainders: [Share]) -> List<Share> {
  proved require in_order(steps)
  claim are_shares_of(result, quantity, steps)

  var shares = List<Share>()
  shares.reserve(steps.size)
  for at, step in steps {
    // The shares so far are those of the steps so far, and so are in order too.
    invariant are_shares_of(shares, quantity, steps[..at]) and shares_in_order(shares)

    var share = Share.of(step, quantity)
    share.net -= repeated_by_catch_up(share, shares, remainders)
    share.net -= repeated_by_standstill(share, shares)
    shares.push(share)
  }

  shares
}

// A catch-up repeats what the session has for the gap before it, beyond its own device's count.
fn repeated_by_catch_up(share: Share, others: [Share], remainders: [Share]) -> Size {
  claim result <= share.recorded and result <= (share.catch_up?.count else 0)

  catch_up = share.catch_up else return 0
  rest = ending_after(others, catch_up.since)
  in_gap = net_of(rest[..rest.partition_point(each => each.end <= share.start)])
    + remainders.sum(each => if catch_up.since < each.end <= share.start { each.net } else { 0 })
  min(max(0, in_gap - catch_up.in_gap), min(catch_up.count, share.recorded))
}

// The step that ends a standstill repeats what the earlier ones measured meanwhile. Any of those
// that ends a standstill itself counts whole.
fn repeated_by_standstill(share: Share, earlier: [Share]) -> Size {
  claim if share.since >= share.start { result == 0 }
  claim if share.since < share.start and shares_in_order(earlier) {
    result == min(share.recorded, measured_since(share.since, earlier))
  }

  if not share.ends_standstill() { return 0 }
  meanwhile = ending_after(earlier, share.since)
    .sum(each => if each.ends_standstill() { each.recorded } else { each.net })
  min(share.recorded, meanwhile)
}

// The steps must be the whole session's, since a less trusted device may have counted in a gap too.
fn remainders_of(
  split_gaps: [List<Step>],
  quantity: Quantity,
  recordings: [Recording],
  shares: [Share],
) -> List<Share> {
  proved require shares_in_order(shares) and are_counted_by(split_gaps, recordings)
  proved require quantity == :distance or every share in shares { share.since == share.start }
  claim are_left_by(result, quantity, recordings, shares)
  claim result.size == split_gaps.sum(own => own.size)

  standstill_ends = shares.filter(share => share.ends_standstill() and share.net > 0)
  var found = List<Share>()
  for source, own in split_gaps {
    invariant are_left_by(found, quantity, recordings, shares)

    for step in own {
      gap = Share.of(step, quantity)
      left = left_of(gap, shares, found)
        - repeated_by_catch_up(gap, shares, found)
        - repeated_later(gap, recordings[source], shares, standstill_ends)
      remainder = Share { ..gap, net: max(0, left) }
      prove is_share_of(remainder, quantity, step)
      found.push(remainder)
    }
  }

  found
}

// What the gap has beyond the steps and the earlier remainders that have any of its time.
fn left_of(gap: Share, shares: [Share], earlier: [Share]) -> Int {
  proved require shares_in_order(shares)
  claim result == left_by(gap, shares, earlier)

  rest = ending_after(shares, gap.since)
  gap.recorded
    - net_of(rest[..rest.partition_point(each => each.start < gap.end)])
    - earlier.sum(other => if other.since < gap.end and gap.since < other.end {
      other.net
    } else {
      0
    })
}

// A standstill that outlasts the gap may end with some of the gap's ground. That's what the session
// has from the gap to the standstill's end, beyond what the gap's own device measured in that time.
fn repeated_later(gap: Share, own: Recording, shares: [Share], standstill_ends: [Share]) -> Size {
  claim result == 0 or not standstill_ends.is_empty()

  last = standstill_ends.last_where(share => share.since < gap.end <= share.start) else return 0
  rest = shares[shares.partition_point(each => each.start < gap.end)..]
  counted = net_of(rest[..rest.partition_point(each => each.end <= last.end)])
  max(0, counted - (own.distance_at(last.end) - own.distance_at(gap.end)))
}

// What's left of a step's count without its catch-up, for a session that has just the `earlier`
// steps so far. No ledger has been made of those, so their own catch-ups are still in them.
pub fn less_catch_up(step: Step, quantity: Quantity, earlier: [Step]) -> Size {
  claim is_less_catch_up(result, step, quantity)

  share = Share.of(step, quantity)
  catch_up = share.catch_up else return share.recorded
  in_gap = recorded_between(earlier, quantity, catch_up.since, share.start).map(each => {
    meanwhile = recorded_between(earlier, quantity, each.since, each.start)
    Share { ..each, net: each.recorded - repeated_by_standstill(each, meanwhile) }
  })

  share.recorded - repeated_by_catch_up(share, in_gap, [])
}

// The shares of the steps that end in this time, with nothing taken off.
fn recorded_between(steps: [Step], quantity: Quantity, start: Moment, end: Moment) -> List<Share> {
  rest = steps[steps.partition_point(step => step.end <= start)..]
  rest[..rest.partition_point(step => step.end <= end)].map(step => Share.of(step, quantity))
}

fn ending_after(shares: [Share], moment: Moment) -> [Share] {
  shares[shares.partition_point(share => share.end <= moment)..]
}

fn net_of(shares: [Share]) -> Int { shares.sum(share => share.net) }

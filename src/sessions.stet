// One session: its recordings, the steps that are pieced together from them, and its totals.
import time
import ./conditions { Conditions }
import ./ledger { Ledger, counts_once, loses_nothing }
import ./merging { Merged, are_unmixed, merge, none_ends_standstill }
import ./recording { Recording }
import ./thresholds { Thresholds }
import ./timeline { Step, distance_in, ends_no_standstill, in_order, pushes_in }
import ./trust { by_trust }

pub type Session {
  pub readonly date: time.Date,
  pub readonly recordings: List<Recording>,  // The most trusted is first.
  pub readonly steps: Frozen<List<Step>>,
  pub readonly own_steps: List<Frozen<List<Step>>>,  // These two have a list for each recording.
  pub readonly split_gaps: List<List<Step>>,
  pub readonly pushes: Ledger,
  pub readonly distance: Ledger,
} where recordings.size > 0
  claim in_order(@steps)
  claim any earliest in @recordings {
    @date == earliest.date and every each in @recordings { earliest.start() <= each.start() }
  }

  // A lone recording's session has just what it counted, and another device takes none of it away.
  claim if @recordings.size == 1 {
    pushes_in(@steps) == @recordings[0].pushes()
      and distance_in(@steps) == @recordings[0].distance()
      and @pushes.remainders.is_empty()
      and @distance.remainders.is_empty()
  }

  claim pushes_in(@steps) >= @recordings[0].pushes()
  claim distance_in(@steps) >= @recordings[0].distance()

  // Two devices' counts for the same time are never added together.
  claim are_unmixed(@steps, @recordings)
  claim counts_once(@pushes, :pushes, @recordings, @steps)
  claim counts_once(@distance, :distance, @recordings, @steps)

  claim loses_nothing(@pushes, :pushes, @recordings)
  claim loses_nothing(@distance, :distance, @recordings)

  claim if every each in @recordings { ends_no_standstill(each) } { none_ends_standstill(@steps) }

// If the devices' notes disagree, the most trusted one's stand.
pub fn Session.conditions(self) -> Conditions { @recordings[0].conditions }

pub fn Session.elapsed(self) -> Duration {
  if @steps.is_empty() { 0s } else { @steps[@steps.size - 1].end - @steps[0].start }
}

// The `earlier` recordings give it nothing but their hills.
pub fn Session.new(
  take recordings: List<Recording>,
  thresholds: Thresholds,
  earlier: [Recording] = [],
) -> Session {
  claim result.recordings == by_trust(old recordings, thresholds)

  ranked = by_trust(recordings, thresholds)
  date = ranked.min_by(recording => recording.start())?.date else panic("a group isn't empty")
  Merged { steps, own_steps, split_gaps } = take merge(ranked, earlier, thresholds)
  Session {
    date,
    pushes: Ledger(:pushes, ranked, steps, split_gaps),
    distance: Ledger(:distance, ranked, steps, split_gaps),
    recordings: ranked,
    steps,
    own_steps,
    split_gaps,
  }
}

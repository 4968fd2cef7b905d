// Says which of a session's recordings is trusted most, and whose terrain is known.
import ./recording { Recording }
import ./thresholds { Thresholds }
import ./timeline

// Returns the recordings of one session, with the most trusted first.
pub fn by_trust(take recordings: List<Recording>, thresholds: Thresholds) -> List<Recording> {
  claim is_permutation(result, old recordings)

  // Rollers need no heights, so their terrain is always known. But the most trusted recording names
  // the venue, and one that's noted as rollers isn't to come before one that measured a track.
  is_measured = has_measured_track(recordings)
  recordings.sort_by(
    recording => (
      Int(timeline.counter_of(recording, thresholds)),
      not if is_measured { recording.has_altimeter() } else { knows_terrain_alone(recording) },
      -(recording.end() - recording.start()).ms(),
      -recording.samples.size,
      recording.file[..],
    )
  )

  recordings
}

// True if the recording is on rollers, or has heights that change and didn't stick. If none of its
// peers measured a track, it's enough to be on a track, or to have any heights that didn't stick.
pub spec fn is_terrain_known(recording: Recording, peers: [Recording]) -> Bool {
  venue = recording.conditions.venue
  not recording.is_stuck
    and (venue == :roller
      or recording.has_altimeter()
      or ((venue == :track or recording.profile.size > 0)
        and every peer in peers { peer.conditions.venue != :track or not peer.has_altimeter() }))
}

// Only a recording that knows its terrain can time an effort, or say that a step was level. A track
// with no heights is taken to be level, but not if one of the session's devices measured it.
pub fn knows_terrain(recording: Recording, peers: [Recording]) -> Bool {
  claim result == is_terrain_known(recording, peers)

  if recording.is_on_rollers() or recording.has_altimeter() { return true }
  knows_terrain_alone(recording) and not has_measured_track(peers)
}

fn knows_terrain_alone(recording: Recording) -> Bool {
  recording.conditions.venue != :road or recording.has_heights()
}

fn has_measured_track(recordings: [Recording]) -> Bool {
  recordings.any(each => each.conditions.venue == :track and each.has_altimeter())
}

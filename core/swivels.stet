// Searches a whole show for lamps that swivel while lit.

import ./lamp { LampTracks }
import ./plot { LampNumber }
import ./schedule { Schedule }
import ./units { CueNumber, Time }

// A cue that pans or tilts a lamp while it's lit.
pub data LitSwivel {
  cue: CueNumber,
  lamp: LampNumber,
  // How far into the cue that first happens.
  elapsed_ms: Int,
}

pub fn find_all(schedule: Schedule, lamps: [LampTracks]) -> List<LitSwivel> {
  first_seen = first_times_seen(lamps)
  var found = List<LitSwivel>()
  for slot in schedule.slots {
    times = first_seen.get(slot.cue) else continue
    for lamp, time in times {
      found.push(LitSwivel { cue: slot.cue, lamp, elapsed_ms: time - slot.start })
    }
  }

  found
}

// For each cue, returns the first time that it swivels each lamp while that's lit.
fn first_times_seen(lamps: [LampTracks]) -> Map<CueNumber, Map<LampNumber, Time>> {
  var first_seen = Map<CueNumber, Map<LampNumber, Time>>()
  for lamp in lamps {
    for movement in lamp.pan.movements() + lamp.tilt.movements() {
      time = lamp.intensity.first_above_zero(movement.start, movement.end) else continue
      edit first = first_seen.get_or_insert(movement.cue, Map()).get_or_insert(lamp.number, time)
      first = min(first, time)
    }
  }

  first_seen
}

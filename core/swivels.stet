// Searches a whole show for lamps that swivel while lit.

import ./lamp { LampTracks }
import ./plot { LampNumber }
import ./schedule { Schedule, Slot }
import ./units { CueNumber, Time, end_of_time }

// A cue that pans or tilts a lamp while it's lit.
pub data LitSwivel {
  cue: CueNumber,
  lamp: LampNumber,
  // How far into the cue that first happens.
  elapsed_ms: Int,
}

// True if the lamp is lit at this time, and the cue is panning or tilting it.
pub spec fn is_lit_swivel(lamp: LampTracks, cue: CueNumber, time: Time) -> Bool {
  opaque

  lamp.intensity.reading_at(time).level > 0
    and (lamp.pan.is_moved_by(cue, time) or lamp.tilt.is_moved_by(cue, time))
}

// True if this names the slot's cue and the lamp, and there's a lit swivel at the time it gives.
pub spec fn LitSwivel.happens(self, slot: Slot, lamp: LampTracks) -> Bool {
  time = slot.start + @elapsed_ms
  @cue == slot.cue
    and @lamp == lamp.number
    and 0 <= time <= end_of_time
    and is_lit_swivel(lamp, @cue, time)
}

// True if the report has the slot's cue swivelling the lamp at this time or sooner.
pub spec fn is_reported(report: [LitSwivel], slot: Slot, lamp: LampNumber, time: Int) -> Bool {
  any swivel in report {
    swivel.cue == slot.cue and swivel.lamp == lamp and slot.start + swivel.elapsed_ms <= time
  }
}

pub fn find_all(schedule: Schedule, lamps: [LampTracks]) -> List<LitSwivel> {
  claim every swivel in result {
    any slot in schedule.slots {
      any lamp in lamps { swivel.happens(slot, lamp) }
    }
  }

  claim every slot in schedule.slots {
    every lamp in lamps {
      every time: Time {
        if is_lit_swivel(lamp, slot.cue, time) { is_reported(result, slot, lamp.number, time) }
      }
    }
  }

  first_seen = first_times_seen(lamps)
  var found = List<LitSwivel>()
  for index, slot in schedule.slots {
    invariant every done in schedule.slots[..index] {
      every lamp: LampNumber {
        if seen_at(first_seen, done.cue, lamp) is some(time) {
          is_reported(found, done, lamp, time)
        }
      }
    }

    times = first_seen.get(slot.cue) else continue
    spec before = found
    for lamp, time in times {
      invariant before.is_prefix_of(found)
      invariant every number, first in times {
        _rest.has(number) or is_reported(found, slot, number, first)
      }

      prove seen_at(first_seen, slot.cue, lamp) == time
      found.push(LitSwivel { cue: slot.cue, lamp, elapsed_ms: time - slot.start })
    }
  }

  found
}

type FirstSeen = Map<CueNumber, Map<LampNumber, Time>>

spec fn seen_at(first_seen: FirstSeen, cue: CueNumber, lamp: LampNumber) -> Time? {
  (try first_seen.get(cue)).get(lamp)
}

spec fn is_seen_by(first_seen: FirstSeen, cue: CueNumber, lamp: LampNumber, time: Time) -> Bool {
  seen_at(first_seen, cue, lamp) is some(first) and first <= time
}

spec fn invents_nothing(first_seen: FirstSeen, lamps: [LampTracks]) -> Bool {
  every cue: CueNumber {
    every number: LampNumber {
      if seen_at(first_seen, cue, number) is some(time) {
        any lamp in lamps { lamp.number == number and is_lit_swivel(lamp, cue, time) }
      }
    }
  }
}

spec fn misses_nothing(first_seen: FirstSeen, lamp: LampTracks) -> Bool {
  every cue: CueNumber {
    every time: Time {
      if is_lit_swivel(lamp, cue, time) { is_seen_by(first_seen, cue, lamp.number, time) }
    }
  }
}

// For each cue, returns the first time that it swivels each lamp while that's lit.
fn first_times_seen(lamps: [LampTracks]) -> FirstSeen {
  claim invents_nothing(result, lamps)
  claim every lamp in lamps { misses_nothing(result, lamp) }

  var first_seen: FirstSeen = Map()
  for index, lamp in lamps {
    movements = lamp.pan.movements() + lamp.tilt.movements()
    for done, movement in movements {
      invariant every earlier in 0..index { misses_nothing(first_seen, lamps[earlier]) }
      invariant every earlier in 0..done {
        every time: Time {
          if movements[earlier].covers(time) and lamp.intensity.reading_at(time).level > 0 {
            is_seen_by(first_seen, movements[earlier].cue, lamp.number, time)
          }
        }
      }

      time = lamp.intensity.first_above_zero(movement.start, movement.end) else continue
      keep_earliest(edit first_seen, movement.cue, lamp.number, time)
    }
  }

  first_seen
}

fn keep_earliest(edit first_seen: FirstSeen, cue: CueNumber, lamp: LampNumber, time: Time) {
  claim every any_cue: CueNumber {
    every any_lamp: LampNumber {
      before = seen_at(old first_seen, any_cue, any_lamp)
      seen_at(first_seen, any_cue, any_lamp)
        == if any_cue == cue and any_lamp == lamp { min(before else time, time) } else { before }
    }
  }

  edit first = first_seen.get_or_insert(cue, Map()).get_or_insert(lamp, time)
  first = min(first, time)
}

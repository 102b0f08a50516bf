// Puts a lamp's changes on the timeline.

import ./plot { Aim }
import ./rig { LampChanges }
import ./schedule { Schedule }
import ./track { Move }
import ./written { CueChange }

// One lamp's moves, in cue order.
pub data LampMoves { home: Aim?, intensity: List<Move>, pan: List<Move>, tilt: List<Move> }

pub fn LampMoves.new(lamp: LampChanges, schedule: Schedule) -> LampMoves {
  LampMoves {
    home: lamp.home,
    intensity: lamp.intensity.map(each => as_written(each, schedule)),
    pan: lamp.pan.map(each => as_written(each, schedule)),
    tilt: lamp.tilt.map(each => as_written(each, schedule)),
  }
}

pub fn as_written(asked: CueChange, schedule: Schedule) -> Move {
  CueChange { index, change } = asked
  slot = schedule.slots[index]
  start = slot.start + change.delay_ms
  Move { cue: slot.cue, start, duration: change.fade_ms, target: change.level }
}

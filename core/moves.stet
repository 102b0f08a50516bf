// Puts a lamp's changes on the timeline, with its turns made.

import ./plot { Aim }
import ./rig { LampChanges }
import ./schedule { Schedule }
import ./track { Move }
import ./turns { Turns, made }
import ./written { CueChange }

// One lamp's moves, in cue order.
pub data LampMoves { home: Aim?, intensity: List<Move>, pan: List<Move>, tilt: List<Move> }

pub fn LampMoves.new(lamp: LampChanges, turns: Turns, schedule: Schedule) -> LampMoves {
  LampMoves {
    home: lamp.home,
    intensity: lamp.intensity.map(each => as_written(each, schedule)),
    pan: lamp.pan.map(each => as_turned(each, turns, schedule)),
    tilt: lamp.tilt.map(each => as_turned(each, turns, schedule)),
  }
}

pub fn as_written(asked: CueChange, schedule: Schedule) -> Move {
  CueChange { index, change } = asked
  slot = schedule.slots[index]
  start = slot.start + change.delay_ms
  Move { cue: slot.cue, start, duration: change.fade_ms, target: change.level }
}

// A turn replaces the delay and the fade of its cue's pan or tilt.
fn as_turned(asked: CueChange, turns: Turns, schedule: Schedule) -> Move {
  move = as_written(asked, schedule)
  turn = made(turns, asked.index) else return move
  Move { ..move, start: schedule.time_of(turn.start), duration: turn.length_ms }
}

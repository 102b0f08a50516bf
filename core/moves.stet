// Puts a lamp's changes on the timeline, along with the turns that run.

import ./plot { Control }
import ./schedule { Schedule, is_timed_as_played }
import ./track { Move }
import ./turning { LampPlot }
import ./turns { Turns, are_plotted }
import ./units { Milliseconds }
import ./written { CueChange }

// Returns one control's moves, in cue order.
pub fn place(
  changes: [CueChange],
  control: Control,
  turns: Turns,
  schedule: Schedule,
  plot: ProofOnly<LampPlot>,
  turning_ms: ProofOnly<List<Int>>,
) -> List<Move> {
  proved require is_timed_as_played(schedule.slots, plot.cues, turning_ms)
  proved require changes == plot.changes_before(control, plot.cues.size)
  proved require are_plotted(turns, plot, plot.cues.size) and plot.is_timed_by(turning_ms)

  claim result == plot.moves(turning_ms, control, plot.cues.size)

  var moves = List<Move>()
  moves.reserve(changes.size)
  for done, asked in changes {
    invariant moves == plot.moves(turning_ms, control, written.cues_covered(changes, done))

    proof turning.nothing_between(plot, turning_ms, control, done)
    move = as_written(asked, schedule)
    if control is not :intensity and turns.get(asked.index) is some(turn) and turn.runs() {
      proof turning.stops_in_time(plot, turning_ms, asked.index)
      start = schedule.time_of(turn.start)
      cut_ms = Milliseconds(turn.late_ms)
      moves.push(Move { ..move, start, duration: turn.length_ms, cut_ms })

      // Only a whole turn replaces the written change.
      if turn.is_whole() { continue }
    }

    moves.push(move)
  }

  proof turning.nothing_between(plot, turning_ms, control, changes.size)
  moves
}

pub fn as_written(asked: CueChange, schedule: Schedule) -> Move {
  proved require schedule.slots.get(asked.index) is some(own)
    and own.start + asked.change.delay_ms + asked.change.fade_ms <= own.end

  CueChange { index, change } = asked
  slot = schedule.slots[index]
  start = slot.start + change.delay_ms
  Move { cue: slot.cue, start, duration: change.fade_ms, target: change.level }
}

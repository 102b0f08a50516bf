// Lists a whole show's turns for the caller.

import ./lamp { LampTracks }
import ./plot { LampNumber }
import ./schedule { Schedule }
import ./turns { Turn, Turns, are_within }
import ./units { CueNumber }

// A cue's wish to have a lamp aimed before it comes up.
pub data WantedTurn { cue: CueNumber, lamp: LampNumber, length_ms: Int, outcome: TurnOutcome }

// A turn that isn't made says how many milliseconds too late it would end.
pub type TurnOutcome = made(TurnStart) | too_late(Int)

// Where to jump to see a turn begin: the latest cue to have started then, and the time into it.
pub data TurnStart { cue: CueNumber, elapsed_ms: Int }

// `by_lamp` has each lamp's turns, in the same order as `lamps`.
pub fn list_all(schedule: Schedule, lamps: [LampTracks], by_lamp: [Turns]) -> List<WantedTurn> {
  proved require by_lamp.size == lamps.size and every each in by_lamp { are_within(each, schedule) }

  var report = List<WantedTurn>()
  for position, turns in by_lamp {
    for index, turn in turns {
      report.push(WantedTurn {
        cue: schedule.slots[index].cue,
        lamp: lamps[position].number,
        length_ms: turn.length_ms,
        outcome: outcome(turn, schedule),
      })
    }
  }

  report.sort_by(each => each.cue)
  report
}

fn outcome(turn: Turn, schedule: Schedule) -> TurnOutcome {
  proved require turn.start.go < schedule.slots.size

  if not turn.is_made() { return :too_late(turn.late_ms) }

  time = schedule.time_of(turn.start)
  latest = schedule.latest_at(time)
  :made(TurnStart { cue: latest.cue, elapsed_ms: time - latest.start })
}

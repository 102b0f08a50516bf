// Lists a whole show's turns for the caller.

import ./lamp { LampTracks }
import ./plot { LampNumber }
import ./schedule { Schedule, Slot }
import ./turns { Turn, Turns, are_within }
import ./units { CueNumber }

// A cue's wish to have a lamp aimed before it comes up.
pub data WantedTurn { cue: CueNumber, lamp: LampNumber, length_ms: Int, outcome: TurnOutcome }

// A turn is `made` if the whole of it fits. One that doesn't fit says how many milliseconds too
// late it would end. If that's less than its length, it's cut short when its cue starts. Otherwise,
// none of it runs.
pub type TurnOutcome = made(TurnStart) | too_late(Int)

// Where to jump to see a turn begin: the latest cue to have started then, and the time into it.
pub data TurnStart { cue: CueNumber, elapsed_ms: Int }

// True if the entry describes this turn, which the cue at `index` wants.
pub spec fn WantedTurn.describes(
  self,
  lamp: LampNumber,
  index: Int,
  turn: Turn,
  slots: [Slot],
) -> Bool {
  @cue == slots.get(index)?.cue
    and @lamp == lamp
    and @length_ms == turn.length_ms
    and @outcome.is_of(turn, slots)
}

spec fn TurnOutcome.is_of(self, turn: Turn, slots: [Slot]) -> Bool {
  opaque

  go = slots.get(turn.start.go) else return false
  time = go.start + turn.start.elapsed_ms
  match self {
    :too_late(ms) => not turn.is_whole() and ms == turn.late_ms
    :made(start) => turn.is_whole()
      and (any slot in slots {
        slot.cue == start.cue and slot.start + start.elapsed_ms == time
      })
      and (every slot in slots { (slot.start <= time) == (slot.cue <= start.cue) })
  }
}

// `by_lamp` has each lamp's turns, in the same order as `lamps`.
pub fn list_all(schedule: Schedule, lamps: [LampTracks], by_lamp: [Turns]) -> List<WantedTurn> {
  proved require by_lamp.size == lamps.size and every each in by_lamp { are_within(each, schedule) }

  claim lists_exactly(result, schedule.slots, lamps, by_lamp)

  var report = List<WantedTurn>()
  for position, turns in by_lamp {
    invariant lists_exactly(report, schedule.slots, lamps, by_lamp[..position])

    report.append(list_one(schedule, lamps[position].number, turns))
  }

  report.sort_by(each => each.cue)
  report
}

// True if the report has every turn, and nothing else.
pub spec fn lists_exactly(
  report: [WantedTurn],
  slots: [Slot],
  lamps: [LampTracks],
  by_lamp: [Turns],
) -> Bool {
  require by_lamp.size <= lamps.size

  invents_nothing = every entry in report {
    any position, turns in by_lamp { is_among(entry, slots, lamps[position].number, turns) }
  }

  invents_nothing
    and every position, turns in by_lamp { has_all(report, slots, lamps[position].number, turns) }
}

pub spec fn is_among(entry: WantedTurn, slots: [Slot], lamp: LampNumber, turns: Turns) -> Bool {
  any index, turn in turns { entry.describes(lamp, index, turn, slots) }
}

pub spec fn has_all(report: [WantedTurn], slots: [Slot], lamp: LampNumber, turns: Turns) -> Bool {
  every index, turn in turns {
    any entry in report { entry.describes(lamp, index, turn, slots) }
  }
}

fn list_one(schedule: Schedule, lamp: LampNumber, turns: Turns) -> List<WantedTurn> {
  proved require are_within(turns, schedule)

  claim every entry in result { is_among(entry, schedule.slots, lamp, turns) }
  claim has_all(result, schedule.slots, lamp, turns)

  turns.map((index, turn) => WantedTurn {
    cue: schedule.slots[index].cue,
    lamp,
    length_ms: turn.length_ms,
    outcome: outcome(turn, schedule),
  })
}

fn outcome(turn: Turn, schedule: Schedule) -> TurnOutcome {
  proved require turn.start.go < schedule.slots.size

  claim result.is_of(turn, schedule.slots)

  if not turn.is_whole() { return :too_late(turn.late_ms) }

  time = schedule.time_of(turn.start)
  latest = schedule.latest_at(time)
  :made(TurnStart { cue: latest.cue, elapsed_ms: time - latest.start })
}

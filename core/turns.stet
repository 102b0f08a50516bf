// Decides which cues want a lamp turned beforehand, in the dark, and when each turn can begin.

import ./light { Light }
import ./moves
import ./problem { Problem }
import ./rig { LampChanges }
import ./schedule { Instant, Schedule, Slot }
import ./units { Level, Milliseconds, end_of_time }
import ./written { CueChange }

pub data Turn {
  start: Instant,
  length_ms: Milliseconds,
  // How long after its cue starts it would end, or 0 if it's in time.
  late_ms: Int,
}

pub fn Turn.is_made(self) -> Bool { @late_ms == 0 }

// When it ends, counted from the same GO as its start.
fn Turn.end_ms(self) -> Int { @start.elapsed_ms + @length_ms }

// One lamp's wanted turns, by the positions of their cues.
pub type Turns = Map<Size, Turn>

pub fn made(turns: Turns, index: Size) -> Turn? {
  turn = try turns.get(index)
  if turn.is_made() { turn } else { none }
}

// The schedule is the one in which no GO waits for a turn.
pub fn plan(lamp: LampChanges, schedule: Schedule) -> Turns fails Problem {
  var turns: Turns = Map()
  if lamp.travel_ms is none { return turns }

  var light = Light.new(), is_left_dark = true
  for asked in lamp.intensity {
    slot = schedule.slots[asked.index]
    comes_up = is_left_dark and asked.change.level > 0
    if comes_up and wanted(lamp, slot, light, turns, schedule) is some(turn) {
      if turn.is_made() and turn.end_ms() >= end_of_time { fail :show_too_long(slot.cue) }
      turns[asked.index] = turn
    }

    light.add(moves.as_written(asked, schedule))
    is_left_dark = asked.change.level == 0
  }

  turns
}

// Returns the turn, if any, for a cue that brings up a dark lamp. `light` and `turns` are those of
// the earlier cues.
fn wanted(lamp: LampChanges, slot: Slot, light: Light, turns: Turns, schedule: Schedule) -> Turn? {
  home = try lamp.home
  travel_ms = try lamp.travel_ms
  pan = Axis.new(home.pan, lamp.pan, slot.index, turns, schedule)
  tilt = Axis.new(home.tilt, lamp.tilt, slot.index, turns, schedule)
  distance = max(pan.distance, tilt.distance)
  if distance == 0 or pan.is_live or tilt.is_live { return none }

  length_ms = Milliseconds((Int(travel_ms) * distance).ceil_div(65535))
  start = max(schedule.instant_at(light.dark_from()), max(pan.free_from, tilt.free_from))

  // A turn can't be late if there's a GO to wait for it.
  due = schedule.instant_in(slot, slot.start)
  late_ms = if start.go < due.go { 0 } else { start.elapsed_ms + length_ms - due.elapsed_ms }
  Turn { start, length_ms, late_ms: max(late_ms, 0) }
}

// A head's pan or its tilt, as one cue finds it.
data Axis {
  // How far the cue takes it from where the earlier cues leave it.
  distance: Level = 0,
  is_live: Bool = false,
  // When the last of the earlier cues' changes ends.
  free_from: Instant = Instant { go: 0, elapsed_ms: 0 },
}

fn Axis.new(
  home: Level,
  changes: [CueChange],
  index: Size,
  turns: Turns,
  schedule: Schedule,
) -> Axis {
  var axis = Axis {}, from = home
  earlier = changes.partition_point(each => each.index < index)
  if changes.get(earlier - 1) is some(last) {
    from = last.change.level
    axis.free_from = end_of(last, turns, schedule)
  }

  if changes.get(earlier) is some(own) and own.index == index {
    axis.distance = Level((Int(own.change.level) - from).abs())
    axis.is_live = own.change.is_live
  }

  axis
}

fn end_of(asked: CueChange, turns: Turns, schedule: Schedule) -> Instant {
  if made(turns, asked.index) is some(turn) {
    return Instant { ..turn.start, elapsed_ms: turn.end_ms() }
  }

  move = moves.as_written(asked, schedule)
  schedule.instant_in(schedule.slots[asked.index], move.start + move.duration)
}

// Returns, for each manual cue's position, how long after its GO the heads stop turning.
pub fn turning_ms(by_lamp: [Turns], cue_count: Size) -> List<Int> {
  var longest = List.filled(cue_count, 0)
  for turns in by_lamp {
    for _, turn in turns {
      go = turn.start.go
      if turn.is_made() { longest[go] = max(longest[go], turn.end_ms()) }
    }
  }

  longest
}

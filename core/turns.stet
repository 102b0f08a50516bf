// Decides which cues want a lamp turned beforehand, in the dark, and when each turn can begin.
//
// A turn that's *wanted* may be *whole*, be *cut short* by its cue, or have no time to begin. In
// the first two cases it *runs*. Only the report says `made`, which is its word for a whole turn.

import ./light { Light }
import ./moves
import ./plot { Aim, Control, Cue, Lamp }
import ./problem { Problem }
import ./rig { LampChanges, Rig }
import ./schedule { Mark, Schedule, Slot, is_timed_as_played }
import ./turning { LampPlot, PlottedTurn, turning_times }
import ./units { Level, Milliseconds, end_of_time }
import ./valid
import ./written { CueChange }

pub data Turn {
  start: Mark,
  length_ms: Milliseconds,
  // How long after its cue starts it would end, or 0 if it's in time.
  late_ms: Int,
}

pub fn Turn.is_whole(self) -> Bool { @late_ms == 0 }

// True if it can begin before its cue starts. Unless it's whole, it's cut short when that happens.
pub fn Turn.runs(self) -> Bool { @is_whole() or @late_ms < @length_ms }

// When the whole turn ends, counted from the same GO as its start.
fn Turn.end_ms(self) -> Int { @start.elapsed_ms + @length_ms }

// One lamp's wanted turns, by the positions of their cues.
pub type Turns = Map<Size, Turn>

pub spec fn Turn.plotted(self) -> PlottedTurn {
  PlottedTurn { start: @start.plotted(), length_ms: @length_ms, late_ms: @late_ms }
}

// True if these are just the turns that the plot's first `count` cues want.
pub spec fn are_plotted(turns: Turns, plot: LampPlot, count: Int) -> Bool {
  require count <= plot.cues.size

  every index: Size {
    turns.get(index)?.plotted() == if index < count { plot.turn(index) } else { none }
  }
}

// True if the schedule has every cue that the turns refer to.
pub spec fn are_within(turns: Turns, schedule: Schedule) -> Bool {
  every index, turn in turns {
    index < schedule.slots.size and turn.start.go < schedule.slots.size
  }
}

spec fn can_be_timed(turns: Turns) -> Bool {
  every _, turn in turns { not turn.is_whole() or turn.end_ms() < end_of_time }
}

fn whole(turns: Turns, index: Size) -> Turn? {
  turn = try turns.get(index)
  if turn.is_whole() { turn } else { none }
}

// A whole show's turns.
pub data Plan {
  // In the order that the lamps were given.
  by_lamp: List<Turns>,
  // For each manual cue's position, how long after its GO the heads stop turning.
  turning_ms: List<Int>,
}

// True if it has just the turns that the cues want of the rig's lamps.
pub spec fn Plan.is_for(self, rig: Rig, cues: [Cue]) -> Bool {
  @turning_ms == turning_times(rig.written_lamps, rig.written_presets, cues)
    and @by_lamp.size == rig.lamps.size
    and every position, turns in @by_lamp {
      are_plotted(turns, rig.plot(position, cues), cues.size)
    }
}

// The schedule is the one in which no GO waits for a turn.
pub fn Plan.new(rig: Rig, schedule: Schedule, cues: ProofOnly<List<Cue>>) -> Plan fails Problem {
  spec lamps = rig.written_lamps
  spec presets = rig.written_presets

  proved require is_timed_as_played(schedule.slots, cues, []) and rig.has_changes_of(cues)
  proved require valid.are_valid_lamps(lamps)

  claim succeeds or not valid.can_be_timed(cues, turning_times(lamps, presets, cues))
  claim if succeeds { result.is_for(rig, cues) }

  var by_lamp = List<Turns>(), turning_ms = List.filled(schedule.slots.size, 0)
  for position in 0..rig.lamps.size {
    invariant by_lamp.size == position
      and every done, each in by_lamp { are_plotted(each, rig.plot(done, cues), cues.size) }

    invariant turning_ms.size == cues.size and every go, ms in turning_ms {
      ms == turning.turning_after(lamps, presets, cues, go, position)
    }

    spec plot = rig.plot(position, cues)
    proof turning.every_turn_can_be_timed(lamps, presets, cues, position)
    turns = plan_lamp(rig.lamps.value_at(position), schedule, proof_only(plot))
    wait_for(edit turning_ms, turns, proof_only(plot))
    by_lamp.push(turns)
  }

  Plan { by_lamp, turning_ms }
}

data Head { home: Aim, travel_ms: Milliseconds }

// Returns the lamp's head, if that can turn in the dark. One that's parked above 0 is never dark.
fn turning_head(lamp: Lamp) -> Head? {
  if lamp.parked_intensity is some(level) and level > 0 { return none }
  Head { home: try lamp.home, travel_ms: try lamp.travel_ms }
}

fn plan_lamp(changes: LampChanges, schedule: Schedule, plot: ProofOnly<LampPlot>) -> Turns
    fails Problem {
  proved require is_timed_as_played(schedule.slots, plot.cues, [])
  proved require changes.are_from(plot) and valid.has_valid_travel(plot.lamp)

  claim if succeeds { are_plotted(result, plot, plot.cues.size) }
  claim succeeds or any index in 0..plot.cues.size {
    plot.whole_turn(index) is some(turn) and turn.end().elapsed_ms >= end_of_time
  }

  var turns: Turns = Map()
  head = turning_head(changes.lamp) else return turns

  var light = Light.new(), is_left_dark = true
  for done, asked in changes.intensity {
    spec count = written.cues_covered(changes.intensity, done)

    invariant are_plotted(turns, plot, count) and can_be_timed(turns)
    invariant light.moves == plot.moves([], :intensity, count)
    invariant is_left_dark == (done == 0 or changes.intensity[done - 1].change.level == 0)

    proof turning.nothing_between(plot, [], :intensity, done)
    proof turning.changes_around(plot, :intensity, asked.index, done)
    prove are_plotted(turns, plot, asked.index)
    slot = schedule.slots[asked.index]
    comes_up = is_left_dark and asked.change.level > 0
    if comes_up and wanted(head, changes, slot, light, turns, schedule, plot) is some(turn) {
      if turn.is_whole() and turn.end_ms() >= end_of_time { fail :show_too_long(slot.cue) }
      turns[asked.index] = turn
    }

    move = moves.as_written(asked, schedule)
    prove plot.placed([], :intensity, asked.index) == [move]
    light.add(move)
    is_left_dark = asked.change.level == 0
  }

  proof turning.nothing_between(plot, [], :intensity, changes.intensity.size)
  turns
}

// Returns the turn, if any, for a cue that brings up a dark lamp. `light` and `turns` are those of
// the earlier cues.
fn wanted(
  head: Head,
  changes: LampChanges,
  slot: Slot,
  light: Light,
  turns: Turns,
  schedule: Schedule,
  plot: ProofOnly<LampPlot>,
) -> Turn? {
  proved require is_timed_as_played(schedule.slots, plot.cues, [])
    and schedule.slots.get(slot.index) == slot
  proved require changes.are_from(plot) and valid.has_valid_travel(plot.lamp)
  proved require are_plotted(turns, plot, slot.index) and can_be_timed(turns)
  proved require light.moves == plot.moves([], :intensity, slot.index) and plot.comes_up(slot.index)
  proved require turning_head(plot.lamp) == head

  claim result?.plotted() == plot.turn(slot.index)

  Head { home, travel_ms } = head
  pan = Axis.new(home.pan, changes.pan, slot.index, turns, schedule, plot, proof_only(:pan))
  tilt = Axis.new(home.tilt, changes.tilt, slot.index, turns, schedule, plot, proof_only(:tilt))
  distance = max(pan.distance, tilt.distance)
  if distance == 0 or pan.is_live or tilt.is_live { return none }

  length_ms = Milliseconds((Int(travel_ms) * distance).ceil_div(65535))
  proof turning.intensity_runs_as_written(plot, [], slot.index)
  dark_and_out = schedule.mark_at(light.dark_and_out_from())
  prove dark_and_out.plotted() == plot.dark_and_out(slot.index)
  start = max(dark_and_out, max(pan.free_from, tilt.free_from))

  // A turn can't be late if there's a GO to wait for it.
  due = schedule.mark_in(slot, slot.start)
  late_ms = if start.go < due.go { 0 } else { start.elapsed_ms + length_ms - due.elapsed_ms }
  Turn { start, length_ms, late_ms: max(late_ms, 0) }
}

// A head's pan or its tilt, as one cue finds it.
data Axis {
  // How far the cue takes it from where the earlier cues leave it.
  distance: Level = 0,
  is_live: Bool = false,
  // When the last of the earlier cues' changes ends.
  free_from: Mark = Mark { go: 0, elapsed_ms: 0 },
}

fn Axis.new(
  home: Level,
  changes: [CueChange],
  index: Size,
  turns: Turns,
  schedule: Schedule,
  plot: ProofOnly<LampPlot>,
  control: ProofOnly<Control>,
) -> Axis {
  proved require is_timed_as_played(schedule.slots, plot.cues, []) and index < plot.cues.size
  proved require home == written.home(plot.lamp, control)
  proved require changes == plot.changes_before(control, plot.cues.size)
  proved require are_plotted(turns, plot, index) and can_be_timed(turns)

  claim result.distance == plot.distance(control, index)
  claim result.is_live == plot.is_live(control, index)
  claim result.free_from.plotted() == plot.free_from(control, index)

  var axis = Axis {}, from = home
  earlier = changes.partition_point(each => each.index < index)
  proof turning.changes_around(plot, control, index, earlier)
  if changes.get(earlier - 1) is some(last) {
    from = last.change.level
    axis.free_from = if whole(turns, last.index) is some(turn) {
      Mark { ..turn.start, elapsed_ms: turn.end_ms() }
    } else {
      move = moves.as_written(last, schedule)
      schedule.mark_in(schedule.slots[last.index], move.start + move.duration)
    }
  }

  if changes.get(earlier) is some(own) and own.index == index {
    axis.distance = Level((Int(own.change.level) - from).abs())
    axis.is_live = own.change.is_live
  }

  axis
}

// Lengthens a plan's `turning_ms` for one more lamp's turns.
fn wait_for(edit turning_ms: List<Int>, turns: Turns, plot: ProofOnly<LampPlot>) {
  proved require turning_ms.size == plot.cues.size and are_plotted(turns, plot, plot.cues.size)

  claim turning_ms.size == plot.cues.size
  claim every go, before in old turning_ms {
    if before >= 0 {
      turning_ms[go] == max(before, plot.turning_after(go, plot.cues.size))
    }
  }

  for index, turn in turns {
    invariant every go, before in old turning_ms {
      before <= turning_ms[go] <= max(before, plot.turning_after(go, plot.cues.size))
    }

    invariant every other, done in turns {
      _rest.has(other) or not done.is_whole() or done.end_ms() <= turning_ms[done.start.go]
    }

    if not turn.is_whole() { continue }
    prove plot.turn_ends_after(turn.start.go, index) == turn.end_ms()
    turning_ms[turn.start.go] = max(turning_ms[turn.start.go], turn.end_ms())
  }
}

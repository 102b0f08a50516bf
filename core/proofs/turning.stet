// Lemmas about the turns that a plot wants.

part of turning

// The cues between two of a control's changes leave it alone. `done` changes come before them.
pub proof fn nothing_between(plot: LampPlot, turning_ms: [Int], control: Control, done: Size) {
  all = plot.changes_before(control, plot.cues.size)

  require plot.cues.size <= Size.max_items(), done <= all.size

  from = written.cues_covered(all, done)
  to = all.get(done)?.index else plot.cues.size
  claim from <= to and every index in from..to { plot.change(control, index) is none }
  claim plot.moves(turning_ms, control, to) == plot.moves(turning_ms, control, from)

  left_alone(plot, turning_ms, control, from, to)
}

proof fn left_alone(plot: LampPlot, turning_ms: [Int], control: Control, from: Size, to: Size) {
  require from <= to <= plot.cues.size
  require every index in from..to { plot.change(control, index) is none }

  claim plot.moves(turning_ms, control, to) == plot.moves(turning_ms, control, from)
  claim plot.changes_before(control, to) == plot.changes_before(control, from)

  if from < to { left_alone(plot, turning_ms, control, from, to - 1) }
}

// If `count` of a control's changes come before a cue, they give its last change and the cue's own.
pub proof fn changes_around(plot: LampPlot, control: Control, index: Size, count: Size) {
  all = plot.changes_before(control, plot.cues.size)

  require index < plot.cues.size <= Size.max_items(), count <= all.size
  require written.cues_covered(all, count) <= index <= (all.get(count)?.index else index)

  claim plot.changes_before(control, index).last() == all.get(count - 1)
  claim plot.change(control, index)
    == if all.get(count) is some(own) and own.index == index { own.change } else { none }
}

pub proof fn intensity_runs_as_written(plot: LampPlot, turning_ms: [Int], count: Size) {
  require count <= plot.cues.size

  claim plot.moves(turning_ms, :intensity, count)
    == written.moves(plot.presets, plot.cues, turning_ms, count, plot.address(:intensity))

  if count > 0 { intensity_runs_as_written(plot, turning_ms, count - 1) }
}

pub proof fn every_lamp_is_waited_for(
  lamps: [Lamp],
  presets: [Preset],
  cues: [Cue],
  position: Int,
) {
  require 0 <= position < lamps.size

  plot = LampPlot { lamp: lamps[position], presets, cues }
  claim plot.is_waited_for(turning_times(lamps, presets, cues))

  prove every index in 0..cues.size {
    if plot.whole_turn(index) is some(turn) {
      plot.turn_ends_after(turn.start.go, index)
        <= turning_after(lamps, presets, cues, turn.start.go, lamps.size)
    }
  } by {
    no_lamp_turns_longer(
      lamps,
      presets,
      cues,
      plot.whole_turn(index)?.start.go else 0,
      position,
      lamps.size,
    )
  }
}

pub proof fn every_turn_can_be_timed(lamps: [Lamp], presets: [Preset], cues: [Cue], position: Int) {
  require 0 <= position < lamps.size

  plot = LampPlot { lamp: lamps[position], presets, cues }
  turning_ms = turning_times(lamps, presets, cues)
  claim every index in 0..cues.size {
    if plot.whole_turn(index) is some(turn) and valid.can_be_timed(cues, turning_ms) {
      turn.end().elapsed_ms
        <= timeline.times(cues, turning_ms, turn.start.go).all_ended
        < end_of_time
    }
  }

  every_lamp_is_waited_for(lamps, presets, cues, position)
}

proof fn no_lamp_turns_longer(
  lamps: [Lamp],
  presets: [Preset],
  cues: [Cue],
  go: Int,
  position: Int,
  count: Int,
) {
  require 0 <= position < count <= lamps.size

  plot = LampPlot { lamp: lamps[position], presets, cues }
  claim plot.turning_after(go, cues.size) <= turning_after(lamps, presets, cues, go, count)

  if position < count - 1 {
    no_lamp_turns_longer(lamps, presets, cues, go, position, count - 1)
  }
}

// True if the cues fit on the timeline, both with these waits for the lamp's turns and without.
pub spec fn LampPlot.is_timed_by(self, turning_ms: [Int]) -> Bool {
  @is_waited_for(turning_ms)
    and valid.can_be_timed(@cues, turning_ms)
    and valid.can_be_timed(@cues, [])
}

proof fn intensity_is_left(plot: LampPlot, count: Size, time: Int) {
  require count <= plot.cues.size, valid.can_be_timed(plot.cues, [])
  require count == 0 or timeline.times(plot.cues, [], count - 1).all_ended <= time

  claim played.level(0, plot.moves([], :intensity, count), time)
    == plot.level_before(:intensity, count)

  if count > 0 { intensity_is_left(plot, count - 1, time) }
}

proof fn is_put_out_in_time(plot: LampPlot, count: Size) {
  require count <= plot.cues.size, valid.can_be_timed(plot.cues, [])

  ended = if count == 0 { 0 } else { timeline.times(plot.cues, [], count - 1).all_ended }
  claim if plot.level_before(:intensity, count) == 0 {
    put_out_from(plot.moves([], :intensity, count)) <= ended
  }

  if count > 0 { is_put_out_in_time(plot, count - 1) }
}

// A lamp that the earlier cues leave at 0 is dark and out during one of them, and stays dark.
proof fn is_dark_and_out_for_good(plot: LampPlot, index: Size, time: Int) {
  require index < plot.cues.size, valid.can_be_timed(plot.cues, []), plot.comes_up(index)

  moves = plot.moves([], :intensity, index)
  out = dark_and_out_from(moves)
  latest = timeline.latest(plot.cues, [], plot.cues.size, out)
  previous = max(index - 1, 0)
  claim plot.dark_and_out(index) == timeline.mark_at(plot.cues, out)
  claim timeline.times(plot.cues, [], latest).go <= timeline.times(plot.cues, [], previous).go
  claim out <= timeline.settled(plot.cues, [], latest) + 1
  claim if time >= out { played.level(0, moves, time) == 0 }

  ended = timeline.times(plot.cues, [], previous).all_ended
  intensity_runs_as_written(plot, [], index)
  intensity_is_left(plot, index, max(ended, dark_from(moves, end_of_time) - 1))
  is_put_out_in_time(plot, index)

  // So that happens within a sequence, and not after the last one.
  timeline.no_time_is_skipped(plot.cues, latest, previous, out)
  timeline.compare_cues(plot.cues, [], latest, previous)
}

// A turn is counted from the GO of the cue before its own, or from an earlier one.
pub proof fn begins_among_earlier_cues(plot: LampPlot, index: Size) {
  require index < plot.cues.size, valid.can_be_timed(plot.cues, [])
  decreases index

  claim if plot.turn(index) is some(turn) {
    turn.start.go == timeline.times(plot.cues, [], turn.start.go).go
      and turn.start.go <= timeline.times(plot.cues, [], max(index - 1, 0)).go
  }

  if plot.turn(index) is not none {
    is_dark_and_out_for_good(plot, index, 0)
    if plot.changes_before(:pan, index).last() is some(last) {
      begins_among_earlier_cues(plot, last.index)
      timeline.sequences_are_apart(plot.cues, [], last.index, index - 1)
    }

    if plot.changes_before(:tilt, index).last() is some(last) {
      begins_among_earlier_cues(plot, last.index)
      timeline.sequences_are_apart(plot.cues, [], last.index, index - 1)
    }
  }
}

// A turn stops by the time that its cue starts, and just then if it's late.
pub proof fn stops_in_time(plot: LampPlot, turning_ms: [Int], index: Size) {
  require index < plot.cues.size, plot.is_timed_by(turning_ms)

  due = timeline.times(plot.cues, turning_ms, index)
  claim if plot.turn(index) is some(turn) {
    stop = timeline.time_of(plot.cues, turning_ms, turn.stop())
    stop <= timeline.settled(plot.cues, turning_ms, turn.start.go)
      and if turn.is_whole() { stop <= due.start } else { stop == due.start }
  }

  if plot.turn(index) is some(turn) {
    begins_among_earlier_cues(plot, index)
    timeline.starts_with_its_go(plot.cues, turning_ms, index)
    timeline.compare_cues(plot.cues, turning_ms, turn.start.go, index)
  }
}

pub proof fn begins_after_the_last_change(
  plot: LampPlot,
  turning_ms: [Int],
  control: Control,
  index: Size,
) {
  cues = plot.cues

  require index < cues.size <= Size.max_items(), plot.is_timed_by(turning_ms)
  require control is not :intensity

  claim if plot.turn(index) is some(turn)
      and plot.changes_before(control, index).last() is some(last) {
    end = if plot.whole_turn(last.index) is some(before) {
      timeline.time_of(cues, turning_ms, before.end())
    } else {
      timeline.times(cues, turning_ms, last.index).start
        + last.change.delay_ms
        + last.change.fade_ms
    }

    end <= timeline.time_of(cues, turning_ms, turn.start)
  }

  if plot.turn(index) is some(turn) and plot.changes_before(control, index).last() is some(last) {
    later_turns_wait(plot, turning_ms, last.index, index)
    stops_in_time(plot, turning_ms, last.index)
    begins_among_earlier_cues(plot, index)
    timeline.starts_with_its_go(cues, turning_ms, last.index)
    timeline.starts_with_its_go(cues, turning_ms, turn.start.go)
    timeline.compare_cues(cues, turning_ms, last.index, turn.start.go)
  }
}

proof fn is_put_out_later(plot: LampPlot, up: Size, count: Size) {
  require up < count <= plot.cues.size, valid.can_be_timed(plot.cues, []), plot.comes_up(up)

  claim timeline.times(plot.cues, [], up).start <= put_out_from(plot.moves([], :intensity, count))

  timeline.sequences_are_apart(plot.cues, [], up, count - 1)
  if up < count - 1 { is_put_out_later(plot, up, count - 1) }
}

// Once a cue wants a turn, no later cue's turn begins before that cue starts.
pub proof fn later_turns_wait(plot: LampPlot, turning_ms: [Int], index: Size, other: Size) {
  cues = plot.cues

  require index < other < cues.size <= Size.max_items(), plot.is_timed_by(turning_ms)

  claim if plot.turn(index) is not none and plot.turn(other) is some(next) {
    timeline.times(cues, turning_ms, index).start <= timeline.time_of(cues, turning_ms, next.start)
  }

  if plot.turn(index) is not none and plot.turn(other) is some(next) {
    is_put_out_later(plot, index, other)
    is_dark_and_out_for_good(plot, other, 0)
    moves = plot.moves([], :intensity, other)
    out = dark_and_out_from(moves)
    latest = timeline.latest(cues, [], cues.size, out)
    timeline.sequences_are_apart(cues, [], index, latest)
    prove not next.start.is_before(timeline.mark_in(cues, index, 0))
    begins_among_earlier_cues(plot, other)
    timeline.starts_with_its_go(cues, turning_ms, index)
    timeline.compare_cues(cues, turning_ms, index, next.start.go)
  }
}

pub proof fn is_dark_while_turning(
  plot: LampPlot,
  turning_ms: [Int],
  index: Size,
  turn: PlottedTurn,
  time: Int,
) {
  cues = plot.cues

  require index < cues.size, plot.is_timed_by(turning_ms), plot.turn_that_runs(index) == turn

  now = PlottedMark {
    ..turn.start,
    elapsed_ms: time - timeline.times(cues, turning_ms, turn.start.go).start,
  }

  is_turning = turn.start.elapsed_ms <= now.elapsed_ms < turn.stop().elapsed_ms
  claim if is_turning {
    played.level(0, plot.moves(turning_ms, :intensity, cues.size), time) == 0
  }

  // Only the earlier cues have started, and they give what they'd give with no turns.
  if is_turning {
    stops_in_time(plot, turning_ms, index)
    later_cues_wait(plot, turning_ms, index, cues.size, time)
    prove timeline.instant(cues, turning_ms, now.go, now.elapsed_ms) == time
    waits = Waits { cues, one_ms: turning_ms, other_ms: [] }
    waits_change_no_level(plot, plot, waits, :intensity, index, now.go, now.elapsed_ms)
    begins_among_earlier_cues(plot, index)
    stays_dark(plot, index, now)
  }
}

proof fn stays_dark(plot: LampPlot, index: Size, now: PlottedMark) {
  cues = plot.cues

  require index < cues.size, valid.can_be_timed(cues, []), plot.comes_up(index)
  require 0 <= now.go < cues.size, now.go == timeline.times(cues, [], now.go).go
  require now.elapsed_ms >= 0, not now.is_before(plot.dark_and_out(index))

  moves = plot.moves([], :intensity, index)
  time = timeline.instant(cues, [], now.go, now.elapsed_ms)
  claim played.level(0, moves, time) == 0

  is_dark_and_out_for_good(plot, index, time)
  out = dark_and_out_from(moves)
  latest = timeline.latest(cues, [], cues.size, out)
  timeline.compare_cues(cues, [], latest, now.go)
}

proof fn later_cues_wait(plot: LampPlot, turning_ms: [Int], index: Size, count: Size, time: Int) {
  require index <= count <= plot.cues.size, index < plot.cues.size
  require time < timeline.times(plot.cues, turning_ms, index).start

  claim played.level(0, plot.moves(turning_ms, :intensity, count), time)
    == played.level(0, plot.moves(turning_ms, :intensity, index), time)

  if index < count {
    timeline.sequences_are_apart(plot.cues, turning_ms, index, count - 1)
    later_cues_wait(plot, turning_ms, index, count - 1, time)
  }
}

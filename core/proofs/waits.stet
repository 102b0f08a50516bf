// Proves that how long the GOs wait for turns changes no level, by comparing a lamp in two shows.
// The rules about travel times, about parking and that a turn is never seen all rest on this.

part of turning

// The cues, and the `turning_ms` of each show.
pub spec data Waits { cues: List<Cue>, one_ms: List<Int>, other_ms: List<Int> }

// True if the two lamps have the same cues and the same home, and want turns of the same lengths.
pub spec fn LampPlot.wants_turns_like(self, other: LampPlot) -> Bool {
  @cues == other.cues
    and @presets == other.presets
    and @lamp.number == other.lamp.number
    and @lamp.home == other.lamp.home
    and every index in 0..@cues.size { @turn_length(index) == other.turn_length(index) }
}

// True if the two lamps' control is cued alike, so that only the waits tell its two shows apart.
// No turn moves an intensity, so for that the lamps needn't want the same turns.
pub spec fn Waits.are_all_that_differs(
  self,
  one: LampPlot,
  other: LampPlot,
  control: Control,
) -> Bool {
  one.cues == @cues
    and other.cues == @cues
    and one.presets == other.presets
    and one.lamp.number == other.lamp.number
    and valid.can_be_timed(@cues, @one_ms)
    and valid.can_be_timed(@cues, @other_ms)
    and (control is :intensity
      or (one.wants_turns_like(other)
        and one.is_timed_by(@one_ms)
        and other.is_timed_by(@other_ms)))
}

// Wherever a question jumps to, the first `count` cues give the control the same level in both
// shows, and the same cue is responsible.
pub proof fn waits_change_no_level(
  one: LampPlot,
  other: LampPlot,
  waits: Waits,
  control: Control,
  count: Size,
  asked: Int,
  elapsed_ms: Int,
) {
  cues = waits.cues

  require waits.are_all_that_differs(one, other, control), count <= cues.size
  require 0 <= asked < cues.size, elapsed_ms >= 0

  home = written.home(one.lamp, control)
  first = one.moves(waits.one_ms, control, count)
  second = other.moves(waits.other_ms, control, count)
  one_time = timeline.instant(cues, waits.one_ms, asked, elapsed_ms)
  other_time = timeline.instant(cues, waits.other_ms, asked, elapsed_ms)
  claim played.level(home, first, one_time) == played.level(home, second, other_time)
  claim played.responsible(first, one_time) == played.responsible(second, other_time)

  moves_keep_step(one, other, waits, control, count)
  moves_in_step_play_alike(waits, home, first, second, asked, elapsed_ms)
}

proof fn turns_begin_alike(one: LampPlot, other: LampPlot, index: Size) {
  require one.wants_turns_like(other), index < one.cues.size
  decreases index

  claim one.turn(index) == other.turn(index)

  if one.changes_before(:pan, index).last() is some(last) {
    turns_begin_alike(one, other, last.index)
  }

  if one.changes_before(:tilt, index).last() is some(last) {
    turns_begin_alike(one, other, last.index)
  }
}

// True if these are one move on the two timelines. It begins equally long after the cue at `index`,
// and ends by the time that cue has settled.
spec fn Waits.is_in_step_from(self, index: Int, one: Move, other: Move) -> Bool {
  require 0 <= index < @cues.size

  delay_ms = one.start - timeline.times(@cues, @one_ms, index).start
  (one.cue, one.duration, one.target, one.cut_ms)
      == (other.cue, other.duration, other.target, other.cut_ms)
    and delay_ms >= 0
    and other.start == timeline.times(@cues, @other_ms, index).start + delay_ms
    and one.end() <= timeline.settled(@cues, @one_ms, index)
    and other.end() <= timeline.settled(@cues, @other_ms, index)
}

spec fn Waits.is_in_step(self, one: Move, other: Move) -> Bool {
  any index in 0..@cues.size { @is_in_step_from(index, one, other) }
}

spec fn Waits.are_in_step(self, one: [Move], other: [Move]) -> Bool {
  one.size == other.size and every at in 0..one.size { @is_in_step(one[at], other[at]) }
}

proof fn moves_keep_step(
  one: LampPlot,
  other: LampPlot,
  waits: Waits,
  control: Control,
  count: Size,
) {
  require waits.are_all_that_differs(one, other, control), count <= one.cues.size

  claim waits.are_in_step(
    one.moves(waits.one_ms, control, count),
    other.moves(waits.other_ms, control, count),
  )

  if count > 0 {
    moves_keep_step(one, other, waits, control, count - 1)
    one_cue_keeps_step(one, other, waits, control, count - 1)
  }
}

proof fn one_cue_keeps_step(
  one: LampPlot,
  other: LampPlot,
  waits: Waits,
  control: Control,
  index: Size,
) {
  require waits.are_all_that_differs(one, other, control), index < one.cues.size

  first = one.placed(waits.one_ms, control, index)
  second = other.placed(waits.other_ms, control, index)
  claim waits.are_in_step(first, second)

  if control is not :intensity {
    turns_begin_alike(one, other, index)
    stops_in_time(one, waits.one_ms, index)
    stops_in_time(other, waits.other_ms, index)
  }

  if one.change(control, index) is not none {
    if control is not :intensity and one.turn_that_runs(index) is some(turn) {
      prove waits.is_in_step_from(turn.start.go, first[0], second[0])
      if turn.is_cut_short() { prove waits.is_in_step_from(index, first[1], second[1]) }
    } else {
      prove waits.is_in_step_from(index, first[0], second[0])
    }
  }
}

proof fn moves_in_step_play_alike(
  waits: Waits,
  home: Level,
  one: [Move],
  other: [Move],
  asked: Int,
  elapsed_ms: Int,
) {
  cues = waits.cues

  require waits.are_in_step(one, other), 0 <= asked < cues.size, elapsed_ms >= 0
  decreases one.size

  one_time = timeline.instant(cues, waits.one_ms, asked, elapsed_ms)
  other_time = timeline.instant(cues, waits.other_ms, asked, elapsed_ms)
  claim played.level(home, one, one_time) == played.level(home, other, other_time)
  claim played.responsible(one, one_time) == played.responsible(other, other_time)

  if one.size > 0 {
    last = one.size - 1
    moves_in_step_play_alike(waits, home, one[..last], other[..last], asked, elapsed_ms)
    prove waits.is_in_step(one[last], other[last])
    found = range_list(0, cues.size)
      .first_where(index => waits.is_in_step_from(index, one[last], other[last]))
    if found is some(index) {
      waits_change_no_progress(waits, index, one[last], other[last], asked, elapsed_ms)

      // The last move starts from the same level too.
      delay_ms = one[last].start - timeline.times(cues, waits.one_ms, index).start
      moves_in_step_play_alike(waits, home, one[..last], other[..last], index, delay_ms)
    }
  }
}

// Wherever a question jumps to, a move has got equally far in both shows.
proof fn waits_change_no_progress(
  waits: Waits,
  index: Int,
  one: Move,
  other: Move,
  asked: Int,
  elapsed_ms: Int,
) {
  cues = waits.cues

  require 0 <= index < cues.size, 0 <= asked < cues.size, elapsed_ms >= 0
  require waits.is_in_step_from(index, one, other)

  one_time = timeline.instant(cues, waits.one_ms, asked, elapsed_ms)
  other_time = timeline.instant(cues, waits.other_ms, asked, elapsed_ms)
  claim max(min(one_time, one.end()) - one.start, -1)
    == max(min(other_time, other.end()) - other.start, -1)

  timeline.starts_with_its_go(cues, waits.one_ms, index)
  timeline.starts_with_its_go(cues, waits.one_ms, asked)
  timeline.starts_with_its_go(cues, waits.other_ms, index)
  timeline.starts_with_its_go(cues, waits.other_ms, asked)
  timeline.compare_cues(cues, waits.one_ms, index, asked)
  timeline.compare_cues(cues, waits.other_ms, index, asked)
}

// Says which turns the written cues want, when each begins, and what that makes of a lamp's moves.
// None of this is built. The turns that are planned and run are proved to agree with it.
//
// `index` is a cue's position in the list.

part proofs/turning, proofs/waits

import ./played
import ./plot { Control, Cue, Lamp, Preset }
import ./timeline { PlottedMark, later }
import ./track { Move }
import ./units { Level, Milliseconds, end_of_time }
import ./valid
import ./written { Address, Change, CueChange }

// The plot, as it bears on one lamp.
pub spec data LampPlot { lamp: Lamp, presets: List<Preset>, cues: List<Cue> }

pub spec fn LampPlot.address(self, control: Control) -> Address {
  Address { lamp: @lamp.number, control }
}

pub spec fn LampPlot.change(self, control: Control, index: Int) -> Change? {
  written.change(@presets, try @cues.get(index), @address(control))
}

pub spec fn LampPlot.changes_before(self, control: Control, index: Int) -> [CueChange] {
  require 0 <= index <= @cues.size

  written.changes(@presets, @cues, index, @address(control))
}

// Where the earlier cues leave the control, once they've been played to their end.
pub spec fn LampPlot.level_before(self, control: Control, index: Int) -> Level {
  require 0 <= index <= @cues.size

  @changes_before(control, index).last()?.change.level else written.home(@lamp, control)
}

// How far the cue takes the control from there.
pub spec fn LampPlot.distance(self, control: Control, index: Int) -> Level {
  require 0 <= index < @cues.size

  change = @change(control, index) else return 0
  Level((Int(change.level) - @level_before(control, index)).abs())
}

pub spec fn LampPlot.is_live(self, control: Control, index: Int) -> Bool {
  @change(control, index) is some(change) and change.is_live
}

// True if the cue brings the lamp up from dark.
pub spec fn LampPlot.comes_up(self, index: Int) -> Bool {
  require 0 <= index < @cues.size

  @level_before(:intensity, index) == 0 and @change(:intensity, index) is some(up) and up.level > 0
}

// How long the cue's turn is, or none if it wants no turn.
pub spec fn LampPlot.turn_length(self, index: Int) -> Milliseconds? {
  require 0 <= index < @cues.size

  if @lamp.parked_intensity is some(level) and level > 0 { return none }

  travel_ms = try @lamp.travel_ms
  distance = max(@distance(:pan, index), @distance(:tilt, index))
  is_live = @is_live(:pan, index) or @is_live(:tilt, index)
  if not @comes_up(index) or distance == 0 or is_live { return none }

  Milliseconds((Int(travel_ms) * distance + 65534) / 65535)
}

// The first time from which the intensity stays 0 until `end`.
pub spec fn dark_from(moves: [Move], end: Int) -> Int {
  require end >= 0

  claim 0 <= result <= end
  claim every time in result..end { played.level(0, moves, time) == 0 }
  claim result == 0 or played.level(0, moves, result - 1) > 0

  if end == 0 or played.level(0, moves, end - 1) > 0 { end } else { dark_from(moves, end - 1) }
}

// The moves after the last one to a level above 0 put the lamp out, whether or not that one has lit
// it. This is when the first of them begins, or 0 if no move brings the lamp up.
pub spec fn put_out_from(moves: [Move]) -> Int {
  claim 0 <= result <= end_of_time
  claim if moves.find_last_where(move => move.target > 0) is some(up) {
    (every out in up + 1..moves.size { result <= moves[out].start })
      and (up + 1 == moves.size or any out in up + 1..moves.size { result == moves[out].start })
  } else {
    result == 0
  }

  last = moves.last() else return 0
  if last.target > 0 { return end_of_time }
  min(put_out_from(moves[..moves.size - 1]), last.start)
}

// When the moves have left the lamp dark for good, and have begun to put it out.
pub spec fn dark_and_out_from(moves: [Move]) -> Int {
  max(dark_from(moves, end_of_time), put_out_from(moves))
}

// The same for the cues before this one, as a mark. Its turn can't begin any sooner.
pub spec fn LampPlot.dark_and_out(self, index: Int) -> PlottedMark {
  require 0 <= index < @cues.size

  moves = written.moves(@presets, @cues, [], index, @address(:intensity))
  timeline.mark_at(@cues, dark_and_out_from(moves))
}

// When the last of the earlier cues' changes to the control ends. If it has a whole turn, that's
// when the turn ends.
pub spec fn LampPlot.free_from(self, control: Control, index: Int) -> PlottedMark {
  require 0 <= index < @cues.size
  decreases (index, 0)

  claim 0 <= result.go < @cues.size and result.elapsed_ms >= 0

  last = @changes_before(control, index).last() else return PlottedMark { go: 0, elapsed_ms: 0 }
  if @turn(last.index) is some(turn) and turn.is_whole() { return turn.end() }
  timeline.mark_in(@cues, last.index, last.change.delay_ms + last.change.fade_ms)
}

// `late_ms` is how long after its cue starts it would end, or 0 if it's in time.
pub spec data PlottedTurn { start: PlottedMark, length_ms: Milliseconds, late_ms: Int }

pub spec fn PlottedTurn.is_whole(self) -> Bool { @late_ms == 0 }

// True if it begins before its cue starts, and stops when that happens.
pub spec fn PlottedTurn.is_cut_short(self) -> Bool { not @is_whole() and @late_ms < @length_ms }

pub spec fn PlottedTurn.end(self) -> PlottedMark {
  PlottedMark { go: @start.go, elapsed_ms: @start.elapsed_ms + @length_ms }
}

// When the head stops. A turn that's late is cut short as its cue starts.
pub spec fn PlottedTurn.stop(self) -> PlottedMark {
  PlottedMark { go: @start.go, elapsed_ms: @start.elapsed_ms + @length_ms - @late_ms }
}

// The turn that the cue wants.
pub spec fn LampPlot.turn(self, index: Int) -> PlottedTurn? {
  opaque

  require 0 <= index < @cues.size
  decreases (index, 1)

  claim if result is some(turn) {
    0 <= turn.start.go < @cues.size and turn.start.elapsed_ms >= 0 and turn.late_ms >= 0
  }

  claim result is none or @change(:pan, index) is not none or @change(:tilt, index) is not none

  length_ms = try @turn_length(index)
  start = later(@dark_and_out(index), later(@free_from(:pan, index), @free_from(:tilt, index)))

  // A GO waits for the turns that begin before it, and a follow-on doesn't.
  due = timeline.mark_in(@cues, index, 0)
  late_ms = if start.go < due.go {
    0
  } else {
    max(start.elapsed_ms + length_ms - due.elapsed_ms, 0)
  }

  PlottedTurn { start, length_ms, late_ms }
}

pub spec fn LampPlot.whole_turn(self, index: Int) -> PlottedTurn? {
  require 0 <= index < @cues.size

  if @turn(index) is some(turn) and turn.is_whole() { turn } else { none }
}

// A turn doesn't run at all unless it begins before its cue starts.
pub spec fn LampPlot.turn_that_runs(self, index: Int) -> PlottedTurn? {
  require 0 <= index < @cues.size

  turn = try @turn(index)
  if turn.is_whole() or turn.is_cut_short() { turn } else { none }
}

// How long after the GO of the cue at `go` this cue's turn ends. It's 0 unless the turn is whole,
// and begins between that GO and the next.
pub spec fn LampPlot.turn_ends_after(self, go: Int, index: Int) -> Int {
  require 0 <= index < @cues.size

  if @whole_turn(index) is some(turn) and turn.start.go == go { turn.end().elapsed_ms } else { 0 }
}

// The longest of those for the first `count` cues.
pub spec fn LampPlot.turning_after(self, go: Int, count: Int) -> Int {
  require 0 <= count <= @cues.size

  claim result >= 0 and every index in 0..count { @turn_ends_after(go, index) <= result }
  claim result == 0 or any index in 0..count { @turn_ends_after(go, index) == result }

  if count == 0 { return 0 }
  max(@turning_after(go, count - 1), @turn_ends_after(go, count - 1))
}

// The same for all the turns of the first `count` lamps.
pub spec fn turning_after(
  lamps: [Lamp],
  presets: [Preset],
  cues: [Cue],
  go: Int,
  count: Int,
) -> Int {
  require 0 <= count <= lamps.size

  claim result >= 0

  if count == 0 { return 0 }
  last = LampPlot { lamp: lamps[count - 1], presets, cues }
  max(turning_after(lamps, presets, cues, go, count - 1), last.turning_after(go, cues.size))
}

// For each manual cue's position, how long after its GO the heads stop turning.
pub spec fn turning_times(lamps: [Lamp], presets: [Preset], cues: [Cue]) -> [Int] {
  opaque

  range_list(0, cues.size).map(go => turning_after(lamps, presets, cues, go, lamps.size))
}

// True if each GO waits for all of the lamp's whole turns that begin before it.
pub spec fn LampPlot.is_waited_for(self, turning_ms: [Int]) -> Bool {
  turning_ms.size == @cues.size and every index in 0..@cues.size {
    if @whole_turn(index) is some(turn) { turn.end().elapsed_ms <= turning_ms[turn.start.go] }
  }
}

// Puts a cue's change on the timeline, if it has one. A whole turn replaces its delay and its fade.
// After one that's cut short, it runs as written.
pub spec fn LampPlot.placed(self, turning_ms: [Int], control: Control, index: Int) -> [Move] {
  require 0 <= index < @cues.size

  change = @change(control, index) else return []
  cue = @cues[index].number
  as_written = written.placed(change, cue, timeline.times(@cues, turning_ms, index).start)
  if control is :intensity { return as_written }

  turn = @turn_that_runs(index) else return as_written
  if timeline.time_of(@cues, turning_ms, turn.stop()) >= end_of_time { return [] }
  start = timeline.time_of(@cues, turning_ms, turn.start)
  cut_ms = Milliseconds(turn.late_ms)
  early = Move { cue, start, duration: turn.length_ms, target: change.level, cut_ms }
  if turn.is_whole() { [early] } else { [early] + as_written }
}

// The moves that the first `count` cues make, in cue order.
pub spec fn LampPlot.moves(self, turning_ms: [Int], control: Control, count: Int) -> [Move] {
  require 0 <= count <= @cues.size

  if count == 0 { return [] }
  @moves(turning_ms, control, count - 1) + @placed(turning_ms, control, count - 1)
}

// The level that the control is parked at, if it is. Only an intensity can be.
pub spec fn LampPlot.parked(self, control: Control) -> Level? {
  if control is :intensity { @lamp.parked_intensity } else { none }
}

// The level that the stage shows before the first cue.
pub spec fn LampPlot.shown_home(self, control: Control) -> Level {
  @parked(control) else written.home(@lamp, control)
}

// The moves that reach the stage. A parked intensity's don't, though they still decide the turns.
pub spec fn LampPlot.shown_moves(self, turning_ms: [Int], control: Control, count: Int) -> [Move] {
  require 0 <= count <= @cues.size

  if @parked(control) is none { @moves(turning_ms, control, count) } else { [] }
}

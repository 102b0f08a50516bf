// The lemmas that the rules in proved.stet rest on.

part of proved

proof fn shown_as_played(watched: Watched, asked: Size, elapsed_ms: Int) {
  cues = watched.cues

  require asked < cues.size, elapsed_ms >= 0

  stage = watched.show.stage_at(cues[asked].number, elapsed_ms)
  time = watched.instant(asked, elapsed_ms)
  moves = watched.moves(cues.size)
  claim stage.lamps.size == watched.lamps.size
  claim watched.on(stage).level == played.level(watched.home(), moves, time)
  claim watched.on(stage).cue == played.responsible(moves, time)
  claim watched.on(stage).is_moving == played.is_moving(watched.home(), moves, time)
}

proof fn is_timed(watched: Watched) {
  claim watched.plot().is_timed_by(watched.turning_ms())
  claim every go, ms in watched.turning_ms() {
    0 <= ms <= timeline.times(watched.cues, watched.turning_ms(), go).all_ended < end_of_time
  }

  turning.every_lamp_is_waited_for(watched.lamps, watched.presets, watched.cues, watched.lamp_index)
}

// The last of `count` cues adds a move just if it changes the control, and another before that if
// it cuts a turn short.
proof fn one_more_cue(watched: Watched, count: Size) {
  require 0 < count <= watched.cues.size

  index = count - 1
  cue = watched.cues[index].number
  before = watched.moves(index)
  after = watched.moves(count)
  claim if watched.change_in(index) is some(change) {
    change.is_played_by(after[after.size - 1], cue, change.start + change.fade_ms)
      and if watched.early_part(index) is some(turn) {
        after == before + [after[after.size - 2]] + [after[after.size - 1]]
          and turn.is_played_by(after[after.size - 2], cue, watched.start_of(index))
          and turn.start < watched.start_of(index) <= change.start
      } else {
        after == before + [after[after.size - 1]]
      }
  } else {
    after == before and watched.early_part(index) is none
  }

  is_timed(watched)
  turning.stops_in_time(watched.plot(), watched.turning_ms(), index)
}

spec fn TimedChange.is_played_by(self, move: Move, cue: CueNumber, until: Int) -> Bool {
  (move.cue, move.start, move.duration, move.target) == (cue, @start, @fade_ms, @level)
    and move.end() == until
}

proof fn holds_through(watched: Watched, setter: Size, count: Int, time: Int) {
  cues = watched.cues

  require setter < count <= cues.size, watched.has_begun(setter, time)
  require every later in setter + 1..count { not watched.has_begun(later, time) }

  claim played.responsible(watched.moves(count), time) == cues[setter].number
  claim played.level(watched.home(), watched.moves(count), time)
    == played.level(watched.home(), watched.moves(setter + 1), time)
  claim played.is_moving(watched.home(), watched.moves(count), time)
    == played.is_moving(watched.home(), watched.moves(setter + 1), time)
  claim if watched.change_in(setter) is some(change) and time >= change.start + change.fade_ms {
    played.level(watched.home(), watched.moves(count), time) == change.level
  }

  one_more_cue(watched, count)
  if count > setter + 1 { holds_through(watched, setter, count - 1, time) }
}

proof fn untouched_through(watched: Watched, count: Int, time: Int) {
  require 0 <= count <= watched.cues.size
  require every index in 0..count { not watched.has_begun(index, time) }

  claim every move in watched.moves(count) { time < move.start }

  if count > 0 {
    one_more_cue(watched, count)
    untouched_through(watched, count - 1, time)
  }
}

proof fn slow_through(watched: Watched, count: Int, quickest: Int) {
  require 0 <= count <= watched.cues.size
  require every index in 0..count {
    if watched.change_in(index) is some(change) { change.fade_ms >= quickest }
  }

  require every index in 0..count {
    if watched.early_part(index) is some(turn) { turn.fade_ms >= quickest }
  }

  claim every move in watched.moves(count) { move.duration >= quickest }

  if count > 0 {
    one_more_cue(watched, count)
    slow_through(watched, count - 1, quickest)
  }
}

proof fn own_change_stays(parts: [Part], count: Int, at: Address) {
  require 0 <= count <= parts.size

  claim if written.own_change(parts[..count], at) is some(change) {
    written.own_change(parts, at) == change
  }
}

proof fn flagged_if_swivelled(tracks: LampTracks, time: Time, latest_cue: CueNumber) {
  claim tracks.state_at(time, latest_cue).swivels_while_lit
    == any cue: CueNumber { swivels.is_lit_swivel(tracks, cue, time) }

  // Whichever of the two is moving, some cue is moving it.
  track.some_cue_does_the_moving(tracks.pan, time)
  track.some_cue_does_the_moving(tracks.tilt, time)
}

proof fn swivels_within_its_cue(watched: Watched, cue: CueNumber, time: Time) {
  require swivels.is_lit_swivel(watched.show.tracks()[watched.lamp_index], cue, time)

  claim any slot in watched.show.slots() { slot.cue == cue and slot.start <= time <= slot.end }

  lit_moves_fit_their_cues(Watched { ..watched, control: :pan }, watched.cues.size, time)
  lit_moves_fit_their_cues(Watched { ..watched, control: :tilt }, watched.cues.size, time)
}

spec fn is_lit(watched: Watched, time: Int) -> Bool {
  moves = watched.plot().shown_moves(watched.turning_ms(), :intensity, watched.cues.size)
  played.level(watched.plot().shown_home(:intensity), moves, time) > 0
}

// A move that's under way while the lamp is lit can't be a turn.
proof fn lit_moves_fit_their_cues(watched: Watched, count: Size, time: Time) {
  require count <= watched.cues.size, is_lit(watched, time)

  claim every move in watched.moves(count) {
    if move.start <= time < max(move.end(), move.start + 1) {
      any slot in watched.show.slots() { slot.cue == move.cue and slot.start <= time <= slot.end }
    }
  }

  if count > 0 {
    one_more_cue(watched, count)
    lit_moves_fit_their_cues(watched, count - 1, time)
    a_lit_change_fits_its_cue(watched, count - 1, time)
  }
}

proof fn a_lit_change_fits_its_cue(watched: Watched, index: Size, time: Time) {
  require index < watched.cues.size, is_lit(watched, time)

  slot = watched.show.slots()[index]
  claim if watched.change_in(index) is some(change)
      and change.start <= time < change.start + max(change.fade_ms, 1) {
    slot.start <= time <= slot.end
  }

  claim if watched.early_part(index) is some(turn) { not turn.start <= time < slot.start }

  is_timed(watched)
  turning.stops_in_time(watched.plot(), watched.turning_ms(), index)
  if watched.plot().turn_that_runs(index) is some(turn) {
    turning.is_dark_while_turning(watched.plot(), watched.turning_ms(), index, turn, time)
  }
}

proof fn no_move_outlasts_its_sequence(watched: Watched, asked: Size, count: Size) {
  require asked < watched.cues.size, count <= watched.cues.size

  settled = watched.settled(asked)
  claim every move in watched.moves(count) { move.end() <= settled or settled + 1 < move.start }

  if count > 0 {
    one_more_cue(watched, count)
    no_move_outlasts_its_sequence(watched, asked, count - 1)
    no_change_outlasts_its_sequence(watched, asked, count - 1)
  }
}

proof fn no_change_outlasts_its_sequence(watched: Watched, asked: Size, index: Size) {
  require asked < watched.cues.size, index < watched.cues.size

  settled = watched.settled(asked)
  claim if watched.change_in(index) is some(change) {
    change.start + change.fade_ms <= settled or settled + 1 < change.start
  }

  claim if watched.early_part(index) is some(turn) {
    watched.start_of(index) <= settled or settled + 1 < turn.start
  }

  is_timed(watched)
  turning.stops_in_time(watched.plot(), watched.turning_ms(), index)
  timeline.compare_cues(watched.cues, watched.turning_ms(), index, asked)
  if watched.plot().turn_that_runs(index) is some(turn) {
    timeline.compare_cues(watched.cues, watched.turning_ms(), turn.start.go, asked)
  }
}

proof fn no_cue_interrupts_a_turn(watched: Watched, index: Size, later: Size, time: Int) {
  require index < later < watched.cues.size
  require watched.turn_for(index) is some(turn) and time < turn.end

  claim not watched.has_begun(later, time)

  is_timed(watched)
  turning.stops_in_time(watched.plot(), watched.turning_ms(), index)
  turning.later_turns_wait(watched.plot(), watched.turning_ms(), index, later)
  timeline.sequences_are_apart(watched.cues, watched.turning_ms(), index, later)
}

// The earlier cues' changes to the control have taken it all the way before a turn begins.
proof fn a_turn_starts_from_rest(watched: Watched, index: Size) {
  require index < watched.cues.size, watched.control is not :intensity

  claim if watched.turn_for(index) is some(turn) {
    played.level(watched.home(), watched.moves(index), turn.start)
      == watched.plot().level_before(watched.control, index)
  }

  plot = watched.plot()
  if plot.turn_that_runs(index) is some(turn) {
    is_timed(watched)
    start = timeline.time_of(watched.cues, watched.turning_ms(), turn.start)
    turning.begins_after_the_last_change(plot, watched.turning_ms(), watched.control, index)
    left_at_its_last_level(watched, index, start)
  }
}

proof fn left_at_its_last_level(watched: Watched, count: Size, time: Int) {
  require count <= watched.cues.size, watched.control is not :intensity
  require if watched.plot().changes_before(watched.control, count).last() is some(last) {
    watched.change_in(last.index) is some(change) and change.start + change.fade_ms <= time
  }

  claim played.level(watched.home(), watched.moves(count), time)
    == watched.plot().level_before(watched.control, count)

  if count > 0 {
    one_more_cue(watched, count)
    if watched.change_in(count - 1) is none { left_at_its_last_level(watched, count - 1, time) }
  }
}

// Two shows give a control the same level, from the same cue, however long their GOs wait.
proof fn shown_alike(one: Watched, other: Watched, asked: Size, elapsed_ms: Int) {
  cues = one.cues

  require one.is_cued_like(other)
  require one.control is :intensity or one.plot().wants_turns_like(other.plot())
  require one.plot().parked(one.control) == other.plot().parked(one.control)
  require asked < cues.size, elapsed_ms >= 0

  first = one.on(one.show.stage_at(cues[asked].number, elapsed_ms))
  second = other.on(other.show.stage_at(cues[asked].number, elapsed_ms))
  claim first.level == second.level and first.cue == second.cue

  shown_as_played(one, asked, elapsed_ms)
  shown_as_played(other, asked, elapsed_ms)
  is_timed(one)
  is_timed(other)
  waits = turning.Waits { cues, one_ms: one.turning_ms(), other_ms: other.turning_ms() }
  turning.waits_change_no_level(
    one.plot(),
    other.plot(),
    waits,
    one.control,
    cues.size,
    asked,
    elapsed_ms,
  )
}

proof fn the_last_to_begin_is_responsible(watched: Watched, count: Size, time: Time) {
  require count <= watched.cues.size

  responsible = played.responsible(watched.moves(count), time)
  claim responsible is none or any index in 0..count {
    responsible == watched.cues[index].number and watched.has_begun(index, time)
  }

  claim every index in 0..count {
    if watched.has_begun(index, time) {
      responsible is some(last) and watched.cues[index].number <= last
    }
  }

  if count > 0 {
    one_more_cue(watched, count)
    the_last_to_begin_is_responsible(watched, count - 1, time)
  }
}

// A cue that hasn't started is responsible for a control just if it's the last to have turned it.
proof fn only_turns_are_early(watched: Watched, asked: Size, elapsed_ms: Int) {
  cues = watched.cues

  require watched.control is not :intensity, asked < cues.size, elapsed_ms >= 0

  time = watched.instant(asked, elapsed_ms)
  stage = watched.show.stage_at(cues[asked].number, elapsed_ms)
  claim if watched.on(stage).cue is some(number) and number > stage.latest_cue {
    any index, cue in cues { cue.number == number and watched.is_ahead_of(index, time) }
  }

  claim every index, cue in cues {
    if watched.is_ahead_of(index, time)
        and watched.plot().change(watched.control, index) is not none {
      watched.on(stage).cue is some(last) and stage.latest_cue < cue.number <= last
    }
  }

  shown_as_played(watched, asked, elapsed_ms)
  the_last_to_begin_is_responsible(watched, cues.size, time)
}

proof fn described_as_played(watched: Watched, entry: WantedTurn, index: Size) {
  planned = watched.show.planned()[watched.lamp_index]
  claim if planned.get(index) is some(turn)
      and entry.describes(watched.address().lamp, index, turn, watched.show.slots()) {
    index < watched.cues.size and watched.is_reported_by(entry, index)
  }

  if planned.get(index) is some(turn) {
    prove index < watched.cues.size and watched.plot().turn(index) == turn.plotted()
  }
}

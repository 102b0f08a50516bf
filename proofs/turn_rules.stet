// The rules in NOTES.md about turns. `index` is the position of the cue that wants the turn.

part of proved

spec data Interval { start: Int, end: Int }

// When the watched lamp turns for the cue, if it does, whether that's whole or cut short.
spec fn Watched.turn_for(self, index: Int) -> Interval? {
  require 0 <= index < @cues.size

  turn = try @plot().turn_that_runs(index)
  start = timeline.time_of(@cues, @turning_ms(), turn.start)
  Interval { start, end: timeline.time_of(@cues, @turning_ms(), turn.stop()) }
}

// A lamp is dark throughout its turn, the stage hasn't settled, and the turn's cue has yet to
// start.
pub proof fn a_turn_is_never_seen(watched: Watched, index: Size, asked: Size, elapsed_ms: Int) {
  cues = watched.cues

  require index < cues.size, asked < cues.size, elapsed_ms >= 0

  time = watched.instant(asked, elapsed_ms)

  require watched.turn_for(index) is some(turn) and turn.start <= time < turn.end

  stage = watched.show.stage_at(cues[asked].number, elapsed_ms)
  claim stage.lamps[watched.lamp_index].intensity.level == 0
  claim not stage.is_settled
  claim stage.latest_cue < cues[index].number

  is_timed(watched)
  shown_as_played(Watched { ..watched, control: :intensity }, asked, elapsed_ms)
  turning.stops_in_time(watched.plot(), watched.turning_ms(), index)
  if watched.plot().turn_that_runs(index) is some(turn) {
    turning.is_dark_while_turning(watched.plot(), watched.turning_ms(), index, turn, time)
    timeline.compare_cues(cues, watched.turning_ms(), turn.start.go, asked)
  }
}

// A turn runs just if it can begin before its cue starts, and goes on until it ends or the cue
// starts. Only a follow-on or the first cue can be too soon for the whole turn.
pub proof fn a_turn_runs_as_far_as_it_fits(watched: Watched, index: Size, turn: PlottedTurn) {
  cues = watched.cues

  require index < cues.size, watched.plot().turn(index) == turn

  start = timeline.time_of(cues, watched.turning_ms(), turn.start)
  end = start + turn.length_ms
  due = watched.start_of(index)
  claim watched.turn_for(index)
    == if start < due { Interval { start, end: min(end, due) } } else { none }
  claim turn.late_ms == max(end - due, 0)
  claim if index > 0 and cues[index].trigger is :manual { turn.is_whole() }

  is_timed(watched)
  turning.stops_in_time(watched.plot(), watched.turning_ms(), index)
  turning.begins_among_earlier_cues(watched.plot(), index)
}

// While a turn runs, its cue is taking the control from where the earlier cues leave it, at the
// pace of the whole turn. That's so however soon the cue starts, and whatever later cues do.
pub proof fn a_turn_keeps_its_pace(watched: Watched, index: Size, asked: Size, elapsed_ms: Int) {
  cues = watched.cues
  plot = watched.plot()

  require index < cues.size, asked < cues.size, elapsed_ms >= 0, watched.control is not :intensity

  time = watched.instant(asked, elapsed_ms)
  shown = watched.on(watched.show.stage_at(cues[asked].number, elapsed_ms))
  claim if watched.turn_for(index) is some(turn)
      and turn.start <= time < turn.end
      and plot.turn_length(index) is some(length_ms)
      and plot.change(watched.control, index) is some(change) {
    from = Int(plot.level_before(watched.control, index))
    shown.level == from + (change.level - from) * (time - turn.start) / length_ms
      and shown.cue == cues[index].number
      and (shown.is_moving or change.level == from)
  }

  if watched.turn_for(index) is some(turn)
      and turn.start <= time < turn.end
      and plot.change(watched.control, index) is not none {
    prove every later in index + 1..cues.size { not watched.has_begun(later, time) } by {
      no_cue_interrupts_a_turn(watched, index, later, time)
    }

    shown_as_played(watched, asked, elapsed_ms)
    one_more_cue(watched, index + 1)
    holds_through(watched, index, cues.size, time)
    found = played.level(watched.home(), watched.moves(index), turn.start)
    if (watched.early_part(index) else watched.change_in(index)) is some(fade) {
      prove fade.start == turn.start and plot.turn_length(index) == fade.fade_ms
      prove shown.level == found + (fade.level - found) * (time - turn.start) / fade.fade_ms
      prove shown.is_moving or fade.level == found
    }

    a_turn_starts_from_rest(watched, index)
    prove found == plot.level_before(watched.control, index)
  }
}

// When a cue cuts its turn short, the control stays where the whole turn would have it then. The
// cue's written change finds it there, so only a snap can make it jump.
pub proof fn a_head_stops_where_it_is(watched: Watched, index: Size, asked: Size, elapsed_ms: Int) {
  cues = watched.cues

  require index < cues.size, asked < cues.size, elapsed_ms >= 0

  time = watched.instant(asked, elapsed_ms)
  due = watched.start_of(index)

  require watched.change_in(index) is some(change)
    and due <= time <= change.start
    and (time < change.start or change.fade_ms > 0)
  require every later in index + 1..cues.size { not watched.has_begun(later, time) }

  shown = watched.on(watched.show.stage_at(cues[asked].number, elapsed_ms))
  claim if watched.early_part(index) is some(turn) {
    from = Int(watched.plot().level_before(watched.control, index))
    shown.level == from + (turn.level - from) * (due - turn.start) / turn.fade_ms
  }

  shown_as_played(watched, asked, elapsed_ms)
  one_more_cue(watched, index + 1)
  if watched.early_part(index) is some(turn) {
    holds_through(watched, index, cues.size, time)
    found = played.level(watched.home(), watched.moves(index), turn.start)
    prove shown.level == found + (turn.level - found) * (due - turn.start) / turn.fade_ms
    a_turn_starts_from_rest(watched, index)
    prove found == watched.plot().level_before(watched.control, index)
  }
}

// Two shows with the same cues and presets give a lamp the same intensity, from the same cue. Their
// lamps may differ in any way, so long as this one is parked alike in both.
pub proof fn travel_times_change_no_intensity(
  one: Watched,
  other: Watched,
  asked: Size,
  elapsed_ms: Int,
) {
  cues = one.cues

  require one.is_cued_like(other)
  require other.plot().parked(:intensity) == one.plot().parked(:intensity)
  require one.control is :intensity, asked < cues.size, elapsed_ms >= 0

  first = one.on(one.show.stage_at(cues[asked].number, elapsed_ms))
  second = other.on(other.show.stage_at(cues[asked].number, elapsed_ms))
  claim first.level == second.level and first.cue == second.cue

  shown_alike(one, other, asked, elapsed_ms)
}

// True if the cue's turn has begun by this time, and the cue hasn't started.
spec fn Watched.is_ahead_of(self, index: Int, time: Int) -> Bool {
  require 0 <= index < @cues.size

  @turn_for(index) is some(turn) and turn.start <= time < @start_of(index)
}

// A lamp is prepared for the cue that it's ahead of, and otherwise for none.
pub proof fn a_turned_lamp_is_prepared(watched: Watched, asked: Size, elapsed_ms: Int) {
  cues = watched.cues

  require asked < cues.size, elapsed_ms >= 0

  time = watched.instant(asked, elapsed_ms)
  state = watched.show.stage_at(cues[asked].number, elapsed_ms).lamps[watched.lamp_index]
  claim if state.prepared_for is some(number) {
    any index, cue in cues { cue.number == number and watched.is_ahead_of(index, time) }
  }

  claim every index, cue in cues {
    if watched.is_ahead_of(index, time) { state.prepared_for == cue.number }
  }

  prove every later in 0..cues.size {
    every index in 0..later {
      not (watched.is_ahead_of(index, time) and watched.is_ahead_of(later, time))
    }
  } by {
    is_timed(watched)
    turning.later_turns_wait(watched.plot(), watched.turning_ms(), index, later)
  }

  only_turns_are_early(Watched { ..watched, control: :pan }, asked, elapsed_ms)
  only_turns_are_early(Watched { ..watched, control: :tilt }, asked, elapsed_ms)
}

// True if the entry gives the watched lamp's turn for this cue, as it would be played.
spec fn Watched.is_reported_by(self, entry: WantedTurn, index: Int) -> Bool {
  require 0 <= index < @cues.size

  turn = @plot().turn(index) else return false
  time = timeline.time_of(@cues, @turning_ms(), turn.start)
  has_outcome = match entry.outcome {
    :too_late(ms) => not turn.is_whole() and ms == turn.late_ms
    :made(start) => turn.is_whole()
      and (any asked, cue in @cues {
        cue.number == start.cue and @start_of(asked) + start.elapsed_ms == time
      })
      and (every other, cue in @cues { (@start_of(other) <= time) == (cue.number <= start.cue) })
  }

  entry.cue == @cues[index].number
    and entry.lamp == @address().lamp
    and entry.length_ms == turn.length_ms
    and has_outcome
}

pub proof fn every_wanted_turn_is_reported(watched: Watched, index: Size) {
  require index < watched.cues.size, watched.plot().turn(index) is not none

  claim any entry in watched.show.turns() { watched.is_reported_by(entry, index) } by {
    planned = watched.show.planned()[watched.lamp_index]
    prove planned.has(index)
    if planned.get(index) is some(turn) {
      found = watched.show.turns().first_where(
        entry => entry.describes(watched.address().lamp, index, turn, watched.show.slots())
      )
      if found is some(entry) { described_as_played(watched, entry, index) }
    }
  }
}

pub proof fn every_reported_turn_is_wanted(watched: Watched, entry: WantedTurn) {
  claim if watched.show.turns().has(entry) { watched.lamps.any(lamp => lamp.number == entry.lamp) }
  claim if watched.show.turns().has(entry) and entry.lamp == watched.address().lamp {
    any index in 0..watched.cues.size { watched.is_reported_by(entry, index) }
  } by {
    planned = watched.show.planned()[watched.lamp_index]
    prove every index, turn in planned {
      if entry.describes(entry.lamp, index, turn, watched.show.slots()) {
        index < watched.cues.size and watched.is_reported_by(entry, index)
      }
    } by {
      described_as_played(watched, entry, index)
    }
  }
}

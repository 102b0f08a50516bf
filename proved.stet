// The rules in NOTES.md, proved about what the caller calls and for every plot that's accepted.
// Those about turns and parking are in proofs/turn_rules.stet and proofs/parking_rules.stet. None
// of this is built.
//
// `asked` is the position in `cues` of the cue that's jumped to.

part proofs/lemmas, proofs/parking_rules, proofs/turn_rules

import ./core/lamp { LampState, LampTracks }
import ./core/played
import ./core/plot { Control, Cue, Lamp, Part, Preset, Setting }
import ./core/swivels { LitSwivel }
import ./core/timeline
import ./core/track { Move, Reading, Track }
import ./core/turn_report { WantedTurn }
import ./core/turning { LampPlot, PlottedTurn, turning_times }
import ./core/units { CueNumber, Level, Milliseconds, Time, end_of_time }
import ./core/valid
import ./core/written { Address, Change }
import ./cuelist { Show, Stage }

spec fn reading(state: LampState, control: Control) -> Reading {
  match control {
    :intensity => state.intensity
    :pan => state.pan
    :tilt => state.tilt
  }
}

// True if playing the cues from the top would leave the lamp in this state at this time.
spec fn is_as_played(state: LampState, plot: LampPlot, turning_ms: [Int], time: Int) -> Bool {
  is_turning = state.pan.is_moving or state.tilt.is_moving
  state.lamp == plot.lamp.number
    and state.swivels_while_lit == (state.intensity.level > 0 and is_turning)
    and every control: Control {
      home = plot.shown_home(control)
      moves = plot.shown_moves(turning_ms, control, plot.cues.size)
      reading(state, control).level == played.level(home, moves, time)
        and reading(state, control).cue == played.responsible(moves, time)
        and reading(state, control).is_moving == played.is_moving(home, moves, time)
    }
}

pub proof fn jumping_gives_what_playing_gives(
  lamps: [Lamp],
  presets: [Preset],
  cues: [Cue],
  asked: Size,
  elapsed_ms: Int,
) {
  require asked < cues.size, elapsed_ms >= 0

  claim if Show.compile(lamps, presets, cues) returns show {
    turning_ms = turning_times(lamps, presets, cues)
    stage = show.stage_at(cues[asked].number, elapsed_ms)
    time = timeline.instant(cues, turning_ms, asked, elapsed_ms)
    stage.lamps.size == lamps.size
      and (every index, state in stage.lamps {
        is_as_played(state, LampPlot { lamp: lamps[index], presets, cues }, turning_ms, time)
      })
      and stage.is_settled == (time >= timeline.settled(cues, turning_ms, asked))
      and cues.any(cue => cue.number == stage.latest_cue)
      and every index, cue in cues {
        (cue.number <= stage.latest_cue) == (timeline.times(cues, turning_ms, index).start <= time)
      }
  }
}

pub proof fn timings_are_as_played(lamps: [Lamp], presets: [Preset], cues: [Cue]) {
  claim if Show.compile(lamps, presets, cues) returns show {
    turning_ms = turning_times(lamps, presets, cues)
    show.timings().size == cues.size and every index, timing in show.timings() {
      start = timeline.times(cues, turning_ms, index).start
      timing.cue == cues[index].number
        and timing.is_manual == (cues[index].trigger is :manual)
        and timing.length_ms == timeline.length(cues[index].parts)
        and timing.settles_after_ms == timeline.settled(cues, turning_ms, index) - start
    }
  }
}

// Whatever else a cue sets or recalls, each of its own settings keeps its level and its timing.
pub proof fn no_setting_is_lost(
  lamps: [Lamp],
  presets: [Preset],
  cue: Cue,
  part: Part,
  setting: Setting,
) {
  require valid.is_valid_cue(lamps, presets, cue), cue.parts.has(part), part.settings.has(setting)

  claim written.change(presets, cue, written.address(setting)) == Change {
    delay_ms: part.delay_ms,
    fade_ms: part.fade_ms,
    level: setting.level,
    is_live: part.is_live,
  }

  if cue.parts.find(part) is some(index) {
    own_change_stays(cue.parts, index + 1, written.address(setting))
  }
}

// One control of a compiled show, with the plot that it came from. The `where` is what Show.compile
// claims of its result.
pub spec data Watched {
  show: Show,
  lamps: List<Lamp>,
  presets: List<Preset>,
  cues: List<Cue>,
  lamp_index: Size,
  control: Control,
}
  where lamp_index < lamps.size
    and show.plays(lamps, presets, cues)
    and valid.is_valid_plot(lamps, presets, cues)

spec fn Watched.address(self) -> Address {
  Address { lamp: @lamps[@lamp_index].number, control: @control }
}

spec fn Watched.plot(self) -> LampPlot {
  LampPlot { lamp: @lamps[@lamp_index], presets: @presets, cues: @cues }
}

spec fn Watched.turning_ms(self) -> [Int] { turning_times(@lamps, @presets, @cues) }

spec fn Watched.start_of(self, index: Int) -> Int {
  require 0 <= index < @cues.size

  timeline.times(@cues, @turning_ms(), index).start
}

spec fn Watched.settled(self, index: Int) -> Int {
  require 0 <= index < @cues.size

  timeline.settled(@cues, @turning_ms(), index)
}

spec fn Watched.instant(self, asked: Int, elapsed_ms: Int) -> Int {
  require 0 <= asked < @cues.size

  timeline.instant(@cues, @turning_ms(), asked, elapsed_ms)
}

spec data TimedChange { start: Int, fade_ms: Milliseconds, level: Level }

// What the cue does to the control, and when. A whole turn counts as its cue's change, run early.
// No cue does anything to a parked intensity.
spec fn Watched.change_in(self, index: Size) -> TimedChange? {
  require index < @cues.size

  if @plot().parked(@control) is not none { return none }

  Change { delay_ms, fade_ms, level, .. } = try written.change(@presets, @cues[index], @address())
  if @control is not :intensity and @plot().whole_turn(index) is some(turn) {
    start = timeline.time_of(@cues, @turning_ms(), turn.start)
    return TimedChange { start, fade_ms: turn.length_ms, level }
  }

  TimedChange { start: @start_of(index) + delay_ms, fade_ms, level }
}

// The turn that runs ahead of the cue's change, until the cue starts and cuts it short.
spec fn Watched.early_part(self, index: Size) -> TimedChange? {
  require index < @cues.size

  change = try written.change(@presets, @cues[index], @address())
  turn = try @plot().turn_that_runs(index)
  if @control is :intensity or turn.is_whole() { return none }

  start = timeline.time_of(@cues, @turning_ms(), turn.start)
  TimedChange { start, fade_ms: turn.length_ms, level: change.level }
}

// True if the cue changes the control, and has begun to by this time.
spec fn Watched.has_begun(self, index: Size, time: Int) -> Bool {
  require index < @cues.size

  (@early_part(index) else @change_in(index)) is some(change) and change.start <= time
}

spec fn Watched.home(self) -> Level { @plot().shown_home(@control) }

spec fn Watched.moves(self, count: Int) -> [Move] {
  require 0 <= count <= @cues.size

  @plot().shown_moves(@turning_ms(), @control, count)
}

spec fn Watched.on(self, stage: Stage) -> Reading {
  require @lamp_index < stage.lamps.size

  reading(stage.lamps[@lamp_index], @control)
}

// True if both watch the same control of a lamp with the same number, under the same cues and
// presets. The shows' other lamps may differ in any way.
spec fn Watched.is_cued_like(self, other: Watched) -> Bool {
  @cues == other.cues and @presets == other.presets and @address() == other.address()
}

// The last cue to have begun changing a control is named for it, and once its fade is over the
// control has the level that it was written with.
pub proof fn a_level_holds(watched: Watched, setter: Size, asked: Size, elapsed_ms: Int) {
  cues = watched.cues

  require setter < cues.size, asked < cues.size, elapsed_ms >= 0

  time = watched.instant(asked, elapsed_ms)

  require watched.has_begun(setter, time)
  require every later in setter + 1..cues.size { not watched.has_begun(later, time) }

  shown = watched.on(watched.show.stage_at(cues[asked].number, elapsed_ms))
  claim shown.cue == cues[setter].number
  claim if watched.change_in(setter) is some(change) and time >= change.start + change.fade_ms {
    shown.level == change.level
  }

  shown_as_played(watched, asked, elapsed_ms)
  holds_through(watched, setter, cues.size, time)
}

pub proof fn an_untouched_control_is_at_home(watched: Watched, asked: Size, elapsed_ms: Int) {
  cues = watched.cues

  require asked < cues.size, elapsed_ms >= 0

  time = watched.instant(asked, elapsed_ms)

  require every index in 0..cues.size { not watched.has_begun(index, time) }

  claim watched.on(watched.show.stage_at(cues[asked].number, elapsed_ms))
    == Reading { level: watched.home(), cue: none, is_moving: false }

  shown_as_played(watched, asked, elapsed_ms)
  untouched_through(watched, cues.size, time)
  played.home_holds_until_a_move(watched.home(), watched.moves(cues.size), time)
}

// Once the stage has settled, no level changes, however long the operator waits before the next GO.
pub proof fn a_settled_stage_holds(watched: Watched, asked: Size, elapsed_ms: Int, later_ms: Int) {
  cues = watched.cues

  require asked < cues.size, 0 <= elapsed_ms <= later_ms

  stage = watched.show.stage_at(cues[asked].number, elapsed_ms)
  later = watched.show.stage_at(cues[asked].number, later_ms)
  claim if stage.is_settled {
    later.is_settled
      and watched.on(later).level == watched.on(stage).level
      and watched.on(later).cue == watched.on(stage).cue
  }

  // Nothing is left in mid-fade, though a snap at the very end is moving for its millisecond.
  claim if stage.is_settled and later_ms > elapsed_ms { not watched.on(later).is_moving }

  shown_as_played(watched, asked, elapsed_ms)
  shown_as_played(watched, asked, later_ms)
  no_move_outlasts_its_sequence(watched, asked, cues.size)
  played.a_control_rests(watched.home(), watched.moves(cues.size), watched.settled(asked))
}

// At the first instant of a cue's fade, the control is just where the cues before it have put it.
pub proof fn an_interruption_is_seamless(
  watched: Watched,
  setter: Size,
  asked: Size,
  elapsed_ms: Int,
) {
  cues = watched.cues

  require setter < cues.size, asked < cues.size, elapsed_ms >= 0

  time = watched.instant(asked, elapsed_ms)

  require (watched.early_part(setter) else watched.change_in(setter)) is some(change)
    and change.fade_ms > 0
    and time == change.start
  require every later in setter + 1..cues.size { not watched.has_begun(later, time) }

  claim watched.on(watched.show.stage_at(cues[asked].number, elapsed_ms)).level
    == played.level(watched.home(), watched.moves(setter), time)

  shown_as_played(watched, asked, elapsed_ms)
  one_more_cue(watched, setter + 1)
  holds_through(watched, setter, cues.size, time)
}

// However the cues interrupt each other, a control never steps further in a millisecond than the
// quickest of its fades and turns would over the whole range.
pub proof fn nothing_jumps(watched: Watched, quickest: Int, asked: Size, elapsed_ms: Int) {
  cues = watched.cues

  require asked < cues.size, 0 <= elapsed_ms < Int.max_value(), quickest > 0
  require every index in 0..cues.size {
    if watched.change_in(index) is some(change) { change.fade_ms >= quickest }
  }

  require every index in 0..cues.size {
    if watched.early_part(index) is some(turn) { turn.fade_ms >= quickest }
  }

  before = watched.on(watched.show.stage_at(cues[asked].number, elapsed_ms))
  after = watched.on(watched.show.stage_at(cues[asked].number, elapsed_ms + 1))
  claim (Int(after.level) - before.level).abs() <= 65535 / quickest + 1

  shown_as_played(watched, asked, elapsed_ms)
  shown_as_played(watched, asked, elapsed_ms + 1)
  slow_through(watched, cues.size, quickest)
  time = watched.instant(asked, elapsed_ms)
  played.steps_are_bounded(watched.home(), watched.moves(cues.size), quickest, time)
}

// If a lamp is lit for two milliseconds running, and points somewhere else in the second, it's
// flagged in at least one of them.
pub proof fn no_swivel_is_missed(watched: Watched, asked: Size, elapsed_ms: Int) {
  cues = watched.cues

  require asked < cues.size, 0 <= elapsed_ms < Int.max_value(), watched.control is not :intensity

  before = watched.show.stage_at(cues[asked].number, elapsed_ms).lamps[watched.lamp_index]
  after = watched.show.stage_at(cues[asked].number, elapsed_ms + 1).lamps[watched.lamp_index]
  is_lit = before.intensity.level > 0 and after.intensity.level > 0
  has_turned = reading(before, watched.control).level != reading(after, watched.control).level
  claim if is_lit and has_turned { before.swivels_while_lit or after.swivels_while_lit }

  shown_as_played(watched, asked, elapsed_ms)
  shown_as_played(watched, asked, elapsed_ms + 1)
  time = watched.instant(asked, elapsed_ms)
  played.every_change_is_moving(watched.home(), watched.moves(cues.size), time)
}

// A control isn't moving if it's where it was a millisecond ago, and no cue is fading it to any
// other level. That holds whatever snaps there are.
pub proof fn a_still_control_is_not_moving(watched: Watched, asked: Size, elapsed_ms: Int) {
  cues = watched.cues

  require asked < cues.size, elapsed_ms >= 0

  shown = watched.on(watched.show.stage_at(cues[asked].number, elapsed_ms))
  time = watched.instant(asked, elapsed_ms)
  moves = watched.moves(cues.size)
  has_stayed = shown.level == played.level(watched.home(), moves, time - 1)
  claim if has_stayed and played.fades_only_to(shown.level, moves, time) { not shown.is_moving }

  shown_as_played(watched, asked, elapsed_ms)
  played.stillness_is_not_motion(watched.home(), moves, time)
}

// Jumping to the cue and the time that the report gives for a lamp shows it flagged.
pub proof fn a_reported_swivel_is_on_stage(watched: Watched, swivel: LitSwivel) {
  require swivel.lamp == watched.address().lamp

  claim if watched.show.lit_swivels().has(swivel) {
    watched.show.stage_at(swivel.cue, swivel.elapsed_ms).lamps[watched.lamp_index].swivels_while_lit
  } by {
    tracks = watched.show.tracks()[watched.lamp_index]
    if watched.show.slots().first_where(each => swivel.happens(each, tracks)) is some(slot) {
      time = slot.start + swivel.elapsed_ms
      swivels_within_its_cue(watched, swivel.cue, time)
      flagged_if_swivelled(
        tracks,
        time,
        watched.show.stage_at(swivel.cue, swivel.elapsed_ms).latest_cue,
      )
    }
  }
}

// If any stage flags a lamp, the report has it by then, under a cue that's still running.
pub proof fn a_flagged_lamp_is_reported(watched: Watched, asked: Size, elapsed_ms: Int) {
  cues = watched.cues

  require asked < cues.size, elapsed_ms >= 0

  state = watched.show.stage_at(cues[asked].number, elapsed_ms).lamps[watched.lamp_index]
  time = watched.instant(asked, elapsed_ms)
  claim if state.swivels_while_lit and watched.show.lit_swivels() returns report {
    any slot in watched.show.slots() {
      slot.start <= time <= slot.end and swivels.is_reported(report, slot, state.lamp, time)
    }
  }

  tracks = watched.show.tracks()[watched.lamp_index]
  flagged_if_swivelled(
    tracks,
    time,
    watched.show.stage_at(cues[asked].number, elapsed_ms).latest_cue,
  )
  prove every cue: CueNumber {
    if swivels.is_lit_swivel(tracks, cue, time) {
      any slot in watched.show.slots() { slot.cue == cue and slot.start <= time <= slot.end }
    }
  } by {
    swivels_within_its_cue(watched, cue, time)
  }
}

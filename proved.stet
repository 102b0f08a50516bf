// The rules in NOTES.md, proved about what the caller calls and for every plot that's accepted.
// None of this is built.
//
// `asked` is the position in `cues` of the cue that's jumped to.

import ./core/lamp { LampState }
import ./core/played
import ./core/plot { Control, Cue, Lamp, Preset }
import ./core/timeline
import ./core/track { Move, Reading }
import ./core/written { Address }
import ./cuelist { Show }

spec fn reading(state: LampState, control: Control) -> Reading {
  match control {
    :intensity => state.intensity
    :pan => state.pan
    :tilt => state.tilt
  }
}

spec fn all_moves(lamp: Lamp, control: Control, presets: [Preset], cues: [Cue]) -> [Move] {
  written.moves(presets, cues, cues.size, Address { lamp: lamp.number, control })
}

// True if playing the cues from the top would leave the lamp in this state at this time.
spec fn is_as_played(
  state: LampState,
  lamp: Lamp,
  presets: [Preset],
  cues: [Cue],
  time: Int,
) -> Bool {
  is_turning = state.pan.is_moving or state.tilt.is_moving
  state.lamp == lamp.number
    and state.swivels_while_lit == (state.intensity.level > 0 and is_turning)
    and every control: Control {
      home = written.home(lamp, control)
      moves = all_moves(lamp, control, presets, cues)
      reading(state, control).level == played.level(home, moves, time)
        and reading(state, control).cue == played.responsible(moves, time)
        and reading(state, control).is_moving == played.is_moving(home, moves, time)
    }
}

pub proof fn jumping_gives_what_playing_gives(
  lamps: [Lamp],
  presets: [Preset],
  cues: [Cue],
  asked: Size,
  elapsed_ms: Int,
) {
  require asked < cues.size, elapsed_ms >= 0

  claim if Show.compile(lamps, presets, cues) returns show {
    stage = show.stage_at(cues[asked].number, elapsed_ms)
    time = timeline.instant(cues, asked, elapsed_ms)
    stage.lamps.size == lamps.size
      and (every index, state in stage.lamps {
        is_as_played(state, lamps[index], presets, cues, time)
      })
      and stage.is_settled == (time >= timeline.settled(cues, asked))
      and cues.any(cue => cue.number == stage.latest_cue)
      and every index, cue in cues {
        (cue.number <= stage.latest_cue) == (timeline.times(cues, index).start <= time)
      }
  }
}

pub proof fn timings_are_as_played(lamps: [Lamp], presets: [Preset], cues: [Cue]) {
  claim if Show.compile(lamps, presets, cues) returns show {
    show.timings().size == cues.size and every index, timing in show.timings() {
      start = timeline.times(cues, index).start
      timing.cue == cues[index].number
        and timing.is_manual == (cues[index].trigger is :manual)
        and timing.length_ms == timeline.length(cues[index].parts)
        and timing.settles_after_ms == timeline.settled(cues, index) - start
    }
  }
}

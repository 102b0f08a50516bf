// A compiled lamp, and its state at any time.

import ./moves { place }
import ./plot { Aim, Control, Cue, LampNumber }
import ./rig { LampChanges, Rig }
import ./schedule { Schedule, is_timed_as_played }
import ./track { Reading, Track }
import ./turning { LampPlot }
import ./turns { Plan, Turns, are_plotted }
import ./units { CueNumber, Time }
import ./valid

// A fixed lamp's pan and tilt are 0, with no cue responsible.
pub data LampState {
  lamp: LampNumber,
  intensity: Reading,
  pan: Reading,
  tilt: Reading,
  // True if the intensity is above 0, and the pan or the tilt is moving.
  swivels_while_lit: Bool,
  // The cue that the head is turning for, or has turned for, until that cue starts.
  prepared_for: CueNumber?,
}

pub data LampTracks { number: LampNumber, intensity: Track, pan: Track, tilt: Track }

spec fn LampTracks.track(self, control: Control) -> Track {
  match control {
    :intensity => @intensity
    :pan => @pan
    :tilt => @tilt
  }
}

// True if each track gives what playing the written cues would do to the lamp, at every instant.
pub spec fn LampTracks.plays(self, plot: LampPlot, turning_ms: [Int]) -> Bool {
  @number == plot.lamp.number and every control: Control {
    moves = plot.shown_moves(turning_ms, control, plot.cues.size)
    @track(control).plays(plot.shown_home(control), moves)
  }
}

// Compiles the rig's lamps, in order. The schedule is the one whose GOs wait for the plan's turns.
pub fn compile_lamps(
  rig: Rig,
  plan: Plan,
  schedule: Schedule,
  cues: ProofOnly<List<Cue>>,
) -> List<LampTracks> {
  spec turning_ms = plan.turning_ms

  proved require rig.has_changes_of(cues) and plan.is_for(rig, cues)
  proved require is_timed_as_played(schedule.slots, cues, turning_ms)
  proved require valid.can_be_timed(cues, turning_ms) and valid.can_be_timed(cues, [])

  claim result.size == rig.lamps.size
    and every position, each in result { each.plays(rig.plot(position, cues), turning_ms) }

  var tracks = List<LampTracks>()
  for position, turns in plan.by_lamp {
    invariant tracks.size == position
      and every done, each in tracks { each.plays(rig.plot(done, cues), turning_ms) }

    spec plot = rig.plot(position, cues)
    proof turning.every_lamp_is_waited_for(rig.written_lamps, rig.written_presets, cues, position)
    changes = rig.lamps.value_at(position)
    tracks.push(LampTracks.new(changes, turns, schedule, proof_only(plot), proof_only(turning_ms)))
  }

  tracks
}

fn LampTracks.new(
  changes: LampChanges,
  turns: Turns,
  schedule: Schedule,
  plot: ProofOnly<LampPlot>,
  turning_ms: ProofOnly<List<Int>>,
) -> LampTracks {
  proved require is_timed_as_played(schedule.slots, plot.cues, turning_ms)
  proved require changes.are_from(plot) and are_plotted(turns, plot, plot.cues.size)
  proved require plot.is_timed_by(turning_ms)

  claim result.plays(plot, turning_ms)

  intensity = if changes.lamp.parked_intensity is some(level) {
    Track.new(level, [])
  } else {
    Track.new(0, place(changes.intensity, :intensity, turns, schedule, plot, turning_ms))
  }

  home = changes.lamp.home else Aim { pan: 0, tilt: 0 }
  pan = Track.new(home.pan, place(changes.pan, :pan, turns, schedule, plot, turning_ms))
  tilt = Track.new(home.tilt, place(changes.tilt, :tilt, turns, schedule, plot, turning_ms))
  LampTracks { number: changes.lamp.number, intensity, pan, tilt }
}

// `latest_cue` is the last cue to have started by this time.
pub fn LampTracks.state_at(self, time: Time, latest_cue: CueNumber) -> LampState {
  claim result.lamp == @number and result.intensity == @intensity.reading_at(time)
  claim result.pan == @pan.reading_at(time) and result.tilt == @tilt.reading_at(time)
  claim result.swivels_while_lit
    == (result.intensity.level > 0 and (result.pan.is_moving or result.tilt.is_moving))

  intensity = @intensity.reading_at(time)
  pan = @pan.reading_at(time)
  tilt = @tilt.reading_at(time)
  swivels_while_lit = intensity.level > 0 and (pan.is_moving or tilt.is_moving)

  // Only a turn gives a control to a cue that has yet to start, and only to one at a time.
  aimed_by = max(pan.cue else latest_cue, tilt.cue else latest_cue)
  prepared_for = if aimed_by > latest_cue { aimed_by } else { none }
  LampState { lamp: @number, intensity, pan, tilt, swivels_while_lit, prepared_for }
}

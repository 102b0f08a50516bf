// A compiled lamp, and its state at any time.

import ./moves { LampMoves }
import ./plot { Aim, Control, LampNumber }
import ./track { Reading, Track }
import ./turning { LampPlot }
import ./units { CueNumber, Time }

// A fixed lamp's pan and tilt are 0, with no cue responsible.
pub data LampState {
  lamp: LampNumber,
  intensity: Reading,
  pan: Reading,
  tilt: Reading,
  // True if the intensity is above 0, and the pan or the tilt is moving.
  swivels_while_lit: Bool,
  // The cue that the head is turning for, or has turned for, until that cue starts.
  prepared_for: CueNumber?,
}

pub data LampTracks { number: LampNumber, intensity: Track, pan: Track, tilt: Track }

spec fn LampTracks.track(self, control: Control) -> Track {
  match control {
    :intensity => @intensity
    :pan => @pan
    :tilt => @tilt
  }
}

// True if each track gives what playing the written cues would do to the lamp, at every instant.
pub spec fn LampTracks.plays(self, plot: LampPlot, turning_ms: [Int]) -> Bool {
  @number == plot.lamp.number and every control: Control {
    moves = plot.shown_moves(turning_ms, control, plot.cues.size)
    @track(control).plays(plot.shown_home(control), moves)
  }
}

pub fn LampTracks.new(number: LampNumber, moves: LampMoves) -> LampTracks {
  claim result.number == number
  claim if moves.parked_intensity is some(level) {
    result.intensity.plays(level, [])
  } else {
    result.intensity.plays(0, moves.intensity)
  }

  claim if moves.home is some(aim) {
    result.pan.plays(aim.pan, moves.pan) and result.tilt.plays(aim.tilt, moves.tilt)
  } else {
    result.pan.plays(0, moves.pan) and result.tilt.plays(0, moves.tilt)
  }

  home = moves.home else Aim { pan: 0, tilt: 0 }
  intensity = if moves.parked_intensity is some(level) {
    Track.new(level, [])
  } else {
    Track.new(0, moves.intensity)
  }

  LampTracks {
    number,
    intensity,
    pan: Track.new(home.pan, moves.pan),
    tilt: Track.new(home.tilt, moves.tilt),
  }
}

// `latest_cue` is the last cue to have started by this time.
pub fn LampTracks.state_at(self, time: Time, latest_cue: CueNumber) -> LampState {
  claim result.lamp == @number and result.intensity == @intensity.reading_at(time)
  claim result.pan == @pan.reading_at(time) and result.tilt == @tilt.reading_at(time)
  claim result.swivels_while_lit
    == (result.intensity.level > 0 and (result.pan.is_moving or result.tilt.is_moving))

  intensity = @intensity.reading_at(time)
  pan = @pan.reading_at(time)
  tilt = @tilt.reading_at(time)
  swivels_while_lit = intensity.level > 0 and (pan.is_moving or tilt.is_moving)

  // Only a turn gives a control to a cue that has yet to start, and only to one at a time.
  aimed_by = max(pan.cue else latest_cue, tilt.cue else latest_cue)
  prepared_for = if aimed_by > latest_cue { aimed_by } else { none }
  LampState { lamp: @number, intensity, pan, tilt, swivels_while_lit, prepared_for }
}

// A compiled lamp, and its state at any time.

import ./plot { Aim, LampNumber }
import ./rig { LampMoves }
import ./track { Reading, Track }
import ./units { Time }

// A fixed lamp's pan and tilt are 0, with no cue responsible.
pub data LampState {
  lamp: LampNumber,
  intensity: Reading,
  pan: Reading,
  tilt: Reading,
  // True if the intensity is above 0, and the pan or the tilt is moving.
  swivels_while_lit: Bool,
}

pub data LampTracks { number: LampNumber, intensity: Track, pan: Track, tilt: Track }

pub fn LampTracks.new(number: LampNumber, moves: LampMoves) -> LampTracks {
  home = moves.home else Aim { pan: 0, tilt: 0 }
  LampTracks {
    number,
    intensity: Track.new(0, moves.intensity),
    pan: Track.new(home.pan, moves.pan),
    tilt: Track.new(home.tilt, moves.tilt),
  }
}

pub fn LampTracks.state_at(self, time: Time) -> LampState {
  intensity = @intensity.reading_at(time)
  pan = @pan.reading_at(time)
  tilt = @tilt.reading_at(time)
  swivels_while_lit = intensity.level > 0 and (pan.is_moving or tilt.is_moving)
  LampState { lamp: @number, intensity, pan, tilt, swivels_while_lit }
}

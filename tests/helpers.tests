// Short ways to write a plot and to read a stage.

import ../core/plot { Aim, Control, Cue, Lamp, LampNumber, Part, Preset, Setting }
import ../core/track { Reading }
import ../core/units { CueNumber, Level, Milliseconds }
import ../cuelist { Show, problem_text }

// Lamps 1 and 2 are fixed, and lamp 3 moves.
pub const lamps: List<Lamp> = [
  Lamp { number: 1 },
  Lamp { number: 2 },
  Lamp { number: 3, home: Aim { pan: 500, tilt: 600 } },
]

pub fn lit(lamp: LampNumber, level: Level) -> Setting {
  Setting { lamp, control: :intensity, level }
}

pub fn pan(lamp: LampNumber, level: Level) -> Setting { Setting { lamp, control: :pan, level } }

pub fn tilt(lamp: LampNumber, level: Level) -> Setting { Setting { lamp, control: :tilt, level } }

pub fn fade(fade_ms: Milliseconds, settings: [Setting], delay_ms: Milliseconds = 0) -> Part {
  Part { delay_ms, fade_ms, settings }
}

pub fn still(level: Level, cue: CueNumber?) -> Reading { Reading { level, cue, is_moving: false } }

pub fn moving(level: Level, cue: CueNumber) -> Reading { Reading { level, cue, is_moving: true } }

// One control of every lamp. The two below take a field of each reading.
pub fn readings(
  show: Show,
  cue: CueNumber,
  ms: Int,
  control: Control = :intensity,
) -> List<Reading> {
  show.stage_at(cue, ms).lamps.map(lamp => match control {
    :intensity => lamp.intensity
    :pan => lamp.pan
    :tilt => lamp.tilt
  })
}

pub fn levels(show: Show, cue: CueNumber, ms: Int, control: Control = :intensity) -> List<Level> {
  readings(show, cue, ms, control).map(reading => reading.level)
}

pub fn owners(show: Show, cue: CueNumber, ms: Int) -> List<CueNumber?> {
  readings(show, cue, ms).map(reading => reading.cue)
}

pub fn refusal(rig: [Lamp], cues: [Cue], presets: [Preset] = []) -> Text {
  _ = Show.compile(rig, presets, cues) catch problem { return problem_text(problem) }
  "accepted"
}

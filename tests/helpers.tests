// Short ways to write a plot and to read a stage.

import ../core/plot { Aim, Cue, Lamp, LampNumber, Part, Preset, Setting }
import ../core/track { Reading }
import ../core/units { CueNumber, Level, Milliseconds }
import ../cuelist { Show, problem_text }

// Lamps 1 and 2 are fixed, and lamp 3 moves.
pub const lamps: List<Lamp> = [
  Lamp { number: 1 },
  Lamp { number: 2 },
  Lamp { number: 3, home: Aim { pan: 500, tilt: 600 } },
]

pub fn lit(lamp: LampNumber, level: Level) -> Setting {
  Setting { lamp, control: :intensity, level }
}

pub fn pan(lamp: LampNumber, level: Level) -> Setting { Setting { lamp, control: :pan, level } }

pub fn tilt(lamp: LampNumber, level: Level) -> Setting { Setting { lamp, control: :tilt, level } }

pub fn fade(fade_ms: Milliseconds, settings: [Setting], delay_ms: Milliseconds = 0) -> Part {
  Part { delay_ms, fade_ms, settings }
}

pub fn still(level: Level, cue: CueNumber?) -> Reading { Reading { level, cue, is_moving: false } }

pub fn moving(level: Level, cue: CueNumber) -> Reading { Reading { level, cue, is_moving: true } }

pub fn intensities(show: Show, cue: CueNumber, elapsed_ms: Int) -> List<Level> {
  show.stage_at(cue, elapsed_ms).lamps.map(lamp => lamp.intensity.level)
}

// The cue that's responsible for each lamp's intensity.
pub fn owners(show: Show, cue: CueNumber, elapsed_ms: Int) -> List<CueNumber?> {
  show.stage_at(cue, elapsed_ms).lamps.map(lamp => lamp.intensity.cue)
}

pub fn refusal(rig: [Lamp], cues: [Cue], presets: [Preset] = []) -> Text {
  _ = Show.compile(rig, presets, cues) catch problem { return problem_text(problem) }
  "accepted"
}

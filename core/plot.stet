// The lighting plot, as the caller hands it over.

import ./units { CueNumber, Level, Milliseconds }

pub type LampNumber = Int
pub type PresetNumber = Int

pub data Aim { pan: Level, tilt: Level }

// Every lamp is dark before the first cue, unless it's parked.
pub data Lamp {
  number: LampNumber,
  // Where a moving lamp points before any cue aims it. A fixed lamp has none.
  home: Aim? = none,
  // How long a moving lamp's head needs to go from 0 to 65535, which can't be 0. Only a lamp that
  // has this is turned in the dark.
  travel_ms: Milliseconds? = none,
  // A lamp that has this is parked: it stays at this intensity, whatever the cues set. If that's
  // above 0, the lamp is never dark, so it isn't turned ahead of its cues.
  parked_intensity: Level? = none,
}

pub type Control = intensity | pan | tilt

pub data Setting { lamp: LampNumber, control: Control, level: Level }

// Settings that cues share.
pub data Preset { number: PresetNumber, settings: List<Setting> }

// A cue's use of a preset.
pub data Recall {
  preset: PresetNumber,
  // If this is none, the cue takes all of the preset. If it's an empty list, the cue takes nothing.
  only_lamps: List<LampNumber>? = none,
}

// The changes in a cue that share a delay and a fade time. The delay counts from the cue's start.
pub data Part {
  delay_ms: Milliseconds = 0,
  fade_ms: Milliseconds = 0,
  settings: List<Setting> = [],
  // A cue's own settings beat its presets, and a later preset beats an earlier one, across parts.
  recalls: List<Recall> = [],
  // True for a sweep that's meant to be seen. Its pans and tilts never run early, in the dark.
  is_live: Bool = false,
}

// What starts a cue. A manual cue waits for the operator. A follow-on starts by itself, this many
// milliseconds after the cue before it starts or ends.
pub type Trigger = manual | after_start(Milliseconds) | after_end(Milliseconds)

// A cue records only what changes. Its parts run side by side, and it ends when the last one does.
pub data Cue { number: CueNumber, trigger: Trigger = :manual, parts: List<Part> = [] }

// Generates small, valid plots in which the cues keep getting in each other's way.

import random
import ../core/plot { Aim, Cue, Lamp, Part, Preset, Recall, Setting, Trigger }
import ../core/units { CueNumber, Level }
import ./helpers { fade, lit, pan, tilt }

pub data Plot { lamps: List<Lamp>, presets: List<Preset>, cues: List<Cue> }
pub type CueCount = Int where 1 <= it <= 12

pub const three_lamps: List<Lamp> = [
  Lamp { number: 1 },
  Lamp { number: 2, home: Aim { pan: 0, tilt: 3 } },
  Lamp { number: 3, home: Aim { pan: 65535, tilt: 1 } },
]

pub const two_presets: List<Preset> = [
  Preset { number: 0, settings: [lit(1, 0), lit(2, 0), lit(3, 0)] },
  Preset { number: 1, settings: [lit(2, 2), pan(2, 9), tilt(3, 0), pan(3, 1)] },
]

const controls: List<Setting> = [
  lit(1, 0),
  lit(2, 0),
  lit(3, 0),
  pan(2, 0),
  tilt(2, 0),
  pan(3, 0),
  tilt(3, 0),
]

// Low levels make rounding decide whether a lamp is lit, and zero times make ties.
const levels: [Level; 6] = [0, 0, 1, 3, 1000, 65535]
const times: [u32; 7] = [0, 0, 0, 1, 2, 5, 11]
const travel_times: [u32?; 6] = [none, none, 1, 3, 8, 70]

fn any_time(edit rng: random.Rng) -> u32 { times[rng.below(times.size)] }

fn any_level(edit rng: random.Rng) -> Level { levels[rng.below(levels.size)] }

// It may be empty, and a lamp's settings needn't be next to each other.
fn any_preset(edit rng: random.Rng, number: Int) -> Preset {
  var settings = List<Setting>()
  for control in controls {
    settings.push(Setting { ..control, level: any_level(edit rng) })
  }

  rng.shuffle(edit settings)
  settings.truncate(rng.below(settings.size + 1))
  Preset { number, settings }
}

// Its list of lamps may be empty, or have a lamp twice.
fn any_recall(edit rng: random.Rng, presets: [Preset]) -> Recall {
  preset = presets[rng.below(presets.size)]
  if rng.below(2) == 0 { return Recall { preset: preset.number } }

  var only_lamps = List<Int>()
  for _ in 0..rng.below(4) {
    if rng.choice(preset.settings) is some(setting) { only_lamps.push(setting.lamp) }
  }

  Recall { preset: preset.number, only_lamps }
}

fn any_parts(edit rng: random.Rng, presets: [Preset]) -> List<Part> {
  var parts = List<Part>()
  for _ in 0..rng.below(4) {
    var part = Part { delay_ms: any_time(edit rng), fade_ms: any_time(edit rng) }
    part.is_live = rng.below(8) == 0
    while rng.below(4) == 0 { part.recalls.push(any_recall(edit rng, presets)) }
    parts.push(part)
  }

  for control in controls {
    if parts.is_empty() or rng.below(2) == 0 { continue }
    level = any_level(edit rng)
    parts[rng.below(parts.size)].settings.push(Setting { ..control, level })
  }

  parts
}

fn any_trigger(edit rng: random.Rng, index: Size) -> Trigger {
  match if index == 0 { 0 } else { rng.below(4) } {
    0 => :manual
    1 => :after_end(any_time(edit rng))
    else => :after_start(any_time(edit rng))
  }
}

// The lamps are numbered 1 to 3 and the presets 0 to 3, but neither come in that order.
pub fn any_plot(seed: u64, count: CueCount) -> Plot {
  var rng = random.new(seed), lamps = copy three_lamps, presets = copy two_presets
  for number in 2..4 { presets.push(any_preset(edit rng, number)) }
  rng.shuffle(edit lamps)
  rng.shuffle(edit presets)
  for edit lamp in lamps {
    if lamp.home is not none { lamp.travel_ms = travel_times[rng.below(travel_times.size)] }
  }

  var cues = List<Cue>()
  for index in 0..count {
    trigger = any_trigger(edit rng, index)
    parts = any_parts(edit rng, presets)
    cues.push(Cue { number: CueNumber.units(500 * index), trigger, parts })
  }

  Plot { lamps, presets, cues }
}

const parkings: [Level?; 6] = [none, none, 0, 0, 1, 65535]

// The same plot as `any_plot` gives, with some of its lamps parked.
pub fn any_parked_plot(seed: u64, count: CueCount) -> Plot {
  var plot = any_plot(seed, count), rng = random.new(~seed)
  for edit lamp in plot.lamps { lamp.parked_intensity = parkings[rng.below(parkings.size)] }

  plot
}

// One moving lamp, which the cues keep bringing up somewhere new and putting out, often before it
// has lit. `any_plot` seldom does that.
pub fn any_turning_plot(seed: u64, count: CueCount) -> Plot {
  var rng = random.new(seed), cues = List<Cue>()
  for index in 0..count {
    intensity = if rng.below(2) == 0 { 0 } else { max(any_level(edit rng), 1) }
    var parts = List<Part>()
    for setting in [lit(1, intensity), pan(1, any_level(edit rng)), tilt(1, any_level(edit rng))] {
      // A cue that puts the lamp out seldom aims it, since a turn would have to wait for that.
      chances = if intensity > 0 or setting.control is :intensity { 7 } else { 1 }
      if rng.below(8) >= chances { continue }
      parts.push(fade(any_time(edit rng), [setting], delay_ms: any_time(edit rng)))
    }

    trigger: Trigger = if rng.below(3) == 0 { :manual } else { any_trigger(edit rng, index) }
    cues.push(Cue { number: CueNumber.units(500 * index), trigger, parts })
  }

  lamp = Lamp { number: 1, home: Aim { pan: 0, tilt: 3 }, travel_ms: any_time(edit rng) + 1 }
  Plot { lamps: [lamp], presets: [], cues }
}

// A test that calls this runs three times, once with a plot from each of the generators above.
pub fn each_kind_of_plot(seed: u64, count: CueCount) -> Plot {
  each(any_plot(seed, count), any_parked_plot(seed, count), any_turning_plot(seed, count))
}

// Compares jumping with playing, on small shows in which the cues keep getting in each other's way.

import random
import ../core/plot { Aim, Cue, Lamp, Part, Preset, Recall, Setting, Trigger }
import ../core/units { CueNumber, Level }
import ../cuelist { Show }
import ./desk
import ./helpers { lit, pan, tilt }

const lamps: List<Lamp> = [
  Lamp { number: 1 },
  Lamp { number: 2, home: Aim { pan: 0, tilt: 3 } },
  Lamp { number: 3, home: Aim { pan: 65535, tilt: 1 } },
]

const presets: List<Preset> = [
  Preset { number: 0, settings: [lit(1, 0), lit(2, 0), lit(3, 0)] },
  Preset { number: 1, settings: [lit(2, 2), pan(2, 9), tilt(3, 0), pan(3, 1)] },
]

const controls: List<Setting> = [
  lit(1, 0),
  lit(2, 0),
  lit(3, 0),
  pan(2, 0),
  tilt(2, 0),
  pan(3, 0),
  tilt(3, 0),
]

// Low levels make rounding decide whether a lamp is lit, and zero times make ties.
const levels: [Level; 6] = [0, 0, 1, 3, 1000, 65535]
const times: [u32; 7] = [0, 0, 0, 1, 2, 5, 11]

fn any_time(edit rng: random.Rng) -> u32 { times[rng.below(times.size)] }

fn any_parts(edit rng: random.Rng) -> List<Part> {
  var parts = List<Part>()
  for _ in 0..rng.below(4) {
    var part = Part { delay_ms: any_time(edit rng), fade_ms: any_time(edit rng) }
    while rng.below(4) == 0 {
      only_lamps: List<Int>? = if rng.below(2) == 0 { none } else { [2 + rng.below(2)] }
      part.recalls.push(Recall { preset: rng.below(2), only_lamps })
    }

    parts.push(part)
  }

  for control in controls {
    if parts.is_empty() or rng.below(2) == 0 { continue }
    level = levels[rng.below(levels.size)]
    parts[rng.below(parts.size)].settings.push(Setting { ..control, level })
  }

  parts
}

fn any_cues(seed: u64, count: Int) -> List<Cue> {
  var rng = random.new(seed), cues = List<Cue>()
  for index in 0..count {
    trigger: Trigger = match if index == 0 { 0 } else { rng.below(4) } {
      0 => :manual
      1 => :after_end(any_time(edit rng))
      else => :after_start(any_time(edit rng))
    }

    cues.push(Cue { number: CueNumber.units(500 * index), trigger, parts: any_parts(edit rng) })
  }

  cues
}

type CueCount = Int where 1 <= it <= 12
type Pause = Int where 1 <= it <= 4

test "jumping gives the stage that playing gives" (seed: u64, count: CueCount, pause: Pause) {
  cues = any_cues(seed, count)
  show = Show.compile(lamps, presets, cues)
  played = desk.play(lamps, presets, cues, pause)
  for index, timing in show.timings() {
    next_go = cues[index + 1..].find_where(cue => cue.trigger is :manual)
    end = if next_go is some(n) { played.starts[index + 1 + n] } else { played.frames.size }
    frames = played.frames[played.starts[index]..end]
    for elapsed, frame in frames { expect show.stage_at(timing.cue, elapsed) == frame }
    expect frames.last() == show.stage_at(timing.cue, Int.max_value())
    expect frames.find_where(frame => frame.is_settled) == timing.settles_after_ms
  }
}

test "the report has exactly the lit swivels that playing shows" (seed: u64, count: CueCount) {
  cues = any_cues(seed, count)
  seen = desk.play(lamps, presets, cues, 1).swivels.sorted_by(swivel => (swivel.cue, swivel.lamp))
  expect Show.compile(lamps, presets, cues).lit_swivels() == seen
}

test "a GO changes no level unless the cue has a snap" (seed: u64, count: CueCount) {
  var cues = any_cues(seed, count)
  for edit cue in cues {
    for edit part in cue.parts { part.fade_ms += 1 }
  }

  show = Show.compile(lamps, presets, cues)
  for index in 1..cues.size {
    elapsed = match cues[index].trigger {
      :manual => Int.max_value()
      :after_start(wait) => Int(wait)
      :after_end(wait) => show.timings()[index - 1].length_ms + wait
    }

    without = Show.compile(lamps, presets, cues[..index])
    expect all_levels(show, cues[index].number, 0)
      == all_levels(without, cues[index - 1].number, elapsed)
  }
}

fn all_levels(show: Show, cue: CueNumber, elapsed_ms: Int) -> List<(Level, Level, Level)> {
  states = show.stage_at(cue, elapsed_ms).lamps
  states.map(lamp => (lamp.intensity.level, lamp.pan.level, lamp.tilt.level))
}

data Step { trigger: Trigger, delay_ms: u32, fade_ms: u32, level: Level }

test "the last cue's level stands, however long the times are" (steps: List<Step>) {
  var cues: List<Cue> = [Cue { number: 0 }]
  for index, step in steps {
    settings = [lit(2, step.level), pan(2, step.level)]
    part = Part { delay_ms: step.delay_ms, fade_ms: step.fade_ms, settings }
    cues.push(Cue { number: CueNumber.units(index + 1), trigger: step.trigger, parts: [part] })
  }

  show = Show.compile(lamps, presets, cues)
  level = steps.last()?.level else 0
  expect all_levels(show, CueNumber.units(steps.size), Int.max_value())[1] == (level, level, 3)
  for swivel in show.lit_swivels() {
    expect show.stage_at(swivel.cue, swivel.elapsed_ms).lamps[1].swivels_while_lit
  }
}

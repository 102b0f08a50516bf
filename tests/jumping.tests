// Compares jumping with playing, on small shows in which the cues keep getting in each other's way.

import ../core/lamp { LampState }
import ../core/plot { Control, Cue, Lamp, Part, Trigger }
import ../core/units { CueNumber, Level }
import ../cuelist { Show }
import ./desk
import ./helpers { levels, lit, pan, readings }
import ./plots { CueCount, Plot, each_kind_of_plot, three_lamps, two_presets }

type Pause = Int where 1 <= it <= 4

test "jumping gives the stage that playing gives" (seed: u64, count: CueCount, pause: Pause) {
  Plot { lamps, presets, cues } = each_kind_of_plot(seed, count)
  show = Show.compile(lamps, presets, cues)
  played = desk.play(lamps, presets, cues, pause)
  for index, timing in show.timings() {
    next_go = cues[index + 1..].find_where(cue => cue.trigger is :manual)
    end = if next_go is some(n) { played.starts[index + 1 + n] } else { played.frames.size }
    frames = played.frames[played.starts[index]..end]
    for elapsed, frame in frames { expect show.stage_at(timing.cue, elapsed) == frame }
    expect frames.last() == show.stage_at(timing.cue, Int.max_value())
    expect frames.find_where(frame => frame.is_settled) == timing.settles_after_ms
  }
}

test "the report has exactly the lit swivels that playing shows" (seed: u64, count: CueCount) {
  Plot { lamps, presets, cues } = each_kind_of_plot(seed, count)
  seen = desk.play(lamps, presets, cues, 1).swivels.sorted_by(swivel => {
    (swivel.cue, lamps.find_where(lamp => lamp.number == swivel.lamp) else panic("no lamp"))
  })

  expect Show.compile(lamps, presets, cues).lit_swivels() == seen
}

test "the report has exactly the turns that playing finds" (
  seed: u64,
  count: CueCount,
  pause: Pause,
) {
  Plot { lamps, presets, cues } = each_kind_of_plot(seed, count)
  expect Show.compile(lamps, presets, cues).turns() == desk.play(lamps, presets, cues, pause).turns
}

test "travel times change no intensity" (seed: u64, count: CueCount) {
  Plot { lamps, presets, cues } = each_kind_of_plot(seed, count)
  show = Show.compile(lamps, presets, cues)
  untimed = Show.compile(lamps.map(lamp => Lamp { ..lamp, travel_ms: none }), presets, cues)
  for timing in show.timings() {
    for elapsed in 0..timing.settles_after_ms + 2 {
      expect readings(show, timing.cue, elapsed) == readings(untimed, timing.cue, elapsed)
    }
  }
}

// The same plot with each fade a millisecond longer, so that nothing snaps.
fn without_snaps(take plot: Plot) -> Plot {
  var slower = plot
  for edit cue in slower.cues {
    for edit part in cue.parts { part.fade_ms += 1 }
  }

  slower
}

// How long after the cue before it this one starts. The operator is in no hurry.
fn wait_before(show: Show, cues: [Cue], index: Size) -> Int {
  match cues[index].trigger {
    :manual => Int.max_value()
    :after_start(wait) => Int(wait)
    :after_end(wait) => show.timings()[index - 1].length_ms + wait
  }
}

test "a GO changes no level unless the cue has a snap" (seed: u64, count: CueCount) {
  Plot { lamps, presets, cues } = without_snaps(each_kind_of_plot(seed, count))
  show = Show.compile(lamps, presets, cues)
  for index in 1..cues.size {
    var held_back = copy cues
    held_back[index].trigger = :manual
    waiting = Show.compile(lamps, presets, held_back)
    for control in Control.all {
      expect levels(show, cues[index].number, 0, control)
        == levels(waiting, cues[index - 1].number, wait_before(show, cues, index), control)
    }
  }
}

test "only a prepared head has moved before its cue starts" (seed: u64, count: CueCount) {
  Plot { lamps, presets, cues } = without_snaps(each_kind_of_plot(seed, count))
  show = Show.compile(lamps, presets, cues)
  var just_before = List<LampState>()
  for index in 1..cues.size {
    (previous, cue) = (cues[index - 1].number, cues[index].number)
    wait_ms = wait_before(show, cues, index)
    if wait_ms > 0 { just_before = show.stage_at(previous, wait_ms - 1).lamps }

    earlier_cues = Show.compile(lamps, presets, cues[..index])
    expect levels(show, cue, 0) == levels(earlier_cues, previous, wait_ms)
    for control in [Control.pan, Control.tilt] {
      for position, level in levels(show, cue, 0, control) {
        expect level == levels(earlier_cues, previous, wait_ms, control)[position]
          or (just_before[position].prepared_for is some(later) and later >= cue)
      }
    }
  }
}

data Step { trigger: Trigger, delay_ms: u32, fade_ms: u32, level: Level }

test "the last cue's level stands, however long the times are" (steps: List<Step>) {
  var cues: List<Cue> = [Cue { number: 0 }]
  for index, step in steps {
    settings = [lit(2, step.level), pan(2, step.level)]
    part = Part { delay_ms: step.delay_ms, fade_ms: step.fade_ms, settings }
    cues.push(Cue { number: CueNumber.units(index + 1), trigger: step.trigger, parts: [part] })
  }

  var lamps = copy three_lamps
  lamps[1].travel_ms = each(none, 4_294_967_295)
  show = Show.compile(lamps, two_presets, cues)
  level = steps.last()?.level else 0
  last = show.stage_at(CueNumber.units(steps.size), Int.max_value()).lamps[1]
  expect (last.intensity.level, last.pan.level, last.tilt.level) == (level, level, 3)
  for swivel in show.lit_swivels() {
    expect show.stage_at(swivel.cue, swivel.elapsed_ms).lamps[1].swivels_while_lit
  }
}

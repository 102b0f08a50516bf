// Compares jumping with playing, on small shows in which the cues keep getting in each other's way.

import ../core/plot { Cue, Lamp, Part, Trigger }
import ../core/units { CueNumber, Level }
import ../cuelist { Show }
import ./desk
import ./helpers { lit, pan }
import ./plots { CueCount, Plot, each_kind_of_plot, three_lamps, two_presets }

type Pause = Int where 1 <= it <= 4

test "jumping gives the stage that playing gives" (seed: u64, count: CueCount, pause: Pause) {
  Plot { lamps, presets, cues } = each_kind_of_plot(seed, count)
  show = Show.compile(lamps, presets, cues)
  played = desk.play(lamps, presets, cues, pause)
  for index, timing in show.timings() {
    next_go = cues[index + 1..].find_where(cue => cue.trigger is :manual)
    end = if next_go is some(n) { played.starts[index + 1 + n] } else { played.frames.size }
    frames = played.frames[played.starts[index]..end]
    for elapsed, frame in frames { expect show.stage_at(timing.cue, elapsed) == frame }
    expect frames.last() == show.stage_at(timing.cue, Int.max_value())
    expect frames.find_where(frame => frame.is_settled) == timing.settles_after_ms
  }
}

test "the report has exactly the lit swivels that playing shows" (seed: u64, count: CueCount) {
  Plot { lamps, presets, cues } = each_kind_of_plot(seed, count)
  seen = desk.play(lamps, presets, cues, 1).swivels.sorted_by(swivel => {
    (swivel.cue, lamps.find_where(lamp => lamp.number == swivel.lamp) else panic("no lamp"))
  })

  expect Show.compile(lamps, presets, cues).lit_swivels() == seen
}

test "the report has exactly the turns that playing finds" (
  seed: u64,
  count: CueCount,
  pause: Pause,
) {
  Plot { lamps, presets, cues } = each_kind_of_plot(seed, count)
  expect Show.compile(lamps, presets, cues).turns() == desk.play(lamps, presets, cues, pause).turns
}

test "travel times change no intensity" (seed: u64, count: CueCount) {
  Plot { lamps, presets, cues } = each_kind_of_plot(seed, count)
  show = Show.compile(lamps, presets, cues)
  untimed = Show.compile(lamps.map(lamp => Lamp { ..lamp, travel_ms: none }), presets, cues)
  for timing in show.timings() {
    for elapsed in 0..timing.settles_after_ms + 2 {
      expect show.stage_at(timing.cue, elapsed).lamps.map(lamp => lamp.intensity)
        == untimed.stage_at(timing.cue, elapsed).lamps.map(lamp => lamp.intensity)
    }
  }
}

test "a GO changes no level unless the cue has a snap" (seed: u64, count: CueCount) {
  Plot { lamps, presets, cues: generated } = each_kind_of_plot(seed, count)
  var cues = copy generated
  for edit cue in cues {
    for edit part in cue.parts { part.fade_ms += 1 }
  }

  show = Show.compile(lamps, presets, cues)
  for index in 1..cues.size {
    elapsed = match cues[index].trigger {
      :manual => Int.max_value()
      :after_start(wait) => Int(wait)
      :after_end(wait) => show.timings()[index - 1].length_ms + wait
    }

    without = Show.compile(lamps, presets, cues[..index])
    var expected = all_levels(without, cues[index - 1].number, elapsed)

    // `without` lacks the turns that have been made early, for this cue and later ones.
    for position, levels in all_levels(show, cues[index - 1].number, elapsed) {
      if has_turned_ahead(show, lamps[position].number, cues[index].number) {
        expected[position] = (expected[position].0, levels.1, levels.2)
      }
    }

    expect all_levels(show, cues[index].number, 0) == expected
  }
}

fn has_turned_ahead(show: Show, lamp: Int, cue: CueNumber) -> Bool {
  show.turns().any(turn => {
    if turn.lamp != lamp or turn.cue < cue { return false }
    match turn.outcome {
      :made(start) => start.cue < cue
      // One that's cut short begins `length_ms - late_ms` before its own cue starts.
      :too_late(late_ms) => late_ms < turn.length_ms
        and show.stage_at(cue, turn.length_ms - late_ms - 1).latest_cue >= turn.cue
    }
  })
}

fn all_levels(show: Show, cue: CueNumber, elapsed_ms: Int) -> List<(Level, Level, Level)> {
  states = show.stage_at(cue, elapsed_ms).lamps
  states.map(lamp => (lamp.intensity.level, lamp.pan.level, lamp.tilt.level))
}

data Step { trigger: Trigger, delay_ms: u32, fade_ms: u32, level: Level }

test "the last cue's level stands, however long the times are" (steps: List<Step>) {
  var cues: List<Cue> = [Cue { number: 0 }]
  for index, step in steps {
    settings = [lit(2, step.level), pan(2, step.level)]
    part = Part { delay_ms: step.delay_ms, fade_ms: step.fade_ms, settings }
    cues.push(Cue { number: CueNumber.units(index + 1), trigger: step.trigger, parts: [part] })
  }

  var lamps = copy three_lamps
  lamps[1].travel_ms = each(none, 4_294_967_295)
  show = Show.compile(lamps, two_presets, cues)
  level = steps.last()?.level else 0
  expect all_levels(show, CueNumber.units(steps.size), Int.max_value())[1] == (level, level, 3)
  for swivel in show.lit_swivels() {
    expect show.stage_at(swivel.cue, swivel.elapsed_ms).lamps[1].swivels_while_lit
  }
}

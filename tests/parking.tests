// Examples of parking a lamp, and a comparison of generated shows with and without parking.

import ../core/lamp { LampState }
import ../core/plot { Cue, Lamp, Part, Preset, Recall }
import ../core/swivels { LitSwivel }
import ../core/units { Level, Milliseconds }
import ../cuelist { Show }
import ./helpers { fade, lit, moving, pan, readings, refusal, still }
import ./plots { CueCount, Plot, any_parked_plot, any_plot }
import ./scenes {
  begins, head, is_at_home, on, out, show_of, state, sweeps_as_written, timing, turn, two_heads, up,
}

const wash = Preset { number: 7, settings: [lit(1, 40000), lit(2, 20000)] }

const scene: List<Cue> = [
  Cue { number: 1, parts: [Part { fade_ms: 4000, recalls: [Recall { preset: 7 }] }] },
  Cue { number: 2, parts: [fade(5000, [lit(1, 0)], delay_ms: 1000)] },
  Cue { number: 2.5, trigger: :after_end(500), parts: [fade(0, [lit(2, 65535)])] },
]

// Lamps 1 and 2 are fixed, and parked at these intensities.
fn pair(first: Level?, second: Level?) -> List<Lamp> {
  [Lamp { number: 1, parked_intensity: first }, Lamp { number: 2, parked_intensity: second }]
}

test "a parked lamp is still, with no cue responsible, while the others fade" {
  show = Show.compile(pair(30000, none), [wash], scene)
  expect readings(show, 1, each(0, 1000))[0] == still(30000, none)
  expect readings(show, 2, each(3500, 6500))[0] == still(30000, none)
  expect readings(show, 1, 1000)[1] == moving(5000, 1)
}

test "a parked lamp's part still counts toward its cue's length" {
  show = Show.compile(pair(0, none), [wash], scene)
  expect readings(show, 2, 3500)[0] == still(0, none)
  expect show.timings()[1].length_ms == 6000 and show.timings()[1].settles_after_ms == 6500
  expect readings(show, 2, 6499)[1] == still(20000, 1)
  expect readings(show, 2, 6500)[1] == moving(65535, 2.5)

  released = Show.compile(pair(none, none), [wash], scene)
  expect readings(released, 2, 3500)[0] == moving(20000, 2)
}

test "a cue takes its time even if every lamp is parked" {
  show = Show.compile(pair(65535, 0), [wash], scene)
  expect not show.stage_at(1, 1000).is_settled and show.timings()[0].length_ms == 4000
  for cue in scene {
    for elapsed in 0..7000 {
      expect readings(show, cue.number, elapsed) == [still(65535, none), still(0, none)]
    }
  }
}

test "a parked lamp's settings are still checked" {
  twice = [lit(1, 5), lit(1, 6)]
  expect refusal(pair(30000, none), [Cue { number: 1, parts: [fade(0, twice)] }])
    == "cue 1 sets the same control of lamp 1 twice"
  expect refusal(pair(30000, none), [], [Preset { number: 7, settings: twice }])
    == "preset 7 sets the same control of lamp 1 twice"
}

// Compiles the cues for a moving lamp that's parked at this intensity.
fn parked(level: Level, cues: [Cue], travel_ms: Milliseconds? = head.travel_ms) -> Show {
  Show.compile([Lamp { ..head, travel_ms, parked_intensity: level }], [], cues)
}

const dim_and_pan = Cue { number: 2, parts: [fade(2000, [lit(1, 10000), pan(1, 40000)])] }

test "a parked lamp's head follows the cues" {
  lamp = state(parked(30000, [on, dim_and_pan], travel_ms: none), 2, 1000)
  expect lamp.intensity == still(30000, none) and lamp.pan == moving(20000, 2)
}

test "a swivel is flagged by the parked intensity, and not by the one that the cues set" {
  working = parked(1, [Cue { number: 2, parts: [fade(2000, [pan(1, 40000)])] }], travel_ms: none)
  expect state(working, 2, 1000).swivels_while_lit
  expect working.lit_swivels() == [LitSwivel { cue: 2, lamp: 1, elapsed_ms: 0 }]

  doused = parked(0, [on, dim_and_pan], travel_ms: none)
  expect not state(doused, 2, 1000).swivels_while_lit
  expect doused.lit_swivels() == []
}

test "a lamp that's parked at 0 turns as if it weren't parked" {
  (show, released) = (parked(0, [on, out, up]), show_of([on, out, up]))
  states = [state(show, 2, 1000), state(show, 2, 3000), state(show, 3, 1000)]
  expect states.map(lamp => lamp.pan) == [still(0, none), moving(21845, 3), still(43690, 3)]
  expect states.all(lamp => lamp.intensity == still(0, none))
  expect show.turns() == released.turns() and show.timings() == released.timings()
}

test "a lamp that's parked above 0 is never dark, so its changes run as written" {
  level: Level = each(1, 30000, 65535)
  show = parked(level, [on, out, up])
  expect is_at_home(state(show, 2, 3000))
  expect show.turns() == [] and timing(show, 2) == (2000, 2000)
  expect state(show, 3, 1000).intensity == still(level, none) and sweeps_as_written(show)
  expect show.lit_swivels() == [LitSwivel { cue: 3, lamp: 1, elapsed_ms: 0 }]
}

test "the stage doesn't wait for a head that's parked above 0, and the other turns as before" {
  show = two_heads(second_parked: 30000)
  expect show.turns() == [turn(3, 2000, begins(2, 2000))]
  expect timing(show, 2) == (2000, 4000)
  expect show.stage_at(3, 1000).lamps.map(lamp => (lamp.pan.level, lamp.swivels_while_lit))
    == [(43690, false), (10922, true)]
  expect show.lit_swivels() == [LitSwivel { cue: 3, lamp: 2, elapsed_ms: 0 }]
}

test "parking changes nothing but its own lamp's intensity, and its turns if it's lit" (
  seed: u64,
  count: CueCount,
) {
  Plot { lamps, presets, cues } = any_parked_plot(seed, count)
  released_lamps = any_plot(seed, count).lamps
  show = Show.compile(lamps, presets, cues)
  released = Show.compile(released_lamps, presets, cues)
  untimed =
    Show.compile(released_lamps.map(lamp => Lamp { ..lamp, travel_ms: none }), presets, cues)
  for index, cue_timing in released.timings() {
    expect show.timings()[index].length_ms == cue_timing.length_ms
    for elapsed in 0..cue_timing.settles_after_ms + 2 {
      stage = show.stage_at(cue_timing.cue, elapsed)
      before = released.stage_at(cue_timing.cue, elapsed)
      expect stage.latest_cue == before.latest_cue

      for position, lamp in stage.lamps {
        if lamps[position].parked_intensity is some(level) {
          model = if level == 0 { before } else { untimed.stage_at(cue_timing.cue, elapsed) }
          expect lamp == held_at(model.lamps[position], level)
        } else {
          expect lamp == before.lamps[position]
        }
      }
    }
  }
}

fn held_at(lamp: LampState, level: Level) -> LampState {
  swivels_while_lit = level > 0 and (lamp.pan.is_moving or lamp.tilt.is_moving)
  LampState { ..lamp, intensity: still(level, none), swivels_while_lit }
}

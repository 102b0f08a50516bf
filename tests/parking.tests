// Examples of parking a lamp, and a comparison of generated shows with and without parking.

import ../core/lamp { LampState }
import ../core/plot { Aim, Cue, Lamp, Part, Preset, Recall }
import ../core/swivels { LitSwivel }
import ../core/units { Level }
import ../cuelist { Show }
import ./helpers { fade, lit, moving, pan, readings, refusal, still }
import ./plots { CueCount, Plot, any_parked_plot, any_plot }

const wash = Preset { number: 7, settings: [lit(1, 40000), lit(2, 20000)] }

const scene: List<Cue> = [
  Cue { number: 1, parts: [Part { fade_ms: 4000, recalls: [Recall { preset: 7 }] }] },
  Cue { number: 2, parts: [fade(5000, [lit(1, 0)], delay_ms: 1000)] },
  Cue { number: 2.5, trigger: :after_end(500), parts: [fade(0, [lit(2, 65535)])] },
]

// Lamps 1 and 2 are fixed, and parked at these intensities.
fn pair(first: Level?, second: Level?) -> List<Lamp> {
  [Lamp { number: 1, parked_intensity: first }, Lamp { number: 2, parked_intensity: second }]
}

test "a parked lamp is still, with no cue responsible, while the others fade" {
  show = Show.compile(pair(30000, none), [wash], scene)
  expect readings(show, 1, each(0, 1000))[0] == still(30000, none)
  expect readings(show, 2, each(3500, 6500))[0] == still(30000, none)
  expect readings(show, 1, 1000)[1] == moving(5000, 1)
}

test "a parked lamp's part still counts toward its cue's length" {
  show = Show.compile(pair(0, none), [wash], scene)
  expect readings(show, 2, 3500)[0] == still(0, none)
  expect show.timings()[1].length_ms == 6000 and show.timings()[1].settles_after_ms == 6500
  expect readings(show, 2, 6499)[1] == still(20000, 1)
  expect readings(show, 2, 6500)[1] == moving(65535, 2.5)

  released = Show.compile(pair(none, none), [wash], scene)
  expect readings(released, 2, 3500)[0] == moving(20000, 2)
}

test "a cue takes its time even if every lamp is parked" {
  show = Show.compile(pair(65535, 0), [wash], scene)
  expect not show.stage_at(1, 1000).is_settled and show.timings()[0].length_ms == 4000
  for cue in scene {
    for elapsed in 0..7000 {
      expect readings(show, cue.number, elapsed) == [still(65535, none), still(0, none)]
    }
  }
}

test "a parked lamp's settings are still checked" {
  twice = [lit(1, 5), lit(1, 6)]
  expect refusal(pair(30000, none), [Cue { number: 1, parts: [fade(0, twice)] }])
    == "cue 1 sets the same control of lamp 1 twice"
  expect refusal(pair(30000, none), [], [Preset { number: 7, settings: twice }])
    == "preset 7 sets the same control of lamp 1 twice"
}

const head = Lamp { number: 3, home: Aim { pan: 0, tilt: 0 } }

const on = Cue { number: 1, parts: [fade(0, [lit(3, 65535)])] }
const sweep = Cue { number: 2, parts: [fade(2000, [lit(3, 10000), pan(3, 40000)])] }

test "a parked lamp's head follows the cues" {
  show = Show.compile([Lamp { ..head, parked_intensity: 30000 }], [], [on, sweep])
  state = show.stage_at(2, 1000).lamps[0]
  expect state.intensity == still(30000, none) and state.pan == moving(20000, 2)
}

test "a swivel is flagged by the parked intensity, and not by the one that the cues set" {
  dark_sweep = Cue { number: 2, parts: [fade(2000, [pan(3, 40000)])] }
  working = Show.compile([Lamp { ..head, parked_intensity: 1 }], [], [dark_sweep])
  expect working.stage_at(2, 1000).lamps[0].swivels_while_lit
  expect working.lit_swivels() == [LitSwivel { cue: 2, lamp: 3, elapsed_ms: 0 }]

  doused = Show.compile([Lamp { ..head, parked_intensity: 0 }], [], [on, sweep])
  expect not doused.stage_at(2, 1000).lamps[0].swivels_while_lit
  expect doused.lit_swivels() == []
}

// The lamp comes on, goes out, and comes up somewhere else.
fn entrance(parked_intensity: Level?) -> Show {
  out = Cue { number: 2, parts: [fade(2000, [lit(3, 0)])] }
  up = Cue { number: 3, parts: [fade(4000, [lit(3, 65535), pan(3, 43690)])] }
  Show.compile([Lamp { ..head, travel_ms: 3000, parked_intensity }], [], [on, out, up])
}

test "a lamp that's parked at 0 turns as if it weren't parked" {
  show = entrance(0)
  states = [show.stage_at(2, 1000), show.stage_at(2, 3000), show.stage_at(3, 1000)].map(
    stage => stage.lamps[0]
  )
  expect states.map(state => state.pan) == [still(0, none), moving(21845, 3), still(43690, 3)]
  expect states.all(state => state.intensity == still(0, none))
  expect show.turns() == entrance(none).turns() and show.timings() == entrance(none).timings()
}

test "a lamp that's parked above 0 is never dark, so its changes run as written" {
  level: Level = each(1, 30000, 65535)
  show = entrance(level)
  expect show.stage_at(2, 3000).lamps[0].pan == still(0, none)
  expect show.stage_at(2, 3000).lamps[0].prepared_for is none
  expect show.turns() == [] and show.timings()[1].settles_after_ms == 2000

  state = show.stage_at(3, 1000).lamps[0]
  expect state.intensity == still(level, none) and state.pan == moving(10922, 3)
  expect state.swivels_while_lit
  expect show.lit_swivels() == [LitSwivel { cue: 3, lamp: 3, elapsed_ms: 0 }]
}

test "parking changes nothing but its own lamp's intensity, and its turns if it's lit" (
  seed: u64,
  count: CueCount,
) {
  Plot { lamps, presets, cues } = any_parked_plot(seed, count)
  released_lamps = any_plot(seed, count).lamps
  show = Show.compile(lamps, presets, cues)
  released = Show.compile(released_lamps, presets, cues)
  untimed =
    Show.compile(released_lamps.map(lamp => Lamp { ..lamp, travel_ms: none }), presets, cues)
  for index, timing in released.timings() {
    expect show.timings()[index].length_ms == timing.length_ms
    for elapsed in 0..timing.settles_after_ms + 2 {
      stage = show.stage_at(timing.cue, elapsed)
      before = released.stage_at(timing.cue, elapsed)
      expect stage.latest_cue == before.latest_cue

      for position, state in stage.lamps {
        if lamps[position].parked_intensity is some(level) {
          model = if level == 0 { before } else { untimed.stage_at(timing.cue, elapsed) }
          expect state == held_at(model.lamps[position], level)
        } else {
          expect state == before.lamps[position]
        }
      }
    }
  }
}

fn held_at(state: LampState, level: Level) -> LampState {
  swivels_while_lit = level > 0 and (state.pan.is_moving or state.tilt.is_moving)
  LampState { ..state, intensity: still(level, none), swivels_while_lit }
}

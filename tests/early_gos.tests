// A GO is early if the stage hasn't settled, or its cue is waiting to follow on. As README.md tells
// a caller to, these tests compile again with that cue timed to start at the GO. The examples come
// first, and then generated shows get a GO at every moment that's early.

import ../core/plot { Control, Cue, Lamp, LampNumber, Part, Preset }
import ../core/swivels { LitSwivel }
import ../core/turn_report { WantedTurn }
import ../core/units { Milliseconds }
import ../cuelist { CueTiming, Show, Stage }
import ./helpers { fade, levels, lit, moving, pan }
import ./plots { CueCount, Plot, each_kind_of_plot }
import ./scenes {
  begins, blackout, following, head, is_at_home, on, out, pans, pending, show_of, state, timing,
  turn, two_heads, up,
}

const relight = Cue { number: 3, parts: [fade(0, [lit(1, 65535)]), fade(4000, [pan(1, 65535)])] }

test "an early GO lets a turning head carry on from where it is" {
  waited = show_of([on, out, up])
  early = show_of([on, out, following(up, :after_start(3000))])
  expect state(waited, 2, 3000).pan == moving(21845, 3)
  expect state(early, 3, 0).pan == moving(21845, 3) and state(early, 3, 0).tilt == moving(5000, 3)
}

test "an early GO cuts short only the turn that's still running" {
  show = two_heads(:after_start(5000))
  expect show.turns()
    == [turn(3, 2000, begins(2, 2000)), WantedTurn { ..turn(3, 4000, :too_late(1000)), lamp: 2 }]
  expect show.stage_at(3, 0).lamps.map(lamp => lamp.pan.level) == [43690, 32767]
  expect show.stage_at(3, 1000).lamps.map(lamp => (lamp.pan.level, lamp.swivels_while_lit))
    == [(43690, false), (35497, true)]
  expect show.lit_swivels() == [LitSwivel { cue: 3, lamp: 2, elapsed_ms: 1 }]
}

test "an early GO that relights the lamp at once finds the head where it was, and flags it" {
  pressed = following(blackout, :after_start(each(3000, 5000)))
  show = show_of([pending, pressed, following(relight, :after_start(0))])
  expect is_at_home(state(show, 1, 2999))

  at_go = state(show, 2, 0)
  expect at_go.intensity.level == 65535 and at_go.pan == moving(0, 3) and at_go.swivels_while_lit
  expect state(show, 2, 1000).pan == moving(16383, 3)
  expect show.lit_swivels() == [LitSwivel { cue: 3, lamp: 1, elapsed_ms: 0 }]
  expect show.turns() == [turn(3, 3000, :too_late(3000))]
}

test "a turn that begins at an early GO can be cut short" {
  pressed = following(blackout, :after_start(3000))
  show = show_of([pending, pressed, following(relight, :after_start(100))])
  expect show.turns() == [turn(3, 3000, :too_late(2900))]
  expect state(show, 2, 0).pan == moving(0, 3) and state(show, 2, 0).prepared_for == 3
  expect pans(show, 3, [0, 1000]) == [2184, 18021]
  expect state(show, 3, 0).swivels_while_lit and state(show, 3, 1000).swivels_while_lit
}

test "a dark head begins its turn at the early GO that puts its lamp out, even if parked at 0" {
  pressed = Cue { number: 2, trigger: :after_start(3000), parts: [fade(1000, [lit(1, 0)])] }
  lamp = Lamp { ..head, parked_intensity: each(none, 0) }
  show = Show.compile([lamp], [], [pending, pressed, up])
  expect show.turns() == [turn(3, 2000, begins(2, 0))]
  expect pans(show, 2, [0, 1000, 2000]) == [0, 21845, 43690]
  expect timing(show, 2) == (1000, 2000)
}

test "a GO starts a follow-on that's waiting, and the next manual cue still needs its own" {
  waited = show_of([pending, following(blackout, :after_start(60_000)), up])
  show = show_of([pending, following(blackout, :after_start(3000)), up])
  for elapsed_ms in 0..3000 {
    expect show.stage_at(1, elapsed_ms) == waited.stage_at(1, elapsed_ms)
  }

  expect show.stage_at(1, 3000).latest_cue == 2
  expect pans(show, 2, [1000]) == [21845]
  expect timing(show, 2) == (0, 2000)
  expect show.stage_at(2, Int.max_value()).latest_cue == 2
}

// A GO for the cue at position `index`, pressed `elapsed_ms` after the cue before it starts.
data EarlyGo { index: Size, elapsed_ms: Size }

fn early_gos(show: Show) -> List<EarlyGo> {
  timings = show.timings()
  var gos = List<EarlyGo>()
  for index in 1..timings.size {
    for elapsed_ms in 0..due_after(timings[index - 1], timings[index]) {
      gos.push(EarlyGo { index, elapsed_ms })
    }
  }

  gos
}

// How long after a cue starts the next one follows on, or can have a GO that isn't early.
fn due_after(cue: CueTiming, next: CueTiming) -> Int {
  cue.settles_after_ms - if next.is_manual { 0 } else { next.settles_after_ms }
}

fn EarlyGo.compile(self, plot: Plot) -> Show {
  var cues = copy plot.cues
  cues[@index].trigger = :after_start(Milliseconds(@elapsed_ms))
  Show.compile(plot.lamps, plot.presets, cues)
}

// Every stage from the top of the show until just before the GO.
fn EarlyGo.past(self, show: Show) -> List<Stage> {
  timings = show.timings()
  var stages = List<Stage>()
  for index, timing in timings[..@index] {
    length_ms = if index == @index - 1 {
      @elapsed_ms
    } else if timings[index + 1].is_manual {
      timing.settles_after_ms + 2  // This takes in the stage at rest.
    } else {
      due_after(timing, timings[index + 1])
    }

    for elapsed_ms in 0..length_ms { stages.push(show.stage_at(timing.cue, elapsed_ms)) }
  }

  stages
}

test "an early GO doesn't change the past" (seed: u64, count: CueCount) {
  plot = each_kind_of_plot(seed, count)
  waited = Show.compile(plot.lamps, plot.presets, plot.cues)
  for go in early_gos(waited) { expect go.past(go.compile(plot)) == go.past(waited) }
}

test "at an early GO, every level carries on from where it is" (seed: u64, count: CueCount) {
  plot = each_kind_of_plot(seed, count)
  Plot { lamps, presets, cues } = plot
  waited = Show.compile(lamps, presets, cues)
  for go in early_gos(waited) {
    early = go.compile(plot)
    (previous, pressed) = (cues[go.index - 1].number, cues[go.index].number)
    latest = early.stage_at(pressed, 0).latest_cue
    starting = cues[go.index..].filter(cue => cue.number <= latest)
    for control in Control.all {
      before = levels(waited, previous, go.elapsed_ms, control)
      for position, level in levels(early, pressed, 0, control) {
        expect level == before[position]
          or may_snap(starting, presets, lamps[position].number, control)
      }
    }
  }
}

// True if one of the cues starts with a snap that sets or recalls the control.
fn may_snap(cues: [Cue], presets: [Preset], lamp: LampNumber, control: Control) -> Bool {
  cues.flat_map(cue => cue.parts).any(part => {
    part.delay_ms == 0 and part.fade_ms == 0 and controls_in(part, presets, lamp).has(control)
  })
}

fn controls_in(part: Part, presets: [Preset], lamp: LampNumber) -> List<Control> {
  recalls = part.recalls.filter(recall => recall.only_lamps?.has(lamp) else true)
  recalled = presets.filter(preset => recalls.any(recall => recall.preset == preset.number))
  settings = part.settings + recalled.flat_map(preset => preset.settings)
  settings.filter(setting => setting.lamp == lamp).map(setting => setting.control)
}

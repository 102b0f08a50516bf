// Presses GO for each cue of a generated show at every moment that's early: before the stage has
// settled, or while the cue is waiting to follow on. As README.md tells a caller to, it compiles
// again with that cue timed to start at the GO, and changes over to that show.

import ../core/plot { Control, Cue, LampNumber, Part, Preset }
import ../core/units { Milliseconds }
import ../cuelist { CueTiming, Show, Stage }
import ./helpers { levels }
import ./plots { CueCount, Plot, each_kind_of_plot }

// A GO for the cue at position `index`, pressed `elapsed_ms` after the cue before it starts.
data EarlyGo { index: Size, elapsed_ms: Size }

fn early_gos(show: Show) -> List<EarlyGo> {
  timings = show.timings()
  var gos = List<EarlyGo>()
  for index in 1..timings.size {
    for elapsed_ms in 0..due_after(timings[index - 1], timings[index]) {
      gos.push(EarlyGo { index, elapsed_ms })
    }
  }

  gos
}

// How long after a cue starts the next one follows on, or can have a GO that isn't early.
fn due_after(cue: CueTiming, next: CueTiming) -> Int {
  cue.settles_after_ms - if next.is_manual { 0 } else { next.settles_after_ms }
}

fn EarlyGo.compile(self, plot: Plot) -> Show {
  var cues = copy plot.cues
  cues[@index].trigger = :after_start(Milliseconds(@elapsed_ms))
  Show.compile(plot.lamps, plot.presets, cues)
}

// Every stage from the top of the show until just before the GO.
fn EarlyGo.past(self, show: Show) -> List<Stage> {
  timings = show.timings()
  var stages = List<Stage>()
  for index, timing in timings[..@index] {
    length_ms = if index == @index - 1 {
      @elapsed_ms
    } else if timings[index + 1].is_manual {
      timing.settles_after_ms + 2  // This takes in the stage at rest.
    } else {
      due_after(timing, timings[index + 1])
    }

    for elapsed_ms in 0..length_ms { stages.push(show.stage_at(timing.cue, elapsed_ms)) }
  }

  stages
}

test "an early GO doesn't change the past" (seed: u64, count: CueCount) {
  plot = each_kind_of_plot(seed, count)
  waited = Show.compile(plot.lamps, plot.presets, plot.cues)
  for go in early_gos(waited) { expect go.past(go.compile(plot)) == go.past(waited) }
}

test "at an early GO, every level carries on from where it is" (seed: u64, count: CueCount) {
  plot = each_kind_of_plot(seed, count)
  Plot { lamps, presets, cues } = plot
  waited = Show.compile(lamps, presets, cues)
  for go in early_gos(waited) {
    early = go.compile(plot)
    (previous, pressed) = (cues[go.index - 1].number, cues[go.index].number)
    latest = early.stage_at(pressed, 0).latest_cue
    starting = cues[go.index..].filter(cue => cue.number <= latest)
    for control in Control.all {
      before = levels(waited, previous, go.elapsed_ms, control)
      for position, level in levels(early, pressed, 0, control) {
        expect level == before[position]
          or may_snap(starting, presets, lamps[position].number, control)
      }
    }
  }
}

// True if one of the cues starts with a snap that sets or recalls the control.
fn may_snap(cues: [Cue], presets: [Preset], lamp: LampNumber, control: Control) -> Bool {
  cues.flat_map(cue => cue.parts).any(part => {
    part.delay_ms == 0 and part.fade_ms == 0 and controls_in(part, presets, lamp).has(control)
  })
}

fn controls_in(part: Part, presets: [Preset], lamp: LampNumber) -> List<Control> {
  recalls = part.recalls.filter(recall => recall.only_lamps?.has(lamp) else true)
  recalled = presets.filter(preset => recalls.any(recall => recall.preset == preset.number))
  settings = part.settings + recalled.flat_map(preset => preset.settings)
  settings.filter(setting => setting.lamp == lamp).map(setting => setting.control)
}

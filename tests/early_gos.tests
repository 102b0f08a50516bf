// Presses each GO of a generated show at every moment before the stage has settled. As README.md
// tells a caller to, it compiles again with that cue as a follow-on, and changes over to that show.

import ../core/lamp { LampState }
import ../core/plot { Control, Cue, LampNumber }
import ../core/units { CueNumber, Milliseconds }
import ../cuelist { Show }
import ./plots { CueCount, Plot, any_parked_plot, any_plot }

test "at an early GO, a head that's moving carries on from where it is" (
  seed: u64,
  count: CueCount,
) {
  Plot { lamps, presets, cues } = each(any_plot(seed, count), any_parked_plot(seed, count))
  waited = Show.compile(lamps, presets, cues)
  for go in 1..cues.size {
    if cues[go].trigger is not :manual { continue }

    previous = waited.timings()[go - 1]
    for elapsed in 0..previous.settles_after_ms {
      var pressed = copy cues
      pressed[go].trigger = :after_start(Milliseconds(elapsed))
      early = Show.compile(lamps, presets, pressed)
      stage = early.stage_at(cues[go].number, 0)
      starting = cues[go..].filter(cue => cue.number <= stage.latest_cue)

      for position, before in waited.stage_at(previous.cue, elapsed).lamps {
        if not before.pan.is_moving and not before.tilt.is_moving { continue }

        after = stage.lamps[position]
        expect after.pan.level == before.pan.level or may_snap(starting, after.lamp, :pan)
        expect after.tilt.level == before.tilt.level or may_snap(starting, after.lamp, :tilt)

        // Both shows agree on how it got there.
        expect history(early, previous.cue, position, elapsed)
          == history(waited, previous.cue, position, elapsed)
      }
    }
  }
}

// True if one of the cues starts with a snap that sets the control, or recalls any preset.
fn may_snap(cues: [Cue], lamp: LampNumber, control: Control) -> Bool {
  cues.flat_map(cue => cue.parts).any(part => {
    is_set = part.settings.any(setting => setting.lamp == lamp and setting.control == control)
    part.delay_ms == 0 and part.fade_ms == 0 and (is_set or not part.recalls.is_empty())
  })
}

fn history(show: Show, cue: CueNumber, position: Size, length_ms: Size) -> List<LampState> {
  List.filled_by(length_ms, elapsed => show.stage_at(cue, elapsed).lamps[position])
}

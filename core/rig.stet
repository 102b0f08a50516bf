// Sorts what the cues change by lamp and by control.

import ./plot { Aim, Control, Cue, Lamp, LampNumber, Part, Setting }
import ./problem { LampInCue, Problem }
import ./schedule { Slot }
import ./track { Move }

// One lamp's moves, in cue order. A cue has at most one in each list.
pub data LampMoves {
  home: Aim?,
  intensity: List<Move> = [],
  pan: List<Move> = [],
  tilt: List<Move> = [],
}

fn LampMoves.of(self, control: Control) -> edit List<Move> {
  match control {
    :intensity => @intensity
    :pan => @pan
    :tilt => @tilt
  }
}

pub type Rig { pub readonly lamps: Map<LampNumber, LampMoves> }

pub fn Rig.new(lamps: [Lamp]) -> Rig fails Problem {
  var rig = Rig { lamps: Map() }
  for lamp in lamps {
    if rig.lamps.has(lamp.number) { fail :repeated_lamp(lamp.number) }
    rig.lamps[lamp.number] = LampMoves { home: lamp.home }
  }

  rig
}

// Cues have to be added in order.
pub fn Rig.add_cue(edit self, cue: Cue, slot: Slot) fails Problem {
  for part in cue.parts {
    for setting in part.settings {
      was_free = @add_if_free(setting, part, slot)
      if not was_free {
        fail :set_twice(LampInCue { cue: slot.cue, lamp: setting.lamp })
      }
    }
  }
}

// Returns false, and adds nothing, if this cue already has a move for the control.
fn Rig.add_if_free(edit self, setting: Setting, part: Part, slot: Slot) -> Bool fails Problem {
  place = LampInCue { cue: slot.cue, lamp: setting.lamp }
  edit lamp = @lamps.get(setting.lamp) else fail :unknown_lamp(place)
  if setting.control != :intensity and lamp.home is none { fail :fixed_lamp_aimed(place) }

  edit moves = lamp.of(setting.control)
  if moves.last()?.cue == slot.cue { return false }
  start = slot.start + part.delay_ms
  moves.push(Move { cue: slot.cue, start, duration: part.fade_ms, target: setting.level })
  true
}

// Checks the plot's settings against its lamps, and sorts what the cues change by lamp and by
// control.

import ./plot { Aim, Control, Cue, Lamp, LampNumber, Part, Preset, PresetNumber, Recall, Setting }
import ./problem { BadRecall, BadSetting, LampNotInPreset, Problem, Source }
import ./schedule { Slot }
import ./track { Move }

// One lamp's moves, in cue order. A cue has at most one in each list.
pub data LampMoves {
  home: Aim?,
  intensity: List<Move> = [],
  pan: List<Move> = [],
  tilt: List<Move> = [],
}

fn LampMoves.of(self, control: Control) -> edit List<Move> {
  match control {
    :intensity => @intensity
    :pan => @pan
    :tilt => @tilt
  }
}

type SettingsByLamp = Map<LampNumber, List<Setting>>

pub type Rig {
  pub readonly lamps: Map<LampNumber, LampMoves>,
  presets: Map<PresetNumber, SettingsByLamp>,
}

pub fn Rig.new(lamps: [Lamp], presets: [Preset]) -> Rig fails Problem {
  var rig = Rig { lamps: Map(), presets: Map() }
  for lamp in lamps {
    if rig.lamps.has(lamp.number) { fail :repeated_lamp(lamp.number) }
    rig.lamps[lamp.number] = LampMoves { home: lamp.home }
  }

  for preset in presets { rig.add_preset(preset) }
  rig
}

fn Rig.add_preset(edit self, preset: Preset) fails Problem {
  if @presets.has(preset.number) { fail :repeated_preset(preset.number) }

  source = Source.preset(preset.number)
  var by_lamp: SettingsByLamp = Map()
  for setting in preset.settings {
    place = BadSetting { source, lamp: setting.lamp }
    lamp = @lamps.get(setting.lamp) else fail :unknown_lamp(place)
    if not lamp.has(setting.control) { fail :fixed_lamp_aimed(place) }

    edit settings = by_lamp.get_or_insert(setting.lamp, [])
    if settings.any(other => other.control == setting.control) { fail :set_twice(place) }
    settings.push(setting)
  }

  @presets[preset.number] = by_lamp
}

fn LampMoves.has(self, control: Control) -> Bool { control is :intensity or @home is not none }

// Cues have to be added in order. The first setting to reach a control keeps it, so the cue's own
// settings go first, and then its presets from the last to the first.
pub fn Rig.add_cue(edit self, cue: Cue, slot: Slot) fails Problem {
  proved require slot.fits(cue)

  for part in cue.parts {
    for setting in part.settings {
      was_free = @add_if_free(setting, part, slot)
      if not was_free {
        fail :set_twice(BadSetting { source: :cue(slot.cue), lamp: setting.lamp })
      }
    }
  }

  for part in reverse cue.parts {
    for recall in reverse part.recalls {
      for setting in @recalled(recall, slot) { _ = @add_if_free(setting, part, slot) }
    }
  }
}

fn Rig.recalled(self, recall: Recall, slot: Slot) -> List<Setting> fails Problem {
  by_lamp = @presets.get(recall.preset)
    else fail :unknown_preset(BadRecall { cue: slot.cue, preset: recall.preset })

  var settings = List<Setting>()
  if recall.only_lamps is some(lamps) {
    for lamp in lamps {
      missing = LampNotInPreset { cue: slot.cue, preset: recall.preset, lamp }
      settings.extend(by_lamp.get(lamp) else fail :lamp_not_in_preset(missing))
    }
  } else {
    for _, of_lamp in by_lamp { settings.extend(of_lamp) }
  }

  settings
}

// Returns false, and adds nothing, if this cue already has a move for the control.
fn Rig.add_if_free(edit self, setting: Setting, part: Part, slot: Slot) -> Bool fails Problem {
  proved require slot.start + part.delay_ms + part.fade_ms <= slot.end

  place = BadSetting { source: :cue(slot.cue), lamp: setting.lamp }
  edit lamp = @lamps.get(setting.lamp) else fail :unknown_lamp(place)
  if not lamp.has(setting.control) { fail :fixed_lamp_aimed(place) }

  edit moves = lamp.of(setting.control)
  if moves.last()?.cue == slot.cue { return false }

  start = slot.start + part.delay_ms
  moves.push(Move { cue: slot.cue, start, duration: part.fade_ms, target: setting.level })
  true
}

// Says what the written cues and presets ask of one control, as plainly as possible. None of this
// is built. The moves that a Rig gathers are proved to agree with it.

import ./plot { Control, LampNumber, Preset, PresetNumber, Recall, Setting }
import ./units { Level }

// One control of one lamp.
pub data Address { lamp: LampNumber, control: Control }

// The level that the settings give the control, or none if they leave it alone.
pub spec fn level_in(settings: [Setting], at: Address) -> Level? {
  settings.first_where(setting => setting.lamp == at.lamp and setting.control == at.control)?.level
}

pub spec fn find_preset(presets: [Preset], number: PresetNumber) -> Preset? {
  presets.first_where(preset => preset.number == number)
}

pub spec fn recalled_level(presets: [Preset], recall: Recall, at: Address) -> Level? {
  if recall.only_lamps is some(lamps) and not lamps.has(at.lamp) { return none }
  level_in((try find_preset(presets, recall.preset)).settings, at)
}

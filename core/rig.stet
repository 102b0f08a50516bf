// Checks the plot's settings against its lamps, and sorts what the cues change by lamp and by
// control.

import ./plot { Aim, Control, Cue, Lamp, LampNumber, Part, Preset, PresetNumber, Recall, Setting }
import ./problem { BadRecall, BadSetting, LampNotInPreset, Problem, Source }
import ./schedule { Slot }
import ./track { Move }
import ./written { Address }

// One lamp's moves, in cue order. A cue has at most one in each list.
pub data LampMoves {
  home: Aim?,
  intensity: List<Move> = [],
  pan: List<Move> = [],
  tilt: List<Move> = [],
}

fn LampMoves.of(self, control: Control) -> edit List<Move> {
  match control {
    :intensity => @intensity
    :pan => @pan
    :tilt => @tilt
  }
}

type SettingsByLamp = Map<LampNumber, List<Setting>>

// True if each lamp that the settings name has its own settings, and no other lamp is there.
spec fn is_grouped(by_lamp: SettingsByLamp, settings: [Setting]) -> Bool {
  (every lamp: LampNumber {
    by_lamp.has(lamp) == settings.any(setting => setting.lamp == lamp)
  })
    and every lamp, of_lamp in by_lamp {
      every at: Address {
        written.level_in(of_lamp, at)
          == if at.lamp == lamp { written.level_in(settings, at) } else { none }
      }
    }
}

pub type Rig {
  pub readonly lamps: Map<LampNumber, LampMoves>,
  presets: Map<PresetNumber, SettingsByLamp>,
  pub readonly written_presets: ProofOnly<List<Preset>> = proof_only([]),
}
  claim every number: PresetNumber {
    if written.find_preset(@written_presets, number) is some(preset) {
      @presets.get(number) is some(by_lamp) and is_grouped(by_lamp, preset.settings)
    } else {
      not @presets.has(number)
    }
  }

pub fn Rig.new(lamps: [Lamp], presets: [Preset]) -> Rig fails Problem {
  claim if succeeds { result.written_presets == presets }

  var rig = Rig { lamps: Map(), presets: Map() }
  for lamp in lamps {
    if rig.lamps.has(lamp.number) { fail :repeated_lamp(lamp.number) }
    rig.lamps[lamp.number] = LampMoves { home: lamp.home }
  }

  for done, preset in presets {
    invariant rig.written_presets == presets[..done]

    rig.add_preset(preset)
  }

  rig
}

fn Rig.add_preset(edit self, preset: Preset) fails Problem {
  claim if succeeds { @written_presets == old @written_presets + [preset] }

  if @presets.has(preset.number) { fail :repeated_preset(preset.number) }

  source = Source.preset(preset.number)
  var by_lamp: SettingsByLamp = Map()
  for done, setting in preset.settings {
    invariant is_grouped(by_lamp, preset.settings[..done])

    place = BadSetting { source, lamp: setting.lamp }
    lamp = @lamps.get(setting.lamp) else fail :unknown_lamp(place)
    if not lamp.has(setting.control) { fail :fixed_lamp_aimed(place) }

    edit settings = by_lamp.get_or_insert(setting.lamp, [])
    if settings.any(other => other.control == setting.control) { fail :set_twice(place) }
    settings.push(setting)
  }

  @presets[preset.number] = by_lamp
  @written_presets = proof_only(@written_presets + [preset])
}

fn LampMoves.has(self, control: Control) -> Bool { control is :intensity or @home is not none }

// Cues have to be added in order. The first setting to reach a control keeps it, so the cue's own
// settings go first, and then its presets from the last to the first.
pub fn Rig.add_cue(edit self, cue: Cue, slot: Slot) fails Problem {
  proved require slot.fits(cue)

  for part in cue.parts {
    for setting in part.settings {
      was_free = @add_if_free(setting, part, slot)
      if not was_free {
        fail :set_twice(BadSetting { source: :cue(slot.cue), lamp: setting.lamp })
      }
    }
  }

  for part in reverse cue.parts {
    for recall in reverse part.recalls {
      for setting in @recalled(recall, slot) { _ = @add_if_free(setting, part, slot) }
    }
  }
}

fn Rig.recalled(self, recall: Recall, slot: Slot) -> List<Setting> fails Problem {
  claim if succeeds {
    every at: Address {
      written.level_in(result, at) == written.recalled_level(@written_presets, recall, at)
    }
  }

  by_lamp = @presets.get(recall.preset)
    else fail :unknown_preset(BadRecall { cue: slot.cue, preset: recall.preset })

  spec whole = written.find_preset(@written_presets, recall.preset)?.settings else []
  var settings = List<Setting>()
  if recall.only_lamps is some(lamps) {
    for done, lamp in lamps {
      invariant every at: Address {
        written.level_in(settings, at)
          == if lamps[..done].has(at.lamp) { written.level_in(whole, at) } else { none }
      }

      missing = LampNotInPreset { cue: slot.cue, preset: recall.preset, lamp }
      settings.extend(by_lamp.get(lamp) else fail :lamp_not_in_preset(missing))
    }
  } else {
    for _, of_lamp in by_lamp {
      invariant every at: Address {
        written.level_in(settings, at)
          == if _rest.has(at.lamp) { none } else { written.level_in(whole, at) }
      }

      settings.extend(of_lamp)
    }
  }

  settings
}

// Returns false, and adds nothing, if this cue already has a move for the control.
fn Rig.add_if_free(edit self, setting: Setting, part: Part, slot: Slot) -> Bool fails Problem {
  proved require slot.start + part.delay_ms + part.fade_ms <= slot.end

  place = BadSetting { source: :cue(slot.cue), lamp: setting.lamp }
  edit lamp = @lamps.get(setting.lamp) else fail :unknown_lamp(place)
  if not lamp.has(setting.control) { fail :fixed_lamp_aimed(place) }

  edit moves = lamp.of(setting.control)
  if moves.last()?.cue == slot.cue { return false }

  start = slot.start + part.delay_ms
  moves.push(Move { cue: slot.cue, start, duration: part.fade_ms, target: setting.level })
  true
}

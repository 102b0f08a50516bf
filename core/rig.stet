// Checks the plot's settings against its lamps, and sorts what the cues change by lamp and by
// control.

import ./plot { Control, Cue, Lamp, LampNumber, Part, Preset, PresetNumber, Recall, Setting }
import ./problem { BadRecall, BadSetting, LampNotInPreset, Problem, Source }
import ./schedule { Schedule, Slot, is_timed_as_written }
import ./turning { LampPlot }
import ./valid
import ./written { Address, Change, CueChange }

// A lamp and its changes, in cue order. A cue has at most one in each list.
pub data LampChanges {
  lamp: Lamp,
  intensity: List<CueChange> = [],
  pan: List<CueChange> = [],
  tilt: List<CueChange> = [],
}

fn LampChanges.of(self, control: Control) -> edit List<CueChange> {
  match control {
    :intensity => @intensity
    :pan => @pan
    :tilt => @tilt
  }
}

// True if these are all the changes that the plot asks of its lamp.
pub spec fn LampChanges.are_from(self, plot: LampPlot) -> Bool {
  @lamp == plot.lamp
    and @intensity == plot.changes_before(:intensity, plot.cues.size)
    and @pan == plot.changes_before(:pan, plot.cues.size)
    and @tilt == plot.changes_before(:tilt, plot.cues.size)
}

type SettingsByLamp = Map<LampNumber, List<Setting>>

// True if each lamp that the settings name has its own settings, and no other lamp is there.
spec fn is_grouped(by_lamp: SettingsByLamp, settings: [Setting]) -> Bool {
  (every lamp: LampNumber {
    by_lamp.has(lamp) == settings.any(setting => setting.lamp == lamp)
  })
    and every lamp, of_lamp in by_lamp {
      every at: Address {
        written.level_in(of_lamp, at)
          == if at.lamp == lamp { written.level_in(settings, at) } else { none }
      }
    }
}

pub type Rig {
  pub readonly lamps: Map<LampNumber, LampChanges>,
  presets: Map<PresetNumber, SettingsByLamp>,
  // What the two maps were made from.
  pub readonly written_lamps: ProofOnly<List<Lamp>> = proof_only([]),
  pub readonly written_presets: ProofOnly<List<Preset>> = proof_only([]),
}
  claim @lamps.size == @written_lamps.size and every index, lamp in @written_lamps {
    entry = @lamps.entry_list()[index]
    entry.key == lamp.number and entry.value.lamp == lamp
  }
  claim every _, by_lamp in @presets {
    every _, of_lamp in by_lamp {
      every setting in of_lamp { valid.has_control(@written_lamps, setting) }
    }
  }

  claim every number: PresetNumber {
    if written.find_preset(@written_presets, number) is some(preset) {
      @presets.get(number) is some(by_lamp) and is_grouped(by_lamp, preset.settings)
    } else {
      not @presets.has(number)
    }
  }

pub spec fn Rig.changes(self, at: Address) -> [CueChange] {
  lamp = @lamps.get(at.lamp) else return []
  match at.control {
    :intensity => lamp.intensity
    :pan => lamp.pan
    :tilt => lamp.tilt
  }
}

pub fn Rig.new(lamps: [Lamp], presets: [Preset]) -> Rig fails Problem {
  claim succeeds == (valid.are_valid_lamps(lamps) and valid.are_valid_presets(lamps, presets))
  claim if succeeds {
    result.written_lamps == lamps and result.written_presets == presets
  }

  claim if succeeds {
    every at: Address { result.changes(at) == [] }
  }

  var rig = Rig { lamps: Map(), presets: Map() }
  for lamp in lamps {
    if rig.lamps.has(lamp.number) { fail :repeated_lamp(lamp.number) }
    if lamp.travel_ms == 0 { fail :travel_out_of_range(lamp.number) }
    if lamp.travel_ms is not none and lamp.home is none { fail :fixed_lamp_travels(lamp.number) }

    rig.lamps[lamp.number] = LampChanges { lamp }
    rig.written_lamps = proof_only(rig.written_lamps + [lamp])
  }

  for preset in presets { rig.add_preset(preset) }

  rig
}

fn Rig.add_preset(edit self, preset: Preset) fails Problem {
  spec is_new = written.find_preset(old @written_presets, preset.number) is none

  claim succeeds == (is_new and valid.are_valid_settings(@written_lamps, preset.settings))
  claim if succeeds { @written_presets == old @written_presets + [preset] }

  if @presets.has(preset.number) { fail :repeated_preset(preset.number) }

  source = Source.preset(preset.number)
  var by_lamp: SettingsByLamp = Map()
  for done, setting in preset.settings {
    invariant is_grouped(by_lamp, preset.settings[..done])
    invariant every number, of_lamp in by_lamp {
      every each in of_lamp {
        each.lamp == number and valid.has_control(@written_lamps, each)
      }
    }

    invariant valid.are_valid_settings(@written_lamps, preset.settings[..done])

    place = BadSetting { source, lamp: setting.lamp }
    lamp = @lamps.get(setting.lamp) else fail :unknown_lamp(place)
    if not lamp.has(setting.control) { fail :fixed_lamp_aimed(place) }

    edit settings = by_lamp.get_or_insert(setting.lamp, [])
    if settings.any(other => other.control == setting.control) { fail :set_twice(place) }
    settings.push(setting)
  }

  @presets[preset.number] = by_lamp
  @written_presets = proof_only(@written_presets + [preset])
}

fn LampChanges.has(self, control: Control) -> Bool {
  control is :intensity or @lamp.home is not none
}

// The plot, as it bears on the lamp at this position.
pub spec fn Rig.plot(self, position: Int, cues: [Cue]) -> LampPlot {
  require 0 <= position < @written_lamps.size

  LampPlot { lamp: @written_lamps[position], presets: @written_presets, cues }
}

// True if each lamp has all the changes that the cues ask of it.
pub spec fn Rig.has_changes_of(self, cues: [Cue]) -> Bool {
  every position in 0..@lamps.size { @lamps.value_at(position).are_from(@plot(position, cues)) }
}

// Gives a new rig all of its cues.
pub fn Rig.add_cues(edit self, cues: [Cue], schedule: Schedule) fails Problem {
  spec lamps = old @written_lamps
  spec presets = old @written_presets

  proved require is_timed_as_written(schedule.slots, cues)
  proved require every at: Address { @changes(at) == [] }

  claim succeeds == every cue in cues { valid.is_valid_cue(lamps, presets, cue) }
  claim @has_plot_of(old self)
  claim if succeeds { @has_changes_of(cues) }

  for index, cue in cues {
    invariant every at: Address { @changes(at) == written.changes(presets, cues, index, at) }

    @add_cue(cue, schedule.slots[index])
  }
}

// Cues have to be added in order. The first setting to reach a control keeps it, so the cue's own
// settings go first, and then its presets from the last to the first.
fn Rig.add_cue(edit self, cue: Cue, slot: Slot) fails Problem {
  spec presets = old @written_presets

  proved require every at: Address { @is_free(at, slot) }

  claim succeeds == valid.is_valid_cue(@written_lamps, presets, cue)
  claim @has_plot_of(old self)
  claim if succeeds {
    every at: Address {
      @gained(old self, at, written.change(presets, cue, at), slot)
    }
  }

  for done, part in cue.parts {
    invariant every at: Address {
      @gained(old self, at, written.own_change(cue.parts[..done], at), slot)
    }

    invariant every index in 0..done {
      valid.are_valid_settings(@written_lamps, cue.parts[index].settings)
        and valid.repeats_nothing(cue.parts[index], cue.parts[..index])
    }

    @add_settings(part, slot)
  }

  for done, part in reverse cue.parts {
    invariant every at: Address {
      own = written.own_change(cue.parts, at)
      @gained(old self, at, own else written.preset_change(presets, cue.parts[done..], at), slot)
    }

    invariant every index in done..cue.parts.size {
      valid.are_valid_recalls(presets, cue.parts[index].recalls)
    }

    @add_recalls(part, slot)
  }
}

pub spec fn Rig.has_plot_of(self, other: Rig) -> Bool {
  @written_lamps == other.written_lamps and @written_presets == other.written_presets
}

// True if the control has gained just this change since `before`. If the slot's cue already had a
// change for it then, it has gained nothing.
spec fn Rig.gained(self, before: Rig, at: Address, change: Change?, slot: Slot) -> Bool {
  added = if before.is_free(at, slot) { written.listed(change, slot.index) } else { [] }
  @changes(at) == before.changes(at) + added
}

spec fn Rig.is_free(self, at: Address, slot: Slot) -> Bool {
  @changes(at).last()?.index != slot.index
}

// Of two changes that one cue offers a control, it keeps the first.
proof fn first_change_wins(
  before: Rig,
  between: Rig,
  after: Rig,
  at: Address,
  first: Change?,
  second: Change?,
  slot: Slot,
) {
  require between.gained(before, at, first, slot), after.gained(between, at, second, slot)

  about between.gained(before, at, first, slot), after.gained(between, at, second, slot)

  claim after.gained(before, at, first else second, slot)
}

fn Rig.add_settings(edit self, part: Part, slot: Slot) fails Problem {
  spec are_free = every setting in part.settings {
    (old self).is_free(written.address(setting), slot)
  }

  claim succeeds == (are_free and valid.are_valid_settings(@written_lamps, part.settings))
  claim @has_plot_of(old self)
  claim if succeeds {
    every at: Address {
      @gained(old self, at, written.timed(part, written.level_in(part.settings, at)), slot)
    }
  }

  for done, setting in part.settings {
    invariant @has_plot_of(old self)
    invariant every at: Address {
      @gained(old self, at, written.timed(part, written.level_in(part.settings[..done], at)), slot)
    }

    invariant valid.are_valid_settings(@written_lamps, part.settings[..done])
    invariant every index in 0..done {
      (old self).is_free(written.address(part.settings[index]), slot)
    }

    was_free = @add_if_free(setting, part, slot)
    if not was_free {
      fail :set_twice(BadSetting { source: :cue(slot.cue), lamp: setting.lamp })
    }
  }
}

fn Rig.add_recalls(edit self, part: Part, slot: Slot) fails Problem {
  spec presets = old @written_presets

  claim succeeds == valid.are_valid_recalls(presets, part.recalls)
  claim @has_plot_of(old self)
  claim if succeeds {
    every at: Address {
      level = written.preset_level(presets, part.recalls, at)
      @gained(old self, at, written.timed(part, level), slot)
    }
  }

  for done, recall in reverse part.recalls {
    invariant @has_plot_of(old self)
    invariant every at: Address {
      level = written.preset_level(presets, part.recalls[done..], at)
      @gained(old self, at, written.timed(part, level), slot)
    }

    invariant every index in done..part.recalls.size {
      valid.is_valid_recall(presets, part.recalls[index])
    }

    spec before = self
    settings = @recalled(recall, slot)
    for added, setting in settings {
      invariant @has_plot_of(old self)
      invariant every at: Address {
        @gained(before, at, written.timed(part, written.level_in(settings[..added], at)), slot)
      }

      _ = @add_if_free(setting, part, slot)
    }
  }
}

fn Rig.recalled(self, recall: Recall, slot: Slot) -> List<Setting> fails Problem {
  claim succeeds == valid.is_valid_recall(@written_presets, recall)
  claim if succeeds {
    every setting in result { valid.has_control(@written_lamps, setting) }
  }

  claim if succeeds {
    every at: Address {
      written.level_in(result, at) == written.recalled_level(@written_presets, recall, at)
    }
  }

  by_lamp = @presets.get(recall.preset)
    else fail :unknown_preset(BadRecall { cue: slot.cue, preset: recall.preset })

  spec whole = written.find_preset(@written_presets, recall.preset)?.settings else []
  var settings = List<Setting>()
  if recall.only_lamps is some(lamps) {
    for done, lamp in lamps {
      invariant every at: Address {
        written.level_in(settings, at)
          == if lamps[..done].has(at.lamp) { written.level_in(whole, at) } else { none }
      }

      missing = LampNotInPreset { cue: slot.cue, preset: recall.preset, lamp }
      settings.extend(by_lamp.get(lamp) else fail :lamp_not_in_preset(missing))
    }
  } else {
    for _, of_lamp in by_lamp {
      invariant every at: Address {
        written.level_in(settings, at)
          == if _rest.has(at.lamp) { none } else { written.level_in(whole, at) }
      }

      settings.extend(of_lamp)
    }
  }

  settings
}

// Returns false, and adds nothing, if this cue already has a change for the control.
fn Rig.add_if_free(edit self, setting: Setting, part: Part, slot: Slot) -> Bool fails Problem {
  claim succeeds == valid.has_control(@written_lamps, setting)
  claim if succeeds { result == (old self).is_free(written.address(setting), slot) }
  claim @has_plot_of(old self)
  claim if succeeds {
    every at: Address {
      @gained(old self, at, written.timed(part, written.level_in([setting], at)), slot)
    }
  }

  place = BadSetting { source: :cue(slot.cue), lamp: setting.lamp }
  edit lamp = @lamps.get(setting.lamp) else fail :unknown_lamp(place)
  if not lamp.has(setting.control) { fail :fixed_lamp_aimed(place) }

  edit changes = lamp.of(setting.control)
  if changes.last()?.index == slot.index { return false }

  Part { delay_ms, fade_ms, is_live, .. } = part
  change = Change { delay_ms, fade_ms, level: setting.level, is_live }
  changes.push(CueChange { index: slot.index, change })
  true
}

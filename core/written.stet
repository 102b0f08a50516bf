// Says what the written cues and presets ask of one control, as plainly as possible. None of these
// functions is built. The changes that a Rig gathers are proved to agree with them.

import ./plot { Control, Cue, Lamp, LampNumber, Part, Preset, PresetNumber, Recall, Setting }
import ./timeline
import ./track { Move }
import ./units { CueNumber, Level, Milliseconds, end_of_time }

// One control of one lamp.
pub data Address { lamp: LampNumber, control: Control }

pub spec fn address(setting: Setting) -> Address {
  Address { lamp: setting.lamp, control: setting.control }
}

// The control's level before the first cue.
pub spec fn home(lamp: Lamp, control: Control) -> Level {
  match control {
    :intensity => 0
    :pan => lamp.home?.pan else 0
    :tilt => lamp.home?.tilt else 0
  }
}

// The level that the settings give the control, or none if they leave it alone.
pub spec fn level_in(settings: [Setting], at: Address) -> Level? {
  settings.first_where(setting => setting.lamp == at.lamp and setting.control == at.control)?.level
}

pub spec fn find_preset(presets: [Preset], number: PresetNumber) -> Preset? {
  presets.first_where(preset => preset.number == number)
}

pub spec fn recalled_level(presets: [Preset], recall: Recall, at: Address) -> Level? {
  if recall.only_lamps is some(lamps) and not lamps.has(at.lamp) { return none }
  level_in((try find_preset(presets, recall.preset)).settings, at)
}

// What a cue does to a control.
pub data Change { delay_ms: Milliseconds, fade_ms: Milliseconds, level: Level, is_live: Bool }

// A change, and the position in the list of the cue that makes it.
pub data CueChange { index: Size, change: Change }

// A level takes its timing from the part that sets or recalls it.
pub spec fn timed(part: Part, level: Level?) -> Change? {
  Change { delay_ms: part.delay_ms, fade_ms: part.fade_ms, level: try level, is_live: part.is_live }
}

// A cue's own settings beat its presets.
pub spec fn change(presets: [Preset], cue: Cue, at: Address) -> Change? {
  own_change(cue.parts, at) else preset_change(presets, cue.parts, at)
}

pub spec fn own_change(parts: [Part], at: Address) -> Change? {
  claim if result is some(found) { parts.any(part => timed(part, found.level) == found) }

  last = try parts.last()
  own_change(parts[..parts.size - 1], at) else timed(last, level_in(last.settings, at))
}

// A later part's presets beat an earlier part's.
pub spec fn preset_change(presets: [Preset], parts: [Part], at: Address) -> Change? {
  claim if result is some(found) { parts.any(part => timed(part, found.level) == found) }

  first = try parts.first()
  preset_change(presets, parts[1..], at) else timed(first, preset_level(presets, first.recalls, at))
}

// Within a part, a later preset beats an earlier one.
pub spec fn preset_level(presets: [Preset], recalls: [Recall], at: Address) -> Level? {
  first = try recalls.first()
  preset_level(presets, recalls[1..], at) else recalled_level(presets, first, at)
}

// The changes that the first `count` cues make, in cue order.
pub spec fn changes(presets: [Preset], cues: [Cue], count: Int, at: Address) -> [CueChange] {
  require 0 <= count <= cues.size

  claim every each in result {
    each.index < count and change(presets, cues[each.index], at) == each.change
  }

  claim every index in 0..min(count, Size.max_items()) {
    change(presets, cues[index], at) is none or any each in result { each.index == index }
  }

  claim every later in 0..result.size {
    every earlier in 0..later { result[earlier].index < result[later].index }
  }

  if count == 0 { return [] }
  changes(presets, cues, count - 1, at) + listed(change(presets, cues[count - 1], at), count - 1)
}

// How many cues it takes to make the first `count` of these changes.
pub spec fn cues_covered(all: [CueChange], count: Int) -> Int {
  require 0 <= count <= all.size

  if count == 0 { 0 } else { all[count - 1].index + 1 }
}

pub spec fn listed(asked: Change?, index: Int) -> [CueChange] {
  // Only a proof's list can have more cues than a Size can count.
  if not 0 <= index <= 1 << 56 { return [] }
  if asked is some(found) { [CueChange { index, change: found }] } else { [] }
}

// The moves that the first `count` cues make if their changes run as written, in cue order.
pub spec fn moves(
  presets: [Preset],
  cues: [Cue],
  turning_ms: [Int],
  count: Int,
  at: Address,
) -> [Move] {
  require 0 <= count <= cues.size

  claim every move in result {
    any index in 0..count { cues[index].number == move.cue }
  }

  if count == 0 { return [] }
  cue = cues[count - 1]
  moves(presets, cues, turning_ms, count - 1, at) + placed(
    change(presets, cue, at),
    cue.number,
    timeline.times(cues, turning_ms, count - 1).start,
  )
}

// Puts a cue's change on the timeline, if it has one. A plot that runs off the timeline is refused.
pub spec fn placed(asked: Change?, cue: CueNumber, cue_start: Int) -> [Move] {
  require cue_start >= 0

  Change { delay_ms, fade_ms, level, .. } = asked else return []
  if cue_start + delay_ms + fade_ms >= end_of_time { return [] }
  [Move { cue, start: cue_start + delay_ms, duration: fade_ms, target: level }]
}

// Says which plots have no mistakes. None of this is built. Show.compile is proved to accept these
// plots, and no others.

import ./plot { Cue, Lamp, Part, Preset, Recall, Setting }
import ./timeline
import ./turning
import ./units { end_of_time }
import ./written

pub spec fn is_valid_plot(lamps: [Lamp], presets: [Preset], cues: [Cue]) -> Bool {
  are_valid_lamps(lamps)
    and are_valid_presets(lamps, presets)
    and can_be_timed(cues, [])
    and can_be_timed(cues, turning.turning_times(lamps, presets, cues))
    and every cue in cues { is_valid_cue(lamps, presets, cue) }
}

pub spec fn are_valid_lamps(lamps: [Lamp]) -> Bool {
  every later in 0..lamps.size {
    has_valid_travel(lamps[later])
      and every earlier in 0..later { lamps[earlier].number != lamps[later].number }
  }
}

pub spec fn has_valid_travel(lamp: Lamp) -> Bool {
  travel_ms = lamp.travel_ms else return true
  travel_ms >= 1 and lamp.home is not none
}

pub spec fn are_valid_presets(lamps: [Lamp], presets: [Preset]) -> Bool {
  every later, preset in presets {
    are_valid_settings(lamps, preset.settings)
      and every earlier in 0..later { presets[earlier].number != preset.number }
  }
}

// Each setting is of a control that exists, and no two are of the same one.
pub spec fn are_valid_settings(lamps: [Lamp], settings: [Setting]) -> Bool {
  every index, setting in settings {
    has_control(lamps, setting)
      and written.level_in(settings[..index], written.address(setting)) is none
  }
}

pub spec fn has_control(lamps: [Lamp], setting: Setting) -> Bool {
  any lamp in lamps {
    lamp.number == setting.lamp and (setting.control is :intensity or lamp.home is not none)
  }
}

// The first cue is manual, the numbers rise, and no cue or turn runs off the timeline.
pub spec fn can_be_timed(cues: [Cue], turning_ms: [Int]) -> Bool {
  every index, cue in cues {
    timeline.times(cues, turning_ms, index).all_ended < end_of_time
      and if index == 0 { cue.trigger is :manual } else { cues[index - 1].number < cue.number }
  }
}

pub spec fn is_valid_cue(lamps: [Lamp], presets: [Preset], cue: Cue) -> Bool {
  every index, part in cue.parts {
    are_valid_settings(lamps, part.settings)
      and repeats_nothing(part, cue.parts[..index])
      and are_valid_recalls(presets, part.recalls)
  }
}

pub spec fn repeats_nothing(part: Part, earlier: [Part]) -> Bool {
  every setting in part.settings {
    written.own_change(earlier, written.address(setting)) is none
  }
}

pub spec fn are_valid_recalls(presets: [Preset], recalls: [Recall]) -> Bool {
  every recall in recalls { is_valid_recall(presets, recall) }
}

// The preset exists, and sets each lamp that's taken from it.
pub spec fn is_valid_recall(presets: [Preset], recall: Recall) -> Bool {
  preset = written.find_preset(presets, recall.preset) else return false
  taken = recall.only_lamps else return true
  every lamp in taken { preset.settings.any(setting => setting.lamp == lamp) }
}

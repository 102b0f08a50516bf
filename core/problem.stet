// Says why a plot or a question was refused.

import ./plot { LampNumber, PresetNumber }
import ./units { CueNumber }

// Where a setting is written.
pub type Source = cue(CueNumber) | preset(PresetNumber)

Source is Shown {
  fn text(self) -> Text {
    match self {
      :cue(cue) => name(cue)
      :preset(preset) => "preset {preset}"
    }
  }
}

pub data BadSetting { source: Source, lamp: LampNumber }
pub data BadRecall { cue: CueNumber, preset: PresetNumber }
pub data LampNotInPreset { cue: CueNumber, preset: PresetNumber, lamp: LampNumber }

// A mistake in the plot. New cases go last, so that C's numbers for the others stay the same.
//
// It's cuelist.hpp that finds the mistakes that Stet's types rule out and C++'s don't. Those are
// unknown_control, unknown_trigger, and every case whose name ends in out_of_range. The library
// finds all the others, and also travel_out_of_range if the travel time is 0.
pub type Problem =
  | repeated_lamp(LampNumber)
  | repeated_preset(PresetNumber)
  | cue_out_of_order(CueNumber)
  | nothing_to_follow(CueNumber)
  | unknown_lamp(BadSetting)
  | fixed_lamp_aimed(BadSetting)
  | set_twice(BadSetting)
  | unknown_preset(BadRecall)
  | lamp_not_in_preset(LampNotInPreset)
  | show_too_long(CueNumber)
  | unknown_control(BadSetting)
  | unknown_trigger(CueNumber)
  | home_out_of_range(LampNumber)
  | level_out_of_range(BadSetting)
  | time_out_of_range(CueNumber)
  | travel_out_of_range(LampNumber)
  | fixed_lamp_travels(LampNumber)
  | parked_out_of_range(LampNumber)

pub Problem is Shown {
  fn text(self) -> Text {
    match self {
      :repeated_lamp(lamp) => "lamp {lamp} is listed twice"
      :repeated_preset(preset) => "preset {preset} is listed twice"
      :cue_out_of_order(cue) => "{name(cue)} needs a higher number than the cue before it"
      :nothing_to_follow(cue) => "{name(cue)} is a follow-on, but has no cue before it"
      :unknown_lamp(at) => "{at.source} sets lamp {at.lamp}, which doesn't exist"
      :fixed_lamp_aimed(at) => "{at.source} aims lamp {at.lamp}, which is fixed"
      :set_twice(at) => "{at.source} sets the same control of lamp {at.lamp} twice"
      :unknown_preset(at) => "{name(at.cue)} recalls preset {at.preset}, which doesn't exist"
      :lamp_not_in_preset(at) =>
        "{name(at.cue)} takes lamp {at.lamp} from preset {at.preset}, which doesn't set it"
      :show_too_long(cue) => "{name(cue)} ends too late for its time to be counted"
      :unknown_control(at) => "{at.source} sets an unknown control of lamp {at.lamp}"
      :unknown_trigger(cue) => "{name(cue)} has an unknown kind of trigger"
      :home_out_of_range(lamp) => "lamp {lamp} has a home outside 0 to 65535"
      :level_out_of_range(at) => "{at.source} sets lamp {at.lamp} to a level outside 0 to 65535"
      :time_out_of_range(cue) => "{name(cue)} has a wait, delay or fade outside 0 to 4294967295 ms"
      :travel_out_of_range(lamp) => "lamp {lamp} has a travel time outside 1 to 4294967295 ms"
      :fixed_lamp_travels(lamp) => "lamp {lamp} has a travel time, but is fixed"
      :parked_out_of_range(lamp) => "lamp {lamp} is parked at an intensity outside 0 to 65535"
    }
  }
}

// A question that has no answer.
pub type BadQuestion = unknown_cue(CueNumber) | negative_time(Int)

pub BadQuestion is Shown {
  fn text(self) -> Text {
    match self {
      :unknown_cue(cue) => "there's no {name(cue)}"
      :negative_time(ms) => "the elapsed time of {ms} ms is negative"
    }
  }
}

fn name(cue: CueNumber) -> Text { "cue {cue.text().without_trailing_zeros()}" }

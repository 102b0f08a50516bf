// Says why a plot or a question was refused.

import ./plot { LampNumber }
import ./units { CueNumber }

pub data LampInCue { cue: CueNumber, lamp: LampNumber }

// A mistake in the plot.
pub type Problem =
  | repeated_lamp(LampNumber)
  | cue_out_of_order(CueNumber)
  | nothing_to_follow(CueNumber)
  | unknown_lamp(LampInCue)
  | fixed_lamp_aimed(LampInCue)
  | set_twice(LampInCue)
  | show_too_long(CueNumber)

pub Problem is Shown {
  fn text(self) -> Text {
    match self {
      :repeated_lamp(lamp) => "lamp {lamp} is listed twice"
      :cue_out_of_order(cue) => "{name(cue)} needs a higher number than the cue before it"
      :nothing_to_follow(cue) => "{name(cue)} is a follow-on, but has no cue before it"
      :unknown_lamp(at) => "{name(at.cue)} sets lamp {at.lamp}, which doesn't exist"
      :fixed_lamp_aimed(at) => "{name(at.cue)} aims lamp {at.lamp}, which is fixed"
      :set_twice(at) => "{name(at.cue)} sets the same control of lamp {at.lamp} twice"
      :show_too_long(cue) => "{name(cue)} ends too late for its time to be counted"
    }
  }
}

// A question that has no answer.
pub type BadQuestion = unknown_cue(CueNumber) | negative_time(Int)

pub BadQuestion is Shown {
  fn text(self) -> Text {
    match self {
      :unknown_cue(cue) => "there's no {name(cue)}"
      :negative_time(ms) => "the elapsed time of {ms} ms is negative"
    }
  }
}

fn name(cue: CueNumber) -> Text { "cue {cue.text().without_trailing_zeros()}" }

// What's refused, and what the refusal says. After the examples, each test puts one mistake
// somewhere in a generated plot, and expects the refusal to say just where it is.

import ../core/plot { Aim, Cue, Lamp, Part, Preset, Recall, Setting }
import ../core/problem { BadRecall, BadSetting, LampNotInPreset, Problem, Source }
import ../cuelist { Show, bad_question_text }
import ./helpers { fade, lamps, lit, pan, refusal, tilt }
import ./plots { CueCount, Plot, any_plot }

test "a question about no cue, or a negative time, is refused" {
  show = Show.compile(lamps, [], [Cue { number: 1 }, Cue { number: 2 }, Cue { number: 2.5 }])
  expect show.stage_at(each(0, 1.5, 3), 0) fails :unknown_cue(_)
  expect Show.compile([], [], []).stage_at(1, 0) fails :unknown_cue(_)
  expect show.stage_at(1, -1) fails :negative_time(-1)
  expect bad_question_text(:unknown_cue(1.5)) == "there's no cue 1.5"
  expect bad_question_text(:negative_time(-1)) == "the elapsed time of -1 ms is negative"
}

test "a mistake in the plot is refused with its place" {
  expect refusal([Lamp { number: 4 }, Lamp { number: 4 }], []) == "lamp 4 is listed twice"
  expect refusal(lamps, [Cue { number: each(10, 11) }, Cue { number: 10 }])
    == "cue 10 needs a higher number than the cue before it"
  expect refusal(lamps, [Cue { number: 1, parts: [fade(0, [lit(9, 1)])] }])
    == "cue 1 sets lamp 9, which doesn't exist"
  expect refusal(lamps, [Cue { number: 1, parts: [fade(0, [each(pan(2, 1), tilt(2, 1))])] }])
    == "cue 1 aims lamp 2, which is fixed"
  expect refusal(lamps, [Cue { number: 1, parts: [fade(0, [lit(1, 1)]), fade(5, [lit(1, 2)])] }])
    == "cue 1 sets the same control of lamp 1 twice"
}

test "a travel time has to be above 0, and on a moving lamp" {
  moving = Lamp { number: 7, home: Aim { pan: 0, tilt: 0 } }
  expect refusal([Lamp { ..moving, travel_ms: each(1, 4_294_967_295) }], []) == "accepted"
  expect refusal([Lamp { number: 1 }, Lamp { ..moving, travel_ms: 0 }], [])
    == "lamp 7 has a travel time outside 1 to 4294967295 ms"
  expect refusal([moving, Lamp { number: 8, travel_ms: 5 }], [])
    == "lamp 8 has a travel time, but is fixed"
}

// A lamp that no generated cue or preset sets.
const spare = 4

fn problem_in(plot: Plot) -> Problem? {
  _ = Show.compile(plot.lamps, plot.presets, plot.cues) catch problem { return problem }
  none
}

// Settings that have one mistake, and the problem that it is.
fn bad_settings(source: Source) -> List<(List<Setting>, Problem)> {
  [
    ([lit(9, 1)], :unknown_lamp(BadSetting { source, lamp: 9 })),
    ([pan(1, 1)], :fixed_lamp_aimed(BadSetting { source, lamp: 1 })),
    ([tilt(1, 1)], :fixed_lamp_aimed(BadSetting { source, lamp: 1 })),
    ([lit(spare, 1), lit(spare, 1)], :set_twice(BadSetting { source, lamp: spare })),
  ]
}

test "a mistake in a cue's part names that cue" (seed: u64, count: CueCount, pick: u8, slot: u8) {
  var plot = any_plot(seed, count)
  plot.lamps.push(Lamp { number: spare })
  index = pick % count
  cue = plot.cues[index].number

  var mistakes = bad_settings(:cue(cue)).map(((settings, problem)) => (fade(0, settings), problem))
  unknown = Part { recalls: [Recall { preset: 0 }, Recall { preset: 8 }, Recall { preset: 1 }] }
  mistakes.push((unknown, :unknown_preset(BadRecall { cue, preset: 8 })))
  missing = Part { recalls: [Recall { preset: 1, only_lamps: [2, 1, 3] }] }
  mistakes.push((missing, :lamp_not_in_preset(LampNotInPreset { cue, preset: 1, lamp: 1 })))

  for (part, problem) in mistakes {
    var broken = copy plot
    edit parts = broken.cues[index].parts
    parts.insert(slot % (parts.size + 1), part)
    expect problem_in(broken) == problem
  }
}

test "a mistake in a preset names that preset" (seed: u64, count: CueCount, pick: u8) {
  var plot = any_plot(seed, count)
  plot.lamps.push(Lamp { number: spare })
  index = pick % plot.presets.size
  for (settings, problem) in bad_settings(:preset(plot.presets[index].number)) {
    var broken = copy plot
    broken.presets[index].settings.extend(settings)
    expect problem_in(broken) == problem
  }
}

test "a repeated number is named" (seed: u64, count: CueCount, pick: u8) {
  plot = any_plot(seed, count)
  lamp = Lamp { number: plot.lamps[pick % plot.lamps.size].number }
  expect problem_in(Plot { ..plot, lamps: plot.lamps + [lamp] }) == :repeated_lamp(lamp.number)

  preset = Preset { number: plot.presets[pick % plot.presets.size].number, settings: [] }
  expect problem_in(Plot { ..plot, presets: plot.presets + [preset] })
    == :repeated_preset(preset.number)

  cue = plot.cues[pick % count]
  expect problem_in(Plot { ..plot, cues: plot.cues + [cue] }) == :cue_out_of_order(cue.number)
}

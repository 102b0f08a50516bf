import ../core/plot { Cue, Part, Preset, Recall }
import ../cuelist { Show }
import ./helpers { fade, lamps, levels, lit, owners, pan, refusal }

const presets: List<Preset> = [
  Preset { number: 10, settings: [lit(1, 100), lit(2, 200), lit(3, 300), pan(3, 900)] },
  Preset { number: 20, settings: [lit(2, 22)] },
]

fn recall(preset: Int) -> Part { Part { recalls: [Recall { preset }] } }

fn one_cue(parts: [Part]) -> Show { Show.compile(lamps, presets, [Cue { number: 1, parts }]) }

test "cues share a preset, each with its own timing, and the cue is responsible" {
  show = Show.compile(lamps, presets, [
    Cue { number: 1, parts: [recall(10)] },
    Cue { number: 2, parts: [fade(0, [lit(1, 0), lit(2, 0)])] },
    Cue { number: 3, parts: [Part { ..recall(10), delay_ms: 10, fade_ms: 100 }] },
  ])

  expect levels(show, 1, 0) == [100, 200, 300]
  expect owners(show, 2, 0) == [2, 2, 1]
  expect levels(show, 3, 60) == [50, 100, 300]
  expect owners(show, 3, 60) == [3, 3, 3]
}

test "a cue's own setting beats a preset, in whichever part it is" {
  own = fade(10, [lit(2, 50)])
  show = one_cue(each([own, recall(10)], [recall(10), own]))
  expect levels(show, 1, 0) == [100, 0, 300]
  expect levels(show, 1, 10) == [100, 50, 300]
}

test "a later preset beats an earlier one" {
  expect levels(one_cue([recall(10), recall(20)]), 1, 0) == [100, 22, 300]
  both = Part { recalls: [Recall { preset: 20 }, Recall { preset: 10 }] }
  expect levels(one_cue([both]), 1, 0) == [100, 200, 300]
}

test "a cue can take just some lamps from a preset" {
  show = one_cue([Part { recalls: [Recall { preset: 10, only_lamps: [3] }] }])
  expect levels(show, 1, 0) == [0, 0, 300]
  expect show.stage_at(1, 0).lamps[2].pan.level == 900
}

test "a recall with an empty list of lamps takes nothing" {
  nothing = Part { recalls: [Recall { preset: 10, only_lamps: [] }] }
  expect one_cue([nothing]).stage_at(1, 0) == one_cue([]).stage_at(1, 0)
  expect levels(one_cue([recall(20), nothing]), 1, 0) == [0, 22, 0]
  expect refusal(lamps, [Cue { number: 1, parts: [nothing] }])
    == "cue 1 recalls preset 10, which doesn't exist"
}

test "a recall may list a lamp twice" {
  show = one_cue([Part { recalls: [Recall { preset: 10, only_lamps: [3, 1, 3] }] }])
  expect levels(show, 1, 0) == [100, 0, 300]
}

test "a mistake in a preset is refused, even if no cue uses it" {
  expect refusal(lamps, [], [presets[0], presets[0]]) == "preset 10 is listed twice"
  expect refusal(lamps, [], [Preset { number: 5, settings: [lit(9, 1)] }])
    == "preset 5 sets lamp 9, which doesn't exist"
  expect refusal(lamps, [], [Preset { number: 5, settings: [pan(1, 1)] }])
    == "preset 5 aims lamp 1, which is fixed"
  expect refusal(lamps, [], [Preset { number: 5, settings: [lit(1, 1), lit(2, 1), lit(1, 2)] }])
    == "preset 5 sets the same control of lamp 1 twice"
}

test "a recall of something that isn't there is refused" {
  expect refusal(lamps, [Cue { number: 1, parts: [recall(30)] }], presets)
    == "cue 1 recalls preset 30, which doesn't exist"

  part = Part { recalls: [Recall { preset: 20, only_lamps: [2, 1] }] }
  expect refusal(lamps, [Cue { number: 1, parts: [part] }], presets)
    == "cue 1 takes lamp 1 from preset 20, which doesn't set it"
}

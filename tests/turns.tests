// Examples of whole turns: how they run, which cues want one, when they begin, and how they're
// shown. The harder cases are in late_turns.tests and takeovers.tests.

import ../core/plot { Cue, Lamp, Part, Recall }
import ../core/swivels { LitSwivel }
import ../core/turn_report { WantedTurn }
import ../cuelist { Show }
import ./helpers { fade, lit, moving, pan, still, tilt }
import ./scenes {
  begins, entrance, following, head, look, on, out, prepared, recall_look, show_of, state,
  sweeps_as_written, timing, turn, two_heads, up,
}

test "a head turns as soon as its lamp is dark, and the stage waits for it" {
  show = show_of([on, out, up])
  expect show.turns() == [turn(3, 2000, begins(2, 2000))]
  expect timing(show, 2) == (2000, 4000)
  expect show.lit_swivels() == []

  before = state(show, 2, 1999)
  expect before.intensity.level == 33
  expect before.pan == still(0, none) and before.tilt == still(0, none)

  during = state(show, 2, 3000)
  expect during.intensity == still(0, 2)
  expect during.pan == moving(21845, 3) and during.tilt == moving(5000, 3)
  expect show.stage_at(2, 3000).latest_cue == 2 and not show.stage_at(2, 3000).is_settled

  after = state(show, 3, 1000)
  expect after.intensity.level == 16383
  expect after.pan == still(43690, 3) and after.tilt == still(10000, 3)
}

test "each head turns at its own pace, and the stage waits for the slower" {
  show = two_heads()
  expect show.turns()
    == [turn(3, 2000, begins(2, 2000)), WantedTurn { ..turn(3, 4000, begins(2, 2000)), lamp: 2 }]
  expect show.stage_at(2, 4000).lamps.map(lamp => (lamp.pan, lamp.prepared_for))
    == [(still(43690, 3), 3), (moving(21845, 3), 3)]
  expect timing(show, 2) == (2000, 6000)
  expect show.lit_swivels() == []
}

test "a whole turn replaces a change that only restates a level, but the cue keeps its length" {
  parts = [fade(4000, [lit(1, 65535), tilt(1, 21846)]), fade(1000, [pan(1, 0)], delay_ms: 7000)]
  show = show_of([on, out, Cue { number: 3, parts }])
  expect show.turns() == [turn(3, 1001, begins(2, 2000))]
  expect state(show, 2, 1999).pan == still(0, none)
  expect state(show, 2, 2500).pan == still(0, 3) and state(show, 2, 2500).tilt == moving(10912, 3)
  expect timing(show, 2) == (2000, 3001) and timing(show, 3) == (8000, 8000)
}

test "a turn may end just as its follow-on starts" {
  show = show_of([on, out, following(up, :after_end(2000))])
  expect show.turns() == [turn(3, 2000, begins(2, 2000))]
}

test "a cue wants no turn unless it both lights the lamp and aims it somewhere new" {
  part =
    each(fade(5, [lit(1, 9), pan(1, 0)]), fade(5, [lit(1, 0), pan(1, 9)]), fade(5, [pan(1, 9)]))
  expect show_of([on, out, Cue { number: 3, parts: [part] }]).turns() == []
}

test "a lamp that's left at intensity 1 isn't turned" {
  show = show_of([on, Cue { number: 2, parts: [fade(2000, [lit(1, 1)])] }, up])
  expect show.turns() == []
  expect show.lit_swivels() == [LitSwivel { cue: 3, lamp: 1, elapsed_ms: 0 }]
}

test "a live part, or a lamp with no travel time, runs as written" {
  live = Cue { number: 3, parts: [Part { ..entrance, is_live: true }] }
  untimed = Lamp { ..head, travel_ms: none }
  show = each(show_of([on, out, live]), Show.compile([untimed], [], [on, out, up]))
  expect show.turns() == []
  expect timing(show, 2) == (2000, 2000)
  expect sweeps_as_written(show)
}

test "a live part stops a turn only if its pan or its tilt wins" {
  aim = fade(5, [pan(1, 65535)])
  beaten = Part { recalls: [Recall { preset: 7 }], is_live: true }
  expect Show.compile([head], [look], [on, out, Cue { number: 3, parts: [aim, beaten] }]).turns()
    == [turn(3, 3000, begins(2, 2000))]

  restated = Part { settings: [lit(1, 9), tilt(1, 0)], is_live: true }
  expect show_of([on, out, Cue { number: 3, parts: [aim, restated] }]).turns() == []
}

test "a lamp that has never been lit turns as the first cue starts, for recalled levels too" {
  show = Show.compile([head], [look], [Cue { number: 1 }, recall_look])
  expect show.turns() == [turn(2, 5, begins(1, 0))]
  expect timing(show, 1) == (0, 5)
  expect state(show, 1, 2).pan == moving(40, 2) and state(show, 1, 2).tilt == still(0, none)
}

test "restating intensity 0 doesn't hold a turn up" {
  restate = Cue { number: 2.5, trigger: :after_end(500), parts: [fade(1000, [lit(1, 0)])] }
  show = show_of([on, out, restate, up])
  expect show.turns() == [turn(3, 2000, begins(2, 2000))]
  expect timing(show, 2.5) == (1000, 1500)
  expect state(show, 2.5, 500).intensity == still(0, 2.5)
  expect state(show, 2.5, 500).pan == moving(21845, 3)
}

test "a turn waits for an earlier cue's pan, and starts from where that ends" {
  show = show_of([on, out, Cue { number: 2.5, parts: [fade(1000, [pan(1, 65535)])] }, up])
  expect show.turns() == [turn(3, 1000, begins(2.5, 1000))]
  expect timing(show, 2) == (2000, 2000) and timing(show, 2.5) == (1000, 2000)
  expect state(show, 2, Int.max_value()).pan == still(0, none)
  expect state(show, 2, Int.max_value()).tilt == still(0, none)
  expect state(show, 2.5, 1500).pan.level == 54613 and state(show, 2.5, 1500).tilt.level == 5000
}

test "a turn waits for a change that only restates a level, even of a control that it leaves alone" {
  restate = Cue { number: 1, parts: [fade(700, [tilt(1, 0)], delay_ms: 50)] }
  expect Show.compile([head], [look], [restate, recall_look]).turns()
    == [turn(2, 5, begins(1, 750))]
}

test "a lamp is prepared from its turn's first instant until its cue starts" {
  show = show_of([on, out, up])
  expect prepared(show, 2, [1999, 2000, 3000, Int.max_value()]) == [none, 3, 3, 3]
  expect prepared(show, 3, [0, 1000]) == [none, none]
  expect prepared(show_of([on, out, following(up, :after_end(2000))]), 2, [3999, 4000]) == [3, none]
}

test "the report is in cue order, and then in the order that the lamps were given" {
  rig = [20, 30, 10].map(number => Lamp { ..head, number })
  cues = [
    Cue { number: 1, parts: [fade(0, [lit(10, 1), pan(10, 1), lit(30, 1), pan(30, 9000)])] },
    Cue { number: 2, parts: [fade(0, [lit(20, 1), tilt(20, 1)])] },
  ]

  report = Show.compile(rig, [], cues).turns()
  expect report.map(each => (each.cue, each.lamp)) == [(1, 30), (1, 10), (2, 20)]
}

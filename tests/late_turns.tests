// Examples of turns that don't fit before their cue: those that are cut short, and then those that
// don't run at all.

import ../core/plot { Cue, Part }
import ../core/swivels { LitSwivel }
import ../cuelist { Show }
import ./helpers { fade, lit, moving, pan, still, tilt }
import ./scenes {
  aim_at, begins, entrance, following, head, look, on, out, prepared, recall_look, show_of, state,
  sweeps_as_written, timing, turn, up,
}

test "a turn that's cut short is shown as the whole turn until its cue starts" {
  waited = show_of([on, out, up])
  show = show_of([on, out, following(up, :after_start(3000))])
  expect show.turns() == [turn(3, 2000, :too_late(1000))]
  expect timing(show, 2) == (2000, 7000)
  expect show.lit_swivels() == [LitSwivel { cue: 3, lamp: 1, elapsed_ms: 1 }]
  for elapsed_ms in 0..3000 {
    expect state(show, 2, elapsed_ms) == state(waited, 2, elapsed_ms)
  }

  before = state(show, 2, 2999)
  expect before.pan == moving(21823, 3) and before.tilt == moving(4995, 3)
  expect prepared(show, 2, [2999, 3000]) == [3, none]

  after = state(show, 3, 1000)
  expect after.intensity.level == 16383 and after.swivels_while_lit
  expect aim_at(show, 3, 1000) == (27306, 6250)
}

test "after a turn that's a millisecond too late, the rest takes the whole written fade" {
  show = show_of([on, out, following(up, :after_end(1999))])
  expect show.turns() == [turn(3, 2000, :too_late(1))]
  expect aim_at(show, 3, 0) == (43668, 9995)
  expect aim_at(show, 3, 1000) == (43673, 9996) and state(show, 3, 1000).swivels_while_lit
}

test "a head that's cut short is still until its cue's delay is up" {
  parts = [fade(0, [lit(1, 65535)]), fade(1000, [pan(1, 43690), tilt(1, 10000)], delay_ms: 500)]
  show = show_of([on, out, Cue { number: 3, trigger: :after_start(3000), parts }])
  for elapsed_ms in 0..500 {
    lamp = state(show, 3, elapsed_ms)
    expect lamp.pan == still(21845, 3) and lamp.tilt == still(5000, 3)
    expect not lamp.swivels_while_lit
  }

  expect show.lit_swivels() == [LitSwivel { cue: 3, lamp: 1, elapsed_ms: 500 }]
  expect aim_at(show, 3, 1000) == (32767, 7500)
}

test "a cue may snap a head that's cut short, and the stage doesn't wait for the rest of the turn" {
  snap = Cue { number: 3, trigger: :after_start(2500), parts: [Part { ..entrance, fade_ms: 0 }] }
  show = show_of([on, out, snap])
  expect show.turns() == [turn(3, 2000, :too_late(1500))]
  expect timing(show, 2) == (2000, 2500)
  expect aim_at(show, 2, 2499) == (10900, 2495)
  expect aim_at(show, 3, 0) == (43690, 10000) and state(show, 3, 0).swivels_while_lit
}

test "a turn runs on through other cues until its own cuts it short" {
  empty = Cue { number: 3, trigger: :after_start(3000) }
  show = show_of([on, out, empty, Cue { ..up, number: 3.1, trigger: :after_start(500) }])
  expect show.turns() == [turn(3.1, 2000, :too_late(500))]

  during = state(show, 3, 250)
  expect during.pan == moving(27306, 3.1) and during.tilt == moving(6250, 3.1)
  expect during.prepared_for == 3.1
  expect aim_at(show, 3.1, 0) == (32767, 7500) and aim_at(show, 3.1, 1000) == (35497, 8125)
}

test "a later turn waits for the written changes that follow a turn that's cut short" {
  show = show_of([
    on,
    out,
    following(up, :after_start(3000)),
    Cue { number: 4, trigger: :after_start(0), parts: [fade(0, [lit(1, 0)])] },
    Cue { number: 5, parts: [fade(0, [lit(1, 9), pan(1, 0)])] },
  ])

  expect show.turns() == [turn(3, 2000, :too_late(1000)), turn(5, 2000, begins(4, 4000))]
  expect state(show, 4, 5000).pan == moving(21845, 5)
}

test "a turn that could begin only as its cue starts doesn't run, and prepares nothing" {
  show = show_of([on, out, following(up, :after_start(2000))])
  expect show.turns() == [turn(3, 2000, :too_late(2000))]
  expect prepared(show, 2, List.filled_by(9000, ms => ms)).all(cue => cue is none)
  expect sweeps_as_written(show)
}

test "there's no time to turn before the first cue" {
  show = Show.compile([head], [look], [recall_look])
  expect show.turns() == [turn(2, 5, :too_late(5))]
  expect show.lit_swivels() == [LitSwivel { cue: 2, lamp: 1, elapsed_ms: 0 }]
}

// Examples of turning a lamp that one cue was bringing up when another took it over, mostly before
// it had lit.

import ../core/plot { Cue, Part, Preset, Recall }
import ../cuelist { Show }
import ./helpers { fade, lit, pan, still, tilt }
import ./scenes {
  begins, blackout, following, head, is_at_home, out, pans, pending, prepared, show_of, state,
  timing, turn, up,
}

// Cue 3 stops cue 2 from ever lighting the lamp.
fn taken_over() -> Show {
  show_of([
    Cue { number: 1 },
    Cue { number: 2, parts: [fade(0, [lit(1, 9), pan(1, 65535)], delay_ms: 10)] },
    Cue { number: 3, trigger: :after_start(5), parts: [fade(0, [lit(1, 0)])] },
    Cue { number: 4, parts: [fade(0, [lit(1, 9), tilt(1, 21845)])] },
  ])
}

test "a turn waits until a cue that never lights the lamp has been taken over" {
  show = taken_over()
  expect show.turns() == [turn(2, 3000, begins(1, 0)), turn(4, 1000, begins(3, 0))]
  expect timing(show, 1) == (0, 3000) and timing(show, 3) == (0, 1000)
  expect state(show, 2, 0).pan == still(65535, 2) and state(show, 2, 0).tilt == still(0, none)
}

test "a lamp stays prepared for a cue that will be taken over, until that cue starts" {
  expect prepared(taken_over(), 1, [0, 2999, 3000, Int.max_value()]) == [2, 2, 2, 2]
  expect prepared(taken_over(), 2, [0, 4, 5, 99]) == [none, none, 4, 4]
}

test "a head that has turned for a cue stays there until that cue is taken over" {
  show = show_of([
    Cue { number: 1 },
    Cue { number: 2, parts: pending.parts + [fade(0, [pan(1, 21845)])] },
    Cue { ..blackout, number: 3, trigger: :after_start(3000) },
    Cue { number: 4, parts: [fade(4000, [lit(1, 65535), pan(1, 65535)])] },
  ])

  expect show.turns() == [turn(2, 1000, begins(1, 0)), turn(4, 2000, begins(3, 0))]
  expect timing(show, 1) == (0, 1000)
  expect state(show, 2, 2999).pan == still(21845, 2)
  expect pans(show, 3, [1000]) == [43690]
}

test "a fade up that was taken over doesn't hold a turn up" {
  slow = Cue { number: 1, parts: [fade(60_000, [lit(1, 65535)])] }
  show = show_of([slow, following(out, :after_start(1000)), following(up, :after_end(2000))])
  expect show.turns() == [turn(3, 2000, begins(2, 2000))]
}

test "a turn waits out the delay of the change that puts its lamp out" {
  parts = [fade(1000, [lit(1, 0)], delay_ms: 500)]
  show = show_of([pending, Cue { number: 2, trigger: :after_start(3000), parts }, up])
  expect is_at_home(state(show, 2, 499))
  expect show.turns() == [turn(3, 2000, begins(2, 500))]
  expect pans(show, 2, [1500]) == [21845]
  expect timing(show, 2) == (1500, 2500)
}

test "a turn waits for the first change in time that puts its lamp out, whichever cue that's in" {
  show = show_of([
    pending,
    Cue { number: 2, trigger: :after_start(1000), parts: [fade(0, [lit(1, 0)], delay_ms: 6000)] },
    Cue { ..blackout, number: 2.5, trigger: :after_start(2000) },
    up,
  ])

  expect show.turns() == [turn(3, 2000, begins(2.5, 0))]
  expect is_at_home(state(show, 2, 1999))
  expect pans(show, 2.5, [1000]) == [21845]
}

test "a turn waits for the second of two takeovers, even if that's by a preset" {
  dark = Preset { number: 8, settings: [lit(1, 0)] }
  recall_dark = Part { delay_ms: 250, recalls: [Recall { preset: 8, only_lamps: [1] }] }
  show = Show.compile(
    [head],
    [dark],
    [
      pending,
      following(blackout, :after_start(1000)),
      Cue { ..pending, number: 2.3, trigger: :after_start(1000) },
      Cue { number: 2.6, trigger: :after_start(1000), parts: [recall_dark] },
      Cue { number: 3, parts: [fade(4000, [lit(1, 65535), pan(1, 43690)])] },
    ],
  )

  expect show.turns() == [turn(3, 2000, begins(2.6, 250))]
  expect is_at_home(state(show, 2.6, 249))
  expect pans(show, 2.6, [1250]) == [21845]
  expect timing(show, 2.6) == (250, 4000)
}

test "a turn doesn't wait for a blackout if no earlier cue brings its lamp up" {
  show = show_of([Cue { number: 1 }, blackout, up])
  expect show.turns() == [turn(3, 2000, begins(1, 0))]
  expect pans(show, 1, [1000]) == [21845]
}

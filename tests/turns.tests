// Examples of moving in black. In most, a lamp comes on, goes out, and comes up somewhere else.

import ../core/lamp { LampState }
import ../core/plot { Aim, Cue, Lamp, Part, Preset, Recall, Trigger }
import ../core/swivels { LitSwivel }
import ../core/turn_report { TurnOutcome, TurnStart, WantedTurn }
import ../core/units { CueNumber, Level }
import ../cuelist { Show }
import ./helpers { fade, lit, moving, pan, still, tilt }

const head = Lamp { number: 1, home: Aim { pan: 0, tilt: 0 }, travel_ms: 3000 }
const entrance = fade(4000, [lit(1, 65535), pan(1, 43690), tilt(1, 10000)])

const on = Cue { number: 1, parts: [fade(0, [lit(1, 65535)])] }
const out = Cue { number: 2, parts: [fade(2000, [lit(1, 0)])] }
const up = Cue { number: 3, parts: [entrance] }

fn show_of(cues: [Cue]) -> Show { Show.compile([head], [], cues) }

fn following(cue: Cue, trigger: Trigger) -> Cue { Cue { ..cue, trigger } }

fn turn(cue: CueNumber, length_ms: Int, outcome: TurnOutcome) -> WantedTurn {
  WantedTurn { cue, lamp: 1, length_ms, outcome }
}

fn begins(cue: CueNumber, elapsed_ms: Int) -> TurnOutcome { :made(TurnStart { cue, elapsed_ms }) }

// How long the cue lasts, and how long it takes to settle.
fn timing(show: Show, cue: CueNumber) -> (Int, Int) {
  found = show.timings().first_where(each => each.cue == cue) else panic("no cue")
  (found.length_ms, found.settles_after_ms)
}

fn state(show: Show, cue: CueNumber, elapsed_ms: Int) -> LampState {
  show.stage_at(cue, elapsed_ms).lamps[0]
}

fn sweeps_as_written(show: Show) -> Bool {
  lamp = state(show, 3, 1000)
  lamp.pan == moving(10922, 3) and lamp.tilt == moving(2500, 3) and lamp.swivels_while_lit
}

test "a head turns as soon as its lamp is dark, and the stage waits for it" {
  show = show_of([on, out, up])
  expect show.turns() == [turn(3, 2000, begins(2, 2000))]
  expect timing(show, 2) == (2000, 4000)
  expect show.lit_swivels() == []

  before = state(show, 2, 1999)
  expect before.intensity.level == 33
  expect before.pan == still(0, none) and before.tilt == still(0, none)

  during = state(show, 2, 3000)
  expect during.intensity == still(0, 2)
  expect during.pan == moving(21845, 3) and during.tilt == moving(5000, 3)
  expect show.stage_at(2, 3000).latest_cue == 2 and not show.stage_at(2, 3000).is_settled

  after = state(show, 3, 1000)
  expect after.intensity.level == 16383
  expect after.pan == still(43690, 3) and after.tilt == still(10000, 3)
}

test "a live part, or a lamp with no travel time, runs as written" {
  live = Cue { number: 3, parts: [Part { ..entrance, is_live: true }] }
  untimed = Lamp { ..head, travel_ms: none }
  show = each(show_of([on, out, live]), Show.compile([untimed], [], [on, out, up]))
  expect show.turns() == []
  expect timing(show, 2) == (2000, 2000)
  expect sweeps_as_written(show)
}

test "a turn may end just as its follow-on starts" {
  show = show_of([on, out, following(up, :after_end(2000))])
  expect show.turns() == [turn(3, 2000, begins(2, 2000))]
}

test "restating intensity 0 doesn't hold a turn up" {
  restate = Cue { number: 2.5, trigger: :after_end(500), parts: [fade(1000, [lit(1, 0)])] }
  show = show_of([on, out, restate, up])
  expect show.turns() == [turn(3, 2000, begins(2, 2000))]
  expect timing(show, 2.5) == (1000, 1500)
  expect state(show, 2.5, 500).intensity == still(0, 2.5)
  expect state(show, 2.5, 500).pan == moving(21845, 3)
}

test "a turn waits for an earlier cue's pan, and starts from where that ends" {
  show = show_of([on, out, Cue { number: 2.5, parts: [fade(1000, [pan(1, 65535)])] }, up])
  expect show.turns() == [turn(3, 1000, begins(2.5, 1000))]
  expect timing(show, 2) == (2000, 2000) and timing(show, 2.5) == (1000, 2000)
  expect state(show, 2, Int.max_value()).pan == still(0, none)
  expect state(show, 2, Int.max_value()).tilt == still(0, none)
  expect state(show, 2.5, 1500).pan.level == 54613 and state(show, 2.5, 1500).tilt.level == 5000
}

test "a fade up that was taken over doesn't hold a turn up" {
  slow = Cue { number: 1, parts: [fade(60_000, [lit(1, 65535)])] }
  show = show_of([slow, following(out, :after_start(1000)), following(up, :after_end(2000))])
  expect show.turns() == [turn(3, 2000, begins(2, 2000))]
}

const look = Preset { number: 7, settings: [lit(1, 65535), pan(1, 100)] }
const recall_look = Cue { number: 2, parts: [Part { recalls: [Recall { preset: 7 }] }] }

test "a lamp that has never been lit turns as the first cue starts, for recalled levels too" {
  show = Show.compile([head], [look], [Cue { number: 1 }, recall_look])
  expect show.turns() == [turn(2, 5, begins(1, 0))]
  expect timing(show, 1) == (0, 5)
  expect state(show, 1, 2).pan == moving(40, 2) and state(show, 1, 2).tilt == still(0, none)
}

test "there's no time to turn before the first cue" {
  show = Show.compile([head], [look], [recall_look])
  expect show.turns() == [turn(2, 5, :too_late(5))]
  expect show.lit_swivels() == [LitSwivel { cue: 2, lamp: 1, elapsed_ms: 0 }]
}

test "a lamp that's left at intensity 1 isn't turned" {
  show = show_of([on, Cue { number: 2, parts: [fade(2000, [lit(1, 1)])] }, up])
  expect show.turns() == []
  expect show.lit_swivels() == [LitSwivel { cue: 3, lamp: 1, elapsed_ms: 0 }]
}

test "a cue wants no turn unless it both lights the lamp and aims it somewhere new" {
  part =
    each(fade(5, [lit(1, 9), pan(1, 0)]), fade(5, [lit(1, 0), pan(1, 9)]), fade(5, [pan(1, 9)]))
  expect show_of([on, out, Cue { number: 3, parts: [part] }]).turns() == []
}

test "a live part stops a turn only if its pan or its tilt wins" {
  aim = fade(5, [pan(1, 65535)])
  beaten = Part { recalls: [Recall { preset: 7 }], is_live: true }
  expect Show.compile([head], [look], [on, out, Cue { number: 3, parts: [aim, beaten] }]).turns()
    == [turn(3, 3000, begins(2, 2000))]

  restated = Part { settings: [lit(1, 9), tilt(1, 0)], is_live: true }
  expect show_of([on, out, Cue { number: 3, parts: [aim, restated] }]).turns() == []
}

test "a turn waits for a change that only restates a level, even of a control that it leaves alone" {
  restate = Cue { number: 1, parts: [fade(700, [tilt(1, 0)], delay_ms: 50)] }
  expect Show.compile([head], [look], [restate, recall_look]).turns()
    == [turn(2, 5, begins(1, 750))]
}

// Cue 3 stops cue 2 from ever lighting the lamp.
fn taken_over() -> Show {
  show_of([
    Cue { number: 1 },
    Cue { number: 2, parts: [fade(0, [lit(1, 9), pan(1, 65535)], delay_ms: 10)] },
    Cue { number: 3, trigger: :after_start(5), parts: [fade(0, [lit(1, 0)])] },
    Cue { number: 4, parts: [fade(0, [lit(1, 9), tilt(1, 21845)])] },
  ])
}

test "a turn waits until a cue that never lights the lamp has been taken over" {
  show = taken_over()
  expect show.turns() == [turn(2, 3000, begins(1, 0)), turn(4, 1000, begins(3, 0))]
  expect timing(show, 1) == (0, 3000) and timing(show, 3) == (0, 1000)
  expect state(show, 2, 0).pan == still(65535, 2) and state(show, 2, 0).tilt == still(0, none)
}

fn prepared(show: Show, cue: CueNumber, times: [Int]) -> List<CueNumber?> {
  times.map(elapsed_ms => state(show, cue, elapsed_ms).prepared_for)
}

test "a lamp is prepared from its turn's first instant until its cue starts" {
  show = show_of([on, out, up])
  expect prepared(show, 2, [1999, 2000, 3000, Int.max_value()]) == [none, 3, 3, 3]
  expect prepared(show, 3, [0, 1000]) == [none, none]
  expect prepared(show_of([on, out, following(up, :after_end(2000))]), 2, [3999, 4000]) == [3, none]
}

test "a lamp stays prepared for a cue that will be taken over, until that cue starts" {
  expect prepared(taken_over(), 1, [0, 2999, 3000, Int.max_value()]) == [2, 2, 2, 2]
  expect prepared(taken_over(), 2, [0, 4, 5, 99]) == [none, none, 4, 4]
}

test "the report is in cue order, and then in the order that the lamps were given" {
  rig = [20, 30, 10].map(number => Lamp { ..head, number })
  cues = [
    Cue { number: 1, parts: [fade(0, [lit(10, 1), pan(10, 1), lit(30, 1), pan(30, 9000)])] },
    Cue { number: 2, parts: [fade(0, [lit(20, 1), tilt(20, 1)])] },
  ]

  report = Show.compile(rig, [], cues).turns()
  expect report.map(each => (each.cue, each.lamp)) == [(1, 30), (1, 10), (2, 20)]
}

test "an early GO lets a turning head carry on from where it is" {
  waited = show_of([on, out, up])
  early = show_of([on, out, following(up, :after_start(3000))])
  expect state(waited, 2, 3000).pan == moving(21845, 3)
  expect state(early, 3, 0).pan == moving(21845, 3) and state(early, 3, 0).tilt == moving(5000, 3)
}

test "a turn that's cut short is shown as the whole turn until its cue starts" {
  waited = show_of([on, out, up])
  show = show_of([on, out, following(up, :after_start(3000))])
  expect show.turns() == [turn(3, 2000, :too_late(1000))]
  expect timing(show, 2) == (2000, 7000)
  expect show.lit_swivels() == [LitSwivel { cue: 3, lamp: 1, elapsed_ms: 1 }]
  for elapsed_ms in 0..3000 {
    expect state(show, 2, elapsed_ms) == state(waited, 2, elapsed_ms)
  }

  before = state(show, 2, 2999)
  expect before.pan == moving(21823, 3) and before.tilt == moving(4995, 3)
  expect prepared(show, 2, [2999, 3000]) == [3, none]

  after = state(show, 3, 1000)
  expect after.intensity.level == 16383 and after.swivels_while_lit
  expect aim_at(show, 3, 1000) == (27306, 6250)
}

fn aim_at(show: Show, cue: CueNumber, elapsed_ms: Int) -> (Level, Level) {
  lamp = state(show, cue, elapsed_ms)
  (lamp.pan.level, lamp.tilt.level)
}

test "after a turn that's a millisecond too late, the rest takes the whole written fade" {
  show = show_of([on, out, following(up, :after_end(1999))])
  expect show.turns() == [turn(3, 2000, :too_late(1))]
  expect aim_at(show, 3, 0) == (43668, 9995)
  expect aim_at(show, 3, 1000) == (43673, 9996) and state(show, 3, 1000).swivels_while_lit
}

test "a head that's cut short is still until its cue's delay is up" {
  parts = [fade(0, [lit(1, 65535)]), fade(1000, [pan(1, 43690), tilt(1, 10000)], delay_ms: 500)]
  show = show_of([on, out, Cue { number: 3, trigger: :after_start(3000), parts }])
  for elapsed_ms in 0..500 {
    lamp = state(show, 3, elapsed_ms)
    expect lamp.pan == still(21845, 3) and lamp.tilt == still(5000, 3)
    expect not lamp.swivels_while_lit
  }

  expect show.lit_swivels() == [LitSwivel { cue: 3, lamp: 1, elapsed_ms: 500 }]
  expect aim_at(show, 3, 1000) == (32767, 7500)
}

test "a turn that could begin only as its cue starts doesn't run, and prepares nothing" {
  show = show_of([on, out, following(up, :after_start(2000))])
  expect show.turns() == [turn(3, 2000, :too_late(2000))]
  expect prepared(show, 2, List.filled_by(9000, ms => ms)).all(cue => cue is none)
  expect sweeps_as_written(show)
}

test "a cue may snap a head that's cut short, and the stage doesn't wait for the rest of the turn" {
  snap = Cue { number: 3, trigger: :after_start(2500), parts: [Part { ..entrance, fade_ms: 0 }] }
  show = show_of([on, out, snap])
  expect show.turns() == [turn(3, 2000, :too_late(1500))]
  expect timing(show, 2) == (2000, 2500)
  expect aim_at(show, 2, 2499) == (10900, 2495)
  expect aim_at(show, 3, 0) == (43690, 10000) and state(show, 3, 0).swivels_while_lit
}

test "a turn runs on through other cues until its own cuts it short" {
  empty = Cue { number: 3, trigger: :after_start(3000) }
  show = show_of([on, out, empty, Cue { ..up, number: 3.1, trigger: :after_start(500) }])
  expect show.turns() == [turn(3.1, 2000, :too_late(500))]

  during = state(show, 3, 250)
  expect during.pan == moving(27306, 3.1) and during.tilt == moving(6250, 3.1)
  expect during.prepared_for == 3.1
  expect aim_at(show, 3.1, 0) == (32767, 7500) and aim_at(show, 3.1, 1000) == (35497, 8125)
}

test "a later turn waits for the written changes that follow a turn that's cut short" {
  show = show_of([
    on,
    out,
    following(up, :after_start(3000)),
    Cue { number: 4, trigger: :after_start(0), parts: [fade(0, [lit(1, 0)])] },
    Cue { number: 5, parts: [fade(0, [lit(1, 9), pan(1, 0)])] },
  ])

  expect show.turns() == [turn(3, 2000, :too_late(1000)), turn(5, 2000, begins(4, 4000))]
  expect state(show, 4, 5000).pan == moving(21845, 5)
}

// The cues below take the lamp over while it's waiting to come up.
const pending = Cue { number: 1, parts: [fade(0, [lit(1, 65535)], delay_ms: 5000)] }
const blackout = Cue { number: 2, parts: [fade(0, [lit(1, 0)])] }
const sweep = Cue { number: 3, parts: [fade(0, [lit(1, 65535)]), fade(4000, [pan(1, 65535)])] }

fn pans(show: Show, cue: CueNumber, times: [Int]) -> List<Level> {
  times.map(elapsed_ms => state(show, cue, elapsed_ms).pan.level)
}

fn is_at_home(lamp: LampState) -> Bool { lamp.pan == still(0, none) and lamp.prepared_for is none }

test "an early GO that relights the lamp at once finds the head where it was, and flags it" {
  pressed = following(blackout, :after_start(each(3000, 5000)))
  show = show_of([pending, pressed, following(sweep, :after_start(0))])
  expect is_at_home(state(show, 1, 2999))

  at_go = state(show, 2, 0)
  expect at_go.intensity.level == 65535 and at_go.pan == moving(0, 3) and at_go.swivels_while_lit
  expect state(show, 2, 1000).pan == moving(16383, 3)
  expect show.lit_swivels() == [LitSwivel { cue: 3, lamp: 1, elapsed_ms: 0 }]
  expect show.turns() == [turn(3, 3000, :too_late(3000))]
}

test "a turn that begins at an early GO can be cut short" {
  pressed = following(blackout, :after_start(3000))
  show = show_of([pending, pressed, following(sweep, :after_start(100))])
  expect show.turns() == [turn(3, 3000, :too_late(2900))]
  expect state(show, 2, 0).pan == moving(0, 3) and state(show, 2, 0).prepared_for == 3
  expect pans(show, 3, [0, 1000]) == [2184, 18021]
  expect state(show, 3, 0).swivels_while_lit and state(show, 3, 1000).swivels_while_lit
}

test "a dark head begins its turn at the early GO that puts its lamp out, even if parked at 0" {
  pressed = Cue { number: 2, trigger: :after_start(3000), parts: [fade(1000, [lit(1, 0)])] }
  lamp = Lamp { ..head, parked_intensity: each(none, 0) }
  show = Show.compile([lamp], [], [pending, pressed, up])
  expect show.turns() == [turn(3, 2000, begins(2, 0))]
  expect pans(show, 2, [0, 1000, 2000]) == [0, 21845, 43690]
  expect timing(show, 2) == (1000, 2000)
}

test "a turn waits out the delay of the change that puts its lamp out" {
  parts = [fade(1000, [lit(1, 0)], delay_ms: 500)]
  show = show_of([pending, Cue { number: 2, trigger: :after_start(3000), parts }, up])
  expect is_at_home(state(show, 2, 499))
  expect show.turns() == [turn(3, 2000, begins(2, 500))]
  expect pans(show, 2, [1500]) == [21845]
  expect timing(show, 2) == (1500, 2500)
}

test "a turn waits for the first change in time that puts its lamp out, whichever cue that's in" {
  show = show_of([
    pending,
    Cue { number: 2, trigger: :after_start(1000), parts: [fade(0, [lit(1, 0)], delay_ms: 6000)] },
    Cue { ..blackout, number: 2.5, trigger: :after_start(2000) },
    up,
  ])

  expect show.turns() == [turn(3, 2000, begins(2.5, 0))]
  expect is_at_home(state(show, 2, 1999))
  expect pans(show, 2.5, [1000]) == [21845]
}

test "a turn doesn't wait for a blackout if no earlier cue brings its lamp up" {
  show = show_of([Cue { number: 1 }, blackout, up])
  expect show.turns() == [turn(3, 2000, begins(1, 0))]
  expect pans(show, 1, [1000]) == [21845]
}

test "a head that has turned for a cue stays there until that cue is taken over" {
  show = show_of([
    Cue { number: 1 },
    Cue { number: 2, parts: pending.parts + [fade(0, [pan(1, 21845)])] },
    Cue { ..blackout, number: 3, trigger: :after_start(3000) },
    Cue { number: 4, parts: [fade(4000, [lit(1, 65535), pan(1, 65535)])] },
  ])

  expect show.turns() == [turn(2, 1000, begins(1, 0)), turn(4, 2000, begins(3, 0))]
  expect timing(show, 1) == (0, 1000)
  expect state(show, 2, 2999).pan == still(21845, 2)
  expect pans(show, 3, [1000]) == [43690]
}

test "a GO starts a follow-on that's waiting, and the next manual cue still needs its own" {
  waited = show_of([pending, following(blackout, :after_start(60_000)), up])
  show = show_of([pending, following(blackout, :after_start(3000)), up])
  for elapsed_ms in 0..3000 {
    expect show.stage_at(1, elapsed_ms) == waited.stage_at(1, elapsed_ms)
  }

  expect show.stage_at(1, 3000).latest_cue == 2
  expect pans(show, 2, [1000]) == [21845]
  expect timing(show, 2) == (0, 2000)
  expect show.stage_at(2, Int.max_value()).latest_cue == 2
}

// Both lamps come on, go out, and come up somewhere else. Lamp 2's head is half as fast.
fn two_heads(trigger: Trigger = :manual, second_parked: Level? = none) -> Show {
  slow = Lamp { ..head, number: 2, travel_ms: 6000, parked_intensity: second_parked }
  both_up = [lit(1, 65535), lit(2, 65535)]
  Show.compile(
    [head, slow],
    [],
    [
      Cue { number: 1, parts: [fade(0, both_up)] },
      Cue { number: 2, parts: [fade(2000, [lit(1, 0), lit(2, 0)])] },
      Cue { number: 3, trigger, parts: [fade(4000, both_up + [pan(1, 43690), pan(2, 43690)])] },
    ],
  )
}

test "each head turns at its own pace, and the stage waits for the slower" {
  show = two_heads()
  expect show.turns()
    == [turn(3, 2000, begins(2, 2000)), WantedTurn { ..turn(3, 4000, begins(2, 2000)), lamp: 2 }]
  expect show.stage_at(2, 4000).lamps.map(lamp => (lamp.pan, lamp.prepared_for))
    == [(still(43690, 3), 3), (moving(21845, 3), 3)]
  expect timing(show, 2) == (2000, 6000)
  expect show.lit_swivels() == []
}

test "the stage doesn't wait for a head that's parked above 0, and the other turns as before" {
  show = two_heads(second_parked: 30000)
  expect show.turns() == [turn(3, 2000, begins(2, 2000))]
  expect timing(show, 2) == (2000, 4000)
  expect show.stage_at(3, 1000).lamps.map(lamp => (lamp.pan.level, lamp.swivels_while_lit))
    == [(43690, false), (10922, true)]
  expect show.lit_swivels() == [LitSwivel { cue: 3, lamp: 2, elapsed_ms: 0 }]
}

test "an early GO cuts short only the turn that's still running" {
  show = two_heads(:after_start(5000))
  expect show.turns()
    == [turn(3, 2000, begins(2, 2000)), WantedTurn { ..turn(3, 4000, :too_late(1000)), lamp: 2 }]
  expect show.stage_at(3, 0).lamps.map(lamp => lamp.pan.level) == [43690, 32767]
  expect show.stage_at(3, 1000).lamps.map(lamp => (lamp.pan.level, lamp.swivels_while_lit))
    == [(43690, false), (35497, true)]
  expect show.lit_swivels() == [LitSwivel { cue: 3, lamp: 2, elapsed_ms: 1 }]
}

test "a whole turn replaces a change that only restates a level, but the cue keeps its length" {
  parts = [fade(4000, [lit(1, 65535), tilt(1, 21846)]), fade(1000, [pan(1, 0)], delay_ms: 7000)]
  show = show_of([on, out, Cue { number: 3, parts }])
  expect show.turns() == [turn(3, 1001, begins(2, 2000))]
  expect state(show, 2, 1999).pan == still(0, none)
  expect state(show, 2, 2500).pan == still(0, 3) and state(show, 2, 2500).tilt == moving(10912, 3)
  expect timing(show, 2) == (2000, 3001) and timing(show, 3) == (8000, 8000)
}

test "a turn waits for the second of two takeovers, even if that's by a preset" {
  dark = Preset { number: 8, settings: [lit(1, 0)] }
  recall_dark = Part { delay_ms: 250, recalls: [Recall { preset: 8, only_lamps: [1] }] }
  show = Show.compile(
    [head],
    [dark],
    [
      pending,
      following(blackout, :after_start(1000)),
      Cue { ..pending, number: 2.3, trigger: :after_start(1000) },
      Cue { number: 2.6, trigger: :after_start(1000), parts: [recall_dark] },
      Cue { number: 3, parts: [fade(4000, [lit(1, 65535), pan(1, 43690)])] },
    ],
  )

  expect show.turns() == [turn(3, 2000, begins(2.6, 250))]
  expect is_at_home(state(show, 2.6, 249))
  expect pans(show, 2.6, [1250]) == [21845]
  expect timing(show, 2.6) == (250, 4000)
}

// The scenes that the examples of turns, early GOs and parking share, and short ways to read them.

import ../core/lamp { LampState }
import ../core/plot { Aim, Cue, Lamp, Part, Preset, Recall, Trigger }
import ../core/turn_report { TurnOutcome, TurnStart, WantedTurn }
import ../core/units { CueNumber, Level }
import ../cuelist { Show }
import ./helpers { fade, lit, moving, pan, still, tilt }

pub const head = Lamp { number: 1, home: Aim { pan: 0, tilt: 0 }, travel_ms: 3000 }

// The lamp comes on, goes out, and comes up somewhere else.
pub const on = Cue { number: 1, parts: [fade(0, [lit(1, 65535)])] }
pub const out = Cue { number: 2, parts: [fade(2000, [lit(1, 0)])] }
pub const up = Cue { number: 3, parts: [entrance] }
pub const entrance = fade(4000, [lit(1, 65535), pan(1, 43690), tilt(1, 10000)])

// In place of `on` and `out`, the lamp waits to come on, and is snapped out.
pub const pending = Cue { number: 1, parts: [fade(0, [lit(1, 65535)], delay_ms: 5000)] }
pub const blackout = Cue { number: 2, parts: [fade(0, [lit(1, 0)])] }

// A preset brings the lamp up, with a turn of 5 ms.
pub const look = Preset { number: 7, settings: [lit(1, 65535), pan(1, 100)] }
pub const recall_look = Cue { number: 2, parts: [Part { recalls: [Recall { preset: 7 }] }] }

pub fn following(cue: Cue, trigger: Trigger) -> Cue { Cue { ..cue, trigger } }

pub fn show_of(cues: [Cue]) -> Show { Show.compile([head], [], cues) }

// Both lamps come on, go out, and come up somewhere else. Lamp 2's head is half as fast.
pub fn two_heads(trigger: Trigger = :manual, second_parked: Level? = none) -> Show {
  slow = Lamp { ..head, number: 2, travel_ms: 6000, parked_intensity: second_parked }
  both_up = [lit(1, 65535), lit(2, 65535)]
  Show.compile(
    [head, slow],
    [],
    [
      Cue { number: 1, parts: [fade(0, both_up)] },
      Cue { number: 2, parts: [fade(2000, [lit(1, 0), lit(2, 0)])] },
      Cue { number: 3, trigger, parts: [fade(4000, both_up + [pan(1, 43690), pan(2, 43690)])] },
    ],
  )
}

// An entry in the report, for lamp 1.
pub fn turn(cue: CueNumber, length_ms: Int, outcome: TurnOutcome) -> WantedTurn {
  WantedTurn { cue, lamp: 1, length_ms, outcome }
}

pub fn begins(cue: CueNumber, elapsed_ms: Int) -> TurnOutcome {
  :made(TurnStart { cue, elapsed_ms })
}

// How long the cue lasts, and how long it takes to settle.
pub fn timing(show: Show, cue: CueNumber) -> (Int, Int) {
  found = show.timings().first_where(each => each.cue == cue) else panic("no cue")
  (found.length_ms, found.settles_after_ms)
}

// Lamp 1, which the rest of these read too.
pub fn state(show: Show, cue: CueNumber, elapsed_ms: Int) -> LampState {
  show.stage_at(cue, elapsed_ms).lamps[0]
}

pub fn aim_at(show: Show, cue: CueNumber, elapsed_ms: Int) -> (Level, Level) {
  lamp = state(show, cue, elapsed_ms)
  (lamp.pan.level, lamp.tilt.level)
}

pub fn pans(show: Show, cue: CueNumber, times: [Int]) -> List<Level> {
  times.map(elapsed_ms => state(show, cue, elapsed_ms).pan.level)
}

pub fn prepared(show: Show, cue: CueNumber, times: [Int]) -> List<CueNumber?> {
  times.map(elapsed_ms => state(show, cue, elapsed_ms).prepared_for)
}

pub fn is_at_home(lamp: LampState) -> Bool {
  lamp.pan == still(0, none) and lamp.prepared_for is none
}

// True if the head is where `up` would have it after a second, had it no turn.
pub fn sweeps_as_written(show: Show) -> Bool {
  lamp = state(show, 3, 1000)
  lamp.pan == moving(10922, 3) and lamp.tilt == moving(2500, 3) and lamp.swivels_while_lit
}

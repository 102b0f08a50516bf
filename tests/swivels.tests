import ../core/plot { Aim, Cue, Lamp, Part, Trigger }
import ../core/swivels { LitSwivel }
import ../cuelist { Show }
import ./helpers { fade, lamps, lit, pan, tilt }

fn two_cues(first: [Part], second: [Part], trigger: Trigger = :manual) -> Show {
  cues = [Cue { number: 1, parts: first }, Cue { number: 2, trigger, parts: second }]
  Show.compile(lamps, [], cues)
}

// The times in cue 2's first 20 ms at which the moving lamp is flagged.
fn flagged(show: Show) -> List<Int> {
  List.filled_by(20, ms => ms).filter(ms => show.stage_at(2, ms).lamps[2].swivels_while_lit)
}

test "a lit lamp is flagged for as long as it pans or tilts" {
  show = two_cues([fade(0, [lit(3, 1)])], [fade(3, [each(pan(3, 0), tilt(3, 0))], delay_ms: 2)])
  expect flagged(show) == [2, 3, 4]
}

test "a lamp that's aimed where it already points isn't flagged" {
  expect flagged(two_cues([fade(0, [lit(3, 9)])], [fade(each(0, 5), [pan(3, 500)])])) == []
}

test "a lamp may move in the dark, right after it goes out and right before it lights" {
  out_then_move = [fade(4, [lit(3, 0)]), fade(4, [pan(3, 0)], delay_ms: 4)]
  expect flagged(two_cues([fade(0, [lit(3, 900)])], out_then_move)) == []
  expect flagged(two_cues([], [fade(4, [pan(3, 0)]), fade(0, [lit(3, 900)], delay_ms: 4)])) == []
}

test "a lamp that comes up before an earlier cue has finished moving it is flagged" {
  show = two_cues([fade(10, [pan(3, 0)])], [fade(4, [lit(3, 2)])], :after_start(5))
  expect flagged(show) == [2, 3, 4]
}

test "a snap is flagged at its instant, and not once the stage is at rest" {
  expect flagged(two_cues([fade(0, [lit(3, 9)])], [fade(0, [pan(3, 0)], delay_ms: 7)])) == [7]
}

test "a snap is flagged even if a follow-on takes the control at the same instant" {
  show = two_cues([fade(0, [lit(3, 9), pan(3, 0)])], [fade(5, [pan(3, 0)])], :after_start(0))
  expect flagged(show) == [0]
}

test "a snap that a follow-on undoes at the same instant isn't a swivel" {
  first = [fade(0, [lit(3, 9)]), fade(0, [pan(3, 0)], delay_ms: 2)]
  show = two_cues(first, [fade(0, [pan(3, 500)])], :after_end(0))
  expect [1, 2, 3].map(ms => show.stage_at(1, ms).lamps[2].pan.level) == [500, 500, 500]
  expect flagged(show) == []
  expect show.lit_swivels() == []
}

test "the report names the cue that moves the lamp, and the first instant that it's seen" {
  show = two_cues([fade(10, [pan(3, 0)], delay_ms: 1)], [fade(4, [lit(3, 2)])], :after_start(5))
  expect show.lit_swivels() == [LitSwivel { cue: 1, lamp: 3, elapsed_ms: 7 }]
}

test "the report has a cue once for a lamp that both pans and tilts" {
  moves = [fade(5, [pan(3, 0)], delay_ms: 9), fade(0, [tilt(3, 0)], delay_ms: 2)]
  expect two_cues([fade(0, [lit(3, 9)])], moves).lit_swivels()
    == [LitSwivel { cue: 2, lamp: 3, elapsed_ms: 2 }]
}

test "the report leaves out a move that's stopped before the lamp lights" {
  stop_and_light = [fade(0, [pan(3, 250), lit(3, 9)])]
  expect two_cues([fade(10, [pan(3, 0)])], stop_and_light, :after_start(5)).lit_swivels() == []
}

test "the report is in cue order, and a cue's lamps are in the order that the rig was given in" {
  rig = [20, 30, 10].map(number => Lamp { number, home: Aim { pan: 0, tilt: 0 } })

  // The lamps' numbers, the settings and the times would each give some other order.
  parts = [
    fade(0, [lit(10, 1), lit(20, 1), lit(30, 1)]),
    fade(5, [pan(10, 9)], delay_ms: 1),
    fade(5, [tilt(30, 9)]),
    fade(5, [pan(20, 9)], delay_ms: 2),
  ]

  cues = [Cue { number: 1, parts }, Cue { number: 2, parts: [fade(5, [tilt(20, 9)])] }]
  report = Show.compile(rig, [], cues).lit_swivels()
  expect report.map(swivel => (swivel.cue, swivel.lamp)) == [(1, 20), (1, 30), (1, 10), (2, 20)]
}

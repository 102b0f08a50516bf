import ../core/plot { Cue }
import ../cuelist { CueTiming, Show }
import ./helpers { fade, lamps, levels, lit, moving, owners, refusal, still }

// Cue 2 takes lamp 1 from cue 1 in mid-fade, and cue 1's fade of lamp 2 outlasts both follow-ons.
fn storm() -> Show {
  Show.compile(
    lamps,
    [],
    [
      Cue { number: 1, parts: [fade(1000, [lit(1, 1000), lit(2, 1000)])] },
      Cue { number: 2, trigger: :after_start(300), parts: [fade(100, [lit(1, 0)], delay_ms: 100)] },
      Cue { number: 3, trigger: :after_end(50), parts: [fade(0, [lit(3, 77)])] },
      Cue { number: 4, parts: [fade(100, [lit(2, 0)])] },
    ],
  )
}

test "a follow-on starts by itself, after the start or the end of the cue before it" {
  show = storm()
  latest = [299, 300, 549, 550, 99_999].map(elapsed => show.stage_at(1, elapsed).latest_cue)
  expect latest == [1, 2, 2, 3, 3]
}

test "a fade runs on through a follow-on's delay, and is then taken over without a jump" {
  show = storm()
  expect [399, 400, 450, 500].map(elapsed => levels(show, 1, elapsed)[0]) == [399, 400, 200, 0]
  expect owners(show, 1, 399) == [1, 1, none]
  expect owners(show, 1, 400) == [2, 1, none]
}

test "a fade that's interrupted twice carries on each time, and the stage waits for the first cue" {
  show = Show.compile(
    lamps,
    [],
    [
      Cue { number: 1, parts: [fade(10_000, [lit(1, 60000)])] },
      Cue { number: 2, trigger: :after_start(5000), parts: [fade(4000, [lit(1, 0)])] },
      Cue { number: 3, trigger: :after_start(1000), parts: [fade(1000, [lit(1, 42500)])] },
    ],
  )

  expect show.stage_at(2, 0).lamps[0].intensity == moving(30000, 2)
  expect show.stage_at(3, 0).lamps[0].intensity == moving(22500, 3)
  expect show.stage_at(3, 500).lamps[0].intensity == moving(32500, 3)
  expect show.stage_at(3, each(1000, 4000, Int.max_value())).lamps[0].intensity == still(42500, 3)
  expect show.timings()[2].settles_after_ms == 4000
}

test "jumping to a follow-on finds the earlier fades still running" {
  expect levels(storm(), 3, 0) == [0, 550, 77]
  elapsed = each(0, 99, 100, 250, 700, 5000)
  expect storm().stage_at(2, elapsed) == storm().stage_at(1, 300 + elapsed)
}

test "a manual cue waits for every cue before it to end, and not just the last" {
  expect levels(storm(), 4, 0) == [0, 1000, 77]
  expect not storm().stage_at(3, 449).is_settled
  expect storm().stage_at(3, 450).is_settled
}

test "timings say when each cue ends, and when the stage settles" {
  expect storm().timings() == [
    CueTiming { cue: 1, is_manual: true, length_ms: 1000, settles_after_ms: 1000 },
    CueTiming { cue: 2, is_manual: false, length_ms: 200, settles_after_ms: 700 },
    CueTiming { cue: 3, is_manual: false, length_ms: 0, settles_after_ms: 450 },
    CueTiming { cue: 4, is_manual: true, length_ms: 100, settles_after_ms: 100 },
  ]
}

test "a part that changes nothing still takes its time" {
  show = Show.compile(
    lamps,
    [],
    [
      Cue { number: 1, parts: [fade(30, [], delay_ms: 20)] },
      Cue { number: 2, trigger: :after_end(0), parts: [fade(0, [lit(1, 9)])] },
    ],
  )

  expect levels(show, 1, 49) == [0, 0, 0]
  expect levels(show, 1, 50) == [9, 0, 0]
}

test "the first cue can't be a follow-on" {
  expect refusal(lamps, [Cue { number: 1, trigger: each(:after_start(0), :after_end(5)) }])
    == "cue 1 is a follow-on, but has no cue before it"
}

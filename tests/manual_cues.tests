import ../core/plot { Cue, Lamp }
import ../core/track { Reading }
import ../cuelist { Show }
import ./helpers { fade, lamps, levels, lit, owners, pan, tilt }

fn three_cues() -> Show {
  Show.compile(
    lamps,
    [],
    [
      Cue { number: 1, parts: [fade(1000, [lit(1, 800), lit(2, 400)])] },
      Cue { number: 2, parts: [fade(0, [lit(2, 100)])] },
      Cue { number: 2.5, parts: [fade(100, [lit(1, 0)], delay_ms: 50), fade(400, [lit(3, 200)])] },
    ],
  )
}

test "levels carry forward, with the cue that set them" {
  expect levels(three_cues(), 2, 0) == [800, 100, 0]
  expect owners(three_cues(), 2, 0) == [1, 2, none]
}

test "a cue can be seen partway through its fade" {
  expect levels(three_cues(), 1, 0) == [0, 0, 0]
  expect levels(three_cues(), 1, 250) == [200, 100, 0]
}

test "the next manual cue never starts by itself, even if it's a snap" {
  expect levels(three_cues(), 1, each(1000, 1001, 1002, Int.max_value())) == [800, 400, 0]
}

test "each part has its own delay and fade, and takes a lamp only when its delay is over" {
  show = three_cues()
  expect levels(show, 2.5, 49) == [800, 100, 24]
  expect owners(show, 2.5, 49) == [1, 2, 2.5]
  expect owners(show, 2.5, 50) == [2.5, 2, 2.5]
  expect levels(show, 2.5, 100) == [400, 100, 50]
  expect levels(show, 2.5, 400) == [0, 100, 200]
}

test "a cue that restates a level becomes responsible for it" {
  parts = [fade(10, [lit(1, 5)])]
  show = Show.compile(lamps, [], [Cue { number: 1, parts }, Cue { number: 2, parts }])
  expect owners(show, 2, 0) == [2, none, none]
}

test "pan and tilt start from home, and carry forward separately" {
  show = Show.compile(
    lamps,
    [],
    [
      Cue { number: 1, parts: [fade(100, [pan(3, 700)])] },
      Cue { number: 2, parts: [fade(100, [tilt(3, 0)])] },
    ],
  )

  expect show.stage_at(1, 50).lamps[2].pan == Reading { level: 600, cue: 1, is_moving: true }
  expect show.stage_at(1, 50).lamps[2].tilt == Reading { level: 600, cue: none, is_moving: false }
  expect show.stage_at(2, 50).lamps[2].pan == Reading { level: 700, cue: 1, is_moving: false }
  expect show.stage_at(2, 50).lamps[2].tilt == Reading { level: 300, cue: 2, is_moving: true }
}

test "lamps come back in the order that they were given" {
  show = Show.compile([Lamp { number: 90 }, Lamp { number: 4 }], [], [Cue { number: 1 }])
  expect show.stage_at(1, 0).lamps.map(state => state.lamp) == [90, 4]
}

import ./track { Track }
import ./units { Level, Milliseconds }

// Each move is a start, a duration and a target.
fn dark_after(moves: [(Time, Milliseconds, Level)]) -> Time {
  var light = Light.new()
  for (start, duration, target) in moves { light.add(Move { cue: 1, start, duration, target }) }
  light.dark_from()
}

test "a lamp is dark from the end of its fade out, whatever restates that" {
  expect dark_after([]) == 0
  expect dark_after([(0, 0, 1)]) == end_of_time
  expect dark_after([(0, 0, 1), (10, 20, 0), (40, 50, 0)]) == 30
}

test "a move that's taken over before it gives any light doesn't end the darkness" {
  expect dark_after([(50, 0, 9), (20, 5, 0)]) == 0
  expect dark_after([(50, 0, 9), (50, 0, 0)]) == 0
  expect dark_after([(0, 1000, 3), (333, 5, 0)]) == 0
  expect dark_after([(0, 1000, 3), (334, 5, 0)]) == 339
}

type Small = Int where 0 <= it <= 6

test "a lamp is dark from just when its track stays at 0" (steps: List<(Small, Small, Small)>) {
  moves = steps.map(((start, duration, level)) => {
    Move { cue: 1, start, duration: u32(duration), target: u16(level / 3) }
  })

  var light = Light.new()
  for move in moves { light.add(move) }
  track = Track.new(0, moves)
  dark = light.dark_from()
  expect dark == 0 or track.reading_at(dark - 1).level > 0
  expect dark == end_of_time or track.first_above_zero(dark, end_of_time) is none
}

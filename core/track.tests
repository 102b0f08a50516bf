fn move(cue: CueNumber, start: Time, duration: Milliseconds, target: Level) -> Move {
  Move { cue, start, duration, target }
}

fn Track.levels(self, times: [Time]) -> List<Level> { times.map(time => @reading_at(time).level) }

test "a control is at home, with no cue responsible, until its first move" {
  track = Track.new(7, [move(1, 10, 0, 50)])
  expect track.reading_at(9) == Reading { level: 7, cue: none, is_moving: false }
  expect track.reading_at(10) == Reading { level: 50, cue: 1, is_moving: true }
}

test "a fade is a straight line, and then holds" {
  track = Track.new(0, [move(1, 10, 100, 1000)])
  expect track.levels([10, 35, 109, 110, 1 << 62]) == [0, 250, 990, 1000, 1000]
}

test "a fade rounds toward where it began, so it arrives only at its end" {
  expect Track.new(0, [move(1, 0, 3, 2)]).levels([0, 1, 2, 3]) == [0, 0, 1, 2]
  expect Track.new(2, [move(1, 0, 3, 0)]).levels([0, 1, 2, 3]) == [2, 2, 1, 0]
}

test "the longest and widest fade is exact" {
  track = Track.new(0, [move(1, 0, 4_294_967_295, 65535)])
  expect track.levels([65536, 65537, 4_294_967_294, 4_294_967_295]) == [0, 1, 65534, 65535]
}

test "an interrupted fade continues from its current level" {
  track = Track.new(0, [move(1, 0, 100, 1000), move(2, 40, 10, 0)])
  expect track.levels([39, 40, 45, 50, 100]) == [390, 400, 200, 0, 0]
  expect track.reading_at(39).cue == 1
  expect track.reading_at(40).cue == 2
}

test "an earlier cue's delayed move never undoes a later cue" {
  track = Track.new(0, [move(1, 50, 0, 1000), move(2, 20, 10, 300)])
  expect track.reading_at(60) == Reading { level: 300, cue: 2, is_moving: false }
}

test "moves at the same instant happen in cue order, so a flash fades from full" {
  track = Track.new(0, [move(1, 5, 0, 1000), move(2, 5, 10, 0)])
  expect track.levels([4, 5, 10, 15]) == [0, 1000, 500, 0]
}

test "a fade that's cut short keeps its pace, and then holds" {
  track = Track.new(0, [Move { ..move(1, 10, 7, 100), cut_ms: 3 }, move(2, 20, 2, 1)])
  expect track.levels([10, 11, 13, 14, 17, 20, 21]) == [0, 14, 42, 57, 57, 57, 29]
  expect track.reading_at(13).is_moving and not track.reading_at(14).is_moving
  expect track.movements()[0] == Movement { cue: 1, start: 10, end: 14 }
}

test "a fade that's cut short before its first step stays at 0" {
  expect Track.new(0, [Move { ..move(1, 0, 1000, 3), cut_ms: 667 }]).first_above_zero(0, 2000)
    is none
  expect Track.new(0, [Move { ..move(1, 0, 1000, 3), cut_ms: 666 }]).first_above_zero(0, 2000)
    == 334
}

test "a slow fade from 0 is above 0 from its first step" {
  track = Track.new(0, [move(1, 0, 1000, 3)])
  expect track.levels([333, 334]) == [0, 1]
  expect track.first_above_zero(0, 334) is none
  expect track.first_above_zero(0, 335) == 334
}

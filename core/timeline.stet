// Says when each cue runs if the show is played from the top. None of this is built. A Schedule is
// proved to agree with it.
//
// `index` is a cue's position in `cues`. `turning_ms` says, for each position, how long after that
// cue's start the heads stop turning. If it's empty, they never turn.

part proofs/timeline

import ./plot { Cue, Part }

// A cue lasts as long as its longest part.
pub spec fn length(parts: [Part]) -> Int {
  claim result >= 0
  claim every part in parts { part.delay_ms + part.fade_ms <= result }
  claim result == 0 or any part in parts { part.delay_ms + part.fade_ms == result }

  last = parts.last() else return 0
  max(length(parts[..parts.size - 1]), last.delay_ms + last.fade_ms)
}

pub spec data Times {
  // The position of the last manual cue, up to and including this one.
  go: Int,
  start: Int,
  end: Int,
  // When this cue and all those before it have ended, and the heads have stopped.
  all_ended: Int,
}

pub spec fn times(cues: [Cue], turning_ms: [Int], index: Int) -> Times {
  require 0 <= index < cues.size

  claim 0 <= result.start <= result.end <= result.all_ended and 0 <= result.go <= index

  length_ms = length(cues[index].parts)
  busy_ms = max(length_ms, turning_ms.get(index) else 0)
  if index == 0 {
    return Times { go: 0, start: 0, end: length_ms, all_ended: busy_ms }
  }

  before = times(cues, turning_ms, index - 1)
  start = match cues[index].trigger {
    // The operator lets everything finish, and sees the stage at rest for a millisecond.
    :manual => before.all_ended + 2
    :after_start(wait_ms) => before.start + wait_ms
    :after_end(wait_ms) => before.end + wait_ms
  }

  go = if cues[index].trigger is :manual { index } else { before.go }
  Times { go, start, end: start + length_ms, all_ended: max(before.all_ended, start + busy_ms) }
}

// When the cue, its follow-ons and all the cues before it have ended, and the heads have stopped.
pub spec fn settled(cues: [Cue], turning_ms: [Int], index: Int) -> Int {
  require 0 <= index < cues.size
  decreases cues.size - index

  claim result >= times(cues, turning_ms, index).all_ended

  has_follow_on = index + 1 < cues.size and cues[index + 1].trigger is not :manual
  if has_follow_on {
    settled(cues, turning_ms, index + 1)
  } else {
    times(cues, turning_ms, index).all_ended
  }
}

// The instant that's `elapsed_ms` into the cue. Nobody presses GO, so the stage stays at rest.
pub spec fn instant(cues: [Cue], turning_ms: [Int], index: Int, elapsed_ms: Int) -> Int {
  require 0 <= index < cues.size

  min(times(cues, turning_ms, index).start + elapsed_ms, settled(cues, turning_ms, index) + 1)
}

// A time that's counted from the GO of the manual cue at position `go`. It's a schedule's Mark,
// without the limits.
pub spec data PlottedMark { go: Int, elapsed_ms: Int }

// Whatever is counted from one GO is over before the next.
pub spec fn PlottedMark.is_before(self, other: PlottedMark) -> Bool {
  @go < other.go or (@go == other.go and @elapsed_ms < other.elapsed_ms)
}

pub spec fn later(one: PlottedMark, other: PlottedMark) -> PlottedMark {
  if one.is_before(other) { other } else { one }
}

// The mark that's `elapsed_ms` into the cue.
pub spec fn mark_in(cues: [Cue], index: Int, elapsed_ms: Int) -> PlottedMark {
  require 0 <= index < cues.size

  claim result.elapsed_ms >= elapsed_ms and result.go == times(cues, [], result.go).go by {
    starts_with_its_go(cues, [], index)
  }

  Times { go, start, .. } = times(cues, [], index)
  PlottedMark { go, elapsed_ms: start + elapsed_ms - times(cues, [], go).start }
}

// The position of the last cue to have started by this time, of the first `count`.
pub spec fn latest(cues: [Cue], turning_ms: [Int], count: Int, time: Int) -> Int {
  require 0 < count <= cues.size, time >= 0

  claim 0 <= result < count and times(cues, turning_ms, result).start <= time
  claim every index in result + 1..count { time < times(cues, turning_ms, index).start }

  has_started = times(cues, turning_ms, count - 1).start <= time
  if has_started { count - 1 } else { latest(cues, turning_ms, count - 1, time) }
}

// The mark for a time in the show as it's played with no turns.
pub spec fn mark_at(cues: [Cue], time: Int) -> PlottedMark {
  require cues.size > 0, time >= 0

  index = latest(cues, [], cues.size, time)
  mark_in(cues, index, time - times(cues, [], index).start)
}

pub spec fn time_of(cues: [Cue], turning_ms: [Int], mark: PlottedMark) -> Int {
  require 0 <= mark.go < cues.size

  times(cues, turning_ms, mark.go).start + mark.elapsed_ms
}

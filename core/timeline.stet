// Says when each cue runs if the show is played from the top, going by the written cues alone. None
// of this is built. A Schedule is proved to agree with it.
//
// `index` is a cue's position in `cues`.

import ./plot { Cue, Part }

// A cue lasts as long as its longest part.
pub spec fn length(parts: [Part]) -> Int {
  claim result >= 0
  claim every part in parts { part.delay_ms + part.fade_ms <= result }
  claim result == 0 or any part in parts { part.delay_ms + part.fade_ms == result }

  last = parts.last() else return 0
  max(length(parts[..parts.size - 1]), last.delay_ms + last.fade_ms)
}

pub spec data Times {
  start: Int,
  end: Int,
  // When this cue and all those before it have ended.
  all_ended: Int,
}

pub spec fn times(cues: [Cue], index: Int) -> Times {
  require 0 <= index < cues.size

  claim 0 <= result.start <= result.end <= result.all_ended

  length_ms = length(cues[index].parts)
  if index == 0 {
    return Times { start: 0, end: length_ms, all_ended: length_ms }
  }

  before = times(cues, index - 1)
  start = match cues[index].trigger {
    // The operator lets everything finish, and sees the stage at rest for a millisecond.
    :manual => before.all_ended + 2
    :after_start(wait_ms) => before.start + wait_ms
    :after_end(wait_ms) => before.end + wait_ms
  }

  Times { start, end: start + length_ms, all_ended: max(before.all_ended, start + length_ms) }
}

// When the cue, its follow-ons and all the cues before it have ended.
pub spec fn settled(cues: [Cue], index: Int) -> Int {
  require 0 <= index < cues.size
  decreases cues.size - index

  has_follow_on = index + 1 < cues.size and cues[index + 1].trigger is not :manual
  if has_follow_on { settled(cues, index + 1) } else { times(cues, index).all_ended }
}

// The instant that's `elapsed_ms` into the cue. Nobody presses GO, so the stage stays at rest.
pub spec fn instant(cues: [Cue], index: Int, elapsed_ms: Int) -> Int {
  require 0 <= index < cues.size

  min(times(cues, index).start + elapsed_ms, settled(cues, index) + 1)
}

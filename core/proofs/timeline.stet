// Lemmas about the order of the cues, which no wait for a turn changes.

part of timeline

// A cue starts just as long after its GO as it would with no turns.
pub proof fn starts_with_its_go(cues: [Cue], turning_ms: [Int], index: Int) {
  require 0 <= index < cues.size

  go = times(cues, turning_ms, index).go
  since_go = times(cues, turning_ms, index).start - times(cues, turning_ms, go).start
  claim go == times(cues, [], index).go and go == times(cues, turning_ms, go).go
  claim 0 <= since_go and since_go == times(cues, [], index).start - times(cues, [], go).start

  if index > 0 { starts_with_its_go(cues, turning_ms, index - 1) }
}

// Two cues either share a GO and settle together, or the first is at rest before the second starts.
pub proof fn sequences_are_apart(cues: [Cue], turning_ms: [Int], first: Int, second: Int) {
  require 0 <= first <= second < cues.size
  decreases second - first

  one = times(cues, turning_ms, first)
  other = times(cues, turning_ms, second)
  claim one.start <= other.start and one.all_ended <= other.all_ended
  claim if one.go == other.go {
    settled(cues, turning_ms, first) == settled(cues, turning_ms, second)
  } else {
    first < other.go and settled(cues, turning_ms, first) + 1 < other.start
  }

  if first < second { sequences_are_apart(cues, turning_ms, first + 1, second) }
}

// The same, for two cues in either order.
pub proof fn compare_cues(cues: [Cue], turning_ms: [Int], first: Int, second: Int) {
  require 0 <= first < cues.size, 0 <= second < cues.size

  one = times(cues, turning_ms, first)
  other = times(cues, turning_ms, second)
  claim if one.go == other.go {
    settled(cues, turning_ms, first) == settled(cues, turning_ms, second)
  } else if one.go < other.go {
    first < second and settled(cues, turning_ms, first) + 1 < other.start
  } else {
    second < first and settled(cues, turning_ms, second) + 1 < one.start
  }
}

// No time falls between one sequence's rest and the next GO.
pub proof fn no_time_is_skipped(cues: [Cue], index: Int, last: Int, time: Int) {
  require 0 <= index < cues.size, 0 <= last < cues.size, time <= times(cues, [], last).all_ended
  require every other in index + 1..cues.size { time < times(cues, [], other).start }
  decreases cues.size - index

  claim time <= settled(cues, [], index) + 1

  if index < last {
    no_time_is_skipped(cues, index + 1, last, time)
  } else {
    sequences_are_apart(cues, [], last, index)
  }
}

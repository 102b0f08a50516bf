// Keeps track of when one lamp is lit, as its cues are added one by one. A Track could say too, but
// only by searching back through every fade that has left the lamp dark.

import ./track { Move }
import ./units { Time, end_of_time }

// It doesn't include its end.
data Span { start: Time, end: Time } where start < end

// The times at which the intensity is above 0.
pub type Light { spans: List<Span> }
  claim every later in 0..@spans.size {
    every earlier in 0..later { @spans[earlier].end <= @spans[later].start }
  }

pub fn Light.new() -> Light { Light { spans: [] } }

// Returns the first time from which the intensity stays 0, or the end of time if it never does.
pub fn Light.dark_from(self) -> Time { @spans.last()?.end else 0 }

// Moves have to be added in cue order.
pub fn Light.add(edit self, move: Move) {
  was_lit = @forget_from(move.start)
  if move.target > 0 {
    first_step_ms = if was_lit { 0 } else { Int(move.duration).ceil_div(move.target) }
    @spans.push(Span { start: move.start + first_step_ms, end: end_of_time })
  } else if was_lit and move.duration > 0 {
    @spans.push(Span { start: move.start, end: move.start + move.duration })
  }
}

// Leaves the lamp dark from this time on. Returns true if it would have been lit at this time.
fn Light.forget_from(edit self, time: Time) -> Bool {
  @spans.truncate(@spans.partition_point(span => span.start <= time))
  last = @spans.last() else return false
  if last.end <= time { return false }

  _ = @spans.pop()
  if last.start < time { @spans.push(Span { start: last.start, end: time }) }
  true
}

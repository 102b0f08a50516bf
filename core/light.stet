// Keeps track of when one lamp is lit, and of when it's put out, as its cues are added one by one.
// A turn waits until the lamp is both dark and put out. A Track could say when it's dark too, but
// only by searching back through every fade that has left the lamp dark.

import ./played
import ./track { Move }
import ./turning
import ./units { Time, end_of_time }

// It doesn't include its end.
data Span { start: Time, end: Time } where start < end

pub type Light {
  // The times at which the intensity is above 0.
  spans: List<Span>,
  // When the first move to 0 begins, of those added since the last one that brings the lamp up.
  // It's 0 if none has brought it up, and the end of time if nothing has put it out.
  put_out_from: Time = 0,
  // The intensity's moves that have been added.
  pub readonly moves: ProofOnly<List<Move>> = proof_only([]),
}
  claim every time in 0..end_of_time { covers(@spans, time) == (played.level(0, @moves, time) > 0) }
  claim are_in_order(@spans)
  claim @put_out_from == turning.put_out_from(@moves)

spec fn are_in_order(spans: [Span]) -> Bool {
  every later in 0..spans.size {
    every earlier in 0..later { spans[earlier].end <= spans[later].start }
  }
}

spec fn covers(spans: [Span], time: Int) -> Bool {
  any span in spans { span.start <= time < span.end }
}

pub fn Light.new() -> Light {
  claim result.moves == []

  Light { spans: [] }
}

// A lamp that's taken over before it has lit is dark all along. But until that happens it's due to
// light, and the takeover may be an early GO, which mustn't start a turn in the past.
pub fn Light.dark_and_out_from(self) -> Time {
  claim result == turning.dark_and_out_from(@moves)

  max(@dark_from(), @put_out_from)
}

// Returns the first time from which the intensity stays 0, or the end of time if it never does.
fn Light.dark_from(self) -> Time {
  claim result == turning.dark_from(@moves, end_of_time)

  @spans.last()?.end else 0
}

// Moves have to be added in cue order.
pub fn Light.add(edit self, move: Move) {
  proved require move.cut_ms == 0

  claim @moves == old @moves + [move]

  was_lit = cut_off(edit @spans, move.start)
  if move.target > 0 {
    first_step_ms = if was_lit { 0 } else { Int(move.duration).ceil_div(move.target) }
    @spans.push(Span { start: move.start + first_step_ms, end: end_of_time })
  } else if was_lit and move.duration > 0 {
    @spans.push(Span { start: move.start, end: move.start + move.duration })
  }

  @put_out_from = if move.target > 0 { end_of_time } else { min(@put_out_from, move.start) }
  @moves = proof_only(@moves + [move])
}

// Removes this time and all later ones. Returns true if the spans had this time.
fn cut_off(edit spans: List<Span>, time: Time) -> Bool {
  proved require are_in_order(spans)

  claim result == covers(old spans, time)
  claim are_in_order(spans) and every span in spans { span.end <= time }
  claim every other in 0..time { covers(spans, other) == covers(old spans, other) }

  spans.truncate(spans.partition_point(span => span.start <= time))
  last = spans.last() else return false
  if last.end <= time { return false }

  _ = spans.pop()
  if last.start < time { spans.push(Span { start: last.start, end: time }) }
  true
}

// Gives each cue a place on one timeline, as if the show were played from the top with each manual
// cue allowed to finish. Jumping to a cue is then looking at that timeline.

import ./plot { Cue }
import ./problem { BadQuestion, Problem }
import ./units { CueNumber, Time }

// A cue's place on the timeline.
pub data Slot { cue: CueNumber, start: Time, end: Time }

pub type Schedule { pub readonly slots: List<Slot> }

pub fn Schedule.new(cues: [Cue]) -> Schedule fails Problem {
  var slots = List<Slot>()
  for cue in cues {
    var start = 0
    if slots.last() is some(previous) {
      // If the numbers and the list disagreed, either might be the order that was meant.
      if cue.number <= previous.cue { fail :cue_out_of_order(cue.number) }

      // The gap leaves an instant at which the stage is at rest, even if the next cue is a snap.
      start = previous.end + 1
    }

    end = Time.of(start + length(cue)) else fail :show_too_long(cue.number)
    slots.push(Slot { cue: cue.number, start, end })
  }

  Schedule { slots }
}

fn length(cue: Cue) -> Int {
  var longest = 0
  for part in cue.parts { longest = max(longest, Int(part.delay_ms) + part.fade_ms) }
  longest
}

// Returns the time that's `elapsed_ms` into a cue. The next manual cue waits for ever, so the time
// stops once the stage is at rest.
pub fn Schedule.time_at(self, cue: CueNumber, elapsed_ms: Int) -> Time fails BadQuestion {
  slot = @find(cue) else fail :unknown_cue(cue)
  if elapsed_ms < 0 { fail :negative_time(elapsed_ms) }
  slot.start + min(elapsed_ms, slot.end - slot.start)
}

fn Schedule.find(self, cue: CueNumber) -> Slot? {
  slot = try @slots.get(@slots.partition_point(each => each.cue < cue))
  if slot.cue == cue { slot } else { none }
}

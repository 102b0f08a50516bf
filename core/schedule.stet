// Gives each cue a place on one timeline, as if the show were played from the top with each manual
// cue allowed to finish. Jumping to a cue is then looking at that timeline.

import ./plot { Cue }
import ./problem { BadQuestion, Problem }
import ./units { CueNumber, Time, end_of_time }

// A cue's place on the timeline.
pub data Slot {
  cue: CueNumber,
  is_manual: Bool,
  start: Time,
  end: Time,
  // When every cue in this one's sequence has ended. A sequence is a manual cue and its follow-ons.
  settled: Time,
}

// A snap at the very end of a sequence counts as moving, so the stage is at rest just after that.
// The timeline keeps this instant free of cues.
fn Slot.at_rest(self) -> Int { @settled + 1 }

pub type Schedule { pub readonly slots: List<Slot> }

pub fn Schedule.new(cues: [Cue]) -> Schedule fails Problem {
  var slots = List<Slot>()
  for cue in cues { slots.push(next_slot(slots.last(), cue)) }

  // So far, only the last cue of a sequence knows when all of it has ended.
  for index in reverse 1..slots.size {
    if not slots[index].is_manual { slots[index - 1].settled = slots[index].settled }
  }

  Schedule { slots }
}

fn next_slot(previous: Slot?, cue: Cue) -> Slot fails Problem {
  start = start_after(previous, cue)
  end = start + length(cue)
  if end >= end_of_time { fail :show_too_long(cue.number) }

  settled = max(end, previous?.settled else 0)
  Slot { cue: cue.number, is_manual: cue.trigger is :manual, start, end, settled }
}

fn start_after(previous: Slot?, cue: Cue) -> Int fails Problem {
  before = previous else {
    if cue.trigger is not :manual { fail :nothing_to_follow(cue.number) }
    return 0
  }

  // If the numbers and the list disagreed, either might be the order that was meant.
  if cue.number <= before.cue { fail :cue_out_of_order(cue.number) }

  match cue.trigger {
    :manual => before.at_rest() + 1
    :after_start(wait_ms) => before.start + wait_ms
    :after_end(wait_ms) => before.end + wait_ms
  }
}

fn length(cue: Cue) -> Int {
  var longest = 0
  for part in cue.parts { longest = max(longest, Int(part.delay_ms) + part.fade_ms) }
  longest
}

// An instant on the timeline, and where the cue list has got to by then.
pub data Position { time: Time, latest_cue: CueNumber, is_settled: Bool }

// Returns the instant that's `elapsed_ms` into a cue. The next manual cue waits for ever, so time
// stops once the stage is at rest.
pub fn Schedule.locate(self, cue: CueNumber, elapsed_ms: Int) -> Position fails BadQuestion {
  slot = @find(cue) else fail :unknown_cue(cue)
  if elapsed_ms < 0 { fail :negative_time(elapsed_ms) }

  time = slot.start + min(elapsed_ms, slot.at_rest() - slot.start)
  started = @slots.partition_point(each => each.start <= time)
  Position { time, latest_cue: @slots[started - 1].cue, is_settled: time >= slot.settled }
}

fn Schedule.find(self, cue: CueNumber) -> Slot? {
  slot = try @slots.get(@slots.partition_point(each => each.cue < cue))
  if slot.cue == cue { slot } else { none }
}

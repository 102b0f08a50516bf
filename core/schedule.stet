// Gives each cue a place on one timeline, as if the show were played from the top with each manual
// cue allowed to finish. Jumping to a cue is then looking at that timeline.

import ./plot { Cue, Part, Trigger }
import ./problem { BadQuestion, Problem }
import ./timeline { PlottedMark }
import ./units { CueNumber, Time, end_of_time }
import ./valid

// A cue's place on the timeline.
pub data Slot {
  // The positions in the list of this cue, and of the manual cue that begins its sequence. A
  // sequence is a manual cue and its follow-ons.
  index: Size,
  go: Size,
  cue: CueNumber,
  is_manual: Bool,
  start: Time,
  end: Time,
  // When every cue in this one's sequence has ended, and every turn that begins in it.
  settled: Time,
} where start <= end <= settled < end_of_time

// A snap at the very end of a sequence counts as moving, so the stage is at rest just after that.
// The timeline keeps this instant free of cues.
fn Slot.at_rest(self) -> Int { @settled + 1 }

pub type Schedule { pub readonly slots: List<Slot> }
  claim is_in_order(@slots)
  claim every index, slot in @slots {
    slot.index == index and slot.go <= index and @slots[slot.go].start <= slot.start
  }
  claim every index in 1..@slots.size {
    @slots[index].is_manual or @slots[index].settled == @slots[index - 1].settled
  }

// Cues start in the order of their numbers, and a manual one only once the stage is at rest.
spec fn is_in_order(slots: [Slot]) -> Bool {
  every later in 0..slots.size {
    every earlier in 0..later {
      slots[earlier].cue < slots[later].cue
        and slots[earlier].start <= slots[later].start
        and slots[earlier].settled <= slots[later].settled
        and (not slots[later].is_manual or slots[earlier].settled + 1 < slots[later].start)
    }
  }
}

// The slot ends just when the last of the cue's parts does.
pub spec fn Slot.fits(self, cue: Cue) -> Bool {
  @cue == cue.number
    and @is_manual == (cue.trigger is :manual)
    and (every part in cue.parts { @has_room_for(part) })
    and (@end == @start or any part in cue.parts { @start + part.delay_ms + part.fade_ms == @end })
}

pub spec fn Slot.has_room_for(self, part: Part) -> Bool {
  @start + part.delay_ms + part.fade_ms <= @end
}

spec fn Slot.follows(self, previous: Slot, trigger: Trigger) -> Bool {
  match trigger {
    :manual => @start > previous.settled + 1
    :after_start(wait_ms) => @start == previous.start + wait_ms
    :after_end(wait_ms) => @start == previous.end + wait_ms
  }
}

pub spec fn is_timed_as_written(slots: [Slot], cues: [Cue]) -> Bool {
  slots.size == cues.size
    and (every index in 0..cues.size { slots[index].fits(cues[index]) })
    and (every index in 1..cues.size {
      slots[index].follows(slots[index - 1], cues[index].trigger)
    })
}

// Each cue starts, ends and settles just when it would if the show were played.
pub spec fn is_timed_as_played(slots: [Slot], cues: [Cue], turning_ms: [Int]) -> Bool {
  slots.size == cues.size and every index in 0..cues.size {
    slots[index].cue == cues[index].number
      and slots[index].start == timeline.times(cues, turning_ms, index).start
      and slots[index].go == timeline.times(cues, turning_ms, index).go
      and slots[index].end == timeline.times(cues, turning_ms, index).end
      and slots[index].settled == timeline.settled(cues, turning_ms, index)
  }
}

// `turning_ms` says, for each manual cue's position, how long after its GO the heads stop turning.
// It may be empty, if they never turn.
pub fn Schedule.new(cues: [Cue], turning_ms: [Int]) -> Schedule fails Problem {
  claim succeeds == valid.can_be_timed(cues, turning_ms)
  claim if succeeds { is_timed_as_written(result.slots, cues) }
  claim if succeeds { is_timed_as_played(result.slots, cues, turning_ms) }

  var slots = List<Slot>()
  for done, cue in cues {
    invariant is_in_order(slots) and is_timed_as_written(slots, cues[..done])
    invariant done == 0 or cues[0].trigger is :manual
    invariant every index in 0..done {
      slots[index].start == timeline.times(cues, turning_ms, index).start
        and slots[index].go == timeline.times(cues, turning_ms, index).go
        and slots[index].end == timeline.times(cues, turning_ms, index).end
        and slots[index].settled == timeline.times(cues, turning_ms, index).all_ended
    }

    slots.push(next_slot(slots.last(), done, cue, turning_ms.get(done) else 0))
  }

  // So far, only the last cue of a sequence knows when all of it has ended.
  for index in reverse 1..slots.size {
    invariant every other in 0..slots.size {
      slots[other].settled
        == if other < index - 1 {
          timeline.times(cues, turning_ms, other).all_ended
        } else {
          timeline.settled(cues, turning_ms, other)
        }
    }

    if not slots[index].is_manual { slots[index - 1].settled = slots[index].settled }
  }

  Schedule { slots }
}

// Returns the schedule whose GOs wait for the heads to stop, given the one whose GOs don't.
pub fn Schedule.waiting_for(take self, cues: [Cue], turning_ms: [Int]) -> Schedule fails Problem {
  proved require is_timed_as_written(@slots, cues) and is_timed_as_played(@slots, cues, [])
  proved require valid.can_be_timed(cues, [])

  claim succeeds == valid.can_be_timed(cues, turning_ms)
  claim if succeeds { is_timed_as_written(result.slots, cues) }
  claim if succeeds { is_timed_as_played(result.slots, cues, turning_ms) }

  // If no GO has a turn to wait for, the schedule would come out the same. Keeping this one saves a
  // show with no travel times from timing all of its cues twice.
  if turning_ms.all(ms => ms == 0) {
    prove every index in 0..cues.size {
      timeline.times(cues, turning_ms, index) == timeline.times(cues, [], index)
    }

    prove every index in 0..cues.size {
      timeline.settled(cues, turning_ms, index) == timeline.settled(cues, [], index)
    }

    return self
  }

  Schedule.new(cues, turning_ms)
}

fn next_slot(previous: Slot?, index: Size, cue: Cue, turning_ms: Int) -> Slot fails Problem {
  claim if succeeds { result.fits(cue) }
  claim if succeeds and previous is some(before) {
    result.follows(before, cue.trigger)
      and before.cue < result.cue
      and before.settled <= result.settled
  }

  start = start_after(previous, cue)
  end = start + length(cue)
  if end >= end_of_time or turning_ms >= end_of_time - start { fail :show_too_long(cue.number) }

  is_manual = cue.trigger is :manual
  go = if previous is some(before) and not is_manual { before.go } else { index }
  settled = max(max(end, start + turning_ms), previous?.settled else 0)
  Slot { index, go, cue: cue.number, is_manual, start, end, settled }
}

fn start_after(previous: Slot?, cue: Cue) -> Int fails Problem {
  before = previous else {
    if cue.trigger is not :manual { fail :nothing_to_follow(cue.number) }
    return 0
  }

  // If the numbers and the list disagreed, either might be the order that was meant.
  if cue.number <= before.cue { fail :cue_out_of_order(cue.number) }

  match cue.trigger {
    :manual => before.at_rest() + 1
    :after_start(wait_ms) => before.start + wait_ms
    :after_end(wait_ms) => before.end + wait_ms
  }
}

fn length(cue: Cue) -> Int {
  claim 0 <= result < 1 << 33
  claim every part in cue.parts { part.delay_ms + part.fade_ms <= result }
  claim result == 0 or any part in cue.parts { part.delay_ms + part.fade_ms == result }

  var longest = 0
  for part in cue.parts { longest = max(longest, Int(part.delay_ms) + part.fade_ms) }
  longest
}

// An instant on the timeline, and where the cue list has got to by then.
pub data Position { time: Time, latest_cue: CueNumber, is_settled: Bool }

// Returns the instant that's `elapsed_ms` into a cue. The next manual cue waits for ever, so time
// stops once the stage is at rest.
pub fn Schedule.locate(self, cue: CueNumber, elapsed_ms: Int) -> Position fails BadQuestion {
  claim succeeds == (elapsed_ms >= 0 and @slots.any(each => each.cue == cue))
  claim if succeeds {
    every asked in @slots {
      if asked.cue == cue {
        result.time == min(asked.start + elapsed_ms, asked.settled + 1)
          and result.is_settled == (asked.start + elapsed_ms >= asked.settled)
      }
    }
  }

  // The cues that have started are those up to the latest one.
  claim if succeeds { @slots.any(each => each.cue == result.latest_cue) }
  claim if succeeds {
    every other in @slots {
      (other.start <= result.time) == (other.cue <= result.latest_cue)
    }
  }

  // However long the question waits, no later manual cue starts.
  claim if succeeds {
    every other in @slots {
      if other.is_manual and other.cue > cue { result.time < other.start }
    }
  }

  slot = @find(cue) else fail :unknown_cue(cue)
  if elapsed_ms < 0 { fail :negative_time(elapsed_ms) }

  time = slot.start + min(elapsed_ms, slot.at_rest() - slot.start)
  Position { time, latest_cue: @latest_at(time).cue, is_settled: time >= slot.settled }
}

// Returns the last cue to have started by this time.
pub fn Schedule.latest_at(self, time: Int) -> Slot {
  proved require any slot in @slots { slot.start <= time }

  claim result.index < @slots.size and result == @slots[result.index]
  claim every index, slot in @slots { (slot.start <= time) == (index <= result.index) }

  @slots[@slots.partition_point(each => each.start <= time) - 1]
}

fn Schedule.find(self, cue: CueNumber) -> Slot? {
  claim if result is some(found) { found.cue == cue and @slots.has(found) }
  claim every each in @slots {
    if each.cue == cue { result == each }
  }

  slot = try @slots.get(@slots.partition_point(each => each.cue < cue))
  if slot.cue == cue { slot } else { none }
}

// A time that's counted from the GO of the manual cue at position `go`. Unlike a Time, it stays the
// same however long each GO has to wait for turns.
pub data Mark { go: Size, elapsed_ms: Time }

pub Mark is Ordered

pub spec fn Mark.plotted(self) -> PlottedMark { PlottedMark { go: @go, elapsed_ms: @elapsed_ms } }

pub fn Schedule.mark_at(self, time: Time) -> Mark {
  proved require @slots.size > 0 and @slots[0].start <= time

  @mark_in(@latest_at(time), time)
}

// This is quicker, if the time is known to be during the slot's cue.
pub fn Schedule.mark_in(self, slot: Slot, time: Time) -> Mark {
  proved require @slots.has(slot) and slot.start <= time

  Mark { go: slot.go, elapsed_ms: time - @slots[slot.go].start }
}

pub fn Schedule.time_of(self, mark: Mark) -> Int {
  proved require mark.go < @slots.size

  @slots[mark.go].start + mark.elapsed_ms
}

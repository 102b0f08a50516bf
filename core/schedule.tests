test "a cue that would end past the timeline's limit is refused" {
  late = end_of_time - 6
  previous = Slot {
    index: 0,
    go: 0,
    cue: 1,
    is_manual: true,
    start: late,
    end: late,
    settled: late,
  }

  just_fits = Cue { number: 2, trigger: :after_end(5) }
  too_late = Cue { number: 2, trigger: :after_end(6) }
  expect next_slot(previous, 1, just_fits, 0).end == end_of_time - 1
  expect next_slot(previous, 1, too_late, 0) fails :show_too_long(_)
}

test "a turn that would end past the timeline's limit is refused" {
  cues = [Cue { number: 1 }, Cue { number: 2 }]
  expect Schedule.new(cues, [0, end_of_time - 3]).slots[1].settled == end_of_time - 1
  expect Schedule.new(cues, [0, end_of_time - 2]) fails :show_too_long(_)
}

test "a GO waits for turns and a follow-on doesn't, which leaves each mark the same" {
  cues = [
    Cue { number: 1 },
    Cue { number: 2, trigger: :after_end(10) },
    Cue { number: 3 },
    Cue { number: 4, trigger: :after_end(7) },
  ]

  waiting = Schedule.new(cues, [100, 0, 5, 0])
  expect waiting.slots.map(slot => slot.start) == [0, 10, 102, 109]
  expect waiting.slots.map(slot => slot.settled) == [100, 100, 109, 109]

  mark = Schedule.new(cues, []).mark_at(19)
  expect mark == Mark { go: 2, elapsed_ms: 7 }
  expect waiting.time_of(mark) == 109
}

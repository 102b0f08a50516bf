test "a cue that would end past the timeline's limit is refused" {
  late = end_of_time - 6
  previous = Slot { index: 0, cue: 1, is_manual: true, start: late, end: late, settled: late }
  expect next_slot(previous, 1, Cue { number: 2, trigger: :after_end(5) }).end == end_of_time - 1
  expect next_slot(previous, 1, Cue { number: 2, trigger: :after_end(6) }) fails :show_too_long(_)
}

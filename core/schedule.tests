test "a cue that would end past the timeline's limit is refused" {
  late = (1 << 62) - 5
  previous = Slot { cue: 1, is_manual: true, start: late, end: late, settled: late }
  expect next_slot(previous, Cue { number: 2, trigger: :after_end(5) }).end == 1 << 62
  expect next_slot(previous, Cue { number: 2, trigger: :after_end(6) }) fails :show_too_long(_)
}

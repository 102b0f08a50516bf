// Says what playing one control's moves gives, as plainly as possible. None of this is built. A
// compiled Track is proved to agree with it. The rules in proved.stet rest on the lemmas below.
//
// `moves` is in cue order, and the control is at `home` before the first.

import ./track { Move }
import ./units { CueNumber, Level }

// The last cue to have begun its move has the control, and fades it from where it found it. A
// fade that's cut short runs just as the whole one would, and then stays where it has got to.
pub spec fn level(home: Level, moves: [Move], time: Int) -> Int {
  claim 0 <= result <= 65535

  last = moves.last() else return home
  earlier = moves[..moves.size - 1]
  if time < last.start { return level(home, earlier, time) }

  elapsed = min(time, last.end()) - last.start
  if elapsed >= last.duration { return last.target }

  from = level(home, earlier, last.start)
  from + (last.target - from) * elapsed / last.duration
}

pub spec fn responsible(moves: [Move], time: Int) -> CueNumber? {
  last = moves.last() else return none
  if time < last.start { responsible(moves[..moves.size - 1], time) } else { last.cue }
}

pub spec fn is_moving(home: Level, moves: [Move], time: Int) -> Bool {
  claim if snaps(home, moves, time) { result }

  last = moves.last() else return false
  earlier = moves[..moves.size - 1]
  if time < last.start { return is_moving(home, earlier, time) }

  is_fading = time < last.end() and level(home, earlier, last.start) != last.target
  is_fading or snaps(home, moves, time)
}

// True if the moves with no fade time, between them, change the level at this very instant.
pub spec fn snaps(home: Level, moves: [Move], time: Int) -> Bool {
  level(home, moves, time) != level_before_snaps(home, moves, time)
}

// The level that the control would have if no move began at this instant.
pub spec fn level_before_snaps(home: Level, moves: [Move], time: Int) -> Int {
  last = moves.last() else return home
  if time > last.start { return level(home, moves, time) }
  level_before_snaps(home, moves[..moves.size - 1], time)
}

pub proof fn home_holds_until_a_move(home: Level, moves: [Move], time: Int) {
  require every move in moves { time < move.start }

  claim level(home, moves, time) == home and responsible(moves, time) is none
}

pub proof fn a_control_rests(home: Level, moves: [Move], time: Int) {
  require every move in moves { move.end() <= time or time + 1 < move.start }

  claim level(home, moves, time + 1) == level(home, moves, time)
  claim responsible(moves, time + 1) == responsible(moves, time)
  claim not is_moving(home, moves, time + 1)
}

// However the fades interrupt each other, no millisecond has a larger step than the quickest fade
// would take by itself over the whole range.
pub proof fn steps_are_bounded(home: Level, moves: [Move], quickest: Int, time: Int) {
  require quickest > 0
  require every move in moves { move.duration >= quickest }

  claim (level(home, moves, time + 1) - level(home, moves, time)).abs() <= 65535 / quickest + 1
}

// Snaps apart, only a control that's moving takes a step.
proof fn other_steps_are_fades(home: Level, moves: [Move], time: Int) {
  claim level_before_snaps(home, moves, time + 1) == level(home, moves, time)
    or is_moving(home, moves, time)

  if moves.size > 0 { other_steps_are_fades(home, moves[..moves.size - 1], time) }
}

pub proof fn every_change_is_moving(home: Level, moves: [Move], time: Int) {
  claim if level(home, moves, time) != level(home, moves, time + 1) {
    is_moving(home, moves, time) or snaps(home, moves, time + 1)
  }

  other_steps_are_fades(home, moves, time)
}

// True if each fade that's written to be under way at this time, or just ending, has this target.
pub spec fn fades_only_to(target: Int, moves: [Move], time: Int) -> Bool {
  every move in moves {
    if move.duration > 0 and move.start <= time <= move.end() { move.target == target }
  }
}

pub proof fn stillness_is_not_motion(home: Level, moves: [Move], time: Int) {
  now = level(home, moves, time)
  claim if now == level(home, moves, time - 1) and fades_only_to(now, moves, time) {
    not is_moving(home, moves, time)
  }

  fades_stop_at_their_target(home, moves, time)
  if moves.size > 0 { stillness_is_not_motion(home, moves[..moves.size - 1], time) }
}

proof fn fades_stop_at_their_target(home: Level, moves: [Move], time: Int) {
  reached = level(home, moves, time - 1)
  claim if fades_only_to(reached, moves, time) { level_before_snaps(home, moves, time) == reached }

  if moves.size > 0 {
    fades_stop_at_their_target(home, moves[..moves.size - 1], time)
  }
}

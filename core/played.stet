// Says what playing one control's moves gives, as plainly as possible. None of this is built. A
// compiled Track is proved to agree with it, and the lemmas below are the rules that follow.
//
// `moves` is in cue order, and the control is at `home` before the first.

import ./track { Move }
import ./units { CueNumber, Level }

// The last cue to have begun its move has the control, and fades it from where it found it.
pub spec fn level(home: Level, moves: [Move], time: Int) -> Int {
  last = moves.last() else return home
  earlier = moves[..moves.size - 1]
  if time < last.start { return level(home, earlier, time) }
  if time >= last.start + last.duration { return last.target }

  from = level(home, earlier, last.start)
  from + (last.target - from) * (time - last.start) / last.duration
}

pub spec fn responsible(moves: [Move], time: Int) -> CueNumber? {
  last = moves.last() else return none
  if time < last.start { responsible(moves[..moves.size - 1], time) } else { last.cue }
}

pub spec fn is_moving(home: Level, moves: [Move], time: Int) -> Bool {
  last = moves.last() else return false
  earlier = moves[..moves.size - 1]
  if time < last.start { return is_moving(home, earlier, time) }

  is_fading = time < last.start + last.duration and level(home, earlier, last.start) != last.target
  is_fading or snaps(home, moves, time)
}

// True if a move with no fade time changes the level at this very instant.
pub spec fn snaps(home: Level, moves: [Move], time: Int) -> Bool {
  last = moves.last() else return false
  earlier = moves[..moves.size - 1]
  if time > last.start { return false }

  is_snap = time == last.start and last.duration == 0 and level(home, earlier, time) != last.target
  is_snap or snaps(home, earlier, time)
}

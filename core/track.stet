// Compiles all that the cues do to one control of one lamp, so that its level at any time takes one
// binary search.

import ./units { CueNumber, Level, Milliseconds, Time }

// What one cue asks of one control.
pub data Move { cue: CueNumber, start: Time, duration: Milliseconds, target: Level }

// One control of one lamp, at one instant.
pub data Reading {
  level: Level,
  // The cue that set this level or is fading it. It's none until a cue has touched the control.
  cue: CueNumber?,
  // True while a fade is taking it to another level, and at the instant that a snap changes it.
  is_moving: Bool,
}

// A move, and the level that the control was at when it began.
pub data Fade {
  move: Move,
  from: Level,
  // True if an earlier cue snapped the control at the very instant that this fade began.
  follows_snap: Bool,
}

fn Fade.is_snap(self) -> Bool { @move.duration == 0 and @from != @move.target }

fn Fade.has_snap_at(self, time: Time) -> Bool {
  time == @move.start and (@is_snap() or @follows_snap)
}

fn Fade.is_moving_at(self, time: Time) -> Bool {
  @has_snap_at(time) or (@from != @move.target and time < @move.start + @move.duration)
}

// Fades are straight lines, rounded toward the level that they began at.
pub fn Fade.level_at(self, time: Time) -> Level {
  require @move.start <= time

  elapsed = time - @move.start
  if elapsed >= @move.duration { return @move.target }
  Level(@from + (Int(@move.target) - @from) * elapsed / @move.duration)
}

// Each fade has the control from its own start until the next one's.
pub type Track { home: Level, pub readonly fades: List<Fade> }

// The moves are in the order of their cues, and the control is at `home` until the first.
pub fn Track.new(home: Level, moves: [Move]) -> Track {
  var track = Track { home, fades: [] }
  for move in moves { track.add(move) }
  track
}

// A move takes the control from wherever it is. An earlier cue's move that's still waiting out its
// delay never runs, since it would undo this one.
fn Track.add(edit self, move: Move) {
  from = @reading_at(move.start).level
  follows_snap = @fade_at(move.start) is some(fade) and fade.has_snap_at(move.start)
  @fades.truncate(@count_begun(move.start))
  @fades.push(Fade { move, from, follows_snap })
}

fn Track.count_begun(self, time: Time) -> Size {
  @fades.partition_point(fade => fade.move.start <= time)
}

fn Track.fade_at(self, time: Time) -> Fade? { @fades.get(@count_begun(time) - 1) }

pub fn Track.reading_at(self, time: Time) -> Reading {
  fade = @fade_at(time) else return Reading { level: @home, cue: none, is_moving: false }
  Reading { level: fade.level_at(time), cue: fade.move.cue, is_moving: fade.is_moving_at(time) }
}

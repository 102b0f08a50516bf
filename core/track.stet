// Compiles all that the cues do to one control of one lamp, so that its level at any time takes one
// binary search.

import ./played
import ./units { CueNumber, Level, Milliseconds, Time, end_of_time }

// What one cue asks of one control.
pub data Move {
  cue: CueNumber,
  start: Time,
  duration: Milliseconds,
  target: Level,
  // How much of the end of the fade doesn't run. The control stops wherever it has got to.
  cut_ms: Milliseconds = 0,
} where is_valid_timing(start, duration, cut_ms)

fn is_valid_timing(start: Time, duration: Milliseconds, cut_ms: Milliseconds) -> Bool {
  (cut_ms == 0 or cut_ms < duration) and start + (duration - cut_ms) < end_of_time
}

pub fn Move.end(self) -> Time { @start + (@duration - @cut_ms) }

// One control of one lamp, at one instant.
pub data Reading {
  level: Level,
  // The cue that set this level or is fading it. It's none until a cue has touched the control, and
  // for a parked intensity.
  cue: CueNumber?,
  // True while a fade is taking it to another level, and at the instant that a snap changes it.
  is_moving: Bool,
}

// A move, and the level that the control was at when it began. A show has millions of these,
// and with a Move as one field, padding would take each from 32 bytes to 40.
data Fade {
  cue: CueNumber,
  start: Time,
  duration: Milliseconds,
  cut_ms: Milliseconds,
  target: Level,
  from: Level,
  // It differs from `from` only if earlier cues snapped the control at the instant that this began.
  before_snaps: Level,
} where is_valid_timing(start, duration, cut_ms)

fn Fade.new(move: Move, from: Level, before_snaps: Level) -> Fade {
  Move { cue, start, duration, target, cut_ms } = move
  Fade { cue, start, duration, cut_ms, target, from, before_snaps }
}

spec fn Fade.move(self) -> Move {
  Move { cue: @cue, start: @start, duration: @duration, target: @target, cut_ms: @cut_ms }
}

fn Fade.end(self) -> Time { @start + (@duration - @cut_ms) }

fn Fade.is_snap(self) -> Bool { @duration == 0 and @from != @target }

fn Fade.level_before_snaps(self, time: Time) -> Level {
  if time > @start { @level_at(time) } else { @before_snaps }
}

fn Fade.has_snap_at(self, time: Time) -> Bool {
  time == @start and @level_at(time) != @before_snaps
}

fn Fade.is_moving_at(self, time: Time) -> Bool {
  @has_snap_at(time) or (@from != @target and time < @end())
}

// Fades are straight lines, rounded toward the level that they began at.
fn Fade.level_at(self, time: Time) -> Level {
  require @start <= time

  elapsed = min(time, @end()) - @start
  if elapsed >= @duration { return @target }
  Level(@from + (Int(@target) - @from) * elapsed / @duration)
}

// Each fade has the control from its own start until the next one's.
pub type Track { home: Level, fades: List<Fade> }
  claim every later in 0..@fades.size {
    every earlier in 0..later { @fades[earlier].start <= @fades[later].start }
  }

  claim every later, fade in @fades {
    fade.from == fade.before_snaps or any earlier in 0..later {
      @fades[earlier].is_snap() and @fades[earlier].start == fade.start
    }
  }

// True if the track gives what playing the moves would, at every instant.
pub spec fn Track.plays(self, home: Level, moves: [Move]) -> Bool {
  @fades.all(fade => moves.has(fade.move())) and every time: Time {
    @reading_at(time).level == played.level(home, moves, time)
      and @reading_at(time).cue == played.responsible(moves, time)
      and @reading_at(time).is_moving == played.is_moving(home, moves, time)
      and @level_before_snaps(time) == played.level_before_snaps(home, moves, time)
  }
}

// The moves are in the order of their cues, and the control is at `home` until the first.
pub fn Track.new(home: Level, moves: [Move]) -> Track {
  claim result.plays(home, moves)

  var track = Track { home, fades: [] }
  for done, move in moves {
    invariant track.plays(home, moves[..done])

    track.add(move)
  }

  track
}

// A move takes the control from wherever it is. An earlier cue's move that's still waiting out its
// delay never runs, since it would undo this one.
fn Track.add(edit self, move: Move) {
  spec from_before = (old self).reading_at(move.start).level
  spec unsnapped = (old self).level_before_snaps(move.start)
  spec added = Fade.new(move, from_before, unsnapped)

  claim @home == old @home
  claim every fade in @fades { fade == added or (old @fades).has(fade) }
  claim every time: Time {
    @fade_at(time) == if time < move.start { (old self).fade_at(time) } else { added }
  }

  from = @reading_at(move.start).level
  before_snaps = @level_before_snaps(move.start)
  @fades.truncate(@count_begun(move.start))
  @fades.push(Fade.new(move, from, before_snaps))
}

fn Track.count_begun(self, time: Time) -> Size {
  @fades.partition_point(fade => fade.start <= time)
}

fn Track.fade_at(self, time: Time) -> Fade? { @fades.get(@count_begun(time) - 1) }

fn Track.level_before_snaps(self, time: Time) -> Level {
  @fade_at(time)?.level_before_snaps(time) else @home
}

fn Track.has_snap_at(self, time: Time) -> Bool {
  @fade_at(time) is some(fade) and fade.has_snap_at(time)
}

pub fn Track.reading_at(self, time: Time) -> Reading {
  fade = @fade_at(time) else return Reading { level: @home, cue: none, is_moving: false }
  Reading { level: fade.level_at(time), cue: fade.cue, is_moving: fade.is_moving_at(time) }
}

// A time in which one cue is moving a control. It doesn't include its end.
pub data Movement { cue: CueNumber, start: Time, end: Time } where start < end

pub spec fn Movement.covers(self, time: Int) -> Bool { @start <= time < @end }

// True if the fade at `index` is moving the control at this time.
spec fn Track.is_running(self, index: Int, time: Time) -> Bool {
  require 0 <= index < @fades.size

  fade = @fades[index]
  if fade.is_snap() { return time == fade.start and @has_snap_at(time) }
  fade.from != fade.target
    and fade.start <= time < fade.end()
    and (index + 1 == @fades.size or time < @fades[index + 1].start)
}

pub spec fn Track.is_moved_by(self, cue: CueNumber, time: Time) -> Bool {
  any index, fade in @fades { fade.cue == cue and @is_running(index, time) }
}

pub proof fn some_cue_does_the_moving(track: Track, time: Time) {
  claim track.reading_at(time).is_moving == any cue: CueNumber { track.is_moved_by(cue, time) }

  prove every index, fade in track.fades {
    if track.is_running(index, time) {
      track.reading_at(time).is_moving and track.is_moved_by(fade.cue, time)
    }
  }
}

// Lists the movements that really happen, so an interrupted fade ends early.
pub fn Track.movements(self) -> List<Movement> {
  claim every cue: CueNumber {
    every time: Time {
      @is_moved_by(cue, time) == any each in result { each.cue == cue and each.covers(time) }
    }
  }

  var movements = List<Movement>()
  for index, fade in @fades {
    invariant every each in movements {
      every time: Time {
        if each.covers(time) { @is_moved_by(each.cue, time) }
      }
    }

    invariant every done in 0..index {
      every time: Time {
        if @is_running(done, time) {
          any each in movements { each.cue == @fades[done].cue and each.covers(time) }
        }
      }
    }

    Fade { cue, start, target, .. } = fade
    is_undone = fade.is_snap() and not @has_snap_at(start)
    if fade.from == target or is_undone { continue }
    end = if fade.is_snap() { start + 1 } else { @held_until(index, fade.end()) }
    if start < end { movements.push(Movement { cue, start, end }) }
  }

  movements
}

// Returns `end`, or the time that the fade at `index` loses the control, if that's sooner.
fn Track.held_until(self, index: Size, end: Time) -> Time {
  if @fades.get(index + 1) is some(next) { min(end, next.start) } else { end }
}

// Returns the first time in `start..end` at which the level is above 0.
pub fn Track.first_above_zero(self, start: Time, end: Time) -> Time? {
  require start < end

  claim if result is some(time) { start <= time < end and @reading_at(time).level > 0 }
  claim every time: Time {
    if start <= time < (result else end) { @reading_at(time).level == 0 }
  }

  if @reading_at(start).level > 0 { return start }
  for index in max(@count_begun(start) - 1, 0)..@fades.size {
    invariant every time: Time {
      if start <= time < end and @count_begun(time) <= index { @reading_at(time).level == 0 }
    }

    fade = @fades[index]
    if fade.start >= end { break }

    first = fade.first_above_zero(max(start, fade.start))
    if first is some(time) and time < @held_until(index, end) { return time }
  }

  none
}

// Returns the first time from `start` on at which this fade, left to run, is above 0.
fn Fade.first_above_zero(self, start: Time) -> Int? {
  require @start <= start

  claim if result is some(time) { start <= time <= end_of_time and @level_at(time) > 0 }
  claim every time: Time {
    if start <= time and @level_at(time) > 0 { result is some(first) and first <= time }
  }

  if @level_at(start) > 0 { return start }
  if @target == 0 { return none }

  // The fade is rising from 0, and hasn't yet taken its first step.
  first_step = @start + Int(@duration).ceil_div(@target)
  if first_step <= @end() { first_step } else { none }
}

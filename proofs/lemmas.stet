// The lemmas that the rules in proved.stet rest on.

part of proved

proof fn shown_as_played(watched: Watched, asked: Size, elapsed_ms: Int) {
  cues = watched.cues

  require asked < cues.size, elapsed_ms >= 0

  stage = watched.show.stage_at(cues[asked].number, elapsed_ms)
  time = timeline.instant(cues, asked, elapsed_ms)
  moves = watched.moves(cues.size)
  claim stage.lamps.size == watched.lamps.size
  claim watched.on(stage).level == played.level(watched.home(), moves, time)
  claim watched.on(stage).cue == played.responsible(moves, time)
  claim watched.on(stage).is_moving == played.is_moving(watched.home(), moves, time)
}

proof fn holds_through(watched: Watched, setter: Size, count: Int, time: Int) {
  cues = watched.cues

  require setter < count <= cues.size, watched.has_begun(setter, time)
  require every later in setter + 1..count { not watched.has_begun(later, time) }

  claim played.responsible(watched.moves(count), time) == cues[setter].number
  claim played.level(watched.home(), watched.moves(count), time)
    == played.level(watched.home(), watched.moves(setter + 1), time)
  claim if watched.change_in(setter) is some(change)
      and time >= timeline.times(cues, setter).start + change.delay_ms + change.fade_ms {
    played.level(watched.home(), watched.moves(count), time) == change.level
  }

  if count > setter + 1 { holds_through(watched, setter, count - 1, time) }
}

proof fn untouched_through(watched: Watched, count: Int, time: Int) {
  require 0 <= count <= watched.cues.size
  require every index in 0..count { not watched.has_begun(index, time) }

  claim every move in watched.moves(count) { time < move.start }

  if count > 0 { untouched_through(watched, count - 1, time) }
}

proof fn slow_through(watched: Watched, count: Int, quickest: Int) {
  require 0 <= count <= watched.cues.size
  require every index in 0..count {
    if watched.change_in(index) is some(change) { change.fade_ms >= quickest }
  }

  claim every move in watched.moves(count) { move.duration >= quickest }

  if count > 0 { slow_through(watched, count - 1, quickest) }
}

proof fn own_change_stays(parts: [Part], count: Int, at: Address) {
  require 0 <= count <= parts.size

  claim if written.own_change(parts[..count], at) is some(change) {
    written.own_change(parts, at) == change
  }
}

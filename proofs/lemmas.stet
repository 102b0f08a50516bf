// The lemmas that the rules in proved.stet rest on.

part of proved

proof fn shown_as_played(watched: Watched, asked: Size, elapsed_ms: Int) {
  cues = watched.cues

  require asked < cues.size, elapsed_ms >= 0

  stage = watched.show.stage_at(cues[asked].number, elapsed_ms)
  time = timeline.instant(cues, asked, elapsed_ms)
  moves = watched.moves(cues.size)
  claim stage.lamps.size == watched.lamps.size
  claim watched.on(stage).level == played.level(watched.home(), moves, time)
  claim watched.on(stage).cue == played.responsible(moves, time)
  claim watched.on(stage).is_moving == played.is_moving(watched.home(), moves, time)
}

proof fn holds_through(watched: Watched, setter: Size, count: Int, time: Int) {
  cues = watched.cues

  require setter < count <= cues.size, watched.has_begun(setter, time)
  require every later in setter + 1..count { not watched.has_begun(later, time) }

  claim played.responsible(watched.moves(count), time) == cues[setter].number
  claim played.level(watched.home(), watched.moves(count), time)
    == played.level(watched.home(), watched.moves(setter + 1), time)
  claim if watched.change_in(setter) is some(change)
      and time >= timeline.times(cues, setter).start + change.delay_ms + change.fade_ms {
    played.level(watched.home(), watched.moves(count), time) == change.level
  }

  if count > setter + 1 { holds_through(watched, setter, count - 1, time) }
}

proof fn untouched_through(watched: Watched, count: Int, time: Int) {
  require 0 <= count <= watched.cues.size
  require every index in 0..count { not watched.has_begun(index, time) }

  claim every move in watched.moves(count) { time < move.start }

  if count > 0 { untouched_through(watched, count - 1, time) }
}

proof fn slow_through(watched: Watched, count: Int, quickest: Int) {
  require 0 <= count <= watched.cues.size
  require every index in 0..count {
    if watched.change_in(index) is some(change) { change.fade_ms >= quickest }
  }

  claim every move in watched.moves(count) { move.duration >= quickest }

  if count > 0 { slow_through(watched, count - 1, quickest) }
}

proof fn own_change_stays(parts: [Part], count: Int, at: Address) {
  require 0 <= count <= parts.size

  claim if written.own_change(parts[..count], at) is some(change) {
    written.own_change(parts, at) == change
  }
}

proof fn flagged_if_swivelled(tracks: LampTracks, time: Time, latest_cue: CueNumber) {
  claim tracks.state_at(time, latest_cue).swivels_while_lit
    == any cue: CueNumber { swivels.is_lit_swivel(tracks, cue, time) }

  // Whichever of the two is moving, some cue is moving it.
  track.some_cue_does_the_moving(tracks.pan, time)
  track.some_cue_does_the_moving(tracks.tilt, time)
}

proof fn swivels_within_its_cue(watched: Watched, cue: CueNumber, time: Time) {
  require swivels.is_lit_swivel(watched.show.tracks()[watched.lamp_index], cue, time)

  claim any slot in watched.show.slots() { slot.cue == cue and slot.start <= time <= slot.end }

  moves_fit_their_cues(Watched { ..watched, control: :pan }, watched.cues.size)
  moves_fit_their_cues(Watched { ..watched, control: :tilt }, watched.cues.size)
}

proof fn moves_fit_their_cues(watched: Watched, count: Int) {
  require 0 <= count <= watched.cues.size

  claim every move in watched.moves(count) {
    any slot in watched.show.slots() {
      slot.cue == move.cue and slot.start <= move.start and move.start + move.duration <= slot.end
    }
  }

  if count > 0 { moves_fit_their_cues(watched, count - 1) }
}

proof fn no_move_outlasts_its_sequence(watched: Watched, asked: Size) {
  require asked < watched.cues.size

  settled = timeline.settled(watched.cues, asked)
  claim every move in watched.moves(watched.cues.size) {
    move.start + move.duration <= settled or settled + 1 < move.start
  }

  moves_fit_their_cues(watched, watched.cues.size)
  sequences_are_apart(watched, asked)
}

proof fn sequences_are_apart(watched: Watched, asked: Size) {
  require asked < watched.cues.size
  decreases watched.cues.size - asked

  settled = watched.show.slots()[asked].settled
  claim every slot in watched.show.slots() { slot.end <= settled or settled + 1 < slot.start }

  if asked + 1 < watched.cues.size { sequences_are_apart(watched, asked + 1) }
}

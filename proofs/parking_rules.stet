// The rules in NOTES.md about parked lamps.

part of proved

pub proof fn a_parked_lamp_keeps_its_intensity(watched: Watched, asked: Size, elapsed_ms: Int) {
  cues = watched.cues

  require asked < cues.size, elapsed_ms >= 0

  state = watched.show.stage_at(cues[asked].number, elapsed_ms).lamps[watched.lamp_index]
  claim if watched.lamps[watched.lamp_index].parked_intensity is some(level) {
    state.intensity == Reading { level, cue: none, is_moving: false }
  }

  shown_as_played(Watched { ..watched, control: :intensity }, asked, elapsed_ms)
}

// A lamp's levels, and the cues responsible, don't depend on the other lamps. So parking one of
// those changes nothing, even if that drops a turn that a GO used to wait for.
pub proof fn parking_changes_no_other_lamp(
  one: Watched,
  other: Watched,
  asked: Size,
  elapsed_ms: Int,
) {
  cues = one.cues

  require one.is_cued_like(other), one.plot().lamp == other.plot().lamp
  require asked < cues.size, elapsed_ms >= 0

  first = one.on(one.show.stage_at(cues[asked].number, elapsed_ms))
  second = other.on(other.show.stage_at(cues[asked].number, elapsed_ms))
  claim first.level == second.level and first.cue == second.cue

  shown_alike(one, other, asked, elapsed_ms)
}

// A parked lamp's head does what it would if the lamp were released. If it's parked above 0, that's
// with no travel time.
pub proof fn a_parked_head_follows_the_cues(
  parked: Watched,
  released: Watched,
  asked: Size,
  elapsed_ms: Int,
) {
  cues = parked.cues
  lamp = parked.plot().lamp

  require parked.is_cued_like(released), parked.control is not :intensity
  require lamp.parked_intensity is some(level)
    and released.plot().lamp == Lamp {
      ..lamp,
      travel_ms: if level == 0 { lamp.travel_ms } else { none },
      parked_intensity: none,
    }

  require asked < cues.size, elapsed_ms >= 0

  first = parked.on(parked.show.stage_at(cues[asked].number, elapsed_ms))
  second = released.on(released.show.stage_at(cues[asked].number, elapsed_ms))
  claim first.level == second.level and first.cue == second.cue

  shown_alike(parked, released, asked, elapsed_ms)
}

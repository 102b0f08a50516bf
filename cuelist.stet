// Compiles a lighting cue list in which levels carry forward, and gives the stage's exact state at
// any cue, or partway through a fade. The caller keeps the clock, the controls and the output.

// A panic would end the caller's process in the middle of a rehearsal.
must not panic

import ./core/lamp { LampState, LampTracks, compile_lamps }
import ./core/plot { Cue, Lamp, Preset }
import ./core/problem { BadQuestion, Problem }
import ./core/rig { Rig }
import ./core/schedule { Position, Schedule, Slot, is_timed_as_played, is_timed_as_written }
import ./core/swivels { LitSwivel }
import ./core/turn_report { WantedTurn }
import ./core/turning { LampPlot, turning_times }
import ./core/turns { Plan, Turns }
import ./core/units { CueNumber }
import ./core/valid

// A compiled cue list. It never changes, so several threads may ask about it at once.
pub type Show { schedule: Schedule, lamps: List<LampTracks>, turns_by_lamp: List<Turns> }
  claim @turns_by_lamp.size == @lamps.size
  claim every each in @turns_by_lamp { turns.are_within(each, @schedule) }

// These let the proofs in proved.stet read a show.
pub spec fn Show.slots(self) -> [Slot] { @schedule.slots }
pub spec fn Show.tracks(self) -> [LampTracks] { @lamps }
pub spec fn Show.planned(self) -> [Turns] { @turns_by_lamp }

// The stage at one instant.
pub data Stage {
  // Every lamp, in the order that they were given.
  lamps: List<LampState>,
  // The last cue to have started. It's the one that was asked about, or a follow-on after it.
  latest_cue: CueNumber,
  // True once the manual cue and all its follow-ons have ended, and so have the turns that begin
  // before the next manual cue. No level changes until the next GO.
  is_settled: Bool,
}

// How long a cue takes, counted from its start.
pub data CueTiming {
  cue: CueNumber,
  is_manual: Bool,
  // Until its own last part ends.
  length_ms: Int,
  // Until the stage is settled, which includes the follow-ons, any earlier cue that's running, and
  // the turns that begin before the next manual cue.
  settles_after_ms: Int,
}

// True if the show has the plot's cues and lamps, in order, and they do what playing it would.
pub spec fn Show.plays(self, lamps: [Lamp], presets: [Preset], cues: [Cue]) -> Bool {
  is_timed_as_written(@schedule.slots, cues)
    and is_timed_as_played(@schedule.slots, cues, turning_times(lamps, presets, cues))
    and @lamps.size == lamps.size
    and @turns_by_lamp.size == lamps.size
    and every index, lamp in lamps {
      plot = LampPlot { lamp, presets, cues }
      @lamps[index].plays(plot, turning_times(lamps, presets, cues))
        and turns.are_plotted(@turns_by_lamp[index], plot, cues.size)
    }
}

// The cues are in the order that they're played, and their numbers have to rise.
export fn Show.compile(lamps: [Lamp], presets: [Preset], cues: [Cue]) -> Show fails Problem {
  claim succeeds == valid.is_valid_plot(lamps, presets, cues)
  claim if succeeds { result.plays(lamps, presets, cues) }

  var rig = Rig.new(lamps, presets)
  without_turns = Schedule.new(cues, [])
  rig.add_cues(cues, without_turns)

  // Turns are planned before any GO waits for them, and the changes are placed after.
  plan = Plan.new(rig, without_turns, proof_only(cues))
  schedule = without_turns.waiting_for(cues, plan.turning_ms)
  tracks = compile_lamps(rig, plan, schedule, proof_only(cues))
  Show { schedule, lamps: tracks, turns_by_lamp: plan.by_lamp }
}

// Returns the stage `elapsed_ms` after a cue starts, as if the show had been played from the top
// with each manual cue allowed to finish. Follow-ons start as their time comes, and manual cues
// don't.
export fn Show.stage_at(self, cue: CueNumber, elapsed_ms: Int) -> Stage fails BadQuestion {
  claim succeeds == (elapsed_ms >= 0 and @schedule.slots.any(slot => slot.cue == cue))
  claim if succeeds {
    position = @schedule.locate(cue, elapsed_ms)
    result.lamps == @lamps.map(lamp => lamp.state_at(position.time, position.latest_cue))
      and result.latest_cue == position.latest_cue
      and result.is_settled == position.is_settled
  }

  Position { time, latest_cue, is_settled } = @schedule.locate(cue, elapsed_ms)
  Stage { lamps: @lamps.map(lamp => lamp.state_at(time, latest_cue)), latest_cue, is_settled }
}

// Lists the cues in order.
export fn Show.timings(self) -> List<CueTiming> {
  @schedule.slots.map(slot => CueTiming {
    cue: slot.cue,
    is_manual: slot.is_manual,
    length_ms: slot.end - slot.start,
    settles_after_ms: slot.settled - slot.start,
  })
}

// Checks the whole show, and lists each cue that swivels a lamp while it's lit. This finds the
// snaps and brief overlaps that a caller's frames could fall either side of. The list is in cue
// order. A cue's lamps are in the order that they were given to `compile`, whatever their numbers.
export fn Show.lit_swivels(self) -> List<LitSwivel> { swivels.find_all(@schedule, @lamps) }

// Lists every turn that a cue wants, whether or not there's time for it. The list is in cue
// order, and a cue's lamps are in the order that they were given to `compile`.
export fn Show.turns(self) -> List<WantedTurn> {
  turn_report.list_all(@schedule, @lamps, @turns_by_lamp)
}

// Describes a mistake in the plot, for the person who has to mend it.
export fn problem_text(problem: Problem) -> Text { "{problem}" }

// Describes why a question was refused.
export fn bad_question_text(question: BadQuestion) -> Text { "{question}" }

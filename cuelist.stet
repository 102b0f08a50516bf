// Compiles a lighting cue list in which levels carry forward, and gives the stage's exact state at
// any cue, or partway through a fade. The caller keeps the clock, the controls and the output.

import ./core/lamp { LampState, LampTracks }
import ./core/plot { Cue, Lamp }
import ./core/problem { BadQuestion, Problem }
import ./core/rig { Rig }
import ./core/schedule { Schedule }
import ./core/units { CueNumber }

// A compiled cue list. It never changes, so several threads may ask about it at once.
pub type Show { schedule: Schedule, lamps: List<LampTracks> }

// The stage at one instant.
pub data Stage {
  // Every lamp, in the order that they were given.
  lamps: List<LampState>,
}

// The cues are in the order that they're played, and their numbers have to rise.
export fn Show.compile(lamps: [Lamp], cues: [Cue]) -> Show fails Problem {
  var rig = Rig.new(lamps)
  schedule = Schedule.new(cues)
  for index, cue in cues { rig.add_cue(cue, schedule.slots[index]) }
  Show { schedule, lamps: rig.lamps.map((number, moves) => LampTracks.new(number, moves)) }
}

// Returns the stage `elapsed_ms` after a cue starts, as if the show had been played from the top
// with each manual cue allowed to finish.
export fn Show.stage_at(self, cue: CueNumber, elapsed_ms: Int) -> Stage fails BadQuestion {
  time = @schedule.time_at(cue, elapsed_ms)
  Stage { lamps: @lamps.map(lamp => lamp.state_at(time)) }
}

// Describes a mistake in the plot, for the person who has to mend it.
export fn problem_text(problem: Problem) -> Text { "{problem}" }

// Describes why a question was refused.
export fn bad_question_text(question: BadQuestion) -> Text { "{question}" }

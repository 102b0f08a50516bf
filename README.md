# Jump to any lighting cue

A library for a C++ rehearsal program. It compiles a cue list in which levels carry forward, with
delays, overlapping fades, shared presets and follow-ons. Asked about any cue and elapsed time, it
returns every lamp's level and the cue responsible, and flags lamps that swivel while lit. It can also
turn a moving lamp's head in the dark, ready for the cue that brings it up, and park a lamp at one
intensity. Your program keeps the clock, the controls and the output to the lights.

## Try it

    stet release cuelist.stet --lib c -o dist/c
    c++ -std=c++20 -O2 -Idist/c hosts/cpp/rehearse.cpp dist/c/libcuelist.a -pthread -o dist/rehearse
    dist/rehearse          # lists a storm scene's cues, turns and lit swivels
    dist/rehearse 2 9.1    # shows the stage 9.1 seconds into cue 2

## Use it
Include hosts/cpp/cuelist.hpp, and compile as above. The generated dist/c/cuelist.h describes each
field.

```cpp
#include <cstdio>

#include "cuelist.hpp"

using namespace cuelist;

int main() {
  std::vector<Lamp> lamps = {fixed_lamp(1), moving_lamp(2, 32768, 32768)};
  std::vector<Preset> presets = {{7, {intensity(1, 40000), intensity(2, full)}}};
  std::vector<Cue> cues = {
    {1_cue, manual(), {{.fade_ms = 4000, .recalls = {{.preset = 7}}}}},
    {1.5_cue, after_start(2000), {{.fade_ms = 1000, .settings = {intensity(1, 0), pan(2, 0)}}}},
  };

  Show show(lamps, presets, cues);
  for (const LampState &state : show.stage_at(1.5_cue, 500).lamps) {
    std::printf("%d %s\n", state.intensity.level, state.swivels_while_lit ? "swivels" : "ok");
  }
  // 10000 ok
  // 40959 swivels
}
```

| Call | What it gives |
|-|-|
| `Show(lamps, presets, cues)` | A compiled show, which threads may share. A mistake in the plot throws `BadPlot`, with its place. |
| `stage_at(cue, elapsed_ms)` | Each lamp's intensity, pan and tilt, the cue responsible for each, the swivel flag, and the cue that it's prepared for. Also the latest cue to have started, and whether the stage has settled. An unknown cue or a negative time throws `BadQuestion`. |
| `timings()` | How long each cue lasts, and how long after its start the stage settles. |
| `lit_swivels()` | Each cue that swivels a lit lamp, and when. It finds the snaps that your frames would miss. |
| `turns()` | Each turn in the dark that a cue wants, and either where it begins or how late it would be. |

- **Levels** run from 0 to 65535, and waits, delays and fades are whole milliseconds, from 0 to
  2^32 - 1. A cue's number has up to three decimal places, and the numbers have to rise. Write it
  as `12.5_cue`, or read it from text with `parse_cue`.
- **A cue** has parts, each with its own delay and fade. Its own settings beat its presets, and a
  later preset beats an earlier one. It can take just some lamps from a preset.
- **A follow-on** starts a set time after the cue before it starts or ends. So it can interrupt a
  fade, which it takes over from its current level when its own delay is up.
- **To play,** call `stage_at` each frame with the time since GO. Follow-ons start as their time
  comes, and the next manual cue waits. For a GO before the stage has settled, see "Press GO early".

With 2,000 moving lamps, 3,000 cues and 1.8 million changes, compiling takes about 0.4 s, and a
stage about 1 ms, with or without travel times. Compiling needs about 60 bytes for each change, and
as much again for each turn. Every level that a cue recalls is a change. So if all those cues recalled
every control of that rig, it would need 1 GB.

## Press GO early
A GO is *early* if the stage hasn't settled: a cue or a turn is still running, or a follow-on is
waiting. It starts the cue after the stage's `latest_cue`, whether that's a manual cue or a waiting
follow-on. Compile again with that cue timed to start at the GO, and play on in the new show.

```cpp
// You're playing `show`, which was compiled from `cues`, and are `elapsed_ms` into cues[playing].
Stage stage = show.stage_at(cues[playing].number, elapsed_ms);
size_t latest = playing;
while (cues[latest].number != stage.latest_cue) latest++;
if (latest + 1 == cues.size()) return;  // There's no cue left to start.

if (!stage.is_settled) {
  // Both cues settle at the same moment, so this is how long after the one the other started.
  auto timings = show.timings();
  int64_t started_ms = timings[playing].settles_after_ms - timings[latest].settles_after_ms;
  cues[latest + 1].trigger = after_start(elapsed_ms - started_ms);
  show = Show(lamps, presets, cues);
}
playing = latest + 1;
elapsed_ms = 0;
```

- **A waiting follow-on** starts at the GO. If cue 2 follows 60 s after cue 1 starts or ends, a GO 3 s
  into cue 1 makes its trigger `after_start(3000)`. Its own follow-ons count from its new time, and the
  next manual cue still waits for its own GO.
- **A GO can't skip a waiting follow-on.** A later cue would need a negative wait, which throws
  `BadPlot`. Press GO once for each cue, or jump.
- **Nothing jumps.** Every stage before the GO is the same in both shows, and every level carries on
  from where it is, unless a cue snaps it.
- **Keep the changed cues** for the next early GO, and the original cues and show for jumping.

## Move in black
If a cue brings up a dark lamp and aims it, the audience sees the beam swing into place. To stop that,
give the lamp a *travel time*: how long its head needs to go from 0 to 65535, from 1 to 2^32 - 1 ms.
The library then makes the cue's pan and tilt changes beforehand, in the dark. That's a *turn*.

```cpp
Show show({moving_lamp(1, 0, 0, /*travel_ms=*/3000)}, {}, {
  {1_cue, manual(), {{.settings = {intensity(1, full)}}}},
  {2_cue, manual(), {{.fade_ms = 2000, .settings = {intensity(1, 0)}}}},
  {3_cue, manual(), {{.fade_ms = 4000, .settings = {intensity(1, full), pan(1, 43690)}}}},
});

WantedTurn turn = show.turns()[0];                      // for cue 3 and lamp 1, 2000 ms long
if (turn.outcome.kind == cuelist_TurnOutcome_made) {    // otherwise, see turn.outcome.too_late
  auto [cue, elapsed_ms] = turn.outcome.made;           // it begins 2000 ms into cue 2
  LampState halfway = show.stage_at(cue, elapsed_ms + 1000).lamps[0];
  std::printf("%d\n", halfway.pan.level);               // 21845, and prepared_for is cue 3
}
```

- **Which lamps.** A cue wants a turn if the earlier cues leave the lamp at intensity 0, and it sets or
  recalls both an intensity above 0 and a new pan or tilt. For a sweep that's meant to be seen, put the
  pan or the tilt in a part with `.is_live = true`, and there's no turn.
- **How long.** The turn ignores the cue's delays and fades. Pan and tilt fade together, for the travel
  time × the larger distance ÷ 65535, rounded up.
- **When.** It begins as soon as the earlier cues have left the lamp dark for good, and their last pan
  and tilt changes have ended. That may be many cues earlier. If a cue was about to bring the lamp up,
  and is taken over before it has lit it, the turn also waits for the first change that puts it out.
- **Waiting.** The stage isn't settled until the turn ends, so a manual cue's turn always fits, unless
  it's the first cue. A follow-on never waits.
- **Too little time.** If a turn would end after its cue starts, `turns()` gives its whole length, and
  how many milliseconds too late it would end. If it can begin before the cue starts, it's *cut short*:
  it runs as the whole turn would, and the head stops as the cue starts. Otherwise none of it is made.
  Either way, the cue's pan and tilt changes run as written, from wherever the head is.
- **On the stage.** From the turn's first instant, its cue is responsible for the controls that it
  sets. The lamp's `prepared_for` names that cue until it starts.

## Park a lamp
To hold a lamp at one intensity whatever cue you jump to, give it a *parked intensity*, from 0 to 65535,
and compile again with the same cues and presets. Any lamp can be parked, fixed or moving.

```cpp
lamps[0].parked_intensity = 30000;         // working light, or 0 to keep it dark
show = Show(lamps, presets, cues);

lamps[0].parked_intensity = std::nullopt;  // released
show = Show(lamps, presets, cues);
```

- **On every stage** the lamp has that intensity. It's never moving, and no cue is responsible for it.
- **Cues and presets** may still set it. They're checked for mistakes, and take their time, as ever.
- **The head** goes on following the cues. A swivel is flagged just if the lamp is parked above 0.
- **Parked at 0,** it makes the turns that it would if it were released.
- **Parked above 0,** it's never dark, so no cue wants a turn for it. Its pan and tilt run as written,
  as if it had no travel time, and the stage doesn't wait for it to turn. So where it would have turned
  ahead, parking or releasing it finds the head somewhere else.

## What's proved
These hold for every plot that's accepted. The proofs are in proved.stet and proofs/. They don't cover
changing over to a newly compiled show at an early GO, which is only tested.

A *plot* is your lamps, presets and cues. A *control* is one lamp's intensity, pan or tilt, and a *snap*
is a change with no fade time. A turn counts as its cue's change, begun early. No cue counts as changing
a parked intensity.
- **Jumping gives what playing gives.** Compile a plot and ask about any cue and elapsed time. The
  stage has every lamp, in the order given, and each control has the level, the cue and the motion
  that playing the written cues, settings and presets would give it. The latest cue, whether the
  stage has settled, and `timings()` are as they'd be played too.
- **Cues are timed as written.** Each lasts as long as its longest part, and each follow-on starts
  exactly when it's written to. A manual cue starts only after every earlier cue and turn has ended,
  and no elapsed time starts a later one.
- **A level holds.** A control keeps its starting level until a cue begins to change it. It then names
  that cue, and has the written level from the end of the fade, until a later cue begins to change it.
  No preset displaces a cue's own setting.
- **A settled stage holds.** Once `is_settled` is true, no longer elapsed time changes a level or its
  cue, and from the next millisecond nothing is moving.
- **A fade doesn't jump.** It starts from wherever the earlier cues have put the control. If a control
  has no snaps, it never steps further in a millisecond than its quickest fade or turn would over the
  whole range.
- **Lit swivels are flagged.** A lamp is flagged just when it's lit and its pan or tilt is moving. One
  that's lit for two milliseconds running, and points somewhere else in the second, is flagged in at
  least one. A control isn't moving if it's where it was a millisecond ago, and no cue is fading it
  elsewhere.
- **The report agrees with the stage.** Jumping to an entry of `lit_swivels()` shows its lamp flagged.
  If any stage flags a lamp, the report has that lamp by then, under a cue that's still running.
- **A turn is never seen.** Throughout a turn, whole or cut short, the lamp is dark and the stage
  isn't settled. A wanted turn is made just if it can begin before its cue starts, and runs until it
  ends or the cue starts. Only a follow-on or the first cue can be too soon for the whole turn.
- **A turn keeps its pace.** Until it stops, each control that its cue sets is on the straight line of
  the whole turn, from where the earlier cues leave it, and names that cue. No later cue interrupts it.
- **A turn that's cut short leaves the head where it has got to,** until its cue or a later one changes
  it. A fade starts from there. A snap jumps the rest of the way, even if the lamp is lit by then.
- **Travel times change no intensity,** nor the cue responsible for it, at any cue and elapsed time.
- **Turns are shown and reported.** A lamp is prepared for a cue from the moment that its turn begins
  until that cue starts, and otherwise for none. `turns()` has every wanted turn and no others, each
  with its length, and where it begins or how late it is.
- **A parked lamp holds.** At every cue and elapsed time it has its parked intensity, which isn't
  moving and names no cue.
- **Parking changes no other lamp's levels,** nor the cues responsible, at any cue and elapsed time.
- **A parked lamp's head follows the cues.** Its pan and tilt have the levels and the cues that they'd
  have if it were released, except that a lamp that's parked above 0 makes no turns.
- **Only mistakes are refused.** A plot is accepted just when it has none of the mistakes in NOTES.md.
  Finding an unknown control or trigger, or a number out of range, is the header's job, and is only
  tested. A question is refused just for an unknown cue or a negative time.
- **No plot or question makes the library panic.**

### Where the proofs stop
- They take their meaning of playing from four definitions: core/timeline.stet for when cues run,
  core/written.stet for what they ask of a control, core/turning.stet for which turns they want and
  when, and for what parking does, and core/played.stet for how a control fades. core/valid.stet
  defines a mistake. Only tests, and reading those files, show that they're what a lighting designer
  means.
- In that playing, the operator presses GO as soon as the stage has been at rest for a millisecond.
- They're about the levels that the library gives, and not where a real head is. If a cue moves a head
  faster than its travel time allows, it can still be swinging when the lamp lights, with no flag.
- They end at the library's C interface, so they don't cover cuelist.hpp.
- Running out of memory still ends the process. So does passing a malformed struct straight to
  cuelist.h, such as one with an invalid `kind`, which cuelist.hpp refuses with `BadPlot`.

## What's only tested
- **The definitions, and an operator who waits longer.** Stages and reports are compared, on generated
  plots, with a separate desk that plays every millisecond from the top.
- **An early GO.** Every cue of generated plots gets a GO at every millisecond that's early, whether
  it's manual or a waiting follow-on. In the newly compiled show, every stage before the GO has to be
  the same as in the old one, and every level has to carry on from where it is, unless a cue snaps it.
- **The rest of the stage, when a lamp is parked.** Generated plots are compared with and without
  parking, to check that the other lamps' motion, flags and `prepared_for` stay the same too.
- **The order of `lit_swivels()` and `turns()`,** that they have no repeats, and which of two running
  cues a lit swivel names.
- **What a refusal says.** Each kind of mistake has an example, and most are also put at random places
  in generated plots.
- **The C++ header.** test/hosts.sh tests that it passes on recalls, triggers, cue numbers, travel
  times, parked intensities and live parts intact, that it refuses levels and times that are out of
  range and controls and triggers that are unknown, that it frees all that the library allocates, and
  that threads can share a show. It also runs the large shows, and prints their times without judging
  them.

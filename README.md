# Jump to any lighting cue

This is a library for a C++ program that runs technical rehearsals. A lighting cue records only what
changes, so jumping to one means working out what all the earlier cues have left behind. The library
compiles the cue list once. Asked about any cue and elapsed time, it gives every lamp's levels and the
cue responsible for each, and flags lamps that swivel while lit. Your program keeps the clock, the
buttons and the output to the lights.

## Run it
Save this as example.cpp at the top of the project.

```cpp
#include <cstdio>

#include "cuelist.hpp"

using namespace cuelist;

int main() {
  std::vector<Lamp> lamps = {fixed_lamp(1), moving_lamp(2, 32768, 32768)};
  std::vector<Preset> presets = {{7, {intensity(1, 40000), intensity(2, full)}}};
  std::vector<Cue> cues = {
    // Cue 1 fades up to preset 7 in four seconds.
    {1_cue, manual(), {{.fade_ms = 4000, .recalls = {{.preset = 7}}}}},
    // Halfway through that, cue 1.5 starts to fade lamp 1 out and swing lamp 2 round.
    {1.5_cue, after_start(2000), {{.fade_ms = 1000, .settings = {intensity(1, 0), pan(2, 0)}}}},
  };

  Show show(lamps, presets, cues);
  for (const LampState &state : show.stage_at(1.5_cue, 500).lamps) {
    std::printf("%d %s\n", state.intensity.level, state.swivels_while_lit ? "swivels" : "ok");
  }
}
```

Run these commands there. The first also proves and tests the library, which can take a few minutes.

```sh
stet release cuelist.stet --lib c -o dist/c
c++ -std=c++20 -O2 -Ihosts/cpp -Idist/c example.cpp dist/c/libcuelist.a -pthread -o dist/example
dist/example
```

The example prints each lamp's intensity half a second into cue 1.5.

```text
10000 ok
40959 swivels
```

For a longer demo, compile hosts/cpp/rehearse.cpp in place of example.cpp. It lists a storm scene's
cues, and with the arguments `2 9.1` it shows the lamps 9.1 seconds into cue 2.

## Write a plot
A *plot* is your lamps, presets and cues. Its times are whole milliseconds, from 0 to 2^32 - 1.

- **A lamp** has an intensity, and is *lit* when that's above 0. A moving lamp also has a *head*, with
  a pan and a tilt. Each of the three is a *control*, with a *level* from 0 to 65535. Before the first
  cue, a lamp is dark, and its head points at the *home* that you give it.
- **A preset** is a list of levels that cues share. A cue can *recall* all of it, or just some lamps.
- **A cue** has a number with up to three decimal places, written as `12.5_cue` or read by `parse_cue`.
  It has *parts*, each with its own delay and fade time, and lasts as long as the longest. A change
  with no fade time is a *snap*. A cue's own settings beat its presets, and a later preset beats an
  earlier one.
- **A manual cue** waits for the operator to press GO. A *follow-on* starts by itself, a set time after
  the cue before it starts or ends. So it can interrupt a fade, which it takes over when its own delay
  is up.

## Ask about the show
The *stage* is the state of every lamp at one instant. It has *settled* once nothing is left to happen
before the next GO. To play a show, call `stage_at` each frame with the time since GO.

| Call | What it does |
|-|-|
| `Show(lamps, presets, cues)` | It compiles a show, which threads may share. A mistake in the plot throws `BadPlot`, with its place. NOTES.md lists the mistakes. |
| `stage_at(cue, elapsed_ms)` | It gives the stage, the latest cue to have started, and whether the stage has settled. Follow-ons start as their time comes, and the next manual cue waits. An unknown cue or a negative time throws `BadQuestion`. |
| `timings()` | It says how long each cue lasts, and how long after its start the stage settles. |
| `lit_swivels()` | It lists each cue that swivels a lit lamp, and when, including snaps that your frames would miss. |

The generated dist/c/cuelist.h describes each field, and NOTES.md has the finer rules.

With 2,000 moving lamps, 3,000 cues and 1.8 million changes, compiling takes about 0.4 s, and a stage
about 1 ms. Compiling needs about 60 bytes for each change, counting every level that a cue recalls.
If all those cues recalled every control, it would take a few seconds and 1 GB.

## Turn a head in the dark
If a cue brings up a dark lamp and aims it, the audience sees the beam swing into place. To stop that,
give the lamp a *travel time*, as in `moving_lamp(1, 0, 0, 3000)`. That's how many milliseconds its
head needs to go from 0 to 65535. The library then makes the cue's pan and tilt changes beforehand,
which is called a *turn*. Each needs about as much memory as a change.

- **A cue wants a turn** if the earlier cues leave the lamp dark, and it sets or recalls both an
  intensity above 0 and a new pan or tilt. For a sweep that's meant to be seen, put the pan or the tilt
  in a part with `.is_live = true`.
- **The turn begins** once the lamp is out and its head is free, which may be many cues earlier. Pan
  and tilt fade together, for the travel time × the larger distance ÷ 65535, rounded up.
- **The cue is responsible** for the controls that it turns from that first instant, and the lamp's
  `prepared_for` names the cue until it starts.
- **A whole turn** ends by the time its cue starts, and replaces the cue's pan and tilt changes. The
  stage doesn't settle until it ends, so only a follow-on or the first cue can come too soon for one.
- **A late turn** is *cut short*. It keeps the whole turn's pace, and stops as its cue starts. If it
  can't begin before then, it doesn't run at all. Either way, the cue's pan and tilt changes run as
  written, from wherever the head is.
- **`turns()` lists** every wanted turn, with its full length. A whole turn's outcome is `made`, with
  where it begins. Any other's is `too_late`, with how many milliseconds late it would end.

## Park a lamp
To hold any lamp at one intensity whatever cue you jump to, *park* it. Set its `parked_intensity` to a
level, or to `std::nullopt` to release it, and compile again.

That intensity is never moving, no cue is responsible for it, and it decides whether a swivel is
flagged. The head goes on following the cues. Parked at 0, it turns just as if it were released.
Parked above 0, the lamp is never dark, so its head behaves as if it had no travel time.

## Press GO early
A GO is *early* if the stage hasn't settled. It starts the cue after the stage's `latest_cue`, whether
that's a manual cue or a waiting follow-on. Compile again with that cue timed to start at the GO, and
play on in the new show. This goes in your handler for GO.

```cpp
// You're playing `show`, which was compiled from `cues`, and are `elapsed_ms` into cues[playing].
Stage stage = show.stage_at(cues[playing].number, elapsed_ms);
size_t latest = playing;
while (cues[latest].number != stage.latest_cue) latest++;
if (latest + 1 == cues.size()) return;  // There's no cue left to start.

if (!stage.is_settled) {
  // Both cues settle at the same moment, so this is how long after the one the other started.
  auto timings = show.timings();
  int64_t started_ms = timings[playing].settles_after_ms - timings[latest].settles_after_ms;
  cues[latest + 1].trigger = after_start(elapsed_ms - started_ms);
  show = Show(lamps, presets, cues);
}
playing = latest + 1;
elapsed_ms = 0;
```

The cue's own follow-ons count from its new time. A GO can't skip a waiting follow-on, since a later
cue would need a negative wait, which throws `BadPlot`. Keep the changed cues for the next early GO,
and the original cues and show for jumping.

## What's proved
`stet prove` proves these for every plot, in proved.stet and proofs/.

- **Jumping gives what playing gives.** That covers each control's level, cue and motion, the latest
  cue, whether the stage has settled, and `timings()`. Cues are timed as written, and no preset
  displaces a cue's own setting.
- **A level holds,** and names the cue that set it, until a later cue begins to change it. Once the
  stage has settled, no level changes until the next GO.
- **A fade doesn't jump.** It starts from where the control is. A control with no snaps never steps
  further in a millisecond than its quickest fade or turn would over the whole range.
- **A lamp is flagged just when it's lit and its head is moving.** One that's lit for two milliseconds
  running, and points somewhere else in the second, is flagged in at least one. A control that has
  stayed put, with no cue fading it elsewhere, isn't moving.
- **`lit_swivels()` agrees with the stage.** Jumping to an entry shows its lamp flagged, and any lamp
  that's flagged is listed by then, under a cue that's still running.
- **Turns follow the rules above, and are never seen.** The lamp is dark throughout, and no later cue
  interrupts one. Travel times change no intensity, nor the cue responsible for it.
- **Parking follows the rules above,** for the lamp's intensity, its flag, and its head's levels and
  cues. It changes no other lamp's levels, nor the cues responsible.
- **A plot is refused just if it has a mistake,** and a question just for an unknown cue or a negative
  time. Nothing makes the library panic. The C++ header's own refusals are only tested.

The proofs have these limits.
- They take the meaning of playing, and of a mistake, from five definitions in core/: timeline.stet,
  written.stet, turning.stet, played.stet and valid.stet. There the operator presses GO as soon as the
  stage has been at rest for a millisecond.
- They're about levels, and not where a real head is. A change takes its written time however slow the
  head, which can still be swinging when the lamp lights, with no flag.
- They end at the C interface. Running out of memory still ends the process, and so does bypassing
  cuelist.hpp with a malformed struct, such as one with an invalid `kind`.

## What's only tested
`stet test --scripts` runs these.

- **The definitions, and an operator who waits longer,** are checked by comparing generated plots with
  a separate model of a desk, which plays every millisecond from the top. That also checks that the two
  reports are in order and have no repeats, and which of two running cues a lit swivel names.
- **An early GO** is pressed at every early millisecond of generated plots. No stage before it may
  change, and no level may jump unless a cue snaps it.
- **Parking** is checked to leave the other lamps' motion, flags and `prepared_for` alone.
- **What a refusal says** is checked by examples, and by putting mistakes into generated plots.
- **The C++ header** is checked to pass plots on intact, to refuse numbers that are out of range and
  unknown controls and triggers, to free what the library allocates, and to let threads share a show.
  The example above is run too, and so are some large shows, whose times are printed but not judged.

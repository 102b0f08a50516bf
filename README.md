# Jump to any lighting cue

A library for a C++ rehearsal program. It compiles a cue list in which levels carry forward, with
delays, overlapping fades, shared presets and follow-ons. Asked about any cue and elapsed time, it
returns every lamp's level and the cue responsible, and flags lamps that swivel while lit. Your
program keeps the clock, the controls and the output to the lights.

## Try it

    stet release cuelist.stet --lib c -o dist/c
    c++ -std=c++20 -O2 -Idist/c hosts/cpp/rehearse.cpp dist/c/libcuelist.a -pthread -o dist/rehearse
    dist/rehearse          # lists a storm scene's cues, and its one lit swivel
    dist/rehearse 2 9.1    # shows the stage 9.1 seconds into cue 2

## Use it
Include hosts/cpp/cuelist.hpp, and compile as above. The generated dist/c/cuelist.h describes each
field.

```cpp
#include <cstdio>

#include "cuelist.hpp"

using namespace cuelist;

int main() {
  std::vector<Lamp> lamps = {fixed_lamp(1), moving_lamp(2, 32768, 32768)};
  std::vector<Preset> presets = {{7, {intensity(1, 40000), intensity(2, full)}}};
  std::vector<Cue> cues = {
    {1_cue, manual(), {{.fade_ms = 4000, .recalls = {{.preset = 7}}}}},
    {1.5_cue, after_start(2000), {{.fade_ms = 1000, .settings = {intensity(1, 0), pan(2, 0)}}}},
  };

  Show show(lamps, presets, cues);
  for (const LampState &state : show.stage_at(1.5_cue, 500).lamps) {
    std::printf("%d %s\n", state.intensity.level, state.swivels_while_lit ? "swivels" : "ok");
  }
  // 10000 ok
  // 40959 swivels
}
```

| Call | What it gives |
|-|-|
| `Show(lamps, presets, cues)` | A compiled show, which threads may share. A mistake in the plot throws `BadPlot`, with its place. |
| `stage_at(cue, elapsed_ms)` | Each lamp's intensity, pan and tilt, the cue responsible for each, and the swivel flag. Also the latest cue to have started, and whether the stage has settled. An unknown cue or a negative time throws `BadQuestion`. |
| `timings()` | How long each cue lasts, and how long after its start the stage settles. |
| `lit_swivels()` | Each cue that swivels a lit lamp, and when. It finds the snaps that your frames would miss. |

- **Levels** run from 0 to 65535, and times are whole milliseconds. A cue's number has up to three
  decimal places, and the numbers have to rise.
- **A cue** has parts, each with its own delay and fade. Its own settings beat its presets, and a
  later preset beats an earlier one. It can take just some lamps from a preset.
- **A follow-on** starts a set time after the cue before it starts or ends. So it can interrupt a
  fade, which it takes over from its current level when its own delay is up.
- **To play,** call `stage_at` each frame with the time since GO. Follow-ons start as their time
  comes, and the next manual cue waits. For a GO before the stage has settled, compile again with
  that cue's trigger as `after_start(ms)`, counted from the start of the cue before it. Keep the
  original show for jumping.

With 2,000 moving lamps, 3,000 cues and 1.8 million changes, compiling takes about 0.4 s, and a
stage about 1 ms.

## What's proved
These hold for every plot that's accepted. A *control* is one lamp's intensity, pan or tilt.
- Each cue lasts as long as its longest part, and each follow-on starts exactly when it's written
  to. A manual cue starts only after every earlier cue has ended, and no elapsed time starts a later
  one. A question is refused only for an unknown cue or a negative time.
- Given the changes that the cues make to a control, looking it up at any instant gives the level
  and the cue that playing those changes would, as core/played.stet defines playing.
- In that playing, a level holds, and names the cue that set it, until a later cue begins to change
  it. A fade that interrupts another starts from the current level. If a control has no snaps, it
  never steps further in a millisecond than its quickest fade would over the whole range.
- A lamp that's lit for two milliseconds running, and turns between them, is flagged in at least one.
  A lamp isn't flagged while it's dark, or between its moves.
- No plot or question makes the library panic. Running out of memory still ends the process, and so
  does a C struct that's malformed, such as one with an invalid `kind`.

## What's only tested
Working out each control's changes from the cues' settings and presets is only tested. So jumping as
a whole is compared, on generated shows, with a separate desk that plays every millisecond from the
top. That also tests `lit_swivels`, the latest cue, and when the stage settles. Which plots are
refused, and the C++ header, are tested by examples. test/hosts.sh runs the C++ tests.

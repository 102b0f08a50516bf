// What the C++ tests share.
#pragma once

#include "../check.hpp"
#include "../cuelist.hpp"

using namespace cuelist;

// Defines a test, and adds it to those that main runs.
#define TEST(name)                                    \
  static void name();                                 \
  static const bool name##_is_added = add_test(name); \
  static void name()

bool add_test(void (*test)());

inline const std::vector<Lamp> lamps = {fixed_lamp(1), fixed_lamp(2), moving_lamp(30, 500, 600)};

// The plot is freed as this returns, so the show has to stand alone.
inline Show sample() {
  return Show(lamps, {{7, {intensity(1, 1000), intensity(2, 2000), tilt(30, 0)}}}, {
    {1_cue, manual(), {{.fade_ms = 1000, .recalls = {{7, std::vector<int64_t>{1}}}}}},
    {1.5_cue, after_start(300), {{.delay_ms = 100, .fade_ms = 100, .settings = {intensity(1, 0)}}}},
    {2_cue, after_end(50), {{.settings = {intensity(30, full)}}}},
    {3_cue, manual(), {{.fade_ms = 10, .settings = {pan(30, 700)}}, {.delay_ms = 20, .recalls = {{7}}}}},
  });
}

inline bool reads(const Reading &reading, uint16_t level, CueNumber cue) {
  return reading.level == level && reading.cue.is_some && reading.cue.value == cue;
}

inline std::optional<BadPlot> refusal_of(const std::vector<Lamp> &rig, const std::vector<Preset> &presets,
                                         const std::vector<Cue> &cues) {
  try {
    Show show(rig, presets, cues);
    return std::nullopt;
  } catch (const BadPlot &error) {
    return error;
  }
}

// What the refusal says, or "accepted".
inline std::string mistake_in(const std::vector<Lamp> &rig, const std::vector<Preset> &presets,
                              const std::vector<Cue> &cues) {
  std::optional<BadPlot> error = refusal_of(rig, presets, cues);
  return error ? error->what() : "accepted";
}

// Runs shows that are larger than an opera's, checks their levels, and prints how long they take.
#include <chrono>
#include <random>

#include "check.hpp"
#include "cuelist.hpp"

using namespace cuelist;

namespace {

template <class Work>
auto timed(const char *name, Work work) {
  auto start = std::chrono::steady_clock::now();
  auto result = work();
  std::chrono::duration<double, std::milli> taken = std::chrono::steady_clock::now() - start;
  std::printf("%9.1f ms  %s\n", taken.count(), name);
  return result;
}

// Each cue sets the intensity of a tenth of the lamps, and aims them from a preset.
void a_large_rig(std::optional<int64_t> travel_ms, bool has_parked_lamps = false) {
  constexpr int lamp_count = 2000, cue_count = 3000, group_size = 200, preset_count = 100;
  std::mt19937 random(1);
  auto any_level = [&] { return uint16_t(random() % 2 ? random() : 0); };

  std::vector<Lamp> lamps;
  for (int lamp = 0; lamp < lamp_count; lamp++) lamps.push_back(moving_lamp(lamp, 0, 0, travel_ms));
  if (has_parked_lamps) {
    for (int lamp = 0; lamp < lamp_count; lamp += 2) lamps[lamp].parked_intensity = lamp % 4 ? lamp : 0;
  }

  std::vector<Preset> presets;
  for (int number = 0; number < preset_count; number++) {
    Preset &preset = presets.emplace_back(Preset{number, {}});
    for (int lamp = 0; lamp < lamp_count; lamp++) {
      preset.settings.insert(preset.settings.end(), {pan(lamp, any_level()), tilt(lamp, any_level())});
    }
  }

  std::vector<Cue> cues;
  for (int number = 0; number < cue_count; number++) {
    Part part = {.delay_ms = uint32_t(random() % 3000), .fade_ms = uint32_t(random() % 9000)};
    std::vector<int64_t> group;
    int first = int(random() % (lamp_count - group_size + 1));
    for (int lamp = first; lamp < first + group_size; lamp++) {
      part.settings.push_back(intensity(lamp, any_level()));
      group.push_back(lamp);
    }
    part.recalls = {{number % preset_count, group}};
    cues.push_back({number * 1_cue, number % 3 ? after_start(random() % 2000) : manual(), {part}});
  }

  Show show = timed("compile 2,000 lamps and 3,000 cues, with 1.8 million changes",
                    [&] { return Show(lamps, presets, cues); });

  // By the next manual cue, each lamp is at the last level that it was given, unless it's parked.
  std::vector<uint16_t> tracked(lamp_count);
  timed("ask for 1,000 stages", [&] {
    for (int number = 0; number < cue_count; number++) {
      for (const Setting &setting : cues[number].parts[0].settings) tracked[setting.lamp] = setting.level;
      if (number % 3 != 2) continue;
      for (const LampState &state : show.stage_at(number * 1_cue, INT64_MAX).lamps) {
        CHECK(state.intensity.level == lamps[state.lamp].parked_intensity.value_or(tracked[state.lamp]));
      }
    }
    return true;
  });

  auto swivels = timed("list the lit swivels", [&] { return show.lit_swivels(); });
  CHECK(swivels.size() > 100000);
  for (size_t index = 0; index < swivels.size(); index += 1000) {
    const LitSwivel &swivel = swivels[index];
    CHECK(show.stage_at(swivel.cue, swivel.elapsed_ms).lamps[swivel.lamp].swivels_while_lit);
  }

  auto turns = timed("list the turns", [&] { return show.turns(); });
  CHECK(travel_ms ? turns.size() > 100000 : turns.empty());
  for (size_t index = 0; index < turns.size(); index += 1000) {
    const WantedTurn &turn = turns[index];
    if (turn.outcome.kind != cuelist_TurnOutcome_made) continue;
    LampState state = show.stage_at(turn.outcome.made.cue, turn.outcome.made.elapsed_ms).lamps[turn.lamp];
    CHECK(state.intensity.level == 0 && state.prepared_for.is_some && state.prepared_for.value == turn.cue);
  }
}

// Every cue interrupts the one before it, with the longest fade that there is.
void one_long_sequence(std::optional<int64_t> travel_ms) {
  constexpr int cue_count = 500000;
  std::vector<Cue> cues;
  for (int number = 1; number <= cue_count; number++) {
    Part part = {.fade_ms = UINT32_MAX, .settings = {intensity(1, 0), pan(1, uint16_t(number))}};
    cues.push_back({number * 1_cue, number == 1 ? manual() : after_start(number % 2), {part}});
  }

  Show show = timed("compile 500,000 follow-ons", [&] { return Show({moving_lamp(1, 0, 0, travel_ms)}, {}, cues); });
  Stage stage = show.stage_at(1_cue, INT64_MAX);
  CHECK(stage.latest_cue == cue_count * 1_cue && stage.lamps[0].pan.level == uint16_t(cue_count));
  CHECK(timed("list the lit swivels", [&] { return show.lit_swivels(); }).empty());
}

// Each cue that would light the lamp is cancelled at once, and the next turn begins then.
void one_long_darkness() {
  constexpr int64_t turn_count = 250000, travel_ms = UINT32_MAX;
  std::vector<Cue> cues = {{0_cue}};
  for (int number = 1; number <= turn_count; number++) {
    cues.push_back({number * 1_cue, manual(), {{.settings = {intensity(1, full), pan(1, number % 2 * full)}}}});
    cues.push_back({number * 1_cue + 0.5_cue, after_start(0), {{.settings = {intensity(1, 0)}}}});
  }

  Show show = timed("compile 250,000 of the longest turns, back to back",
                    [&] { return Show({moving_lamp(1, 0, 0, travel_ms)}, {}, cues); });
  for (const CueTiming &timing : show.timings()) {
    CHECK(timing.settles_after_ms == (timing.cue < turn_count * 1_cue ? travel_ms : 0));
  }
  CHECK(timed("list the turns", [&] { return show.turns(); }).size() == turn_count);
  CHECK(timed("list the lit swivels", [&] { return show.lit_swivels(); }).empty());
}

// Each cue flashes the lamp a millisecond before its turn would end, and the next turn begins at once.
void every_turn_cut_short() {
  constexpr int64_t turn_count = 250000, travel_ms = UINT32_MAX;
  std::vector<Cue> cues = {{0_cue}};
  for (int number = 1; number <= turn_count; number++) {
    Part flash = {.settings = {intensity(1, full), pan(1, number % 2 * full)}};
    cues.push_back({number * 1_cue, after_start(travel_ms - 1), {flash}});
    cues.push_back({number * 1_cue + 0.5_cue, after_start(0), {{.settings = {intensity(1, 0)}}}});
  }

  Show show = timed("compile 250,000 of the longest turns, each cut short",
                    [&] { return Show({moving_lamp(1, 0, 0, travel_ms)}, {}, cues); });
  CHECK(show.timings()[0].settles_after_ms == turn_count * (travel_ms - 1));
  CHECK(timed("list the lit swivels", [&] { return show.lit_swivels(); }).empty());

  auto turns = timed("list the turns", [&] { return show.turns(); });
  CHECK(turns.size() == turn_count);
  for (int number = 1; number <= turn_count; number++) {
    const WantedTurn &turn = turns[number - 1];
    CHECK(turn.outcome.kind == cuelist_TurnOutcome_too_late && turn.outcome.too_late == 1);
    LampState state = show.stage_at(0_cue, number * (travel_ms - 1) - 1).lamps[0];
    CHECK(state.pan.level == (number % 2 ? full - 1 : 1));
    CHECK(state.prepared_for.is_some && state.prepared_for.value == turn.cue);
  }
}

}  // namespace

int main() {
  for (std::optional<int64_t> travel_ms : {std::optional<int64_t>(), std::optional<int64_t>(3000)}) {
    std::puts(travel_ms ? "With travel times:" : "Without travel times:");
    a_large_rig(travel_ms);
    one_long_sequence(travel_ms);
  }

  one_long_darkness();
  every_turn_cut_short();

  std::puts("With a quarter of the lamps parked at 0, and a quarter above it:");
  a_large_rig(3000, true);
}

// A small rehearsal program for one storm scene.
//
//   rehearse                 lists the cues, the turns, and the lamps that swivel while lit
//   rehearse CUE SECONDS     shows the stage that long after the cue starts
#include <cmath>
#include <cstdio>
#include <cstdlib>

#include "cuelist.hpp"

using namespace cuelist;

namespace {

enum : int64_t { sky = 1, window = 2, lightning = 3, spot = 4, ghost = 5 };
enum : int64_t { evening = 1, doorway = 2 };

constexpr uint16_t percent(int amount) { return uint16_t(full * amount / 100); }

Show storm_scene() {
  std::vector<Lamp> lamps = {fixed_lamp(sky), fixed_lamp(window), fixed_lamp(lightning),
                             moving_lamp(spot, percent(50), percent(50)),
                             moving_lamp(ghost, 0, 0, /*travel_ms=*/3000)};

  std::vector<Preset> presets = {
    {evening, {intensity(sky, percent(60)), intensity(window, percent(80))}},
    {doorway, {pan(spot, percent(20)), tilt(spot, percent(70))}},
  };

  return Show(lamps, presets, {
    {1_cue, manual(), {{.fade_ms = 5000, .recalls = {{evening}}}}},

    // The sky darkens slowly. Lightning strikes partway through, and the sky goes faster.
    {2_cue, manual(), {{.fade_ms = 20000, .settings = {intensity(sky, percent(10))}}}},
    {2.1_cue, after_start(8000), {{.settings = {intensity(lightning, full)}}}},
    {2.2_cue, after_end(100), {{.fade_ms = 2000, .settings = {intensity(lightning, 0), intensity(sky, 0)}}}},

    // The spot comes up a second before it has reached the door, which is a mistake.
    {3_cue, manual(), {{.fade_ms = 3000, .recalls = {{doorway}}},
                       {.delay_ms = 2000, .fade_ms = 2000, .settings = {intensity(spot, full)}}}},

    {4_cue, manual(), {{.fade_ms = 10000, .settings = {intensity(spot, 0)}, .recalls = {{evening}}}}},

    // The ghost's lamp has a travel time, so it's aimed in the dark. But when the ghost vanishes and
    // reappears, a second isn't long enough for that.
    {5_cue, manual(), {{.fade_ms = 2000, .settings = {intensity(ghost, full), pan(ghost, percent(80))}}}},
    {6_cue, manual(), {{.settings = {intensity(ghost, 0)}}}},
    {6.1_cue, after_end(1000), {{.settings = {intensity(ghost, full), pan(ghost, percent(20))}}}},
  });
}

// Cue numbers and times both count thousandths.
double units(int64_t thousandths) { return double(thousandths) / 1000; }

std::optional<int64_t> seconds_to_ms(const char *text) {
  char *end = nullptr;
  double number = std::strtod(text, &end);
  if (end == text || *end != '\0' || !(std::abs(number) < 1e15)) return std::nullopt;
  return std::llround(number * 1000);
}

void print_turn(const WantedTurn &turn) {
  std::printf("cue %g needs %g s to turn lamp %lld in the dark, ", units(turn.cue), units(turn.length_ms),
              (long long)turn.lamp);
  if (turn.outcome.kind == cuelist_TurnOutcome_made) {
    std::printf("from %g s into cue %g\n", units(turn.outcome.made.elapsed_ms), units(turn.outcome.made.cue));
  } else {
    std::printf("which would end %g s too late\n", units(turn.outcome.too_late));
  }
}

void print_cues(const Show &show) {
  for (const CueTiming &timing : show.timings()) {
    std::printf("cue %-4g %-10s %g s\n", units(timing.cue), timing.is_manual ? "manual" : "follow-on",
                units(timing.length_ms));
  }

  for (const WantedTurn &turn : show.turns()) print_turn(turn);

  for (const LitSwivel &swivel : show.lit_swivels()) {
    std::printf("cue %g swivels lamp %lld while it's lit, %g s in\n", units(swivel.cue),
                (long long)swivel.lamp, units(swivel.elapsed_ms));
  }
}

void print_stage(const Stage &stage) {
  std::printf("in cue %g, %s\n", units(stage.latest_cue), stage.is_settled ? "settled" : "running");
  for (const LampState &state : stage.lamps) {
    std::printf("lamp %lld %5.1f%%", (long long)state.lamp, 100.0 * state.intensity.level / full);
    if (state.intensity.cue.is_some) std::printf("  cue %g", units(state.intensity.cue.value));
    if (state.intensity.is_moving) std::printf(", changing");
    if (state.prepared_for.is_some) std::printf(", prepared for cue %g", units(state.prepared_for.value));
    if (state.swivels_while_lit) std::printf(", SWIVELS WHILE LIT");
    std::printf("\n");
  }
}

}  // namespace

int main(int argc, char **argv) {
  const Show show = storm_scene();
  if (argc == 1) {
    print_cues(show);
    return 0;
  }

  auto cue = parse_cue(argv[1]);
  auto elapsed_ms = argc == 3 ? seconds_to_ms(argv[2]) : std::nullopt;
  if (!cue || !elapsed_ms) {
    std::fputs("usage: rehearse [CUE SECONDS]\n", stderr);
    return 2;
  }

  try {
    print_stage(show.stage_at(*cue, *elapsed_ms));
  } catch (const BadQuestion &error) {
    std::fprintf(stderr, "%s\n", error.what());
    return 1;
  }
}

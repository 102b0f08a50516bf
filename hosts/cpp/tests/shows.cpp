// A Show gives its answers intact, and can be moved and shared.
#include <thread>

#include "helpers.hpp"

namespace {

TEST(levels_come_with_their_cues) {
  Stage stage = sample().stage_at(1_cue, 450);
  CHECK(stage.lamps.size() == 3 && stage.lamps[2].lamp == 30);
  CHECK(reads(stage.lamps[0].intensity, 200, 1.5_cue) && stage.lamps[0].intensity.is_moving);
  CHECK(stage.lamps[1].intensity.level == 0 && !stage.lamps[1].intensity.cue.is_some);
  CHECK(stage.lamps[2].pan.level == 500 && stage.lamps[2].tilt.level == 600);
  CHECK(stage.latest_cue == 1.5_cue && !stage.is_settled);

  stage = sample().stage_at(3_cue, INT64_MAX);
  CHECK(reads(stage.lamps[1].intensity, 2000, 3_cue) && reads(stage.lamps[2].intensity, full, 2_cue));
  CHECK(reads(stage.lamps[2].pan, 700, 3_cue) && reads(stage.lamps[2].tilt, 0, 3_cue));
  CHECK(stage.is_settled);
}

TEST(timings_list_every_cue) {
  auto timings = sample().timings();
  CHECK(timings.size() == 4 && timings[0].is_manual);
  CHECK(timings[1].cue == 1500 && !timings[1].is_manual);
  CHECK(timings[1].length_ms == 200 && timings[1].settles_after_ms == 700);
}

TEST(lit_swivels_are_flagged) {
  Show show = sample();
  CHECK(show.stage_at(3_cue, 9).lamps[2].swivels_while_lit);
  CHECK(!show.stage_at(3_cue, 10).lamps[2].swivels_while_lit);
  auto swivels = show.lit_swivels();
  CHECK(swivels.size() == 1);
  CHECK(swivels[0].cue == 3_cue && swivels[0].lamp == 30 && swivels[0].elapsed_ms == 0);
}

TEST(an_empty_show_is_allowed) {
  Show show({}, {}, {});
  CHECK(show.timings().empty() && show.lit_swivels().empty() && show.turns().empty());
  CHECK(Show({}, {}, {{1_cue}}).stage_at(1_cue, 0).lamps.empty());
}

// There's no way to get a Show that has no show in it.
TEST(a_show_still_answers_once_moved_from) {
  static_assert(!std::is_default_constructible_v<Show>);

  Show first = sample(), second = std::move(first), third({}, {}, {});
  third = std::move(second);
  for (const Show *show : {&first, &second, &third}) {
    CHECK(show->timings().size() == 4 && show->lit_swivels().size() == 1);
    CHECK(show->stage_at(3_cue, 0).latest_cue == 3_cue);
  }
}

TEST(threads_share_a_show) {
  const Show show = sample();
  std::vector<std::jthread> threads;
  for (int thread = 0; thread < 4; thread++) {
    threads.emplace_back([&show] {
      for (int round = 0; round < 20000; round++) {
        uint16_t elapsed_ms = round % 400;
        CHECK(reads(show.stage_at(1_cue, elapsed_ms).lamps[0].intensity, elapsed_ms, 1_cue));
        CHECK(show.lit_swivels().size() == 1);
      }
    });
  }
}

}  // namespace

// Tests the library as a C++ program sees it.
#include <thread>

#include "check.hpp"
#include "cuelist.hpp"

using namespace cuelist;

namespace {

const std::vector<Lamp> lamps = {fixed_lamp(1), fixed_lamp(2), moving_lamp(30, 500, 600)};

// The plot is freed as this returns, so the show has to stand alone.
Show sample() {
  return Show(lamps, {{7, {intensity(1, 1000), intensity(2, 2000), tilt(30, 0)}}}, {
    {1_cue, manual(), {{.fade_ms = 1000, .recalls = {{7, std::vector<int64_t>{1}}}}}},
    {1.5_cue, after_start(300), {{.delay_ms = 100, .fade_ms = 100, .settings = {intensity(1, 0)}}}},
    {2_cue, after_end(50), {{.settings = {intensity(30, full)}}}},
    {3_cue, manual(), {{.fade_ms = 10, .settings = {pan(30, 700)}}, {.delay_ms = 20, .recalls = {{7}}}}},
  });
}

bool reads(const Reading &reading, uint16_t level, CueNumber cue) {
  return reading.level == level && reading.cue.is_some && reading.cue.value == cue;
}

void levels_come_with_their_cues() {
  Stage stage = sample().stage_at(1_cue, 450);
  CHECK(stage.lamps.size() == 3 && stage.lamps[2].lamp == 30);
  CHECK(reads(stage.lamps[0].intensity, 200, 1.5_cue) && stage.lamps[0].intensity.is_moving);
  CHECK(stage.lamps[1].intensity.level == 0 && !stage.lamps[1].intensity.cue.is_some);
  CHECK(stage.lamps[2].pan.level == 500 && stage.lamps[2].tilt.level == 600);
  CHECK(stage.latest_cue == 1.5_cue && !stage.is_settled);

  stage = sample().stage_at(3_cue, INT64_MAX);
  CHECK(reads(stage.lamps[1].intensity, 2000, 3_cue) && reads(stage.lamps[2].intensity, full, 2_cue));
  CHECK(reads(stage.lamps[2].pan, 700, 3_cue) && reads(stage.lamps[2].tilt, 0, 3_cue));
  CHECK(stage.is_settled);
}

void timings_list_every_cue() {
  auto timings = sample().timings();
  CHECK(timings.size() == 4 && timings[0].is_manual);
  CHECK(timings[1].cue == 1500 && !timings[1].is_manual);
  CHECK(timings[1].length_ms == 200 && timings[1].settles_after_ms == 700);
}

void lit_swivels_are_flagged() {
  Show show = sample();
  CHECK(show.stage_at(3_cue, 9).lamps[2].swivels_while_lit);
  CHECK(!show.stage_at(3_cue, 10).lamps[2].swivels_while_lit);
  auto swivels = show.lit_swivels();
  CHECK(swivels.size() == 1);
  CHECK(swivels[0].cue == 3_cue && swivels[0].lamp == 30 && swivels[0].elapsed_ms == 0);
}

void an_early_go_is_a_follow_on() {
  std::vector<Cue> cues = {
    {1_cue, manual(), {{.fade_ms = 1000, .settings = {intensity(1, 1000)}}}},
    {2_cue, manual(), {{.fade_ms = 100, .settings = {intensity(1, 0)}}}},
  };
  CHECK(reads(Show(lamps, {}, cues).stage_at(2_cue, 0).lamps[0].intensity, 1000, 2_cue));
  cues[1].trigger = after_start(400);
  CHECK(reads(Show(lamps, {}, cues).stage_at(2_cue, 0).lamps[0].intensity, 400, 2_cue));
}

void an_empty_show_is_allowed() {
  Show show({}, {}, {});
  CHECK(show.timings().empty() && show.lit_swivels().empty());
  CHECK(Show({}, {}, {{1_cue}}).stage_at(1_cue, 0).lamps.empty());
}

void a_bad_plot_throws() {
  try {
    Show(lamps, {}, {{4.25_cue, manual(), {{.settings = {intensity(1, 5), pan(2, 5)}}}}});
    CHECK(false);
  } catch (const BadPlot &error) {
    CHECK(error.what() == std::string("cue 4.25 aims lamp 2, which is fixed"));
    CHECK(error.problem.kind == cuelist_Problem_fixed_lamp_aimed);
    CHECK(error.problem.fixed_lamp_aimed.lamp == 2);
  }
}

std::string refusal(CueNumber cue, int64_t elapsed_ms) {
  try {
    sample().stage_at(cue, elapsed_ms);
    return "answered";
  } catch (const BadQuestion &error) {
    return error.what();
  }
}

void a_bad_question_throws() {
  CHECK(refusal(9_cue, 0) == "there's no cue 9");
  CHECK(refusal(INT64_MAX, 0) == "there's no cue 9223372036854775.807");
  CHECK(refusal(INT64_MIN, 0) == "there's no cue -9223372036854775.808");
  CHECK(refusal(1_cue, INT64_MIN) == "the elapsed time of -9223372036854775808 ms is negative");
}

void threads_share_a_show() {
  const Show show = sample();
  std::vector<std::jthread> threads;
  for (int thread = 0; thread < 4; thread++) {
    threads.emplace_back([&show] {
      for (int round = 0; round < 20000; round++) {
        uint16_t elapsed_ms = round % 400;
        CHECK(reads(show.stage_at(1_cue, elapsed_ms).lamps[0].intensity, elapsed_ms, 1_cue));
        CHECK(show.lit_swivels().size() == 1);
      }
    });
  }
}

}  // namespace

int main() {
  levels_come_with_their_cues();
  timings_list_every_cue();
  lit_swivels_are_flagged();
  an_early_go_is_a_follow_on();
  an_empty_show_is_allowed();
  a_bad_plot_throws();
  a_bad_question_throws();
  threads_share_a_show();
  std::puts("The C++ tests passed.");
}

// A caller can press GO before the stage has settled.
#include "helpers.hpp"

namespace {

// Plays a show, and presses GO as README.md says to.
struct Operator {
  std::vector<Cue> cues;
  Show show = Show(lamps, {}, cues);
  size_t playing = 0;
  int64_t elapsed_ms = 0;

  Stage stage() const { return show.stage_at(cues[playing].number, elapsed_ms); }

  void go() {
    Stage now = stage();
    size_t latest = playing;
    while (cues[latest].number != now.latest_cue) latest++;
    if (latest + 1 == cues.size()) return;

    if (!now.is_settled) {
      auto timings = show.timings();
      int64_t started_ms = timings[playing].settles_after_ms - timings[latest].settles_after_ms;
      cues[latest + 1].trigger = after_start(elapsed_ms - started_ms);
      show = Show(lamps, {}, cues);
    }
    playing = latest + 1;
    elapsed_ms = 0;
  }
};

TEST(an_early_go_takes_a_fade_over) {
  // The first GO is early, and the second comes as the stage settles.
  for (int64_t pressed_ms : {400, 1000}) {
    Operator desk = {{
      {1_cue, manual(), {{.fade_ms = 1000, .settings = {intensity(1, 1000)}}}},
      {2_cue, manual(), {{.fade_ms = 100, .settings = {intensity(1, 0)}}}},
    }};
    desk.elapsed_ms = pressed_ms;
    desk.go();
    CHECK(reads(desk.stage().lamps[0].intensity, pressed_ms, 2_cue));
  }
}

TEST(a_go_starts_a_waiting_follow_on) {
  for (Trigger waiting : {after_start(60000), after_end(60000)}) {
    Operator desk = {{
      {1_cue, manual(), {{.fade_ms = 10000, .settings = {intensity(1, 10000)}}}},
      {1.5_cue, after_start(1000)},
      {2_cue, waiting, {{.fade_ms = 1000, .settings = {intensity(1, 0)}}}},
      {2.5_cue, after_start(200)},
      {3_cue, manual(), {{.fade_ms = 1000, .settings = {intensity(1, 9000)}}}},
    }};
    desk.elapsed_ms = 3000;
    desk.go();
    CHECK(desk.stage().latest_cue == 2_cue && reads(desk.stage().lamps[0].intensity, 3000, 2_cue));
    CHECK(desk.show.stage_at(2_cue, 200).latest_cue == 2.5_cue);
    CHECK(desk.show.stage_at(2_cue, INT64_MAX).latest_cue == 2.5_cue);

    desk.elapsed_ms = 500;
    desk.go();
    CHECK(desk.stage().latest_cue == 3_cue && reads(desk.stage().lamps[0].intensity, 1500, 3_cue));
  }
}

// The operator presses GO for cue 3 before the follow-on ahead of it has started.
TEST(a_go_cannot_skip_a_waiting_follow_on) {
  int64_t follow_on_ms = 1000, pressed_ms = 400;
  std::vector<Cue> cues = {{1_cue}, {2_cue, after_start(follow_on_ms)}, {3_cue}};
  cues[2].trigger = after_start(pressed_ms - follow_on_ms);
  CHECK(mistake_in(lamps, {}, cues) == "cue 3 has a wait, delay or fade outside 0 to 4294967295 ms");
}

}  // namespace

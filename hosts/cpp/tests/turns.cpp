// Travel times and live parts reach the library, and its turns come back.
#include "helpers.hpp"

namespace {

// Lamp 1 comes on, goes out, and comes up somewhere else.
Show entrance(int64_t travel_ms, Trigger trigger, bool is_live = false) {
  std::vector<Setting> settings = {intensity(1, full), pan(1, 43690), tilt(1, 10000)};
  return Show({moving_lamp(1, 0, 0, travel_ms)}, {}, {
    {1_cue, manual(), {{.settings = {intensity(1, full)}}}},
    {2_cue, manual(), {{.fade_ms = 2000, .settings = {intensity(1, 0)}}}},
    {3_cue, trigger, {{.fade_ms = 4000, .settings = settings, .is_live = is_live}}},
  });
}

TEST(a_head_turns_in_the_dark) {
  Show show = entrance(3000, manual());
  auto turns = show.turns();
  auto swivels = show.lit_swivels();
  CHECK(turns.size() == 1 && swivels.empty());
  CHECK(turns[0].cue == 3_cue && turns[0].lamp == 1 && turns[0].length_ms == 2000);
  CHECK(turns[0].outcome.kind == cuelist_TurnOutcome_made);
  CHECK(turns[0].outcome.made.cue == 2_cue && turns[0].outcome.made.elapsed_ms == 2000);

  LampState state = show.stage_at(2_cue, 3000).lamps[0];
  CHECK(reads(state.pan, 21845, 3_cue) && state.prepared_for.is_some && state.prepared_for.value == 3_cue);
  CHECK(!show.stage_at(3_cue, 0).lamps[0].prepared_for.is_some);
}

TEST(a_live_or_late_change_runs_as_written) {
  Show live = entrance(3000, manual(), true), late = entrance(3000, after_end(0));
  auto turns = late.turns();
  CHECK(live.turns().empty() && turns.size() == 1);
  CHECK(turns[0].outcome.kind == cuelist_TurnOutcome_too_late && turns[0].outcome.too_late == 2000);
  for (const Show &show : {live, late}) {
    LampState state = show.stage_at(3_cue, 1000).lamps[0];
    CHECK(reads(state.pan, 10922, 3_cue) && state.swivels_while_lit);
  }
}

TEST(a_turn_that_is_cut_short_carries_on) {
  Show show = entrance(3000, after_end(1999));
  auto turns = show.turns();
  CHECK(turns.size() == 1 && turns[0].length_ms == 2000);
  CHECK(turns[0].outcome.kind == cuelist_TurnOutcome_too_late && turns[0].outcome.too_late == 1);
  CHECK(reads(show.stage_at(3_cue, 0).lamps[0].pan, 43668, 3_cue));

  LampState state = show.stage_at(3_cue, 1000).lamps[0];
  CHECK(reads(state.pan, 43673, 3_cue) && state.swivels_while_lit);
}

TEST(the_longest_travel_time_is_exact) {
  CHECK(entrance(UINT32_MAX, manual()).timings()[1].settles_after_ms == 2000 + 2863311530);
}

}  // namespace

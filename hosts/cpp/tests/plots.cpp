// Cue numbers, triggers, times and recalls reach the library as they were written.
#include "helpers.hpp"

namespace {

TEST(cue_numbers_are_exact) {
  CHECK(0_cue == 0 && 12_cue == 12000 && 12.5_cue == 12500);
  CHECK(0.001_cue == 1 && 2.1_cue == 2100 && 999.999_cue == 999999);
  for (CueNumber thousandths = 0; thousandths < 1000000; thousandths++) {
    std::string places = std::to_string(1000 + thousandths % 1000).substr(1);
    CHECK(parse_cue(std::to_string(thousandths / 1000) + "." + places) == thousandths);
  }

  for (const char *text : {"", ".", "1.2.3", "12a", " 1", "1.0001"}) CHECK(!parse_cue(text));
}

TEST(each_trigger_keeps_its_kind_and_its_wait) {
  Show show = sample();
  CHECK(show.stage_at(1_cue, 299).latest_cue == 1_cue && show.stage_at(1_cue, 300).latest_cue == 1.5_cue);
  CHECK(show.stage_at(1_cue, 549).latest_cue == 1.5_cue && show.stage_at(1_cue, 550).latest_cue == 2_cue);
  CHECK(show.stage_at(1_cue, INT64_MAX).latest_cue == 2_cue);
}

TEST(the_longest_times_are_exact) {
  constexpr int64_t longest = UINT32_MAX;
  Part part = {.delay_ms = longest, .fade_ms = longest, .settings = {intensity(1, full)}};
  Show show(lamps, {}, {{1_cue}, {2_cue, after_start(longest)}, {3_cue, after_end(longest), {part}}});
  CHECK(!show.stage_at(1_cue, 3 * longest - 1).lamps[0].intensity.cue.is_some);
  CHECK(reads(show.stage_at(1_cue, 3 * longest).lamps[0].intensity, 0, 3_cue));
  CHECK(reads(show.stage_at(1_cue, 4 * longest - 1).lamps[0].intensity, full - 1, 3_cue));
  CHECK(reads(show.stage_at(1_cue, 4 * longest).lamps[0].intensity, full, 3_cue));
}

using Levels = std::vector<uint16_t>;

// Every lamp's intensity, once a cue with these parts has finished.
Levels levels_after(const std::vector<Part> &parts) {
  std::vector<Preset> presets = {
    {7, {intensity(1, 71), intensity(2, 72), intensity(30, 73)}},
    {8, {intensity(2, 82), intensity(30, 83)}},
    {9, {intensity(30, 93)}},
  };

  Stage stage = Show(lamps, presets, {{1_cue, manual(), parts}}).stage_at(1_cue, INT64_MAX);
  Levels levels;
  for (const LampState &state : stage.lamps) levels.push_back(state.intensity.level);
  return levels;
}

Recall only(int64_t preset, std::vector<int64_t> taken) { return {preset, taken}; }

TEST(every_recall_is_passed_on_in_order) {
  CHECK(levels_after({{.recalls = {{7}, {8}, {9}}}}) == Levels({71, 82, 93}));
  CHECK(levels_after({{.recalls = {{9}, {8}}}}) == Levels({0, 82, 83}));
  CHECK(levels_after({{.recalls = {{9}, {7}}}, {.recalls = {{8}, {9}}}}) == Levels({71, 82, 93}));
  CHECK(levels_after({{.settings = {intensity(1, 5), intensity(2, 6)}, .recalls = {{7}}}}) == Levels({5, 6, 73}));
}

TEST(a_recall_takes_just_its_own_lamps) {
  CHECK(levels_after({{.recalls = {only(7, {30, 1})}}}) == Levels({71, 0, 73}));
  CHECK(levels_after({{.recalls = {only(7, {1}), {8}}}}) == Levels({71, 82, 83}));
  CHECK(levels_after({{.recalls = {only(7, {})}}}) == Levels({0, 0, 0}));
  CHECK(levels_after({{.recalls = {{.preset = 7, .only_lamps = {}}}}}) == Levels({0, 0, 0}));
}

TEST(a_list_of_lamps_means_the_same_however_it_is_written) {
  auto taken = [](const Recall &recall) { return levels_after({{.recalls = {recall}}}); };
  const Levels all = {71, 72, 73}, nothing = {0, 0, 0}, two = {71, 0, 73};
  using List = std::vector<int64_t>;

  CHECK(taken({7}) == all && taken({7, std::nullopt}) == all && taken({7, std::optional<List>()}) == all);
  CHECK(taken({7, List{1, 30}}) == two && taken({7, std::optional(List{1, 30})}) == two);
  CHECK(taken({7, {{1, 30}}}) == two && taken({7, {1, 30}}) == two && taken({7, {2}}) == Levels({0, 72, 0}));
  CHECK(taken({7, {}}) == nothing && taken({7, List()}) == nothing);

  Recall edited = {7};
  edited.only_lamps = {};
  CHECK(taken(edited) == nothing);
  edited.only_lamps = List{1, 30};
  CHECK(taken(edited) == two);
  edited.only_lamps = std::nullopt;
  CHECK(taken(edited) == all);
}

}  // namespace

// Tests the library as a C++ program sees it.
#include <thread>

#include "check.hpp"
#include "cuelist.hpp"

using namespace cuelist;

namespace {

const std::vector<Lamp> lamps = {fixed_lamp(1), fixed_lamp(2), moving_lamp(30, 500, 600)};

// The plot is freed as this returns, so the show has to stand alone.
Show sample() {
  return Show(lamps, {{7, {intensity(1, 1000), intensity(2, 2000), tilt(30, 0)}}}, {
    {1_cue, manual(), {{.fade_ms = 1000, .recalls = {{7, std::vector<int64_t>{1}}}}}},
    {1.5_cue, after_start(300), {{.delay_ms = 100, .fade_ms = 100, .settings = {intensity(1, 0)}}}},
    {2_cue, after_end(50), {{.settings = {intensity(30, full)}}}},
    {3_cue, manual(), {{.fade_ms = 10, .settings = {pan(30, 700)}}, {.delay_ms = 20, .recalls = {{7}}}}},
  });
}

bool reads(const Reading &reading, uint16_t level, CueNumber cue) {
  return reading.level == level && reading.cue.is_some && reading.cue.value == cue;
}

void levels_come_with_their_cues() {
  Stage stage = sample().stage_at(1_cue, 450);
  CHECK(stage.lamps.size() == 3 && stage.lamps[2].lamp == 30);
  CHECK(reads(stage.lamps[0].intensity, 200, 1.5_cue) && stage.lamps[0].intensity.is_moving);
  CHECK(stage.lamps[1].intensity.level == 0 && !stage.lamps[1].intensity.cue.is_some);
  CHECK(stage.lamps[2].pan.level == 500 && stage.lamps[2].tilt.level == 600);
  CHECK(stage.latest_cue == 1.5_cue && !stage.is_settled);

  stage = sample().stage_at(3_cue, INT64_MAX);
  CHECK(reads(stage.lamps[1].intensity, 2000, 3_cue) && reads(stage.lamps[2].intensity, full, 2_cue));
  CHECK(reads(stage.lamps[2].pan, 700, 3_cue) && reads(stage.lamps[2].tilt, 0, 3_cue));
  CHECK(stage.is_settled);
}

void cue_numbers_are_exact() {
  CHECK(0_cue == 0 && 12_cue == 12000 && 12.5_cue == 12500);
  CHECK(0.001_cue == 1 && 2.1_cue == 2100 && 999.999_cue == 999999);
  for (CueNumber thousandths = 0; thousandths < 1000000; thousandths++) {
    std::string places = std::to_string(1000 + thousandths % 1000).substr(1);
    CHECK(parse_cue(std::to_string(thousandths / 1000) + "." + places) == thousandths);
  }

  for (const char *text : {"", ".", "1.2.3", "12a", " 1", "1.0001"}) CHECK(!parse_cue(text));
}

using Levels = std::vector<uint16_t>;

// Every lamp's intensity, once a cue with these parts has finished.
Levels levels_after(const std::vector<Part> &parts) {
  std::vector<Preset> presets = {
    {7, {intensity(1, 71), intensity(2, 72), intensity(30, 73)}},
    {8, {intensity(2, 82), intensity(30, 83)}},
    {9, {intensity(30, 93)}},
  };

  Stage stage = Show(lamps, presets, {{1_cue, manual(), parts}}).stage_at(1_cue, INT64_MAX);
  Levels levels;
  for (const LampState &state : stage.lamps) levels.push_back(state.intensity.level);
  return levels;
}

Recall only(int64_t preset, std::vector<int64_t> taken) { return {preset, taken}; }

void every_recall_is_passed_on_in_order() {
  CHECK(levels_after({{.recalls = {{7}, {8}, {9}}}}) == Levels({71, 82, 93}));
  CHECK(levels_after({{.recalls = {{9}, {8}}}}) == Levels({0, 82, 83}));
  CHECK(levels_after({{.recalls = {{9}, {7}}}, {.recalls = {{8}, {9}}}}) == Levels({71, 82, 93}));
  CHECK(levels_after({{.settings = {intensity(1, 5), intensity(2, 6)}, .recalls = {{7}}}}) == Levels({5, 6, 73}));
}

void a_recall_takes_just_its_own_lamps() {
  CHECK(levels_after({{.recalls = {only(7, {30, 1})}}}) == Levels({71, 0, 73}));
  CHECK(levels_after({{.recalls = {only(7, {1}), {8}}}}) == Levels({71, 82, 83}));
  CHECK(levels_after({{.recalls = {only(7, {})}}}) == Levels({0, 0, 0}));
  CHECK(levels_after({{.recalls = {{.preset = 7, .only_lamps = {}}}}}) == Levels({0, 0, 0}));
}

void a_list_of_lamps_means_the_same_however_it_is_written() {
  auto taken = [](const Recall &recall) { return levels_after({{.recalls = {recall}}}); };
  const Levels all = {71, 72, 73}, nothing = {0, 0, 0}, two = {71, 0, 73};
  using List = std::vector<int64_t>;

  CHECK(taken({7}) == all && taken({7, std::nullopt}) == all && taken({7, std::optional<List>()}) == all);
  CHECK(taken({7, List{1, 30}}) == two && taken({7, std::optional(List{1, 30})}) == two);
  CHECK(taken({7, {{1, 30}}}) == two && taken({7, {1, 30}}) == two && taken({7, {2}}) == Levels({0, 72, 0}));
  CHECK(taken({7, {}}) == nothing && taken({7, List()}) == nothing);

  Recall edited = {7};
  edited.only_lamps = {};
  CHECK(taken(edited) == nothing);
  edited.only_lamps = List{1, 30};
  CHECK(taken(edited) == two);
  edited.only_lamps = std::nullopt;
  CHECK(taken(edited) == all);
}

void each_trigger_keeps_its_kind_and_its_wait() {
  Show show = sample();
  CHECK(show.stage_at(1_cue, 299).latest_cue == 1_cue && show.stage_at(1_cue, 300).latest_cue == 1.5_cue);
  CHECK(show.stage_at(1_cue, 549).latest_cue == 1.5_cue && show.stage_at(1_cue, 550).latest_cue == 2_cue);
  CHECK(show.stage_at(1_cue, INT64_MAX).latest_cue == 2_cue);
}

void the_longest_times_are_exact() {
  constexpr int64_t longest = UINT32_MAX;
  Part part = {.delay_ms = longest, .fade_ms = longest, .settings = {intensity(1, full)}};
  Show show(lamps, {}, {{1_cue}, {2_cue, after_start(longest)}, {3_cue, after_end(longest), {part}}});
  CHECK(!show.stage_at(1_cue, 3 * longest - 1).lamps[0].intensity.cue.is_some);
  CHECK(reads(show.stage_at(1_cue, 3 * longest).lamps[0].intensity, 0, 3_cue));
  CHECK(reads(show.stage_at(1_cue, 4 * longest - 1).lamps[0].intensity, full - 1, 3_cue));
  CHECK(reads(show.stage_at(1_cue, 4 * longest).lamps[0].intensity, full, 3_cue));
}

void timings_list_every_cue() {
  auto timings = sample().timings();
  CHECK(timings.size() == 4 && timings[0].is_manual);
  CHECK(timings[1].cue == 1500 && !timings[1].is_manual);
  CHECK(timings[1].length_ms == 200 && timings[1].settles_after_ms == 700);
}

void lit_swivels_are_flagged() {
  Show show = sample();
  CHECK(show.stage_at(3_cue, 9).lamps[2].swivels_while_lit);
  CHECK(!show.stage_at(3_cue, 10).lamps[2].swivels_while_lit);
  auto swivels = show.lit_swivels();
  CHECK(swivels.size() == 1);
  CHECK(swivels[0].cue == 3_cue && swivels[0].lamp == 30 && swivels[0].elapsed_ms == 0);
}

// Lamp 1 comes on, goes out, and comes up somewhere else.
Show entrance(int64_t travel_ms, Trigger trigger, bool is_live = false) {
  std::vector<Setting> settings = {intensity(1, full), pan(1, 43690), tilt(1, 10000)};
  return Show({moving_lamp(1, 0, 0, travel_ms)}, {}, {
    {1_cue, manual(), {{.settings = {intensity(1, full)}}}},
    {2_cue, manual(), {{.fade_ms = 2000, .settings = {intensity(1, 0)}}}},
    {3_cue, trigger, {{.fade_ms = 4000, .settings = settings, .is_live = is_live}}},
  });
}

void a_head_turns_in_the_dark() {
  Show show = entrance(3000, manual());
  auto turns = show.turns();
  CHECK(turns.size() == 1 && show.lit_swivels().empty());
  CHECK(turns[0].cue == 3_cue && turns[0].lamp == 1 && turns[0].length_ms == 2000);
  CHECK(turns[0].outcome.kind == cuelist_TurnOutcome_made);
  CHECK(turns[0].outcome.made.cue == 2_cue && turns[0].outcome.made.elapsed_ms == 2000);

  LampState state = show.stage_at(2_cue, 3000).lamps[0];
  CHECK(reads(state.pan, 21845, 3_cue) && state.prepared_for.is_some && state.prepared_for.value == 3_cue);
  CHECK(!show.stage_at(3_cue, 0).lamps[0].prepared_for.is_some);
}

void a_live_or_late_change_runs_as_written() {
  Show live = entrance(3000, manual(), true), late = entrance(3000, after_end(0));
  auto turns = late.turns();
  CHECK(live.turns().empty() && turns.size() == 1);
  CHECK(turns[0].outcome.kind == cuelist_TurnOutcome_too_late && turns[0].outcome.too_late == 2000);
  for (const Show &show : {live, late}) {
    LampState state = show.stage_at(3_cue, 1000).lamps[0];
    CHECK(reads(state.pan, 10922, 3_cue) && state.swivels_while_lit);
  }
}

void a_turn_that_is_cut_short_carries_on() {
  Show show = entrance(3000, after_end(1999));
  auto turns = show.turns();
  CHECK(turns.size() == 1 && turns[0].length_ms == 2000);
  CHECK(turns[0].outcome.kind == cuelist_TurnOutcome_too_late && turns[0].outcome.too_late == 1);
  CHECK(reads(show.stage_at(3_cue, 0).lamps[0].pan, 43668, 3_cue));

  LampState state = show.stage_at(3_cue, 1000).lamps[0];
  CHECK(reads(state.pan, 43673, 3_cue) && state.swivels_while_lit);
}

void the_longest_travel_time_is_exact() {
  CHECK(entrance(UINT32_MAX, manual()).timings()[1].settles_after_ms == 2000 + 2863311530);
}

// Plays a show, and presses GO as README.md says to.
struct Operator {
  std::vector<Cue> cues;
  Show show = Show(lamps, {}, cues);
  size_t playing = 0;
  int64_t elapsed_ms = 0;

  Stage stage() const { return show.stage_at(cues[playing].number, elapsed_ms); }

  void go() {
    Stage now = stage();
    size_t latest = playing;
    while (cues[latest].number != now.latest_cue) latest++;
    if (latest + 1 == cues.size()) return;

    if (!now.is_settled) {
      auto timings = show.timings();
      int64_t started_ms = timings[playing].settles_after_ms - timings[latest].settles_after_ms;
      cues[latest + 1].trigger = after_start(elapsed_ms - started_ms);
      show = Show(lamps, {}, cues);
    }
    playing = latest + 1;
    elapsed_ms = 0;
  }
};

void an_early_go_takes_a_fade_over() {
  // The first GO is early, and the second comes as the stage settles.
  for (int64_t pressed_ms : {400, 1000}) {
    Operator desk = {{
      {1_cue, manual(), {{.fade_ms = 1000, .settings = {intensity(1, 1000)}}}},
      {2_cue, manual(), {{.fade_ms = 100, .settings = {intensity(1, 0)}}}},
    }};
    desk.elapsed_ms = pressed_ms;
    desk.go();
    CHECK(reads(desk.stage().lamps[0].intensity, pressed_ms, 2_cue));
  }
}

void a_go_starts_a_waiting_follow_on() {
  for (Trigger waiting : {after_start(60000), after_end(60000)}) {
    Operator desk = {{
      {1_cue, manual(), {{.fade_ms = 10000, .settings = {intensity(1, 10000)}}}},
      {1.5_cue, after_start(1000)},
      {2_cue, waiting, {{.fade_ms = 1000, .settings = {intensity(1, 0)}}}},
      {2.5_cue, after_start(200)},
      {3_cue, manual(), {{.fade_ms = 1000, .settings = {intensity(1, 9000)}}}},
    }};
    desk.elapsed_ms = 3000;
    desk.go();
    CHECK(desk.stage().latest_cue == 2_cue && reads(desk.stage().lamps[0].intensity, 3000, 2_cue));
    CHECK(desk.show.stage_at(2_cue, 200).latest_cue == 2.5_cue);
    CHECK(desk.show.stage_at(2_cue, INT64_MAX).latest_cue == 2.5_cue);

    desk.elapsed_ms = 500;
    desk.go();
    CHECK(desk.stage().latest_cue == 3_cue && reads(desk.stage().lamps[0].intensity, 1500, 3_cue));
  }
}

void an_empty_show_is_allowed() {
  Show show({}, {}, {});
  CHECK(show.timings().empty() && show.lit_swivels().empty() && show.turns().empty());
  CHECK(Show({}, {}, {{1_cue}}).stage_at(1_cue, 0).lamps.empty());
}

std::optional<BadPlot> refusal_of(const std::vector<Lamp> &rig, const std::vector<Preset> &presets,
                                  const std::vector<Cue> &cues) {
  try {
    Show show(rig, presets, cues);
    return std::nullopt;
  } catch (const BadPlot &error) {
    return error;
  }
}

void a_bad_plot_throws() {
  auto error = refusal_of(lamps, {}, {{4.25_cue, manual(), {{.settings = {intensity(1, 5), pan(2, 5)}}}}});
  CHECK(error && error->what() == std::string("cue 4.25 aims lamp 2, which is fixed"));
  CHECK(error->problem.kind == cuelist_Problem_fixed_lamp_aimed);
  CHECK(error->problem.fixed_lamp_aimed.lamp == 2);
}

// What the refusal says, or "accepted".
std::string mistake_in(const std::vector<Lamp> &rig, const std::vector<Preset> &presets, const std::vector<Cue> &cues) {
  std::optional<BadPlot> error = refusal_of(rig, presets, cues);
  return error ? error->what() : "accepted";
}

// These put what they're given among other things: in cue 2.5, in preset 8, or after lamp 1.
std::string mistake_in_cue(Trigger trigger, Part part) {
  return mistake_in(lamps, {}, {{1_cue}, {2.5_cue, trigger, {Part{}, part, Part{}}}, {3_cue}});
}

std::string mistake_in_cue(Setting setting) {
  return mistake_in_cue(manual(), {.settings = {intensity(1, 5), setting, intensity(2, 5)}});
}

std::string mistake_in_preset(Setting setting) {
  return mistake_in(lamps, {{7, {}}, {8, {intensity(1, 5), setting, intensity(2, 5)}}, {9, {}}}, {});
}

std::string mistake_in_lamp(Lamp lamp) { return mistake_in({fixed_lamp(1), lamp}, {}, {}); }

// These are the only two tags in a plot.
void every_control_and_trigger_is_accepted_or_refused() {
  for (int tag = 0; tag <= UINT8_MAX; tag++) {
    bool is_known = tag < 3;
    Setting setting = {.lamp = 30, .control = uint8_t(tag), .level = 5};
    CHECK(mistake_in_cue(setting) == (is_known ? "accepted" : "cue 2.5 sets an unknown control of lamp 30"));
    CHECK(mistake_in_preset(setting) == (is_known ? "accepted" : "preset 8 sets an unknown control of lamp 30"));

    Trigger trigger = manual();
    trigger.kind = uint8_t(tag);
    CHECK(mistake_in_cue(trigger, {}) == (is_known ? "accepted" : "cue 2.5 has an unknown kind of trigger"));
  }
}

// The operator presses GO for cue 3 before the follow-on ahead of it has started.
void a_go_cannot_skip_a_waiting_follow_on() {
  int64_t follow_on_ms = 1000, pressed_ms = 400;
  std::vector<Cue> cues = {{1_cue}, {2_cue, after_start(follow_on_ms)}, {3_cue}};
  cues[2].trigger = after_start(pressed_ms - follow_on_ms);
  CHECK(mistake_in(lamps, {}, cues) == "cue 3 has a wait, delay or fade outside 0 to 4294967295 ms");
}

// The numbers around the limits of every integer type.
std::vector<int64_t> edge_numbers() {
  std::vector<int64_t> numbers = {INT64_MIN, INT64_MAX};
  for (int bit = 0; bit < 63; bit++) {
    int64_t power = int64_t(1) << bit;
    numbers.insert(numbers.end(), {power - 1, power, power + 1, -power});
  }
  return numbers;
}

void every_level_is_exact_or_refused() {
  for (int64_t level : edge_numbers()) {
    std::vector<Setting> settings = {intensity(30, level), pan(30, level), tilt(30, level)};
    if (0 <= level && level <= 65535) {
      Show show(lamps, {}, {{1_cue, manual(), {{.settings = settings}}}});
      LampState state = show.stage_at(1_cue, 0).lamps[2];
      CHECK(state.intensity.level == level && state.pan.level == level && state.tilt.level == level);
      continue;
    }

    for (const Setting &setting : settings) {
      CHECK(mistake_in_cue(setting) == "cue 2.5 sets lamp 30 to a level outside 0 to 65535");
      CHECK(mistake_in_preset(setting) == "preset 8 sets lamp 30 to a level outside 0 to 65535");
    }
  }
}

void every_home_is_exact_or_refused() {
  for (int64_t level : edge_numbers()) {
    for (auto [home_pan, home_tilt] : {std::pair<int64_t, int64_t>{level, 5}, {5, level}}) {
      Lamp lamp = moving_lamp(4, home_pan, home_tilt);
      if (0 <= level && level <= 65535) {
        LampState state = Show({lamp}, {}, {{1_cue}}).stage_at(1_cue, 0).lamps[0];
        CHECK(state.pan.level == home_pan && state.tilt.level == home_tilt);
      } else {
        CHECK(mistake_in_lamp(lamp) == "lamp 4 has a home outside 0 to 65535");
      }
    }
  }
}

void every_time_is_exact_or_refused() {
  for (int64_t ms : edge_numbers()) {
    Part delayed, faded;
    delayed.delay_ms = ms;
    faded.fade_ms = ms;
    std::pair<Trigger, Part> uses[] = {
      {after_start(ms), {}}, {after_end(ms), {}}, {after_end(0), delayed}, {after_end(0), faded}};

    for (const auto &[trigger, part] : uses) {
      if (0 <= ms && ms <= 4294967295) {
        CHECK(Show(lamps, {}, {{1_cue}, {2_cue, trigger, {part}}}).timings()[0].settles_after_ms == ms);
      } else {
        CHECK(mistake_in_cue(trigger, part) == "cue 2.5 has a wait, delay or fade outside 0 to 4294967295 ms");
      }
    }
  }
}

void every_travel_time_is_accepted_or_refused() {
  for (int64_t ms : edge_numbers()) {
    CHECK(mistake_in_lamp(moving_lamp(4, 0, 0, ms)) ==
          (1 <= ms && ms <= 4294967295 ? "accepted" : "lamp 4 has a travel time outside 1 to 4294967295 ms"));
  }

  CHECK(mistake_in_lamp({4, std::nullopt}) == "accepted");
  CHECK(mistake_in_lamp({4, std::nullopt, 3000}) == "lamp 4 has a travel time, but is fixed");
}

void a_lamp_is_parked_and_released() {
  std::vector<Lamp> rig = lamps;
  auto lamp_2 = [&] {
    return Show(rig, {}, {{1_cue, manual(), {{.settings = {intensity(2, 5)}}}}}).stage_at(1_cue, 0).lamps[1];
  };

  for (int64_t level : {0, 30000, 65535}) {
    rig[1].parked_intensity = level;
    Reading reading = lamp_2().intensity;
    CHECK(reading.level == level && !reading.cue.is_some && !reading.is_moving);
  }

  rig[1].parked_intensity = std::nullopt;
  CHECK(reads(lamp_2().intensity, 5, 1_cue));
}

// The edges include -1 and 65536.
void every_parked_intensity_is_accepted_or_refused() {
  for (int64_t level : edge_numbers()) {
    for (Lamp lamp : {fixed_lamp(2), moving_lamp(2, 0, 0, 3000)}) {
      lamp.parked_intensity = level;
      CHECK(mistake_in_lamp(lamp) ==
            (0 <= level && level <= 65535 ? "accepted" : "lamp 2 is parked at an intensity outside 0 to 65535"));
    }
  }
}

std::string refusal(CueNumber cue, int64_t elapsed_ms) {
  try {
    sample().stage_at(cue, elapsed_ms);
    return "answered";
  } catch (const BadQuestion &error) {
    return error.what();
  }
}

void a_bad_question_throws() {
  CHECK(refusal(9_cue, 0) == "there's no cue 9");
  CHECK(refusal(INT64_MAX, 0) == "there's no cue 9223372036854775.807");
  CHECK(refusal(INT64_MIN, 0) == "there's no cue -9223372036854775.808");
  CHECK(refusal(1_cue, INT64_MIN) == "the elapsed time of -9223372036854775808 ms is negative");
}

// There's no way to get a Show that has no show in it.
void a_show_still_answers_once_moved_from() {
  static_assert(!std::is_default_constructible_v<Show>);

  Show first = sample(), second = std::move(first), third({}, {}, {});
  third = std::move(second);
  for (const Show *show : {&first, &second, &third}) {
    CHECK(show->timings().size() == 4 && show->lit_swivels().size() == 1);
    CHECK(show->stage_at(3_cue, 0).latest_cue == 3_cue);
  }
}

void threads_share_a_show() {
  const Show show = sample();
  std::vector<std::jthread> threads;
  for (int thread = 0; thread < 4; thread++) {
    threads.emplace_back([&show] {
      for (int round = 0; round < 20000; round++) {
        uint16_t elapsed_ms = round % 400;
        CHECK(reads(show.stage_at(1_cue, elapsed_ms).lamps[0].intensity, elapsed_ms, 1_cue));
        CHECK(show.lit_swivels().size() == 1);
      }
    });
  }
}

}  // namespace

int main() {
  levels_come_with_their_cues();
  cue_numbers_are_exact();
  every_recall_is_passed_on_in_order();
  a_recall_takes_just_its_own_lamps();
  a_list_of_lamps_means_the_same_however_it_is_written();
  each_trigger_keeps_its_kind_and_its_wait();
  the_longest_times_are_exact();
  timings_list_every_cue();
  lit_swivels_are_flagged();
  a_head_turns_in_the_dark();
  a_live_or_late_change_runs_as_written();
  a_turn_that_is_cut_short_carries_on();
  the_longest_travel_time_is_exact();
  an_early_go_takes_a_fade_over();
  a_go_starts_a_waiting_follow_on();
  an_empty_show_is_allowed();
  a_bad_plot_throws();
  every_control_and_trigger_is_accepted_or_refused();
  a_go_cannot_skip_a_waiting_follow_on();
  every_level_is_exact_or_refused();
  every_home_is_exact_or_refused();
  every_time_is_exact_or_refused();
  every_travel_time_is_accepted_or_refused();
  a_lamp_is_parked_and_released();
  every_parked_intensity_is_accepted_or_refused();
  a_bad_question_throws();
  a_show_still_answers_once_moved_from();
  threads_share_a_show();
  std::puts("The C++ tests passed.");
}

// A bad plot or question throws, and no number wraps round on its way to the library.
#include "helpers.hpp"

namespace {

// These put what they're given among other things: in cue 2.5, in preset 8, or after lamp 1.
std::string mistake_in_cue(Trigger trigger, Part part) {
  return mistake_in(lamps, {}, {{1_cue}, {2.5_cue, trigger, {Part{}, part, Part{}}}, {3_cue}});
}

std::string mistake_in_cue(Setting setting) {
  return mistake_in_cue(manual(), {.settings = {intensity(1, 5), setting, intensity(2, 5)}});
}

std::string mistake_in_preset(Setting setting) {
  return mistake_in(lamps, {{7, {}}, {8, {intensity(1, 5), setting, intensity(2, 5)}}, {9, {}}}, {});
}

std::string mistake_in_lamp(Lamp lamp) { return mistake_in({fixed_lamp(1), lamp}, {}, {}); }

std::string mistake_in_question(CueNumber cue, int64_t elapsed_ms) {
  try {
    sample().stage_at(cue, elapsed_ms);
    return "answered";
  } catch (const BadQuestion &error) {
    return error.what();
  }
}

// The numbers around the limits of every integer type.
std::vector<int64_t> edge_numbers() {
  std::vector<int64_t> numbers = {INT64_MIN, INT64_MAX};
  for (int bit = 0; bit < 63; bit++) {
    int64_t power = int64_t(1) << bit;
    numbers.insert(numbers.end(), {power - 1, power, power + 1, -power});
  }
  return numbers;
}

TEST(a_bad_plot_throws) {
  auto error = refusal_of(lamps, {}, {{4.25_cue, manual(), {{.settings = {intensity(1, 5), pan(2, 5)}}}}});
  CHECK(error && error->what() == std::string("cue 4.25 aims lamp 2, which is fixed"));
  CHECK(error->problem.kind == cuelist_Problem_fixed_lamp_aimed);
  CHECK(error->problem.fixed_lamp_aimed.lamp == 2);
}

TEST(a_bad_question_throws) {
  CHECK(mistake_in_question(9_cue, 0) == "there's no cue 9");
  CHECK(mistake_in_question(INT64_MAX, 0) == "there's no cue 9223372036854775.807");
  CHECK(mistake_in_question(INT64_MIN, 0) == "there's no cue -9223372036854775.808");
  CHECK(mistake_in_question(1_cue, INT64_MIN) == "the elapsed time of -9223372036854775808 ms is negative");
}

// These are the only two tags in a plot.
TEST(every_control_and_trigger_is_accepted_or_refused) {
  for (int tag = 0; tag <= UINT8_MAX; tag++) {
    bool is_known = tag < 3;
    Setting setting = {.lamp = 30, .control = uint8_t(tag), .level = 5};
    CHECK(mistake_in_cue(setting) == (is_known ? "accepted" : "cue 2.5 sets an unknown control of lamp 30"));
    CHECK(mistake_in_preset(setting) == (is_known ? "accepted" : "preset 8 sets an unknown control of lamp 30"));

    Trigger trigger = manual();
    trigger.kind = uint8_t(tag);
    CHECK(mistake_in_cue(trigger, {}) == (is_known ? "accepted" : "cue 2.5 has an unknown kind of trigger"));
  }
}

TEST(every_level_is_exact_or_refused) {
  for (int64_t level : edge_numbers()) {
    std::vector<Setting> settings = {intensity(30, level), pan(30, level), tilt(30, level)};
    if (0 <= level && level <= 65535) {
      Show show(lamps, {}, {{1_cue, manual(), {{.settings = settings}}}});
      LampState state = show.stage_at(1_cue, 0).lamps[2];
      CHECK(state.intensity.level == level && state.pan.level == level && state.tilt.level == level);
      continue;
    }

    for (const Setting &setting : settings) {
      CHECK(mistake_in_cue(setting) == "cue 2.5 sets lamp 30 to a level outside 0 to 65535");
      CHECK(mistake_in_preset(setting) == "preset 8 sets lamp 30 to a level outside 0 to 65535");
    }
  }
}

TEST(every_home_is_exact_or_refused) {
  for (int64_t level : edge_numbers()) {
    for (auto [home_pan, home_tilt] : {std::pair<int64_t, int64_t>{level, 5}, {5, level}}) {
      Lamp lamp = moving_lamp(4, home_pan, home_tilt);
      if (0 <= level && level <= 65535) {
        LampState state = Show({lamp}, {}, {{1_cue}}).stage_at(1_cue, 0).lamps[0];
        CHECK(state.pan.level == home_pan && state.tilt.level == home_tilt);
      } else {
        CHECK(mistake_in_lamp(lamp) == "lamp 4 has a home outside 0 to 65535");
      }
    }
  }
}

TEST(every_time_is_exact_or_refused) {
  for (int64_t ms : edge_numbers()) {
    Part delayed, faded;
    delayed.delay_ms = ms;
    faded.fade_ms = ms;
    std::pair<Trigger, Part> uses[] = {
      {after_start(ms), {}}, {after_end(ms), {}}, {after_end(0), delayed}, {after_end(0), faded}};

    for (const auto &[trigger, part] : uses) {
      if (0 <= ms && ms <= 4294967295) {
        CHECK(Show(lamps, {}, {{1_cue}, {2_cue, trigger, {part}}}).timings()[0].settles_after_ms == ms);
      } else {
        CHECK(mistake_in_cue(trigger, part) == "cue 2.5 has a wait, delay or fade outside 0 to 4294967295 ms");
      }
    }
  }
}

TEST(every_travel_time_is_accepted_or_refused) {
  for (int64_t ms : edge_numbers()) {
    CHECK(mistake_in_lamp(moving_lamp(4, 0, 0, ms)) ==
          (1 <= ms && ms <= 4294967295 ? "accepted" : "lamp 4 has a travel time outside 1 to 4294967295 ms"));
  }

  CHECK(mistake_in_lamp({4, std::nullopt}) == "accepted");
  CHECK(mistake_in_lamp({4, std::nullopt, 3000}) == "lamp 4 has a travel time, but is fixed");
}

// The edges include -1 and 65536.
TEST(every_parked_intensity_is_accepted_or_refused) {
  for (int64_t level : edge_numbers()) {
    for (Lamp lamp : {fixed_lamp(2), moving_lamp(2, 0, 0, 3000)}) {
      lamp.parked_intensity = level;
      CHECK(mistake_in_lamp(lamp) ==
            (0 <= level && level <= 65535 ? "accepted" : "lamp 2 is parked at an intensity outside 0 to 65535"));
    }
  }
}

}  // namespace

// A C++20 face for the generated cuelist.h, with vectors, exceptions and automatic freeing. It holds
// no lighting logic. cuelist.h documents the fields.
#pragma once

#include <concepts>
#include <cstdint>
#include <memory>
#include <optional>
#include <stdexcept>
#include <string>
#include <string_view>
#include <utility>
#include <vector>

// Without this, the C types are hidden, and GCC warns about every class that holds one.
#ifndef STET_HIDES_NOTHING
#define STET_HIDES_NOTHING
#endif
#include "cuelist.h"

namespace cuelist {

using Reading = cuelist_Reading;
using LampState = cuelist_LampState;
using CueTiming = cuelist_CueTiming;
using LitSwivel = cuelist_LitSwivel;
using WantedTurn = cuelist_WantedTurn;

// Cue numbers count thousandths, so write them as 12_cue or 12.5_cue.
using CueNumber = cuelist_Decimal3;

// Reads a number such as "12.5". It gives nothing for other text, or if no cue can have just that number.
constexpr std::optional<CueNumber> parse_cue(std::string_view text) {
  CueNumber number = 0, place = 1000;
  bool has_point = false, has_digit = false;
  for (char character : text) {
    if (character == '.' && !has_point) {
      has_point = true;
      continue;
    }

    if (character < '0' || character > '9') return std::nullopt;
    if (has_point) place /= 10;
    if (place == 0 && character != '0') return std::nullopt;

    CueNumber shift = has_point ? 1 : 10, worth = (character - '0') * place;
    if (number > (INT64_MAX - worth) / shift) return std::nullopt;
    number = number * shift + worth;
    has_digit = true;
  }

  return has_digit ? std::optional(number) : std::nullopt;
}

// It doesn't compile unless the number is a plain decimal, with up to three places.
consteval CueNumber operator""_cue(const char *text) { return parse_cue(text).value(); }

constexpr uint16_t full = 65535;

// A plot's levels and times are wider here than in cuelist.h, so that one that's out of range is
// refused, and doesn't wrap round.
struct Aim {
  int64_t pan;
  int64_t tilt;
};

struct Lamp {
  int64_t number;
  std::optional<Aim> home;
  std::optional<int64_t> travel_ms = std::nullopt;
  std::optional<int64_t> parked_intensity = std::nullopt;
};

inline Lamp fixed_lamp(int64_t number) { return {.number = number, .home = std::nullopt}; }

inline Lamp moving_lamp(int64_t number, int64_t home_pan, int64_t home_tilt,
                        std::optional<int64_t> travel_ms = std::nullopt) {
  return {.number = number, .home = Aim{.pan = home_pan, .tilt = home_tilt}, .travel_ms = travel_ms};
}

struct Setting {
  int64_t lamp;
  cuelist_Control control;
  int64_t level;
};

inline Setting intensity(int64_t lamp, int64_t level) {
  return {.lamp = lamp, .control = cuelist_Control_intensity, .level = level};
}

inline Setting pan(int64_t lamp, int64_t level) {
  return {.lamp = lamp, .control = cuelist_Control_pan, .level = level};
}

inline Setting tilt(int64_t lamp, int64_t level) {
  return {.lamp = lamp, .control = cuelist_Control_tilt, .level = level};
}

struct Trigger {
  uint8_t kind;
  int64_t wait_ms;
};

inline Trigger manual() { return {.kind = cuelist_Trigger_manual, .wait_ms = 0}; }
inline Trigger after_start(int64_t ms) { return {.kind = cuelist_Trigger_after_start, .wait_ms = ms}; }
inline Trigger after_end(int64_t ms) { return {.kind = cuelist_Trigger_after_end, .wait_ms = ms}; }

struct Preset {
  int64_t number;
  std::vector<Setting> settings;
};

// The lamps that a recall takes, or std::nullopt for the whole preset. Braces always make a list, so
// {} takes nothing, where a plain optional would take everything.
struct OnlyLamps : std::optional<std::vector<int64_t>> {
  OnlyLamps(std::initializer_list<int64_t> lamps) : optional(lamps) {}
  OnlyLamps(const std::convertible_to<optional> auto &lamps) : optional(lamps) {}
};

struct Recall {
  int64_t preset;
  OnlyLamps only_lamps = std::nullopt;
};

struct Part {
  int64_t delay_ms = 0;
  int64_t fade_ms = 0;
  std::vector<Setting> settings = {};
  std::vector<Recall> recalls = {};
  bool is_live = false;
};

struct Cue {
  CueNumber number;
  Trigger trigger = manual();
  std::vector<Part> parts = {};
};

struct Stage {
  std::vector<LampState> lamps;
  CueNumber latest_cue;
  bool is_settled;
};

namespace detail {

// Frees a value that the library made, even if copying it throws.
template <class T>
std::unique_ptr<T, void (*)(T *)> freeing(T &value, void (*drop)(T *)) {
  return {&value, drop};
}

inline std::string to_string(cuelist_Text text) {
  auto owner = freeing(text, cuelist_drop_Text);
  return std::string(text.data, text.size);
}

template <class List>
auto to_vector(List list, void (*drop)(List *)) {
  auto owner = freeing(list, drop);
  return std::vector(list.data, list.data + list.size);
}

// A list with a capacity of 0 stays the caller's, and the library only reads it.
template <class List, class T>
List lend(const std::vector<T> &items) {
  return {.data = const_cast<T *>(items.data()), .size = items.size(), .capacity = 0};
}

}  // namespace detail

// A mistake in the plot. `problem` says which cue, preset or lamp has it.
struct BadPlot : std::invalid_argument {
  explicit BadPlot(const cuelist_Problem &cause)
      : std::invalid_argument(detail::to_string(cuelist_problem_text(&cause))), problem(cause) {}
  cuelist_Problem problem;
};

// A question about a cue that doesn't exist, or about a negative time.
struct BadQuestion : std::out_of_range {
  explicit BadQuestion(const cuelist_BadQuestion &cause)
      : std::out_of_range(detail::to_string(cuelist_bad_question_text(&cause))) {}
};

namespace detail {

// Lays a plot out as C structs, which last while both this and the plot do. It throws BadPlot for a
// number that doesn't fit them, and for an unknown tag, on which the library would end the process.
class LentPlot {
 public:
  LentPlot(const std::vector<Lamp> &lamps, const std::vector<Preset> &presets, const std::vector<Cue> &cues) {
    for (const Lamp &lamp : lamps) {
      lamps_.push_back({.number = lamp.number,
                        .home = checked_home(lamp),
                        .travel_ms = checked_travel(lamp),
                        .parked_intensity = checked_parking(lamp)});
    }

    for (const Preset &preset : presets) {
      cuelist_Source source = {.kind = cuelist_Source_preset, .preset = preset.number};
      presets_.push_back({.number = preset.number, .settings = lend_settings(preset.settings, source)});
    }

    for (const Cue &cue : cues) {
      cues_.push_back({.number = cue.number, .trigger = checked_trigger(cue), .parts = lend_parts(cue)});
    }
  }

  cuelist_LampSlice lamps() const { return {lamps_.data(), lamps_.size()}; }
  cuelist_PresetSlice presets() const { return {presets_.data(), presets_.size()}; }
  cuelist_CueSlice cues() const { return {cues_.data(), cues_.size()}; }

 private:
  static uint16_t checked_level(int64_t level, cuelist_Problem problem) {
    if (!std::in_range<uint16_t>(level)) throw BadPlot(problem);
    return uint16_t(level);
  }

  static uint32_t checked_ms(int64_t ms, const Cue &cue) {
    if (!std::in_range<uint32_t>(ms)) {
      throw BadPlot({.kind = cuelist_Problem_time_out_of_range, .time_out_of_range = cue.number});
    }
    return uint32_t(ms);
  }

  static cuelist_AimOrNone checked_home(const Lamp &lamp) {
    if (!lamp.home) return {};
    cuelist_Problem problem = {.kind = cuelist_Problem_home_out_of_range, .home_out_of_range = lamp.number};
    return {true, {.pan = checked_level(lamp.home->pan, problem), .tilt = checked_level(lamp.home->tilt, problem)}};
  }

  static cuelist_U32OrNone checked_travel(const Lamp &lamp) {
    if (!lamp.travel_ms) return {};
    if (!std::in_range<uint32_t>(*lamp.travel_ms)) {
      throw BadPlot({.kind = cuelist_Problem_travel_out_of_range, .travel_out_of_range = lamp.number});
    }
    return {true, uint32_t(*lamp.travel_ms)};
  }

  static cuelist_U16OrNone checked_parking(const Lamp &lamp) {
    if (!lamp.parked_intensity) return {};
    cuelist_Problem problem = {.kind = cuelist_Problem_parked_out_of_range, .parked_out_of_range = lamp.number};
    return {true, checked_level(*lamp.parked_intensity, problem)};
  }

  static cuelist_Trigger checked_trigger(const Cue &cue) {
    auto [kind, wait_ms] = cue.trigger;
    switch (kind) {
      case cuelist_Trigger_manual: return {.kind = kind, .after_start = 0};
      case cuelist_Trigger_after_start: return {.kind = kind, .after_start = checked_ms(wait_ms, cue)};
      case cuelist_Trigger_after_end: return {.kind = kind, .after_end = checked_ms(wait_ms, cue)};
      default: throw BadPlot({.kind = cuelist_Problem_unknown_trigger, .unknown_trigger = cue.number});
    }
  }

  static cuelist_Setting checked_setting(const Setting &setting, cuelist_Source source) {
    cuelist_BadSetting place = {.source = source, .lamp = setting.lamp};
    if (setting.control > cuelist_Control_tilt) {
      throw BadPlot({.kind = cuelist_Problem_unknown_control, .unknown_control = place});
    }

    cuelist_Problem problem = {.kind = cuelist_Problem_level_out_of_range, .level_out_of_range = place};
    return {.lamp = setting.lamp, .control = setting.control, .level = checked_level(setting.level, problem)};
  }

  cuelist_SettingList lend_settings(const std::vector<Setting> &settings, cuelist_Source source) {
    auto &checked = settings_.emplace_back();
    for (const Setting &setting : settings) checked.push_back(checked_setting(setting, source));
    return lend<cuelist_SettingList>(checked);
  }

  cuelist_PartList lend_parts(const Cue &cue) {
    cuelist_Source source = {.kind = cuelist_Source_cue, .cue = cue.number};
    auto &parts = parts_.emplace_back();
    for (const Part &part : cue.parts) {
      parts.push_back({.delay_ms = checked_ms(part.delay_ms, cue),
                       .fade_ms = checked_ms(part.fade_ms, cue),
                       .settings = lend_settings(part.settings, source),
                       .recalls = lend_recalls(part),
                       .is_live = part.is_live});
    }
    return lend<cuelist_PartList>(parts);
  }

  cuelist_RecallList lend_recalls(const Part &part) {
    auto &recalls = recalls_.emplace_back();
    for (const Recall &recall : part.recalls) {
      cuelist_IntListOrNone only_lamps = {};
      if (recall.only_lamps) only_lamps = {true, lend<cuelist_IntList>(*recall.only_lamps)};
      recalls.push_back({.preset = recall.preset, .only_lamps = only_lamps});
    }
    return lend<cuelist_RecallList>(recalls);
  }

  std::vector<cuelist_Lamp> lamps_;
  std::vector<cuelist_Preset> presets_;
  std::vector<cuelist_Cue> cues_;
  std::vector<std::vector<cuelist_Setting>> settings_;
  std::vector<std::vector<cuelist_Part>> parts_;
  std::vector<std::vector<cuelist_Recall>> recalls_;
};

}  // namespace detail

// A compiled cue list. It keeps nothing of its arguments and never changes, so copies share it, and
// several threads may ask about it at once.
class Show {
 public:
  // Throws BadPlot.
  Show(const std::vector<Lamp> &lamps, const std::vector<Preset> &presets, const std::vector<Cue> &cues) {
    detail::LentPlot plot(lamps, presets, cues);
    auto storage = std::make_unique<cuelist_Show>();
    auto compiled = cuelist_Show_compile(plot.lamps(), plot.presets(), plot.cues());
    if (compiled.kind == cuelist_ShowOrProblem_failed) throw BadPlot(compiled.failed);

    *storage = compiled.ok;
    show_.reset(storage.release(), [](cuelist_Show *show) {
      cuelist_drop_Show(show);
      delete show;
    });
  }

  // Declaring these makes a move copy, so that no Show is ever left empty.
  Show(const Show &) = default;
  Show &operator=(const Show &) = default;

  // Throws BadQuestion.
  Stage stage_at(CueNumber cue, int64_t elapsed_ms) const {
    auto answer = cuelist_Show_stage_at(show_.get(), cue, elapsed_ms);
    if (answer.kind == cuelist_StageOrBadQuestion_failed) throw BadQuestion(answer.failed);
    return {.lamps = detail::to_vector(answer.ok.lamps, cuelist_drop_LampStateList),
            .latest_cue = answer.ok.latest_cue,
            .is_settled = answer.ok.is_settled};
  }

  std::vector<CueTiming> timings() const {
    return detail::to_vector(cuelist_Show_timings(show_.get()), cuelist_drop_CueTimingList);
  }

  std::vector<LitSwivel> lit_swivels() const {
    return detail::to_vector(cuelist_Show_lit_swivels(show_.get()), cuelist_drop_LitSwivelList);
  }

  std::vector<WantedTurn> turns() const {
    return detail::to_vector(cuelist_Show_turns(show_.get()), cuelist_drop_WantedTurnList);
  }

 private:
  std::shared_ptr<cuelist_Show> show_;
};

}  // namespace cuelist

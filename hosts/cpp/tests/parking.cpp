// A parked intensity reaches the library, and can be taken off again.
#include "helpers.hpp"

namespace {

TEST(a_lamp_is_parked_and_released) {
  std::vector<Lamp> rig = lamps;
  auto lamp_2 = [&] {
    return Show(rig, {}, {{1_cue, manual(), {{.settings = {intensity(2, 5)}}}}}).stage_at(1_cue, 0).lamps[1];
  };

  for (int64_t level : {0, 30000, 65535}) {
    rig[1].parked_intensity = level;
    Reading reading = lamp_2().intensity;
    CHECK(reading.level == level && !reading.cue.is_some && !reading.is_moving);
  }

  rig[1].parked_intensity = std::nullopt;
  CHECK(reads(lamp_2().intensity, 5, 1_cue));
}

}  // namespace

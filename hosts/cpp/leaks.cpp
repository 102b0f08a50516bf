// Checks that cuelist.hpp frees each block that the library allocates, and frees it only once. A
// rehearsal asks for a stage on every frame, so even a small leak would add up.
#include "check.hpp"
#include "cuelist.hpp"

using namespace cuelist;

namespace {

long allocated = 0, released = 0;

long blocks_held() { return allocated - released; }

constexpr cuelist_Allocator counting_allocator = {
  .allocate = [](size_t size) {
    allocated++;
    return std::malloc(size);
  },
  .allocate_zeros = [](size_t size) {
    allocated++;
    return std::calloc(1, size);
  },
  .resize = [](void *block, size_t size) {
    if (!block) allocated++;
    return std::realloc(block, size);
  },
  .release = [](void *block) {
    if (block) released++;
    std::free(block);
  },
};

// Work that allocates nothing would show nothing, so it doesn't pass.
template <class Work>
bool frees_what_it_allocates(Work work) {
  long allocated_before = allocated, held_before = blocks_held();
  work();
  return allocated > allocated_before && blocks_held() == held_before;
}

template <class Error, class Work>
bool throws(Work work) {
  try {
    work();
    return false;
  } catch (const Error &) {
    return true;
  }
}

// Only lamp 1 exists, so aiming any other is refused once the rest has been compiled.
Show show_that_aims(int64_t lamp) {
  return Show({moving_lamp(1, 0, 0, 3000)}, {{7, {intensity(1, full), tilt(1, 9)}}}, {
    {1_cue, manual(), {{.recalls = {{7}}}}},
    {2_cue, manual(), {{.fade_ms = 10, .settings = {pan(lamp, 9)}}}},
  });
}

void answers_are_freed() {
  Show show = show_that_aims(1);
  CHECK(frees_what_it_allocates([&] { show.stage_at(2_cue, 5); }));
  CHECK(frees_what_it_allocates([&] { show.timings(); }));
  CHECK(frees_what_it_allocates([&] { show.lit_swivels(); }));
  CHECK(frees_what_it_allocates([&] { show.turns(); }));
}

void refusals_are_freed() {
  Show show = show_that_aims(1);
  CHECK(frees_what_it_allocates([&] { CHECK(throws<BadQuestion>([&] { show.stage_at(9_cue, 0); })); }));
  CHECK(frees_what_it_allocates([] { CHECK(throws<BadPlot>([] { show_that_aims(2); })); }));
}

void a_show_is_freed_with_its_last_copy() {
  std::optional<Show> original = show_that_aims(1), copy = original;
  long held = blocks_held();
  original.reset();
  CHECK(held > 0 && blocks_held() == held);
  CHECK(copy->stage_at(2_cue, 10).lamps[0].pan.level == 9);
  copy.reset();
  CHECK(blocks_held() == 0);
}

}  // namespace

int main() {
  cuelist_use_allocator(&counting_allocator);
  answers_are_freed();
  refusals_are_freed();
  a_show_is_freed_with_its_last_copy();
  std::puts("Nothing leaked.");
}

// Tests the library as a C++ program sees it. This runs every TEST in the files beside it.
#include "helpers.hpp"

namespace {

std::vector<void (*)()> &tests() {
  static std::vector<void (*)()> added;
  return added;
}

}  // namespace

bool add_test(void (*test)()) {
  tests().push_back(test);
  return true;
}

int main() {
  CHECK(!tests().empty());
  for (auto test : tests()) test();
  std::printf("The %zu C++ tests passed.\n", tests().size());
}

// Tests that a caller can keep the library's values in types of its own, and build with no warning.
// The types have to be outside any function or unnamed namespace, or g++ doesn't look at them.
#include <cstdio>

#include "shore.hpp"

struct Day {
  tide_Tide tide;
  tide_Weather weather;
};

struct Outing {
  tide::Shore shore;
  std::vector<tide_Record> finds;
};

int main() {
  const tide_Layer clay = {1000, 5, 200, {}, tide_Grade_mud};
  Day day = {{.high = 5000, .low = -2000}, {0, 0, 0}};
  Outing outing = {{{clay}, {30'000, 1500, 0}, {{1, 0, 300, 0, 40, 20'000, 30}}}, {}};
  outing.finds = outing.shore.pass_tide(day.tide, day.weather).finds;
  if (outing.finds.size() != 1) return 1;
  std::puts("A caller's own types kept the library's values.");
}

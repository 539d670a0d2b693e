// Tests that a caller can keep the library's values in types of its own, and build with no warning.
// The types have to be outside any function or unnamed namespace, or g++ doesn't look at them.
#include <cstdio>

#include "samples.hpp"
#include "shore.hpp"

struct Day {
  tide_Tide tide;
  tide_Weather weather;
};

struct Outing {
  tide::Shore shore;
  std::vector<tide_Record> finds;
};

int main() {
  Day day = {{.high = 5000, .low = -2000}, still};
  Outing outing = {{{clay}, slope, {in_face(1)}}, {}};
  outing.finds = outing.shore.pass_tide(day.tide, day.weather).finds;
  if (outing.finds.size() != 1) return 1;
  std::puts("A caller's own types kept the library's values.");
}

// Tests the digging class's three ways of going home. The lesson itself shows only the rockfall.
#include "classes.hpp"

#include "expect.hpp"
#include "samples.hpp"

namespace {

// No blow cuts more than a millimetre of it, and nothing brings it down.
const std::vector<tide_Layer> granite = {{.thickness = 2500,
                                          .hardness = 100,
                                          .max_overhang = 10'000,
                                          .wetness_limit = {},
                                          .breaks_into = tide_Grade_mud}};

std::vector<int64_t> faces(const tide::Shore &shore) {
  std::vector<int64_t> all;
  for (const tide_Course &course : shore.courses()) all.push_back(course.face);
  return all;
}

void the_diggers_go_home_when_their_blows_are_used_or_they_can_dig_nowhere() {
  const std::vector<int64_t> notched = {0, 0, 0, 0, 0, 0, 200, 0, 0, 0};
  tide::Shore shore(granite, slope, {});
  Digging visit = dig_at_cliff(shore, granite);
  EXPECT(visit.blows == 200 && !visit.has_rock_fallen && visit.bag.empty());
  EXPECT(faces(shore) == notched);

  shore.pass_tide({.high = 0, .low = 0}, still);
  visit = dig_at_cliff(shore, granite);
  EXPECT(visit.blows == 0 && !visit.has_rock_fallen && visit.bag.empty());
  EXPECT(faces(shore) == notched);
}

void the_diggers_go_home_when_rock_falls() {
  // Course 6 is the highest that they can reach, and the sixth blow of 20 leaves course 7 hanging.
  tide_Layer weak = deep_clay;
  weak.max_overhang = 100;
  tide::Shore shore({weak}, slope, {});
  Digging visit = dig_at_cliff(shore, {weak});
  EXPECT(visit.blows == 6 && visit.has_rock_fallen);
  EXPECT(faces(shore) == std::vector<int64_t>({0, 0, 0, 0, 0, 0, 120, 120}));
}

}  // namespace

int main() {
  the_diggers_go_home_when_their_blows_are_used_or_they_can_dig_nowhere();
  the_diggers_go_home_when_rock_falls();
  std::puts("The digging class went home.");
}

// What each of the lesson's two classes does when it visits its shore.
#pragma once

#include <algorithm>
#include <numeric>
#include <optional>
#include <utility>
#include <vector>

#include "shore.hpp"

constexpr int64_t blows_per_visit = 200;

// The fossils that a class has taken home.
using Bag = std::vector<tide_Record>;

inline std::vector<tide_Record> beach_finds(const tide::Shore &shore) {
  auto finds = shore.finds();
  std::erase_if(finds, [](auto &find) { return find.place.kind != tide_Place_on_beach; });
  return finds;
}

inline Bag comb_beach(tide::Shore &shore) {
  Bag bag;
  for (const tide_Record &find : beach_finds(shore)) bag.push_back(shore.collect(find.id));
  return bag;
}

// Strikes the softest course that can be dug, and the highest on a tie, if there is one. It's just
// one blow, since the spoil can lift the class within reach of a better course.
inline std::optional<tide::Dig> strike_softest(tide::Shore &shore,
                                               const std::vector<tide_Layer> &layers) {
  auto courses = shore.courses();
  std::vector<int64_t> choices(courses.size());
  std::iota(choices.begin(), choices.end(), 0);
  std::ranges::sort(choices, {}, [&](int64_t course) {
    return std::pair(layers[courses[course].layer].hardness, -course);
  });

  for (int64_t course : choices) {
    try {
      return shore.dig(course, 1);
    } catch (const tide::DigRefused &) {
      // The next softest may be within reach.
    }
  }
  return std::nullopt;
}

// What came of one visit by the digging class.
struct Digging {
  Bag bag;
  int64_t blows = 0;
  bool has_rock_fallen = false;
};

// Digs until the blows are used, rock falls, or no course can be dug. `layers` are the shore's.
inline Digging dig_at_cliff(tide::Shore &shore, const std::vector<tide_Layer> &layers) {
  Digging visit;
  while (visit.blows < blows_per_visit && !visit.has_rock_fallen) {
    std::optional<tide::Dig> dig = strike_softest(shore, layers);
    if (!dig) break;

    visit.blows += dig->blows;
    visit.has_rock_fallen = !dig->falls.empty();
    for (const tide_Record &hit : dig->hits) {
      try {
        visit.bag.push_back(shore.collect(hit.id));
      } catch (const tide::Refused &) {
        // It's worn away, or covered.
      }
    }
  }
  return visit;
}

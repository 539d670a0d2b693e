// The rock, weather and fossils that the C++ tests share. A name that the Stet tests use too has
// the same numbers there.
#pragma once

#include "shore.hpp"

const tide_Layer clay = {.thickness = 1000,
                         .hardness = 5,
                         .max_overhang = 200,
                         .wetness_limit = {},
                         .breaks_into = tide_Grade_mud};

// One downpour slumps it.
const tide_Layer deep_clay = {.thickness = 2000,
                              .hardness = 5,
                              .max_overhang = 200,
                              .wetness_limit = {.is_some = true, .value = 40},
                              .breaks_into = tide_Grade_mud};

// The beach at the foot starts at -50, or at 150 with the sand.
const tide_Slope slope = {.width = 30'000, .drop = 1500, .sand = 0};
const tide_Slope sandy_slope = {.width = 30'000, .drop = 1500, .sand = 200};

const tide_Tide springs = {.high = 1000, .low = -2000};

const tide_Weather still = {.waves = 0, .rain = 0, .drying = 0};
const tide_Weather storm = {.waves = 2000, .rain = 0, .drying = 0};
const tide_Weather downpour = {.waves = 0, .rain = 50, .drying = 0};

// An ammonite that shows in the face of a new shore of clay.
inline tide_Fossil in_face(int64_t id) {
  return {.id = id, .layer = 0, .height = 300, .depth = 0, .size = 40, .grams = 20'000,
          .hardness = 30};
}

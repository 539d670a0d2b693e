#include <cstdio>
#include "shore.hpp"

int main() {
  tide_Layer clay = {.thickness = 3000, .hardness = 5, .max_overhang = 200,
                     .wetness_limit = {.is_some = true, .value = 90},
                     .breaks_into = tide_Grade_mud};
  tide_Fossil ammonite = {.id = 7, .layer = 0, .height = 1500, .depth = 100,
                          .size = 80, .grams = 400, .hardness = 30};
  tide::Shore shore({clay}, {.width = 30'000, .drop = 1500, .sand = 200}, {ammonite});

  for (int number = 1; number <= 3; number++) {
    auto low_tide = shore.pass_tide({.high = 1000, .low = -2000},
                                    {.waves = 2000, .rain = 20, .drying = 0});
    for (const tide_Record &find : low_tide.finds) {
      std::printf("Tide %d: fossil %d, from layer %d, %.1f%% worn\n", number, int(find.id),
                  int(find.layer), find.wear / 10.0);
      shore.collect(find.id);
    }
  }
}

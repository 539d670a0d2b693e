// Tests the built library from C++.
#include "shore.hpp"

#include <cstdio>
#include <cstdlib>

#define EXPECT(condition) expect(condition, #condition, __LINE__)

namespace {

void expect(bool is_true, const char *what, int line) {
  if (is_true) return;
  std::printf("shore_test.cpp:%d: failed: %s\n", line, what);
  std::exit(1);
}

// Returns why the action was refused, or nothing if it wasn't.
template <class Error = std::invalid_argument, class Action>
std::string refusal(Action action) {
  try {
    action();
  } catch (const Error &error) {
    return error.what();
  }
  return "";
}

const tide_Layer clay = {.thickness = 2000,
                         .hardness = 5,
                         .max_overhang = 200,
                         .wetness_limit = {.is_some = true, .value = 40},
                         .breaks_into = tide_Grade_mud};
const tide_Layer limestone = {.thickness = 500,
                              .hardness = 30,
                              .max_overhang = 300,
                              .wetness_limit = {},
                              .breaks_into = tide_Grade_boulders};
const tide_Slope slope = {.width = 30'000, .drop = 1500, .sand = 200};
const tide_Tide springs = {.high = 1000, .low = -2000};
const tide_Weather storm = {.waves = 2000, .rain = 0, .drying = 0};
const tide_Fossil ammonite = {
    .id = 7, .layer = 0, .height = 1500, .depth = 100, .size = 80, .grams = 400, .hardness = 30};

void a_storm_undercuts_the_cliff() {
  tide::Shore shore({clay, limestone}, slope, {});
  EXPECT(shore.ground().size() == 30 && shore.ground()[0].distance == -30'000);
  EXPECT(shore.pass_tide(springs, storm).falls.empty());
  EXPECT(shore.courses().front().face == 270 && shore.courses().back().face == 0);

  auto falls = shore.pass_tide(springs, storm).falls;
  EXPECT(falls.size() == 2 && falls[0].course == 8 && falls[0].cause == tide_Cause_unsupported);
}

void a_fossil_is_followed_from_burial_to_collection() {
  tide::Shore shore({clay, limestone}, slope, {ammonite});
  auto collect = [&] { shore.collect(7); };
  EXPECT(shore.record(7).place.kind == tide_Place_in_cliff);
  EXPECT(shore.record(7).place.in_cliff.height == 1500);
  EXPECT(refusal<tide::Refused>(collect) == "it's covered");

  auto finds = shore.pass_tide(springs, storm).finds;
  EXPECT(finds.size() == 1 && finds[0].id == 7 && finds[0].layer == 0 && finds[0].wear > 0);
  EXPECT(finds[0].place.kind == tide_Place_on_beach && finds[0].place.on_beach.distance < 0);

  EXPECT(shore.collect(7).wear == finds[0].wear);
  EXPECT(shore.finds().empty() && shore.record(7).place.kind == tide_Place_collected);
  EXPECT(refusal<tide::Refused>(collect) == "it has already been collected");
  EXPECT(refusal<tide::Refused>([&] { shore.collect(8); }) == "no fossil has that id");
  EXPECT(refusal<std::out_of_range>([&] { shore.record(8); }) == "no fossil has the id 8");
}

void a_fossil_that_is_under_water_or_lost_is_refused() {
  tide_Fossil in_face = ammonite, fragile = ammonite;
  in_face.depth = 0;
  fragile.id = 8;
  fragile.grams = 50'000;
  fragile.hardness = 1;
  tide::Shore shore({clay}, slope, {in_face, fragile});
  EXPECT(shore.finds().size() == 1 && shore.finds()[0].id == 7);

  EXPECT(shore.pass_tide({.high = 2000, .low = 1500}, {0, 0, 0}).finds.empty());
  EXPECT(refusal<tide::Refused>([&] { shore.collect(7); }) == "it's under the water");

  for (int number = 0; number < 30; number++) shore.pass_tide(springs, storm);
  tide_Record washed = shore.record(7), worn = shore.record(8);
  EXPECT(washed.place.kind == tide_Place_lost && washed.place.lost == tide_Loss_washed_out_to_sea);
  EXPECT(worn.place.kind == tide_Place_lost && worn.place.lost == tide_Loss_worn_away);
  EXPECT(washed.wear < tide_full_wear && worn.wear == tide_full_wear);
  EXPECT(refusal<tide::Refused>([&] { shore.collect(7); }) == "it has been lost");
}

void a_slump_shows_in_the_falls_and_the_profiles() {
  tide::Shore shore({clay, limestone}, slope, {});
  auto falls = shore.pass_tide(springs, {.waves = 0, .rain = 50, .drying = 5}).falls;
  EXPECT(falls.size() == 8 && falls[7].course == 7 && falls[7].depth == 300);
  EXPECT(falls[7].cause == tide_Cause_soaked);

  tide_Course slumped = shore.courses()[7], ledge = shore.courses()[8];
  EXPECT(slumped.layer == 0 && slumped.face == 300 && slumped.wetness == 0);
  EXPECT(ledge.layer == 1 && ledge.base == 2000 && ledge.top == 2250 && ledge.wetness == 45);

  // Eight courses of 75 have buried the 200 of sand, which now counts as mud.
  tide_Ground foot = shore.ground().back();
  EXPECT(foot.distance == -1000 && foot.bedrock == -50 && foot.surface == 750);
  EXPECT(foot.sand == 0 && foot.mud == 800 && foot.boulders == 0);
}

void a_bad_shore_is_refused() {
  EXPECT(refusal([] { tide::Shore({}, slope, {}); }) == "the cliff has no layers");
  EXPECT(refusal([] { tide::Shore({clay}, slope, {ammonite, ammonite}); }) ==
         "two fossils have the id 7");
  EXPECT(refusal([] { tide::Shore({limestone}, slope, {ammonite}); }) ==
         "fossil 7 is outside its layer");
}

void a_bad_number_is_traced() {
  std::vector<tide_Layer> layers = {clay, limestone};
  tide_Slope beach = slope;
  std::vector<tide_Fossil> fossils = {ammonite, ammonite};
  auto build = [&] { tide::Shore(layers, beach, fossils); };

  layers[1].breaks_into = 7;
  beach.width = 0;
  fossils[0].id = 6;
  fossils[1].grams = 0;
  fossils[1].hardness = 101;
  EXPECT(refusal(build) == "layer 1: breaks_into 7 is out of range");
  layers[1] = limestone;
  EXPECT(refusal(build) == "slope: width 0 is out of range");
  beach = slope;
  EXPECT(refusal(build) == "fossil 7: grams 0 is out of range");

  fossils[1] = ammonite;
  fossils[1].layer = -1;
  EXPECT(refusal(build) == "fossil 7: layer -1 is out of range");
  fossils[1].layer = 5;
  EXPECT(refusal(build) == "fossil 7 is outside its layer");

  layers[0].wetness_limit.value = -1;
  EXPECT(refusal(build) == "layer 0: wetness_limit -1 is out of range");
  layers[0].thickness = 0;
  EXPECT(refusal(build) == "layer 0: thickness 0 is out of range");
}

// Checks that `build` takes both ends of a field's range, and refuses the numbers just outside.
template <class Struct, class Build>
void expect_range(Struct given, int64_t Struct::*field, int64_t least, int64_t most, Build build) {
  for (int64_t number : {INT64_MIN, least - 1, least, most, most + (most < INT64_MAX)}) {
    given.*field = number;
    EXPECT(refusal([&] { build(given); }).empty() == (least <= number && number <= most));
  }
}

void every_number_of_a_shore_is_checked() {
  const int64_t most = tide_max_length;
  auto with_layer = [](tide_Layer layer) { tide::Shore({clay, layer}, slope, {}); };
  expect_range(clay, &tide_Layer::thickness, 1, most, with_layer);
  expect_range(clay, &tide_Layer::hardness, 1, 100, with_layer);
  expect_range(clay, &tide_Layer::max_overhang, 0, most, with_layer);
  expect_range(clay.wetness_limit, &tide_IntOrNone::value, 0, most, [&](tide_IntOrNone limit) {
    with_layer({500, 5, 200, limit, tide_Grade_mud});
  });
  EXPECT(!refusal([&] { with_layer({500, 5, 200, {}, tide_Grade_boulders + 1}); }).empty());

  auto with_slope = [](tide_Slope given) { tide::Shore({clay}, given, {}); };
  expect_range(slope, &tide_Slope::width, 1, most, with_slope);
  expect_range(slope, &tide_Slope::drop, 0, most, with_slope);
  expect_range(slope, &tide_Slope::sand, 0, most, with_slope);

  auto with_fossil = [](tide_Fossil fossil) { tide::Shore({clay, clay}, slope, {fossil}); };
  expect_range(ammonite, &tide_Fossil::layer, 0, 1, with_fossil);
  expect_range(ammonite, &tide_Fossil::height, 0, clay.thickness - 1, with_fossil);
  expect_range(ammonite, &tide_Fossil::depth, 0, most, with_fossil);
  expect_range(ammonite, &tide_Fossil::size, 1, most, with_fossil);
  expect_range(ammonite, &tide_Fossil::grams, 1, INT64_MAX, with_fossil);
  expect_range(ammonite, &tide_Fossil::hardness, 1, 100, with_fossil);
}

void a_bad_tide_is_refused_and_the_shore_carries_on() {
  tide::Shore shore({clay}, slope, {});
  EXPECT(refusal([&] { shore.pass_tide({.high = 0, .low = 1}, storm); }) ==
         "low water is above high water");
  EXPECT(refusal([&] { shore.pass_tide({.high = INT64_MAX, .low = 0}, storm); }) ==
         "a water level is out of range");
  EXPECT(refusal([&] { shore.pass_tide(springs, {.waves = 0, .rain = -1, .drying = 0}); }) ==
         "the waves, rain or drying are out of range");

  shore.pass_tide(springs, storm);
  EXPECT(shore.courses().front().face == 270);
}

void a_year_passes_over_a_hundred_thousand_fossils() {
  std::vector<tide_Fossil> fossils(100'000, ammonite);
  for (int64_t id = 0; tide_Fossil &fossil : fossils) {
    fossil.id = id++;
    fossil.height = id * 7 % 2000;
    fossil.depth = id * 13 % 50'000;
  }

  tide::Shore shore({clay, limestone}, slope, fossils);
  size_t bagged = 0;
  for (int number = 0; number < 705; number++) {
    tide_Weather weather = number % 60 < 3 ? storm : tide_Weather{300, 2, 3};
    for (const tide_Record &find : shore.pass_tide(springs, weather).finds) {
      EXPECT(shore.collect(find.id).wear == find.wear);
      bagged++;
    }
  }

  size_t collected = 0;
  for (const tide_Fossil &fossil : fossils) {
    collected += shore.record(fossil.id).place.kind == tide_Place_collected;
  }
  EXPECT(bagged > 1000 && collected == bagged);
}

void the_largest_numbers_do_not_overflow() {
  const int64_t most = tide_max_length;
  for (int64_t width : {int64_t{1}, most}) {
    for (int64_t drop : {int64_t{0}, most}) {
      tide::Shore shore({{most, 1, 0, {true, 0}, tide_Grade_boulders},
                         {most, 1, most, {}, tide_Grade_mud}},
                        {.width = width, .drop = drop, .sand = drop},
                        {{INT64_MIN, 0, most - 1, 0, most, INT64_MAX, 1},
                         {INT64_MAX, 1, most - 1, most, 1, 1, 100}});
      for (int number = 0; number < 3; number++) shore.pass_tide({most, -most}, {most, most, 0});
      EXPECT(shore.courses().front().face > 0 && shore.record(INT64_MAX).layer == 1);
    }
  }
}

}  // namespace

int main() {
  a_storm_undercuts_the_cliff();
  a_fossil_is_followed_from_burial_to_collection();
  a_fossil_that_is_under_water_or_lost_is_refused();
  a_slump_shows_in_the_falls_and_the_profiles();
  a_bad_shore_is_refused();
  a_bad_number_is_traced();
  every_number_of_a_shore_is_checked();
  a_bad_tide_is_refused_and_the_shore_carries_on();
  a_year_passes_over_a_hundred_thousand_fossils();
  the_largest_numbers_do_not_overflow();
  std::puts("The C++ tests passed.");
}

// Tests the built library from C++.
#include "shore.hpp"

#include <functional>

#include "expect.hpp"
#include "samples.hpp"

namespace {

const tide_Layer caprock = {.thickness = 500,
                            .hardness = 30,
                            .max_overhang = 300,
                            .wetness_limit = {},
                            .breaks_into = tide_Grade_boulders};
const tide_Fossil belemnite = {
    .id = 7, .layer = 0, .height = 1500, .depth = 100, .size = 80, .grams = 400, .hardness = 30};

void a_storm_undercuts_the_cliff() {
  tide::Shore shore({deep_clay, caprock}, sandy_slope, {});
  EXPECT(shore.ground().size() == 30 && shore.ground()[0].distance == -30'000);
  EXPECT(shore.pass_tide(springs, storm).falls.empty());
  EXPECT(shore.courses().front().face == 270 && shore.courses().back().face == 0);

  auto falls = shore.pass_tide(springs, storm).falls;
  EXPECT(falls.size() == 2 && falls[0].course == 8 && falls[0].cause == tide_Cause_unsupported);
}

void a_fossil_is_followed_from_burial_to_collection() {
  tide::Shore shore({deep_clay, caprock}, sandy_slope, {belemnite});
  auto collect = [&] { shore.collect(7); };
  EXPECT(shore.record(7).place.kind == tide_Place_in_cliff);
  EXPECT(shore.record(7).place.in_cliff.height == 1500);
  EXPECT(refusal<tide::Refused>(collect) == "it's covered");

  auto finds = shore.pass_tide(springs, storm).finds;
  EXPECT(finds.size() == 1 && finds[0].id == 7 && finds[0].layer == 0 && finds[0].wear > 0);
  EXPECT(finds[0].place.kind == tide_Place_on_beach && finds[0].place.on_beach.distance < 0);

  EXPECT(shore.collect(7).wear == finds[0].wear);
  EXPECT(shore.finds().empty() && shore.record(7).place.kind == tide_Place_collected);
  EXPECT(shore.record(7).wear == finds[0].wear);
  EXPECT(refusal<tide::Refused>(collect) == "it has already been collected");
  EXPECT(refusal<tide::Refused>([&] { shore.collect(8); }) == "no fossil has that id");
  EXPECT(refusal<std::out_of_range>([&] { shore.record(8); }) == "no fossil has the id 8");
}

void a_fossil_that_is_under_water_or_lost_is_refused() {
  tide_Fossil showing = belemnite, fragile = belemnite;
  showing.depth = 0;
  fragile.id = 8;
  fragile.grams = 50'000;
  fragile.hardness = 1;
  tide::Shore shore({deep_clay}, sandy_slope, {showing, fragile});
  EXPECT(shore.finds().size() == 1 && shore.finds()[0].id == 7);

  EXPECT(shore.pass_tide({.high = 2000, .low = 1500}, still).finds.empty());
  EXPECT(refusal<tide::Refused>([&] { shore.collect(7); }) == "it's under the water");

  for (int number = 0; number < 30; number++) shore.pass_tide(springs, storm);
  tide_Record washed = shore.record(7), worn = shore.record(8);
  EXPECT(washed.place.kind == tide_Place_lost && washed.place.lost == tide_Loss_washed_out_to_sea);
  EXPECT(worn.place.kind == tide_Place_lost && worn.place.lost == tide_Loss_worn_away);
  EXPECT(washed.wear < tide_full_wear && worn.wear == tide_full_wear);
  EXPECT(refusal<tide::Refused>([&] { shore.collect(7); }) == "it has been lost");
}

void a_slump_shows_in_the_falls_and_the_profiles() {
  tide::Shore shore({deep_clay, caprock}, sandy_slope, {});
  auto falls = shore.pass_tide(springs, {.waves = 0, .rain = 50, .drying = 5}).falls;
  EXPECT(falls.size() == 8 && falls[7].course == 7 && falls[7].depth == 300);
  EXPECT(falls[7].cause == tide_Cause_soaked);

  tide_Course slumped = shore.courses()[7], ledge = shore.courses()[8];
  EXPECT(slumped.layer == 0 && slumped.face == 300 && slumped.wetness == 0);
  EXPECT(ledge.layer == 1 && ledge.base == 2000 && ledge.top == 2250 && ledge.wetness == 45);

  // Eight courses of 75 have buried the 200 of sand, which now counts as mud.
  tide_Ground foot = shore.ground().back();
  EXPECT(foot.distance == -1000 && foot.bedrock == -50 && foot.surface == 750);
  EXPECT(foot.sand == 0 && foot.mud == 800 && foot.boulders == 0);
}

void a_bad_shore_is_refused() {
  EXPECT(refusal([] { tide::Shore({}, sandy_slope, {}); }) == "the cliff has no layers");
  EXPECT(refusal([] { tide::Shore({deep_clay}, sandy_slope, {belemnite, belemnite}); }) ==
         "two fossils have the id 7");
  EXPECT(refusal([] { tide::Shore({caprock}, sandy_slope, {belemnite}); }) ==
         "fossil 7 is outside its layer");
}

void a_bad_number_is_traced() {
  std::vector<tide_Layer> layers = {deep_clay, caprock};
  tide_Slope beach = sandy_slope;
  std::vector<tide_Fossil> fossils = {belemnite, belemnite};
  auto build = [&] { tide::Shore(layers, beach, fossils); };

  layers[1].breaks_into = 7;
  beach.width = 0;
  fossils[0].id = 6;
  fossils[1].grams = 0;
  fossils[1].hardness = 101;
  EXPECT(refusal(build) == "layer 1: breaks_into 7 is out of range");
  layers[1] = caprock;
  EXPECT(refusal(build) == "slope: width 0 is out of range");
  beach = sandy_slope;
  EXPECT(refusal(build) == "fossil 7: grams 0 is out of range");

  fossils[1] = belemnite;
  fossils[1].layer = -1;
  EXPECT(refusal(build) == "fossil 7: layer -1 is out of range");
  fossils[1].layer = 5;
  EXPECT(refusal(build) == "fossil 7 is outside its layer");

  layers[0].wetness_limit.value = -1;
  EXPECT(refusal(build) == "layer 0: wetness_limit -1 is out of range");
  layers[0].thickness = 0;
  EXPECT(refusal(build) == "layer 0: thickness 0 is out of range");
}

// Everything that a shore is made from.
struct Plan {
  std::vector<tide_Layer> layers = {deep_clay, deep_clay};
  tide_Slope beach = sandy_slope;
  std::vector<tide_Fossil> fossils = {belemnite, {3, 0, 0, 0, 80, 400, 30}};

  std::string refused() const {
    return refusal([&] { tide::Shore(layers, beach, fossils); });
  }

  // The same, but the fossils are buried after the shore is made. It has to work after a refusal.
  std::string refused_one_by_one() const {
    return refusal([&] {
      tide::Shore shore(layers, beach, {});
      for (const tide_Fossil &fossil : fossils) {
        std::string problem = refusal([&] { shore.bury(fossil); });
        if (problem.empty()) continue;

        EXPECT(!refusal<std::out_of_range>([&] { shore.record(fossil.id); }).empty());
        shore.bury({fossil.id, 0, 0, 0, 80, 400, 30});
        EXPECT(shore.record(fossil.id).place.kind == tide_Place_in_cliff);
        throw std::invalid_argument(problem);
      }
    });
  }
};

// One of a plan's numbers, and its range.
struct Number {
  std::string name;
  int64_t least, most;
  std::function<void(Plan &, int64_t)> set;

  std::string complaint(int64_t value) const {
    return name + " " + std::to_string(value) + " is out of range";
  }

  std::vector<int64_t> bad_values() const {
    // A grade is one unsigned byte.
    if (name.ends_with("breaks_into")) return {most + 1, UINT8_MAX};
    if (most == INT64_MAX) return {least - 1, INT64_MIN};
    return {least - 1, most + 1, INT64_MIN, INT64_MAX};
  }
};

#define SET(field) [=](Plan &plan, int64_t value) { plan.field = value; }

// Returns every number that has a range, in the order that they're checked.
std::vector<Number> numbers_of_a_plan() {
  const int64_t most = tide_max_length;
  std::vector<Number> numbers;
  for (int at : {0, 1}) {
    std::string layer = "layer " + std::to_string(at);
    numbers.push_back({layer + ": thickness", 1, most, SET(layers[at].thickness)});
    numbers.push_back({layer + ": hardness", 1, 100, SET(layers[at].hardness)});
    numbers.push_back({layer + ": max_overhang", 0, most, SET(layers[at].max_overhang)});
    numbers.push_back({layer + ": wetness_limit", 0, most, SET(layers[at].wetness_limit.value)});
    numbers.push_back({layer + ": breaks_into", 0, 3, SET(layers[at].breaks_into)});
  }

  numbers.push_back({"slope: width", 1, most, SET(beach.width)});
  numbers.push_back({"slope: drop", 0, most, SET(beach.drop)});
  numbers.push_back({"slope: sand", 0, most, SET(beach.sand)});
  for (int at : {0, 1}) {
    std::string fossil = "fossil " + std::to_string(Plan().fossils[at].id);
    numbers.push_back({fossil + ": layer", 0, int64_t{1} << 56, SET(fossils[at].layer)});
    numbers.push_back({fossil + ": height", 0, most, SET(fossils[at].height)});
    numbers.push_back({fossil + ": depth", 0, most, SET(fossils[at].depth)});
    numbers.push_back({fossil + ": size", 1, most, SET(fossils[at].size)});
    numbers.push_back({fossil + ": grams", 1, INT64_MAX, SET(fossils[at].grams)});
    numbers.push_back({fossil + ": hardness", 1, 100, SET(fossils[at].hardness)});
  }

  return numbers;
}

// Returns what's said of a plan whose numbers are all in range, and whose ids differ.
std::string misplaced_fossil(const Plan &plan) {
  for (const tide_Fossil &fossil : plan.fossils) {
    if (fossil.layer > 1 || fossil.height >= plan.layers[fossil.layer].thickness) {
      return "fossil " + std::to_string(fossil.id) + " is outside its layer";
    }
  }
  return "";
}

void every_number_of_a_shore_is_checked() {
  for (const Number &number : numbers_of_a_plan()) {
    Plan plan;
    for (int64_t value : {number.least, number.most}) {
      number.set(plan, value);
      EXPECT(plan.refused() == misplaced_fossil(plan));
      EXPECT(plan.refused_one_by_one() == misplaced_fossil(plan));
    }

    for (int64_t value : number.bad_values()) {
      number.set(plan, value);
      EXPECT(plan.refused() == number.complaint(value));
      EXPECT(plan.refused_one_by_one() == number.complaint(value));
    }
  }

  // A fossil can be in the last layer, and at the very top of it, but no further.
  Plan plan;
  for (int64_t layer : {1, 2}) {
    for (int64_t height : {deep_clay.thickness - 1, deep_clay.thickness}) {
      plan.fossils[0].layer = layer;
      plan.fossils[0].height = height;
      EXPECT(plan.refused().empty() == (layer == 1 && height < deep_clay.thickness));
    }
  }
}

// The earlier of any two numbers is named if it's bad, and never if it's at an end of its range.
void the_first_bad_number_is_named() {
  auto numbers = numbers_of_a_plan();
  for (auto later = numbers.begin(); later != numbers.end(); later++) {
    int64_t bad = later->bad_values()[0];
    for (auto earlier = numbers.begin(); earlier != later; earlier++) {
      Plan plan;
      later->set(plan, bad);
      for (int64_t value : {earlier->least, earlier->most}) {
        earlier->set(plan, value);
        EXPECT(plan.refused() == later->complaint(bad));
      }

      earlier->set(plan, earlier->bad_values()[0]);
      EXPECT(plan.refused() == earlier->complaint(earlier->bad_values()[0]));
      EXPECT(plan.refused_one_by_one() == plan.refused());
    }
  }
}

void a_bad_number_comes_before_the_other_refusals() {
  Plan no_layers, same_ids, outside;
  no_layers.layers.clear();
  same_ids.fossils.push_back(belemnite);
  outside.fossils[0].layer = 5;
  for (Plan plan : {no_layers, same_ids, outside}) {
    plan.fossils.push_back({-9, 0, 0, 0, 80, 0, 30});
    EXPECT(plan.refused() == "fossil -9: grams 0 is out of range");
  }
}

void a_wetness_limit_that_is_absent_is_never_out_of_range() {
  Plan plan;
  plan.layers[0].wetness_limit = {.is_some = false, .value = -1};
  EXPECT(plan.refused().empty());
  plan.beach.sand = -1;
  EXPECT(plan.refused() == "slope: sand -1 is out of range");
}

void a_bad_tide_is_refused_and_the_shore_carries_on() {
  tide::Shore shore({deep_clay}, sandy_slope, {});
  EXPECT(refusal([&] { shore.pass_tide({.high = 0, .low = 1}, storm); }) ==
         "low water is above high water");
  EXPECT(refusal([&] { shore.pass_tide({.high = INT64_MAX, .low = 0}, storm); }) ==
         "a water level is out of range");
  EXPECT(refusal([&] { shore.pass_tide(springs, {.waves = 0, .rain = -1, .drying = 0}); }) ==
         "the waves, rain or drying are out of range");

  shore.pass_tide(springs, storm);
  EXPECT(shore.courses().front().face == 270);
}

void a_dig_returns_its_blows_falls_and_hits() {
  tide_Fossil deeper = belemnite;
  deeper.depth = 220;
  tide::Shore shore({deep_clay}, sandy_slope, {deeper});
  tide::Dig dig = shore.dig(6, 4);
  EXPECT(dig.blows == 4 && dig.falls.empty() && dig.hits.empty());

  dig = shore.dig(6, tide_max_blows);
  EXPECT(dig.blows == 7 && dig.falls.size() == 1 && dig.hits.size() == 1);
  EXPECT(dig.falls[0].course == 7 && dig.falls[0].depth == 220);
  EXPECT(dig.falls[0].cause == tide_Cause_unsupported);
  EXPECT(dig.hits[0].id == 7 && dig.hits[0].place.kind == tide_Place_in_cliff);
  EXPECT(dig.hits[0].wear == 200 && shore.collect(7).wear == 200);
}

void a_bad_dig_is_impossible_input() {
  tide::Shore shore({deep_clay}, sandy_slope, {});
  for (int64_t course : {INT64_MIN, int64_t{-1}, int64_t{8}, INT64_MAX}) {
    EXPECT(refusal([&] { shore.dig(course, 0); }) == "there's no course " + std::to_string(course));
  }
  for (int64_t blows : {INT64_MIN, int64_t{0}, int64_t{1001}, INT64_MAX}) {
    EXPECT(refusal([&] { shore.dig(0, blows); }) == "the blows are out of range");
  }

  EXPECT(shore.dig(1, 1).blows == 1 && shore.courses()[1].face == 20);
}

void a_refused_dig_gives_its_reason() {
  tide::Shore shore({deep_clay, caprock}, sandy_slope, {});
  auto is_refused = [&](int64_t course, tide_DigRefusal reason, const std::string &message) {
    try {
      shore.dig(course, 1);
    } catch (const tide::DigRefused &refused) {
      return refused.reason == reason && refused.what() == message;
    }
    return false;
  };

  // The beach at the foot is at 150.
  EXPECT(is_refused(0, tide_DigRefusal_below_the_beach, "its base is lower than the beach"));
  EXPECT(is_refused(8, tide_DigRefusal_out_of_reach, "it's out of reach"));
  shore.pass_tide({.high = 150, .low = 150}, still);
  EXPECT(is_refused(0, tide_DigRefusal_nowhere_to_stand, "there's nowhere to stand"));
}

void a_bad_burial_is_refused_for_its_first_reason() {
  tide::Shore shore({clay}, slope, {{1, 0, 300, 500, 40, 20'000, 30}});
  auto refused = [&](int64_t id, int64_t layer, int64_t height, int64_t grams = 20'000) {
    return refusal([&] { shore.bury({id, layer, height, 0, 40, grams, 30}); });
  };

  EXPECT(refused(1, 0, 1000, 0) == "fossil 1: grams 0 is out of range");
  EXPECT(refused(1, 0, 1000) == "two fossils have the id 1");
  EXPECT(refused(2, 0, 1000) == "fossil 2 is outside its layer");
  EXPECT(refused(2, 1, 0) == "fossil 2 is outside its layer");
  EXPECT(refusal<std::out_of_range>([&] { shore.record(2); }) == "no fossil has the id 2");
  EXPECT(refused(2, 0, 999).empty());

  auto finds = shore.pass_tide({.high = -2000, .low = -2000}, still).finds;
  EXPECT(finds.size() == 1 && finds[0].id == 2 && finds[0].place.in_cliff.height == 999);

  shore.dig(1, 5);
  EXPECT(refused(3, 0, 300) == "fossil 3 is where the rock has gone");
  EXPECT(shore.pass_tide(springs, storm).finds.size() == 1);
}

void a_million_fossils_are_buried_one_by_one_in_the_largest_cliff() {
  const int64_t most = tide_max_length;
  tide::Shore shore({{most, 100, 0, {true, 0}, tide_Grade_boulders}}, {most, 0, 0}, {});
  shore.pass_tide({0, -1}, {.waves = 0, .rain = 1, .drying = 0});
  EXPECT(shore.courses().front().face == 300 && shore.courses().back().face == 300);

  for (int64_t id = 0; id < 1'000'000; id++) shore.bury({id, 0, id * 10, 301, 80, 400, 30});
  shore.bury({INT64_MAX, 0, most - 1, most, most, INT64_MAX, 100});
  shore.bury({INT64_MIN, 0, 0, 0, most, INT64_MAX, 100});
  EXPECT(shore.finds().size() == 1 && shore.finds()[0].id == INT64_MIN);
  EXPECT(shore.record(999'999).place.in_cliff.height == 9'999'990);
}

void a_year_passes_over_a_hundred_thousand_fossils() {
  std::vector<tide_Fossil> fossils(100'000, belemnite);
  for (int64_t id = 0; tide_Fossil &fossil : fossils) {
    fossil.id = id++;
    fossil.height = id * 7 % 2000;
    fossil.depth = id * 13 % 50'000;
  }

  tide::Shore shore({deep_clay, caprock}, sandy_slope, fossils);
  std::vector<tide_Record> bag;
  for (int number = 0; number < 705; number++) {
    tide_Weather weather = number % 60 < 3 ? storm : tide_Weather{300, 2, 3};
    for (const tide_Record &find : shore.pass_tide(springs, weather).finds) {
      EXPECT(shore.collect(find.id).wear == find.wear);
      bag.push_back(find);
    }
  }

  size_t collected = 0;
  for (const tide_Fossil &fossil : fossils) {
    collected += shore.record(fossil.id).place.kind == tide_Place_collected;
  }
  EXPECT(bag.size() > 1000 && collected == bag.size());
  for (const tide_Record &find : bag) EXPECT(shore.record(find.id).wear == find.wear);
}

void the_largest_numbers_do_not_overflow() {
  const int64_t most = tide_max_length;
  for (int64_t width : {int64_t{1}, most}) {
    for (int64_t drop : {int64_t{0}, most}) {
      tide::Shore shore({{most, 1, 0, {true, 0}, tide_Grade_boulders},
                         {most, 1, most, {}, tide_Grade_mud}},
                        {.width = width, .drop = drop, .sand = drop},
                        {{INT64_MIN, 0, most - 1, 0, most, INT64_MAX, 1},
                         {INT64_MAX, 1, most - 1, most, 1, 1, 100}});
      for (int number = 0; number < 3; number++) shore.pass_tide({most, -most}, {most, most, 0});
      EXPECT(shore.courses().front().face > 0 && shore.record(INT64_MAX).layer == 1);
    }
  }
}

void the_longest_dig_is_struck_in_the_largest_cliff() {
  const int64_t most = tide_max_length;
  std::vector<tide_Fossil> fossils = {{-1, 0, 0, 1000, most, INT64_MAX, 100}};
  for (int64_t id = 0; id < 100'000; id++) fossils.push_back({id, 0, id * 100, 1001, 80, 400, 30});

  tide::Shore shore({{most, 100, 999, {}, tide_Grade_boulders}}, {most, 0, 500}, fossils);
  tide::Dig dig = shore.dig(5, tide_max_blows);
  EXPECT(dig.blows == 1000 && dig.falls.size() == shore.courses().size() - 6);
  EXPECT(dig.hits.size() == 1 && dig.hits[0].id == -1 && dig.hits[0].wear == 60);
}

}  // namespace

int main() {
  a_storm_undercuts_the_cliff();
  a_fossil_is_followed_from_burial_to_collection();
  a_fossil_that_is_under_water_or_lost_is_refused();
  a_slump_shows_in_the_falls_and_the_profiles();
  a_bad_shore_is_refused();
  every_number_of_a_shore_is_checked();
  a_bad_number_is_traced();
  the_first_bad_number_is_named();
  a_bad_number_comes_before_the_other_refusals();
  a_wetness_limit_that_is_absent_is_never_out_of_range();
  a_bad_tide_is_refused_and_the_shore_carries_on();
  a_dig_returns_its_blows_falls_and_hits();
  a_bad_dig_is_impossible_input();
  a_refused_dig_gives_its_reason();
  a_bad_burial_is_refused_for_its_first_reason();
  a_million_fossils_are_buried_one_by_one_in_the_largest_cliff();
  a_year_passes_over_a_hundred_thousand_fossils();
  the_largest_numbers_do_not_overflow();
  the_longest_dig_is_struck_in_the_largest_cliff();
  std::puts("The C++ tests passed.");
}

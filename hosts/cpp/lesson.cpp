// A lesson for beginners: why the beach after a storm is worth more than digging at the cliff.
// It invents a cliff, its fossils and two years of weather, and gives two classes a shore each.
#include <algorithm>
#include <cmath>
#include <cstdio>
#include <numbers>
#include <random>

#include "classes.hpp"
#include "shore.hpp"

namespace {

struct Bed {
  const char *name;
  char shading;
  tide_Layer layer;
};

// Thickness, hardness, greatest overhang, wetness limit and debris, from the lowest bed up.
const std::vector<Bed> beds = {
    {"grey shale", '=', {1500, 20, 300, {}, tide_Grade_pebbles}},
    {"blue limestone", '#', {1000, 40, 1200, {}, tide_Grade_boulders}},
    {"black clay", '-', {3500, 5, 200, {true, 90}, tide_Grade_mud}},
    {"greensand", '%', {1500, 15, 700, {}, tide_Grade_cobbles}},
};

struct Species {
  const char *name;
  int64_t layer, size, grams, hardness;
};

const std::vector<Species> species = {
    {"thimble lily", 0, 30, 20, 30},
    {"cartwheel ammonite", 1, 300, 9000, 70},
    {"button ammonite", 2, 40, 80, 50},
    {"bodkin belemnite", 2, 90, 300, 40},
    {"sea dragon's rib", 2, 150, 1500, 25},
    {"loaf urchin", 3, 70, 600, 60},
};

constexpr int64_t fossil_count = 3000;
constexpr int64_t followed = 2;  // The fossil whose story is told. It starts near the face.
constexpr int tides_in_fortnight = 28, tides_between_storms = 120;

// The standard fixes this generator's numbers, so the lesson is the same everywhere.
std::minstd_rand dice(1811);
int64_t below(int64_t limit) { return dice() % limit; }

const Species &species_of(int64_t id) { return species[id % species.size()]; }

std::vector<tide_Fossil> invent_fossils() {
  std::vector<tide_Fossil> fossils;
  for (int64_t id = 0; id < fossil_count; id++) {
    const Species &kind = species_of(id);
    fossils.push_back({.id = id,
                       .layer = kind.layer,
                       .height = below(beds[kind.layer].layer.thickness),
                       .depth = id == followed ? 550 : below(60'000),
                       .size = kind.size,
                       .grams = kind.grams,
                       .hardness = kind.hardness});
  }
  return fossils;
}

std::vector<tide_Layer> layers_of_beds() {
  std::vector<tide_Layer> layers;
  for (const Bed &bed : beds) layers.push_back(bed.layer);
  return layers;
}

tide::Shore make_shore(const std::vector<tide_Fossil> &fossils) {
  return tide::Shore(layers_of_beds(), {.width = 50'000, .drop = 2000, .sand = 400}, fossils);
}

// Springs and neaps come round every fortnight.
tide_Tide tide_of(int number) {
  double phase = 2 * std::numbers::pi * number / tides_in_fortnight;
  int64_t rise = 1400 + std::lround(500 * std::cos(phase));
  return {.high = rise - 300, .low = -rise - 300};
}

bool is_stormy(int number) { return number % tides_between_storms >= tides_between_storms - 3; }

tide_Weather weather_of(int number) {
  if (is_stormy(number)) return {.waves = 2000 + below(1500), .rain = 15 + below(20), .drying = 0};
  return {.waves = 200 + below(500), .rain = below(5), .drying = 3};
}

char shading(const tide_Ground &ground, int64_t height) {
  if (height < ground.bedrock) return '/';
  if (height >= ground.surface - ground.sand) return '.';
  int64_t most = std::max({ground.mud, ground.pebbles, ground.cobbles, ground.boulders});
  if (most == ground.mud) return ',';
  if (most == ground.pebbles) return ':';
  return most == ground.cobbles ? 'o' : 'O';
}

// Draws the cross-section, with a star wherever the beach has a find.
void draw(const char *title, const tide::Shore &shore, int64_t water) {
  constexpr int64_t row_height = 400, column_width = 750;
  auto ground = shore.ground();
  auto courses = shore.courses();
  int64_t start = ground.front().distance;
  auto ground_at = [&](int64_t distance) -> const tide_Ground & {
    return ground[std::min<size_t>((distance - start) / tide_strip_width, ground.size() - 1)];
  };

  std::vector<int64_t> found;
  for (const tide_Record &find : shore.finds()) {
    if (find.place.kind == tide_Place_on_beach) found.push_back(find.place.on_beach.distance);
  }

  std::puts(title);
  for (int64_t height = courses.back().top - row_height / 2; height > -2200; height -= row_height) {
    auto course = std::ranges::find_if(courses, [&](auto &each) { return each.top > height; });
    std::string row;
    for (int64_t distance = start; distance < 9000; distance += column_width) {
      const tide_Ground &here = ground_at(distance);
      bool has_find = std::ranges::any_of(
          found, [&](int64_t at) { return distance <= at && at < distance + column_width; });
      if (height >= 0 && distance >= course->face) row += beds[course->layer].shading;
      else if (height < here.surface) row += shading(here, height);
      else if (has_find && height - row_height < here.surface) row += '*';
      else row += height < water ? '~' : ' ';
    }
    std::puts(row.c_str());
  }
  std::puts("");
}

// Says where a fossil is, in words that change only when something happens to it.
std::string whereabouts(const tide::Shore &shore, int64_t id) {
  auto finds = shore.finds();
  bool is_showing = std::ranges::any_of(finds, [&](auto &find) { return find.id == id; });
  tide_Place place = shore.record(id).place;
  switch (place.kind) {
    case tide_Place_in_cliff: return is_showing ? "showing in the cliff" : "hidden in the cliff";
    case tide_Place_on_beach: return is_showing ? "showing on the beach" : "hidden on the beach";
    case tide_Place_collected: return "collected";
    default: return place.lost == tide_Loss_worn_away ? "worn away" : "washed out to sea";
  }
}

double percent(double wear) { return wear * 100 / int{tide_full_wear}; }

std::string mean_wear(const Bag &bag) {
  if (bag.empty()) return "-";

  double total = 0;
  for (const tide_Record &taken : bag) total += taken.wear;
  char text[16];
  std::snprintf(text, sizeof text, "%.1f%%", percent(total / bag.size()));
  return text;
}

std::string table_row(const std::string &storm, const std::string &before, const Bag &combed,
                      const Bag &dug, int64_t blows, const std::string &rock_fell) {
  char row[128];
  std::snprintf(row, sizeof row, "%5s %13s %6zu %10s %6zu %10s %6d %10s\n", storm.c_str(),
                before.c_str(), combed.size(), mean_wear(combed).c_str(), dug.size(),
                mean_wear(dug).c_str(), int(blows), rock_fell.c_str());
  return row;
}

void print_best(Bag bag) {
  std::ranges::stable_sort(bag, {}, &tide_Record::wear);
  bag.resize(std::min<size_t>(bag.size(), 5));
  for (const tide_Record &taken : bag) {
    std::printf("  %-18s from the %-14s  %4.1f%% worn\n", species_of(taken.id).name,
                beds[taken.layer].name, percent(taken.wear));
  }
}

}  // namespace

int main() {
  constexpr int storm_count = 12;
  std::vector<tide_Fossil> fossils = invent_fossils();
  tide::Shore combed_shore = make_shore(fossils), dug_shore = make_shore(fossils);
  std::string table, story, last_seen;
  size_t calm_finds = 0;
  Bag all_combed, all_dug;
  int64_t all_blows = 0;
  int rockfalls = 0;

  auto follow = [&](int number) {
    std::string now = whereabouts(combed_shore, followed);
    if (now != last_seen) story += "  day " + std::to_string(number / 2 + 1) + ": " + now + "\n";
    last_seen = now;
  };

  for (int number = 0; number < storm_count * tides_between_storms; number++) {
    tide_Tide tide = tide_of(number);
    tide_Weather weather = weather_of(number);
    combed_shore.pass_tide(tide, weather);
    dug_shore.pass_tide(tide, weather);
    follow(number);

    int storm = number / tides_between_storms + 1;
    if (!is_stormy(number) && is_stormy(number + 1)) {
      calm_finds = beach_finds(combed_shore).size();
      if (storm == storm_count) draw("After two months of calm:", combed_shore, tide.low);
    } else if (is_stormy(number) && !is_stormy(number + 1)) {
      if (storm == storm_count) draw("After the storm:", combed_shore, tide.low);
      Bag combed = comb_beach(combed_shore);
      follow(number);
      Digging digging = dig_at_cliff(dug_shore, layers_of_beds());
      table += table_row(std::to_string(storm), std::to_string(calm_finds), combed, digging.bag,
                         digging.blows, digging.has_rock_fallen ? "yes" : "no");

      all_combed.insert(all_combed.end(), combed.begin(), combed.end());
      all_dug.insert(all_dug.end(), digging.bag.begin(), digging.bag.end());
      all_blows += digging.blows;
      rockfalls += digging.has_rock_fallen;
    }
  }

  table += table_row("Total", "", all_combed, all_dug, all_blows,
                     std::to_string(rockfalls) + " of " + std::to_string(storm_count));

  std::printf("* find  . sand  , mud  : pebbles  o cobbles  O boulders  / bedrock  ~ sea\n");
  for (const Bed &bed : beds) std::printf("%c %s  ", bed.shading, bed.name);
  std::printf("\n\n                     Beach class       Digging class\n");
  std::printf("Storm  Beach before  Taken  Mean wear  Taken  Mean wear  Blows  Rock fell\n");
  std::printf("%s", table.c_str());
  std::printf("\nThe life of one %s:\n%s", species_of(followed).name, story.c_str());
  std::printf("\nThe beach class's best five:\n");
  print_best(all_combed);
}

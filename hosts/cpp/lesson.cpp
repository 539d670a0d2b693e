// A lesson for beginners: why the beach after a storm is worth more than digging at the cliff.
// It invents a cliff, its fossils and two years of weather, and draws what the library returns.
#include <algorithm>
#include <cmath>
#include <cstdio>
#include <numbers>
#include <random>

#include "shore.hpp"

namespace {

struct Bed {
  const char *name;
  char shading;
  tide_Layer layer;
};

// Thickness, hardness, greatest overhang, wetness limit and debris, from the lowest bed up.
const std::vector<Bed> beds = {
    {"grey shale", '=', {1500, 20, 300, {}, tide_Grade_pebbles}},
    {"blue limestone", '#', {1000, 40, 1200, {}, tide_Grade_boulders}},
    {"black clay", '-', {3500, 5, 200, {true, 90}, tide_Grade_mud}},
    {"greensand", '%', {1500, 15, 700, {}, tide_Grade_cobbles}},
};

struct Species {
  const char *name;
  int64_t layer, size, grams, hardness;
};

const std::vector<Species> species = {
    {"thimble lily", 0, 30, 20, 30},
    {"cartwheel ammonite", 1, 300, 9000, 70},
    {"button ammonite", 2, 40, 80, 50},
    {"bodkin belemnite", 2, 90, 300, 40},
    {"sea dragon's rib", 2, 150, 1500, 25},
    {"loaf urchin", 3, 70, 600, 60},
};

constexpr int64_t fossil_count = 3000;
constexpr int64_t followed = 2;  // The fossil whose story is told. It starts near the face.
constexpr int64_t arms_reach = 2000, spade_depth = 300;
constexpr int tides_in_fortnight = 28, tides_between_storms = 120;

// The standard fixes this generator's numbers, so the lesson is the same everywhere.
std::minstd_rand dice(1811);
int64_t below(int64_t limit) { return dice() % limit; }

const Species &species_of(int64_t id) { return species[id % species.size()]; }

tide::Shore make_shore() {
  std::vector<tide_Layer> layers;
  for (const Bed &bed : beds) layers.push_back(bed.layer);

  std::vector<tide_Fossil> fossils;
  for (int64_t id = 0; id < fossil_count; id++) {
    const Species &kind = species_of(id);
    fossils.push_back({.id = id,
                       .layer = kind.layer,
                       .height = below(layers[kind.layer].thickness),
                       .depth = id == followed ? 550 : below(60'000),
                       .size = kind.size,
                       .grams = kind.grams,
                       .hardness = kind.hardness});
  }

  return tide::Shore(layers, {.width = 50'000, .drop = 2000, .sand = 400}, fossils);
}

// Springs and neaps come round every fortnight.
tide_Tide tide_of(int number) {
  double phase = 2 * std::numbers::pi * number / tides_in_fortnight;
  int64_t rise = 1400 + std::lround(500 * std::cos(phase));
  return {.high = rise - 300, .low = -rise - 300};
}

bool is_stormy(int number) { return number % tides_between_storms >= tides_between_storms - 3; }

tide_Weather weather_of(int number) {
  if (is_stormy(number)) return {.waves = 2000 + below(1500), .rain = 15 + below(20), .drying = 0};
  return {.waves = 200 + below(500), .rain = below(5), .drying = 3};
}

char shading(const tide_Ground &ground, int64_t height) {
  if (height < ground.bedrock) return '/';
  if (height >= ground.surface - ground.sand) return '.';
  int64_t most = std::max({ground.mud, ground.pebbles, ground.cobbles, ground.boulders});
  if (most == ground.mud) return ',';
  if (most == ground.pebbles) return ':';
  return most == ground.cobbles ? 'o' : 'O';
}

// Draws the cross-section, with a star wherever the beach has a find.
void draw(const char *title, const tide::Shore &shore, int64_t water) {
  constexpr int64_t row_height = 400, column_width = 750;
  auto ground = shore.ground();
  auto courses = shore.courses();
  int64_t start = ground.front().distance;
  auto ground_at = [&](int64_t distance) -> const tide_Ground & {
    return ground[std::min<size_t>((distance - start) / tide_strip_width, ground.size() - 1)];
  };

  std::vector<int64_t> found;
  for (const tide_Record &find : shore.finds()) {
    if (find.place.kind == tide_Place_on_beach) found.push_back(find.place.on_beach.distance);
  }

  std::puts(title);
  for (int64_t height = courses.back().top - row_height / 2; height > -2200; height -= row_height) {
    auto course = std::ranges::find_if(courses, [&](auto &each) { return each.top > height; });
    std::string row;
    for (int64_t distance = start; distance < 9000; distance += column_width) {
      const tide_Ground &here = ground_at(distance);
      bool has_find = std::ranges::any_of(
          found, [&](int64_t at) { return distance <= at && at < distance + column_width; });
      if (height >= 0 && distance >= course->face) row += beds[course->layer].shading;
      else if (height < here.surface) row += shading(here, height);
      else if (has_find && height - row_height < here.surface) row += '*';
      else row += height < water ? '~' : ' ';
    }
    std::puts(row.c_str());
  }
  std::puts("");
}

// Counts what a spade could get from the cliff. The library has no digging, so nothing is moved.
int count_diggable(const tide::Shore &shore) {
  auto courses = shore.courses();
  int64_t feet = shore.ground().back().surface;
  int count = 0;
  for (int64_t id = 0; id < fossil_count; id++) {
    tide_Place place = shore.record(id).place;
    if (place.kind != tide_Place_in_cliff) continue;
    tide_Spot spot = place.in_cliff;
    if (spot.height < feet || spot.height >= feet + arms_reach) continue;
    count += std::ranges::any_of(courses, [&](const tide_Course &course) {
      bool lies_in = course.top > spot.height && course.base < spot.height + species_of(id).size;
      return lies_in && spot.distance < course.face + spade_depth;
    });
  }
  return count;
}

std::vector<tide_Record> beach_finds(const tide::Shore &shore) {
  auto finds = shore.finds();
  std::erase_if(finds, [](auto &find) { return find.place.kind != tide_Place_on_beach; });
  return finds;
}

// Says where a fossil is, in words that change only when something happens to it.
std::string whereabouts(const tide::Shore &shore, int64_t id) {
  auto finds = shore.finds();
  bool is_showing = std::ranges::any_of(finds, [&](auto &find) { return find.id == id; });
  tide_Place place = shore.record(id).place;
  switch (place.kind) {
    case tide_Place_in_cliff: return is_showing ? "showing in the cliff" : "hidden in the cliff";
    case tide_Place_on_beach: return is_showing ? "showing on the beach" : "hidden on the beach";
    case tide_Place_collected: return "collected";
    default: return place.lost == tide_Loss_worn_away ? "worn away" : "washed out to sea";
  }
}

void collect_best(tide::Shore &shore) {
  auto finds = beach_finds(shore);
  std::ranges::stable_sort(finds, {}, &tide_Record::wear);
  finds.resize(std::min<size_t>(finds.size(), 5));
  for (const tide_Record &find : finds) {
    tide_Record taken = shore.collect(find.id);
    std::printf("  %-18s from the %-14s  %4.1f%% worn\n", species_of(taken.id).name,
                beds[taken.layer].name, taken.wear * 100.0 / int{tide_full_wear});
  }
}

}  // namespace

int main() {
  constexpr int storm_count = 12;
  tide::Shore shore = make_shore();
  std::string table, story, last_seen;
  size_t calm_finds = 0;

  for (int number = 0; number < storm_count * tides_between_storms; number++) {
    tide_Tide tide = tide_of(number);
    shore.pass_tide(tide, weather_of(number));

    if (std::string now = whereabouts(shore, followed); now != last_seen) {
      story += "  day " + std::to_string(number / 2 + 1) + ": " + now + "\n";
      last_seen = now;
    }

    int storm = number / tides_between_storms + 1;
    if (!is_stormy(number) && is_stormy(number + 1)) {
      calm_finds = beach_finds(shore).size();
      if (storm == storm_count) draw("After two months of calm:", shore, tide.low);
    } else if (is_stormy(number) && !is_stormy(number + 1)) {
      char row[80];
      std::snprintf(row, sizeof row, "%5d %13zu %12zu %8d\n", storm, calm_finds,
                    beach_finds(shore).size(), count_diggable(shore));
      table += row;
      if (storm == storm_count) draw("After the storm:", shore, tide.low);
    }
  }

  std::printf("* find  . sand  , mud  : pebbles  o cobbles  O boulders  / bedrock  ~ sea\n");
  for (const Bed &bed : beds) std::printf("%c %s  ", bed.shading, bed.name);
  std::printf("\n\nStorm  Beach before  Beach after  Digging\n%s", table.c_str());
  std::printf("\nThe life of one %s:\n%s", species_of(followed).name, story.c_str());
  std::printf("\nThe class takes home the best five:\n");
  collect_best(shore);
}

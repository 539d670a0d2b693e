// A lesson for beginners: why the beach after a storm is worth more than digging at the cliff.
// It invents a cliff, its fossils and two years of weather, and gives two classes a shore each.
#include <algorithm>
#include <cmath>
#include <cstdio>
#include <numbers>
#include <random>

#include "classes.hpp"
#include "shore.hpp"

namespace {

struct Bed {
  const char *name;
  char shading;
  tide_Layer layer;
};

// Thickness, hardness, greatest overhang, wetness limit and debris, from the lowest bed up.
const std::vector<Bed> beds = {
    {"grey shale", '=', {1500, 20, 300, {}, tide_Grade_pebbles}},
    {"blue limestone", '#', {1000, 40, 1200, {}, tide_Grade_boulders}},
    {"black clay", '-', {3500, 5, 200, {true, 90}, tide_Grade_mud}},
    {"greensand", '%', {1500, 15, 700, {}, tide_Grade_cobbles}},
};

struct Species {
  const char *name;
  int64_t layer, size, grams, hardness;
};

const std::vector<Species> species = {
    {"thimble lily", 0, 30, 20, 30},
    {"cartwheel ammonite", 1, 300, 9000, 70},
    {"button ammonite", 2, 40, 80, 50},
    {"bodkin belemnite", 2, 90, 300, 40},
    {"sea dragon's rib", 2, 150, 1500, 25},
    {"loaf urchin", 3, 70, 600, 60},
};

constexpr int64_t fossil_count = 3000;
constexpr int64_t followed = 2;  // The fossil whose story is told. It starts near the face.
constexpr int tides_in_fortnight = 28;

// A season is two months of calm, and then a storm.
constexpr int season_count = 12, calm_tides = 117, stormy_tides = 3;

// The standard fixes this generator's numbers, so the lesson is the same everywhere.
std::minstd_rand dice(1811);
int64_t below(int64_t limit) { return dice() % limit; }

const Species &species_of(int64_t id) { return species[id % species.size()]; }

std::vector<tide_Fossil> invent_fossils() {
  std::vector<tide_Fossil> fossils;
  for (int64_t id = 0; id < fossil_count; id++) {
    const Species &kind = species_of(id);
    fossils.push_back({.id = id,
                       .layer = kind.layer,
                       .height = below(beds[kind.layer].layer.thickness),
                       .depth = id == followed ? 550 : below(60'000),
                       .size = kind.size,
                       .grams = kind.grams,
                       .hardness = kind.hardness});
  }
  return fossils;
}

std::vector<tide_Layer> layers_of_beds() {
  std::vector<tide_Layer> layers;
  for (const Bed &bed : beds) layers.push_back(bed.layer);
  return layers;
}

tide::Shore make_shore(const std::vector<tide_Fossil> &fossils) {
  return tide::Shore(layers_of_beds(), {.width = 50'000, .drop = 2000, .sand = 400}, fossils);
}

// Springs and neaps come round every fortnight.
tide_Tide tide_of(int number) {
  double phase = 2 * std::numbers::pi * number / tides_in_fortnight;
  int64_t rise = 1400 + std::lround(500 * std::cos(phase));
  return {.high = rise - 300, .low = -rise - 300};
}

bool is_stormy(int number) { return number % (calm_tides + stormy_tides) >= calm_tides; }

tide_Weather weather_of(int number) {
  if (is_stormy(number)) return {.waves = 2000 + below(1500), .rain = 15 + below(20), .drying = 0};
  return {.waves = 200 + below(500), .rain = below(5), .drying = 3};
}

char shading(const tide_Ground &ground, int64_t height) {
  if (height < ground.bedrock) return '/';
  if (height >= ground.surface - ground.sand) return '.';
  int64_t most = std::max({ground.mud, ground.pebbles, ground.cobbles, ground.boulders});
  if (most == ground.mud) return ',';
  if (most == ground.pebbles) return ':';
  return most == ground.cobbles ? 'o' : 'O';
}

// Draws the cross-section, with a star wherever the beach has a find.
std::string draw(const tide::Shore &shore, int64_t water) {
  constexpr int64_t row_height = 400, column_width = 750;
  auto ground = shore.ground();
  auto courses = shore.courses();
  int64_t start = ground.front().distance;
  auto ground_at = [&](int64_t distance) -> const tide_Ground & {
    return ground[std::min<size_t>((distance - start) / tide_strip_width, ground.size() - 1)];
  };

  std::vector<int64_t> found;
  for (const tide_Record &find : shore.finds()) {
    if (find.place.kind == tide_Place_on_beach) found.push_back(find.place.on_beach.distance);
  }

  std::string rows;
  for (int64_t height = courses.back().top - row_height / 2; height > -2200; height -= row_height) {
    auto course = std::ranges::find_if(courses, [&](auto &each) { return each.top > height; });
    std::string row;
    for (int64_t distance = start; distance < 9000; distance += column_width) {
      const tide_Ground &here = ground_at(distance);
      bool has_find = std::ranges::any_of(
          found, [&](int64_t at) { return distance <= at && at < distance + column_width; });
      if (height >= 0 && distance >= course->face) row += beds[course->layer].shading;
      else if (height < here.surface) row += shading(here, height);
      else if (has_find && height - row_height < here.surface) row += '*';
      else row += height < water ? '~' : ' ';
    }
    rows += row + "\n";
  }
  return rows;
}

// Says where a fossil is, in words that change only when something happens to it.
std::string whereabouts(const tide::Shore &shore, int64_t id) {
  auto finds = shore.finds();
  bool is_showing = std::ranges::any_of(finds, [&](auto &find) { return find.id == id; });
  tide_Place place = shore.record(id).place;
  switch (place.kind) {
    case tide_Place_in_cliff: return is_showing ? "showing in the cliff" : "hidden in the cliff";
    case tide_Place_on_beach: return is_showing ? "showing on the beach" : "hidden on the beach";
    case tide_Place_collected: return "collected";
    default: return place.lost == tide_Loss_worn_away ? "worn away" : "washed out to sea";
  }
}

// The life of the fossil that's followed, with a line for each change in its whereabouts.
struct Story {
  std::string lines, last_seen;

  void follow(const tide::Shore &shore, int tide_number) {
    std::string now = whereabouts(shore, followed);
    if (now == last_seen) return;

    lines += "  day " + std::to_string(tide_number / 2 + 1) + ": " + now + "\n";
    last_seen = now;
  }
};

// What a season gave the two classes.
struct Season {
  size_t finds_before_storm = 0;
  Bag combed;
  Digging digging;
  // The beach class's shore, if the season was drawn.
  std::string calm_drawing, storm_drawing;
};

// The two classes' shores, which start out alike and get the same tides and weather.
class Coast {
 public:
  explicit Coast(const std::vector<tide_Fossil> &fossils)
      : combed_shore_(make_shore(fossils)), dug_shore_(make_shore(fossils)) {}

  // Passes the calm and the storm, and then sends each class out.
  Season pass_season(bool is_drawn) {
    Season season;
    pass_tides(calm_tides);
    season.finds_before_storm = beach_finds(combed_shore_).size();
    if (is_drawn) season.calm_drawing = draw(combed_shore_, tide_of(last_tide_).low);

    pass_tides(stormy_tides);
    if (is_drawn) season.storm_drawing = draw(combed_shore_, tide_of(last_tide_).low);

    season.combed = comb_beach(combed_shore_);
    story_.follow(combed_shore_, last_tide_);
    season.digging = dig_at_cliff(dug_shore_, layers_of_beds());
    return season;
  }

  const Story &story() const { return story_; }

 private:
  void pass_tides(int count) {
    for (int passed = 0; passed < count; passed++) {
      last_tide_++;
      tide_Tide tide = tide_of(last_tide_);
      tide_Weather weather = weather_of(last_tide_);
      combed_shore_.pass_tide(tide, weather);
      dug_shore_.pass_tide(tide, weather);
      story_.follow(combed_shore_, last_tide_);
    }
  }

  tide::Shore combed_shore_, dug_shore_;
  Story story_;
  int last_tide_ = -1;  // The number of the latest tide. The first is 0.
};

struct Totals {
  Bag combed, dug;
  int64_t blows = 0;
  int rockfalls = 0;
};

Totals add_up(const std::vector<Season> &seasons) {
  Totals totals;
  for (const Season &season : seasons) {
    totals.combed.insert(totals.combed.end(), season.combed.begin(), season.combed.end());
    totals.dug.insert(totals.dug.end(), season.digging.bag.begin(), season.digging.bag.end());
    totals.blows += season.digging.blows;
    totals.rockfalls += season.digging.has_rock_fallen;
  }
  return totals;
}

void print_drawings(const Season &season) {
  std::printf("After two months of calm:\n%s\n", season.calm_drawing.c_str());
  std::printf("After the storm:\n%s\n", season.storm_drawing.c_str());
  std::printf("* find  . sand  , mud  : pebbles  o cobbles  O boulders  / bedrock  ~ sea\n");
  for (const Bed &bed : beds) std::printf("%c %s  ", bed.shading, bed.name);
  std::printf("\n");
}

double percent(double wear) { return wear * 100 / int{tide_full_wear}; }

std::string mean_wear(const Bag &bag) {
  if (bag.empty()) return "-";

  double total = 0;
  for (const tide_Record &taken : bag) total += taken.wear;
  char text[16];
  std::snprintf(text, sizeof text, "%.1f%%", percent(total / bag.size()));
  return text;
}

void print_row(const std::string &storm, const std::string &before, const Bag &combed,
               const Bag &dug, int64_t blows, const std::string &rock_fell) {
  std::printf("%5s %13s %6zu %10s %6zu %10s %6d %10s\n", storm.c_str(), before.c_str(),
              combed.size(), mean_wear(combed).c_str(), dug.size(), mean_wear(dug).c_str(),
              int(blows), rock_fell.c_str());
}

void print_table(const std::vector<Season> &seasons, const Totals &totals) {
  std::printf("\n                     Beach class       Digging class\n");
  std::printf("Storm  Beach before  Taken  Mean wear  Taken  Mean wear  Blows  Rock fell\n");
  for (int number = 1; const Season &season : seasons) {
    const Digging &digging = season.digging;
    print_row(std::to_string(number++), std::to_string(season.finds_before_storm), season.combed,
              digging.bag, digging.blows, digging.has_rock_fallen ? "yes" : "no");
  }

  print_row("Total", "", totals.combed, totals.dug, totals.blows,
            std::to_string(totals.rockfalls) + " of " + std::to_string(seasons.size()));
}

void print_story(const Story &story) {
  std::printf("\nThe life of one %s:\n%s", species_of(followed).name, story.lines.c_str());
}

void print_best(Bag bag) {
  std::printf("\nThe beach class's best five:\n");
  std::ranges::stable_sort(bag, {}, &tide_Record::wear);
  bag.resize(std::min<size_t>(bag.size(), 5));
  for (const tide_Record &taken : bag) {
    std::printf("  %-18s from the %-14s  %4.1f%% worn\n", species_of(taken.id).name,
                beds[taken.layer].name, percent(taken.wear));
  }
}

}  // namespace

int main() {
  Coast coast(invent_fossils());
  std::vector<Season> seasons;
  for (int number = 1; number <= season_count; number++) {
    seasons.push_back(coast.pass_season(/*is_drawn=*/number == season_count));
  }

  Totals totals = add_up(seasons);
  print_drawings(seasons.back());
  print_table(seasons, totals);
  print_story(coast.story());
  print_best(totals.combed);
}

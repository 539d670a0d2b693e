// Tests a shore that's passed between a program and its shared library, each of which links its own
// copy of libtide.a.
#include "handover.hpp"

#include <functional>
#include <numeric>
#include <random>

#include "expect.hpp"
#include "samples.hpp"

namespace {

const Part &program = this_part, &library = shared_library_part();

std::vector<int64_t> ids(const std::vector<tide_Record> &records) {
  std::vector<int64_t> all;
  for (const tide_Record &record : records) all.push_back(record.id);
  return all;
}

std::vector<int64_t> from_to(int64_t first, int64_t last) {
  std::vector<int64_t> all(last - first + 1);
  std::iota(all.begin(), all.end(), first);
  return all;
}

void the_program_uses_a_shore_that_its_library_made() {
  std::vector<tide_Fossil> fossils;
  for (int64_t id : from_to(1, 9)) fossils.push_back(in_face(id));
  tide::Shore *shore = library.make({clay}, slope, fossils);

  EXPECT(ids(shore->finds()) == from_to(1, 9));
  EXPECT(shore->record(1).place.kind == tide_Place_in_cliff && shore->record(1).wear == 0);
  EXPECT(refusal([&] { shore->bury(in_face(1)); }) == "two fossils have the id 1");

  auto hits = shore->dig(1, 1).hits;
  EXPECT(ids(hits) == from_to(1, 9));
  for (const tide_Record &hit : hits) EXPECT(hit.wear == 200 && shore->record(hit.id).wear == 200);

  EXPECT(shore->collect(1).id == 1);
  EXPECT(ids(shore->finds()) == from_to(2, 9));
  delete shore;
}

void the_two_take_turns_with_a_shore() {
  tide::Shore *shore = program.make({clay}, slope, {});
  for (int64_t id : from_to(1, 20)) (id % 2 == 1 ? program : library).bury(shore, in_face(id));
  for (const Part &part : {program, library}) {
    for (int64_t id : from_to(1, 20)) EXPECT(part.record(shore, id).id == id);
  }

  EXPECT(library.collect(shore, 1).id == 1);
  EXPECT(program.collect(shore, 2).id == 2);
  for (const Part &part : {program, library}) EXPECT(ids(part.finds(shore)) == from_to(3, 20));
  library.dispose(shore);
}

// Adds all the numbers in one of the library's answers to a list, so that two can be compared.
using Numbers = std::vector<int64_t>;

void add(Numbers &to, const tide_Record &record) {
  const tide_Place &place = record.place;
  to.insert(to.end(), {record.id, record.layer, record.wear, place.kind});
  if (place.kind == tide_Place_lost) to.push_back(place.lost);
  if (place.kind == tide_Place_in_cliff || place.kind == tide_Place_on_beach) {
    tide_Spot spot = place.kind == tide_Place_in_cliff ? place.in_cliff : place.on_beach;
    to.insert(to.end(), {spot.distance, spot.height});
  }
}

void add(Numbers &to, const tide_Fall &fall) {
  to.insert(to.end(), {fall.course, fall.depth, fall.cause});
}

void add(Numbers &to, const tide_Course &course) {
  to.insert(to.end(), {course.layer, course.base, course.top, course.face, course.wetness});
}

void add(Numbers &to, const tide_Ground &ground) {
  to.insert(to.end(), {ground.distance, ground.bedrock, ground.surface, ground.sand, ground.mud,
                       ground.pebbles, ground.cobbles, ground.boulders});
}

template <class Item>
void add(Numbers &to, const std::vector<Item> &items) {
  to.push_back(items.size());
  for (const Item &item : items) add(to, item);
}

// Draws a shore and a season of calls from the seed, and returns all of their answers and refusals.
// `next_part` says which part makes each call.
std::pair<Numbers, std::string> season(int seed, std::function<const Part &()> next_part) {
  std::minstd_rand dice(seed);
  auto below = [&](int64_t limit) -> int64_t { return dice() % limit; };

  // There are from a few ids to thousands. They're close together, or differ only in high bits.
  int64_t id_count = int64_t{4} << seed % 12, id_gap = int64_t{1} << below(3) * 24;
  auto id_at = [&](int64_t number) { return (number - id_count / 2) * id_gap; };
  auto fossil = [&](int64_t id) -> tide_Fossil {
    return {id, below(2), below(1000), below(3000), 1 + below(400), 1 + below(5000), 1 + below(99)};
  };

  std::vector<tide_Fossil> fossils;
  for (int64_t number = below(id_count); number < id_count; number += 2) {
    fossils.push_back(fossil(id_at(number)));
  }

  tide::Shore *shore =
      next_part().make({clay, {1000, 20, 600, {true, 60}, tide_Grade_cobbles}}, slope, fossils);
  Numbers answers;
  std::string refusals;
  auto call = [&](auto action) {
    refusals += refusal<std::exception>([&] { action(next_part()); }) + "\n";
  };

  for (int day = 0; day < 40; day++) {
    for (int burial = 0; burial < 1 + id_count / 40; burial++) {
      call([&](auto &part) { part.bury(shore, fossil(id_at(below(id_count)))); });
    }

    call([&](auto &part) {
      tide::LowTide low_tide = part.pass_tide(shore, {500 + below(1500), 500 - below(3000)},
                                              {below(1800), below(30), 5});
      add(answers, low_tide.finds);
      add(answers, low_tide.falls);
    });
    call([&](auto &part) {
      tide::Dig dig = part.dig(shore, 7 - below(5), 5);
      answers.push_back(dig.blows);
      add(answers, dig.falls);
      add(answers, dig.hits);
    });

    for (const tide_Record &find : next_part().finds(shore)) {
      add(answers, find);
      if (below(4) == 0) call([&](auto &part) { add(answers, part.collect(shore, find.id)); });
    }

    call([&](auto &part) { add(answers, part.collect(shore, id_at(below(id_count)))); });
    add(answers, next_part().courses(shore));
    add(answers, next_part().ground(shore));
  }

  for (int64_t number = 0; number < id_count; number++) {
    call([&](auto &part) { add(answers, part.record(shore, id_at(number))); });
  }

  next_part().dispose(shore);
  return {answers, refusals};
}

void a_shore_gives_the_same_answers_whichever_part_makes_each_call() {
  for (int seed = 1; seed <= 60; seed++) {
    std::mt19937 coin(seed);
    auto alone = season(seed, []() -> const Part & { return program; });
    EXPECT(season(seed, [&]() -> const Part & { return coin() % 2 ? program : library; }) == alone);
  }
}

}  // namespace

int main() {
  a_shore_gives_the_same_answers_whichever_part_makes_each_call();
  the_program_uses_a_shore_that_its_library_made();
  the_two_take_turns_with_a_shore();
  std::puts("A shore was handed over.");
}

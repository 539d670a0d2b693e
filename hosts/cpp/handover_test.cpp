// Tests a shore that's passed between a program and its shared library, each of which links its own
// copy of libtide.a.
#include "handover.hpp"

#include <numeric>

#include "expect.hpp"

namespace {

const Part &program = this_part, &library = shared_library_part();

const tide_Layer clay = {1000, 5, 200, {}, tide_Grade_mud};
const tide_Slope slope = {.width = 30'000, .drop = 1500, .sand = 0};

tide_Fossil in_face(int64_t id) { return {id, 0, 300, 0, 40, 20'000, 30}; }

std::vector<int64_t> ids(const std::vector<tide_Record> &records) {
  std::vector<int64_t> all;
  for (const tide_Record &record : records) all.push_back(record.id);
  return all;
}

std::vector<int64_t> from_to(int64_t first, int64_t last) {
  std::vector<int64_t> all(last - first + 1);
  std::iota(all.begin(), all.end(), first);
  return all;
}

void the_program_uses_a_shore_that_its_library_made() {
  std::vector<tide_Fossil> fossils;
  for (int64_t id : from_to(1, 9)) fossils.push_back(in_face(id));
  tide::Shore *shore = library.make({clay}, slope, fossils);

  EXPECT(ids(shore->finds()) == from_to(1, 9));
  EXPECT(shore->record(1).place.kind == tide_Place_in_cliff && shore->record(1).wear == 0);
  EXPECT(refusal([&] { shore->bury(in_face(1)); }) == "two fossils have the id 1");

  auto hits = shore->dig(1, 1).hits;
  EXPECT(ids(hits) == from_to(1, 9));
  for (const tide_Record &hit : hits) EXPECT(hit.wear == 200 && shore->record(hit.id).wear == 200);

  EXPECT(shore->collect(1).id == 1);
  EXPECT(ids(shore->finds()) == from_to(2, 9));
  delete shore;
}

void the_two_take_turns_with_a_shore() {
  tide::Shore *shore = program.make({clay}, slope, {});
  for (int64_t id : from_to(1, 20)) (id % 2 == 1 ? program : library).bury(shore, in_face(id));
  for (const Part &part : {program, library}) {
    for (int64_t id : from_to(1, 20)) EXPECT(part.record(shore, id).id == id);
  }

  EXPECT(library.collect(shore, 1).id == 1);
  EXPECT(program.collect(shore, 2).id == 2);
  for (const Part &part : {program, library}) EXPECT(ids(part.finds(shore)) == from_to(3, 20));
  library.dispose(shore);
}

}  // namespace

int main() {
  the_program_uses_a_shore_that_its_library_made();
  the_two_take_turns_with_a_shore();
  std::puts("A shore was handed over.");
}

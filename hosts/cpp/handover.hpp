// What the two parts of handover_test.cpp's program share.
#pragma once

#include "shore.hpp"

// Every call that one part of a program can make on a shore.
struct Part {
  tide::Shore *(*make)(const std::vector<tide_Layer> &, const tide_Slope &,
                       const std::vector<tide_Fossil> &);
  void (*dispose)(tide::Shore *);
  void (*bury)(tide::Shore *, const tide_Fossil &);
  tide::LowTide (*pass_tide)(tide::Shore *, const tide_Tide &, const tide_Weather &);
  tide::Dig (*dig)(tide::Shore *, int64_t, int64_t);
  std::vector<tide_Record> (*finds)(tide::Shore *);
  tide_Record (*collect)(tide::Shore *, int64_t);
  tide_Record (*record)(tide::Shore *, int64_t);
  std::vector<tide_Course> (*courses)(tide::Shore *);
  std::vector<tide_Ground> (*ground)(tide::Shore *);
};

// Each file that includes this gets its own, which is compiled into that part.
static const Part this_part = {
    .make = [](auto &...plan) { return new tide::Shore(plan...); },
    .dispose = [](auto shore) { delete shore; },
    .bury = [](auto shore, auto &fossil) { shore->bury(fossil); },
    .pass_tide = [](auto shore, auto &...day) { return shore->pass_tide(day...); },
    .dig = [](auto shore, auto course, auto blows) { return shore->dig(course, blows); },
    .finds = [](auto shore) { return shore->finds(); },
    .collect = [](auto shore, auto id) { return shore->collect(id); },
    .record = [](auto shore, auto id) { return shore->record(id); },
    .courses = [](auto shore) { return shore->courses(); },
    .ground = [](auto shore) { return shore->ground(); },
};

const Part &shared_library_part();

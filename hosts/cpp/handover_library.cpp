// The shared library of handover_test.cpp's program.
#include "handover.hpp"

const Part &shared_library_part() { return this_part; }

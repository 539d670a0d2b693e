// Tests that shore.hpp frees what the library returns. It's a program of its own because it
// replaces both the library's allocator and C++'s.
#include <cstdio>
#include <cstdlib>
#include <new>

#include "shore.hpp"

namespace {

// How many blocks the library has allocated and not freed.
int blocks_held = 0;

void *counted(void *block) {
  blocks_held += block != nullptr;
  return block;
}

const tide_Allocator counting_allocator = {
    .allocate = [](size_t size) { return counted(std::malloc(size)); },
    .allocate_zeros = [](size_t size) { return counted(std::calloc(size, 1)); },
    .resize = [](void *block, size_t size) { return std::realloc(block, size); },
    .release =
        [](void *block) {
          blocks_held -= block != nullptr;
          std::free(block);
        },
};

// How many more times `new` works before it throws, or -1 if there's no limit.
int news_left = -1;

const tide_Layer clay = {.thickness = 2000,
                         .hardness = 5,
                         .max_overhang = 200,
                         .wetness_limit = {.is_some = true, .value = 40},
                         .breaks_into = tide_Grade_mud};
const tide_Slope slope = {.width = 30'000, .drop = 1500, .sand = 200};
const tide_Fossil in_face = {
    .id = 7, .layer = 0, .height = 1500, .depth = 0, .size = 400, .grams = 9000, .hardness = 30};

// This tide has both finds and falls.
void pass_downpour(tide::Shore &shore) {
  shore.pass_tide({.high = 1000, .low = -2000}, {.waves = 0, .rain = 50, .drying = 0});
}

}  // namespace

void *operator new(size_t size) {
  if (news_left >= 0 && news_left-- == 0) throw std::bad_alloc();
  void *block = std::malloc(size);
  if (!block) throw std::bad_alloc();
  return block;
}

void operator delete(void *block) noexcept { std::free(block); }
void operator delete(void *block, size_t) noexcept { std::free(block); }

int main() {
  tide_use_allocator(&counting_allocator);

  try {
    tide::Shore shore({clay}, slope, {in_face});
    news_left = 0;
    pass_downpour(shore);
  } catch (const std::bad_alloc &) {
  }

  if (blocks_held != 0) {
    std::printf("pass_tide leaked %d blocks\n", blocks_held);
    return 1;
  }
  std::puts("Nothing leaked.");
}

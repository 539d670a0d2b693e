// Tests that shore.hpp frees what the library returns. It's a program of its own because it
// replaces both the library's allocator and C++'s.
#include <cstdio>
#include <cstdlib>
#include <new>
#include <utility>

#include "samples.hpp"
#include "shore.hpp"

namespace {

// How many blocks the library has allocated and not freed.
int blocks_held = 0;

void *counted(void *block) {
  blocks_held += block != nullptr;
  return block;
}

const tide_Allocator counting_allocator = {
    .allocate = [](size_t size) { return counted(std::malloc(size)); },
    .allocate_zeros = [](size_t size) { return counted(std::calloc(size, 1)); },
    .resize = [](void *block, size_t size) { return std::realloc(block, size); },
    .release =
        [](void *block) {
          blocks_held -= block != nullptr;
          std::free(block);
        },
};

// How many more times `new` works before it throws, or -1 if there's no limit.
int news_left = -1;

const tide_Fossil giant = {
    .id = 7, .layer = 0, .height = 1500, .depth = 0, .size = 400, .grams = 9000, .hardness = 90};

tide::Shore shore_with(const std::vector<tide_Fossil> &fossils) {
  return tide::Shore({deep_clay}, sandy_slope, fossils);
}

// This tide has both finds and falls.
void pass_downpour(tide::Shore &shore) { shore.pass_tide(springs, downpour); }

// Digs at the fossil until a blow both hits it and brings rock down.
void dig_until_a_fall(tide::Shore &shore) {
  for (;;) {
    tide::Dig dig = shore.dig(6, 1);
    if (dig.hits.empty()) std::abort();
    if (!dig.falls.empty()) return;
  }
}

// Buries enough fossils that the shore has to make more room for them.
void bury_many(tide::Shore &shore) {
  tide_Fossil fossil = giant;
  for (fossil.id = 100; fossil.id < 200; fossil.id++) shore.bury(fossil);
}

// Runs the action on a new shore with its first `new` failing, then its second, and so on until it
// gets to its end. However it ends, the library has to hold nothing once the shore is gone.
bool frees_everything(const char *name, void (*action)(tide::Shore &)) {
  for (int allowed = 0;; allowed++) {
    bool ran_out = false;
    blocks_held = 0;
    try {
      tide::Shore shore = shore_with({giant});
      if (blocks_held == 0) std::abort();  // The blocks aren't being counted.
      news_left = allowed;
      action(shore);
    } catch (const std::bad_alloc &) {
      ran_out = true;
    } catch (const std::exception &) {
      // A refusal is one of the ways to end.
    }

    news_left = -1;
    if (blocks_held != 0) {
      std::printf("%s leaked %d blocks, with %d allocations allowed\n", name, blocks_held, allowed);
      return false;
    }
    if (!ran_out) return true;
  }
}

}  // namespace

// If g++ inlines these, it takes the `free` for a mismatch with `new`.
[[gnu::noinline]] void *operator new(size_t size) {
  if (news_left >= 0 && news_left-- == 0) throw std::bad_alloc();
  void *block = std::malloc(size);
  if (!block) throw std::bad_alloc();
  return block;
}

[[gnu::noinline]] void operator delete(void *block) noexcept { std::free(block); }
[[gnu::noinline]] void operator delete(void *block, size_t) noexcept { std::free(block); }

int main() {
  tide_use_allocator(&counting_allocator);

  const std::pair<const char *, void (*)(tide::Shore &)> actions[] = {
      {"a bad shore", [](auto &) { shore_with({giant, giant}); }},
      {"a bad number", [](auto &) { shore_with({giant, tide_Fossil{}}); }},
      {"bury", bury_many},
      {"a bad burial", [](auto &shore) { shore.bury(giant); }},
      {"a burial with a bad number", [](auto &shore) { shore.bury(tide_Fossil{}); }},
      {"pass_tide", pass_downpour},
      {"a bad tide", [](auto &shore) { shore.pass_tide({.high = 0, .low = 1}, {}); }},
      {"dig", dig_until_a_fall},
      {"a bad dig", [](auto &shore) { shore.dig(-1, 1); }},
      {"a refused dig", [](auto &shore) { shore.dig(0, 1); }},
      {"finds", [](auto &shore) { shore.finds(); }},
      {"collect", [](auto &shore) { shore.collect(7), shore.collect(7); }},
      {"record", [](auto &shore) { shore.record(7), shore.record(8); }},
      {"courses", [](auto &shore) { shore.courses(); }},
      {"ground", [](auto &shore) { shore.ground(); }},
  };

  int leaks = 0;
  for (auto [name, action] : actions) leaks += !frees_everything(name, action);
  if (leaks > 0) return 1;
  std::puts("Nothing leaked.");
}

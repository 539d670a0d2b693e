// What the C++ tests check with.
#pragma once

#include <cstdio>
#include <cstdlib>
#include <stdexcept>
#include <string>

#define EXPECT(condition) expect(condition, #condition, __FILE__, __LINE__)

inline void expect(bool is_true, const char *what, const char *file, int line) {
  if (is_true) return;
  std::printf("%s:%d: failed: %s\n", file, line, what);
  std::exit(1);
}

// Returns why the action was refused, or nothing if it wasn't.
template <class Error = std::invalid_argument, class Action>
std::string refusal(Action action) {
  try {
    action();
  } catch (const Error &error) {
    return error.what();
  }
  return "";
}

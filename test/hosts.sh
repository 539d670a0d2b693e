#!/bin/sh
# Builds the library, and runs its C++ callers. It starts in the project's folder.
set -e

stet build --lib c tide.stet -o dist/c
cc -O2 -c dist/c/tide_rt.c -o dist/tide_rt.o
cc -O2 -c dist/c/tide_try.c -o dist/tide_try.o

compile() {
  c++ -std=c++20 -O2 -Wall -Wextra -Werror -isystem dist/c "hosts/cpp/$1.cpp" \
    dist/tide_rt.o dist/tide_try.o dist/c/libtide.a -pthread -o "dist/$1"
}

compile shore_test
dist/shore_test

compile memory_test
dist/memory_test

compile keeping_test
dist/keeping_test

compile lesson
dist/lesson > dist/lesson.txt
test "$(grep -c '% worn$' dist/lesson.txt)" = 5
test "$(grep -c '^After .*:$' dist/lesson.txt)" = 2
grep -q '^  day 300: collected$' dist/lesson.txt

# It prints the table that README.md shows, whoever wins.
table() { sed -n '/Beach class  *Digging class/,/^Total/p' "$1"; }
test "$(table dist/lesson.txt)" = "$(table README.md)"

# The table has every storm, and its totals are those of its rows.
table dist/lesson.txt | awk '
  function is_mean(mean, sum, count) { return (mean - sum / count) ^ 2 <= 0.1 ^ 2 }
  $1 ~ /^[0-9]+$/ {
    storms++; combed += $3; combed_wear += $3 * $4; dug += $5; dug_wear += $5 * $6
    blows += $7; falls += $8 == "yes"
  }
  $1 == "Total" {
    adds_up = $2 == combed && $4 == dug && $6 == blows && $7 == falls && $9 == storms &&
      is_mean($3, combed_wear, combed) && is_mean($5, dug_wear, dug)
  }
  END { exit !(storms == 12 && adds_up) }'

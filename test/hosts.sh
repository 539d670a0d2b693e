#!/bin/sh
# Builds the library as README.md says, and runs its C++ callers. It starts in the project's folder.
set -e

# Prints README.md's commands that match a pattern, one to a line, with C++'s warnings as errors.
readme() {
  sed -n '/^```sh$/,/^```$/p' README.md | sed -e :join -e '/\\$/{N; s/\\\n//; b join' -e '}' |
    sed 's/^c++ /c++ -Wall -Wextra -Werror /' | grep -E -e "$1"
}

readme '^(stet|cc) ' | sh -e

# Builds a program in the lesson's place.
compile() {
  readme 'lesson\.cpp' |
    sed "s|hosts/cpp/lesson\.cpp|$1|; s|dist/lesson|dist/$(basename "$1" .cpp)|" | sh -e
}

# Prints README.md's first block of code after a line that matches $1, in the language $2.
block() {
  sed -n "/$1/,\$p" README.md | sed -n '/^```'"$2"'$/,$p' | sed '1d; /^```$/,$d'
}

# README.md's example is the program that its commands build, and prints what it says.
block '^## Call it$' cpp | diff - hosts/cpp/example.cpp
readme 'example' | sh -e > dist/example.txt
block '^It prints:$' text | diff - dist/example.txt

for name in shore_test memory_test keeping_test classes_test; do
  compile "hosts/cpp/$name.cpp"
  "dist/$name"
done

# A caller's type can hold any of the library's, whichever of the headers it includes first.
for first in shore.hpp tide.h; do
  {
    printf '#include "%s"\n' "$first" shore.hpp
    sed -n 's/.*} \(tide_[A-Za-z]*\);.*/struct Keeps_\1 { \1 kept; };/p' dist/c/tide.h
    sed -nE 's/^(struct|class) ([A-Za-z]*).*/struct Keeps_\2 { tide::\2 kept; };/p' \
      hosts/cpp/shore.hpp
    echo 'int main() { return sizeof(Keeps_tide_Tide) + sizeof(Keeps_Shore) == 0; }'
  } > dist/every_type.cpp
  compile dist/every_type.cpp
done

# Builds a program in two parts, and gives its shared library any other flags.
compile_parts() {
  readme 'field' | sed -e "s|field\.cpp|$* hosts/cpp/handover_library.cpp|" \
    -e 's|main\.cpp|hosts/cpp/handover_test.cpp|' | sh -e
}

compile_parts
dist/main

# The loader may have given the shared library the program's copy of some of shore.hpp's functions.
# This way it runs only its own.
compile_parts -Wl,-Bsymbolic
dist/main

compile hosts/cpp/lesson.cpp
dist/lesson > dist/lesson.txt
diff hosts/cpp/lesson.txt dist/lesson.txt
test "$(grep -c '% worn$' dist/lesson.txt)" = 5
test "$(grep -c '^After .*:$' dist/lesson.txt)" = 2
grep -q '^  day 300: collected$' dist/lesson.txt

# It prints the table that README.md shows, whoever wins.
table() { sed -n '/Beach class  *Digging class/,/^Total/p' "$1"; }
test "$(table dist/lesson.txt)" = "$(table README.md)"

# The table has every storm, and its totals are those of its rows.
table dist/lesson.txt | awk '
  function is_mean(mean, sum, count) { return (mean - sum / count) ^ 2 <= 0.1 ^ 2 }
  $1 ~ /^[0-9]+$/ {
    storms++; combed += $3; combed_wear += $3 * $4; dug += $5; dug_wear += $5 * $6
    blows += $7; falls += $8 == "yes"
  }
  $1 == "Total" {
    adds_up = $2 == combed && $4 == dug && $6 == blows && $7 == falls && $9 == storms &&
      is_mean($3, combed_wear, combed) && is_mean($5, dug_wear, dug)
  }
  END { exit !(storms == 12 && adds_up) }'

#!/bin/sh
# Builds the library, and runs its C++ callers. It starts in the project's folder.
set -e

stet build --lib c tide.stet -o dist/c
cc -O2 -c dist/c/tide_rt.c -o dist/tide_rt.o
cc -O2 -c dist/c/tide_try.c -o dist/tide_try.o

compile() {
  c++ -std=c++20 -O2 -Wall -Wextra -Werror -isystem dist/c "hosts/cpp/$1.cpp" \
    dist/tide_rt.o dist/tide_try.o dist/c/libtide.a -pthread -o "dist/$1"
}

compile shore_test
dist/shore_test

compile memory_test
dist/memory_test

# The lesson has to come true: after each of its storms, the beach beats both calm and digging.
compile lesson
dist/lesson > dist/lesson.txt
awk '/^ +[0-9]+ +[0-9]+ +[0-9]+ +[0-9]+$/ && $3 > $2 && $3 > $4 { won++ } END { exit won != 12 }' \
  dist/lesson.txt
test "$(grep -c '% worn$' dist/lesson.txt)" = 5

# It prints the rows that README.md shows.
test "$(grep -E '^( +[0-9]+){4}$' README.md | grep -cxFf - dist/lesson.txt)" = 3

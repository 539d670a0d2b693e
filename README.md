# What the Tide Uncovers

This is a library for C++ programs that teach fossil collecting. It undercuts a layered cliff, washes
the debris across a beach, and follows each fossil until it's collected or lost. You supply the
layers, fossils, tides and weather. At each low tide it returns the *finds*, which are the fossils
that are uncovered and above the water, with their wear and the layer that each came from. The same
inputs always give the same shore.

A *shore* is one cross-section of a cliff and its beach. Each layer of the cliff is sliced into
*courses*, at most 250 mm high, which erode and fall separately. A course's *face* is its seaward
end. The beach is a row of *strips*, each a metre wide, and the *foot* is the strip next to the cliff.

## Build it, and run the lesson

You need Stet and a C++20 compiler, such as g++ 12. Run these commands in this folder:

```sh
stet build --lib c tide.stet -o dist/c
cc -O2 -fPIC -c dist/c/tide_rt.c -o dist/tide_rt.o
cc -O2 -fPIC -c dist/c/tide_try.c -o dist/tide_try.o
c++ -std=c++20 -O2 -DSTET_HIDES_NOTHING -Idist/c -Ihosts/cpp hosts/cpp/lesson.cpp \
  dist/tide_rt.o dist/tide_try.o dist/c/libtide.a -pthread -o dist/lesson
dist/lesson
```

The lesson runs two years of weather. It draws the shore, tells one fossil's story, and compares two
classes, each on its own copy of the shore. After each storm, one collects every find on the beach.
The other has 200 blows of a spade to dig with, and goes home if rock falls. All that it prints is in
hosts/cpp/lesson.txt, including this table:

```text
                     Beach class       Digging class
Storm  Beach before  Taken  Mean wear  Taken  Mean wear  Blows  Rock fell
    1             0      8       7.3%      1      20.0%     87        yes
    2             0      3       5.6%      2      20.0%    103        yes
    3             2      1      28.1%      0          -      3        yes
    4             0      7       8.1%      2      19.5%     11        yes
    5             4      9      10.4%      1      15.0%     22        yes
    6             1      5       9.8%      3      17.0%     33        yes
    7             0      9       5.0%      1      15.0%     11        yes
    8             0      4       4.9%      2      18.0%     11        yes
    9             0      3       8.7%      0          -      2        yes
   10             2     11       5.3%      0          -     32        yes
   11             0      7       4.2%      0          -      2        yes
   12             0      3       6.0%      0          -      8        yes
Total                   70       7.1%     12      18.0%    325   12 of 12
```

## Call it

This program, hosts/cpp/example.cpp, buries an ammonite in clay and waits for a storm to uncover it:

```cpp
#include <cstdio>
#include "shore.hpp"

int main() {
  tide_Layer clay = {.thickness = 3000, .hardness = 5, .max_overhang = 200,
                     .wetness_limit = {.is_some = true, .value = 90},
                     .breaks_into = tide_Grade_mud};
  tide_Fossil ammonite = {.id = 7, .layer = 0, .height = 1500, .depth = 100,
                          .size = 80, .grams = 400, .hardness = 30};
  tide::Shore shore({clay}, {.width = 30'000, .drop = 1500, .sand = 200}, {ammonite});

  for (int number = 1; number <= 3; number++) {
    auto low_tide = shore.pass_tide({.high = 1000, .low = -2000},
                                    {.waves = 2000, .rain = 20, .drying = 0});
    for (const tide_Record &find : low_tide.finds) {
      std::printf("Tide %d: fossil %d, from layer %d, %.1f%% worn\n", number, int(find.id),
                  int(find.layer), find.wear / 10.0);
      shore.collect(find.id);
    }
  }
}
```

Once you've built the library as above, these commands build and run it:

```sh
c++ -std=c++20 -O2 -DSTET_HIDES_NOTHING -Idist/c -Ihosts/cpp hosts/cpp/example.cpp \
  dist/tide_rt.o dist/tide_try.o dist/c/libtide.a -pthread -o dist/example
dist/example
```

It prints:

```text
Tide 1: fossil 7, from layer 0, 3.2% worn
```

Give `-DSTET_HIDES_NOTHING` to each file that includes shore.hpp or tide.h, or g++ will warn of any
type of yours that holds one of the library's.

Every length is in millimetres, up to 10 km. Heights are measured up from the base of the cliff, and
distances inland from where its face began. Hardness is from 1 to 100, and wear from 0 to 1000.
dist/c/tide.h describes every field, and NOTES.md has the finer rules.

| `tide::Shore` | What it does |
|-|-|
| `Shore(layers, slope, fossils)` | Builds the cliff from its layers, lowest first, and its beach |
| `bury(fossil)` | Puts one more fossil in the cliff, at any time between other calls |
| `pass_tide(tide, weather)` | Runs one tide, and returns its `finds` and its rock `falls` |
| `dig(course, blows)` | Digs between tides, and returns the `blows` struck, the `falls` and the `hits` |
| `finds()` | Lists the fossils that are uncovered and above the water now |
| `collect(id)` | Takes one of those, or throws `tide::Refused` with the reason |
| `record(id)` | Says where any fossil is: in the cliff, on the beach, collected or lost |
| `courses()`, `ground()` | Return the profiles of the cliff and the beach, for drawing |

Impossible layers, fossils, tides or weather throw `std::invalid_argument`, and change nothing. The
message names a layer's, slope's or fossil's first bad number, as in `layer 1: hardness 0 is out of
range`.

**Burying.** Give the fossil just as you would to a new shore, with its depth from where the face
began. It can go high on the cliff, behind the beach or under the water, and among finds and hits it
comes after all the others. A bad one throws `std::invalid_argument`, for the first of these reasons
that applies:

| Message | When |
|-|-|
| `fossil 7: grams 0 is out of range` | One of its numbers is out of range |
| `two fossils have the id 7` | Another has its id, even one that's been collected or lost |
| `fossil 7 is outside its layer` | There's no such layer, or its underside isn't below the top of it |
| `fossil 7 is where the rock has gone` | The face has passed all of it, so no standing rock would hold it |

**Digging.** Give a course's position in `courses()`, and from 1 to 1000 blows. Any other course or
number throws `std::invalid_argument`, and the course is checked first. A dig stops early after a
blow that hits a fossil or brings rock down, or when digging there again would be refused. It
collects nothing, and its `hits` are the fossils that it hit and wore, as they are afterward. Each
blow can take nearly as long as a tide. If the course can't be dug now, nothing changes, and it
throws `tide::DigRefused` with the first `reason` that applies:

| `reason` | When |
|-|-|
| `tide_DigRefusal_nowhere_to_stand` | The beach at the foot is no higher than the water |
| `tide_DigRefusal_below_the_beach` | The course's base is lower than the beach at the foot |
| `tide_DigRefusal_out_of_reach` | Its top is over 2 m above that beach, or its face over 2 m inland of the most seaward face, even one that the beach hides |

## Call it from a shared library too

If your program has a shared library of its own, such as field.cpp here, link the same three files
into both parts:

```sh
c++ -std=c++20 -O2 -DSTET_HIDES_NOTHING -Idist/c -Ihosts/cpp -fPIC -shared field.cpp \
  dist/tide_rt.o dist/tide_try.o dist/c/libtide.a -pthread -o dist/libfield.so
c++ -std=c++20 -O2 -DSTET_HIDES_NOTHING -Idist/c -Ihosts/cpp main.cpp \
  -Ldist -lfield -Wl,-rpath,'$ORIGIN' \
  dist/tide_rt.o dist/tide_try.o dist/c/libtide.a -pthread -o dist/main
```

Either part can make a shore, use it or dispose of it, and they can take turns. These limits remain:

- Every part has to be built from the same dist/c. Nothing checks that across parts, so rebuild them
  all whenever you rebuild the library.
- Each part has its own `tide_use_allocator`. If one calls it, all have to, with the same allocator.
- A shore is for one thread at a time, as it is in any program.

## Limits that could mislead a class

- A new strip of beach starts bare, so it can open a trench at the foot and uncover a fossil.
- A falling fossil lands by the cliff's new foot, which can be inland of where it was buried.
- Even a little debris turns all of its strip's sand to mud.
- A long run of gentle waves can build a bank that shelters the cliff until a storm.
- A course slumps at most once in a tide, however hard it rains.
- A fossil is a square of its size, and any part above the top of the cliff neither shows nor holds it.
- On the beach, the strip under a fossil's seaward edge decides whether it's covered, even if it
  reaches into the next strip, or into the cliff.

## What's proved

Stet code states its rules as *claims*, and `stet prove --thorough` proves them for every input.
tide.h calls them "not proved" because `stet build` skips the proofs. If you build with
`stet release` in its place, tide.h calls them proved, apart from four that begin `every method`.
Those are proved separately for each of the library's calls.

These are the rules that SPEC.md names:

- Every fossil keeps its id and its original layer, and is always in exactly one place. It never
  returns to the cliff, and once it's collected or lost its record never changes.
- A fossil can be collected exactly while it's uncovered and all of it is above the water.
- Rock falls only after losing its support or passing its wetness limit, as NOTES.md defines them.
  No tide leaves such rock standing.
- The finds are exactly the fossils that can be collected. Each is listed once, in the order given or
  buried, with its true layer, wear and place.

So are these:

- **Refusals.** Given numbers in range, a new shore is refused exactly when it has no layers, two
  fossils share an id, or one is outside its layer, and a burial for the first reason in its table. A
  dig is refused just as described above, and a tide exactly when low water is above high water or a
  number is out of range. Each refusal gives a true reason, and changes nothing.
- **Making and burying.** A new cliff is sheer and dry, and its beach has your slope. Each fossil
  starts unworn, where you put it. Burying one changes nothing else, and burying a list in a new,
  empty shore gives the shore that's made with that list.
- **Collecting.** It returns the fossil's true record, and changes only its place. No tide or dig
  collects anything.
- **Fossils in the cliff.** One stays where it is exactly as long as standing rock holds some of it,
  unless it's collected or a spade wears it away. It then drops as NOTES.md says, and never upward.
- **Wear and loss.** Wear never goes down. A fossil is lost only when its wear reaches 1000, or waves
  drag it past the seaward end.
- **Fossils on the beach.** A fossil's lower, seaward corner is never in the air or the bedrock. A
  covered one neither moves nor wears. Waves drag only a *loose* one, none of which is buried, and
  only seaward.
- **Sorting.** From one strip, waves never drag the heavier fossil or grade of debris further. If they
  drag a fossil at all, they drag it further than one of four times its weight. Waves of a metre at
  its strip drag a kilogram. Waves drag nothing more than seven times their height, and nothing at all
  if they're 200 mm or lower.
- **The cliff.** Waves cut only the courses whose base they reach, and no deeper than they are high.
  Wetness follows the weather, and no rain gets under the beach or low water. Rock never falls
  because of a cut under a standing ledge that juts at least as far. Each fall is listed once, with
  its true cause and depth, and none is left out.
- **The beach.** It and the sea gain exactly what the cliff loses. Debris lands and rolls, and sand
  comes and goes, as NOTES.md says, and a flat calm brings none. `courses()` and `ground()` show the
  true cliff and beach.
- **Digging.** A dig leaves the shore as that many digs of one blow would, and stops just when it
  should. It cuts only its own course, and then all the rock that has lost its support falls. It
  moves or wears no fossil but those that it hits or drops, and lists each hit once. It washes
  nothing, and changes neither the wetness nor the water.

## What's only tested

`stet test --thorough --scripts` runs the tests, including those in C++. Only they check:

- The rates of cutting, wear, and the movement of sand and debris, since the claims repeat the code's
  numbers. Those are chosen to teach, and not measured from a real coast.
- Just how far waves drag a given weight, and where a fossil lands within its strip.
- That through tides, a fossil that's buried late fares as if it had been there from the start.
- That a shore gives the same answers whichever part of a program made it or calls it.
- All of the C++, including the lesson, the exceptions, and freeing what the library returns.

## What's checked at run time

The numbers in layers, slopes and fossils are checked as they come in. Use shore.hpp to bury a
fossil, since a bad number that reached `tide_Shore_bury` would abort your program.

Apart from one that dropping a fossil never panics, the proofs are about calls that return. Indexes
and overflow are checked as the library runs, and a failed check would abort your program, as would
running out of memory once a shore is made. Nothing limits how far the cliff retreats, so overflow
isn't ruled out, but three tides with the largest numbers are tested, and so is a dig of 1000 blows
in a cliff of 10 km.

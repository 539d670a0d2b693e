# What the Tide Uncovers

A library for C++ that undercuts a layered cliff, washes the debris across a beach, and follows each
fossil from burial through exposure to collection or loss. You supply the layers, fossils, tides and
weather, and keep the names and illustrations. At each low tide it returns the finds, with their
wear and the layer that each came from. Between tides you can dig at the cliff, or bury another
fossil in it. The same inputs always give the same shore.

## Build it, and run the lesson

It needs Stet and a C++20 compiler, and is tested with g++ 12.

```sh
stet build --lib c tide.stet -o dist/c
cc -O2 -fPIC -c dist/c/tide_rt.c -o dist/tide_rt.o
cc -O2 -fPIC -c dist/c/tide_try.c -o dist/tide_try.o
c++ -std=c++20 -O2 -DSTET_HIDES_NOTHING -Idist/c -Ihosts/cpp hosts/cpp/lesson.cpp \
  dist/tide_rt.o dist/tide_try.o dist/c/libtide.a -pthread -o dist/lesson
dist/lesson
```

The lesson runs two years of weather. It draws the shore before and after a storm, tells one fossil's
story, and compares two classes, each on its own copy of the shore. After each storm, one collects
every find on the beach. The other has 200 blows to dig with, and goes home if rock falls:

```text
                     Beach class       Digging class
Storm  Beach before  Taken  Mean wear  Taken  Mean wear  Blows  Rock fell
    1             0      8       7.3%      1      20.0%     87        yes
    2             0      3       5.6%      2      20.0%    103        yes
    3             2      1      28.1%      0          -      3        yes
    4             0      7       8.1%      2      19.5%     11        yes
    5             4      9      10.4%      1      15.0%     22        yes
    6             1      5       9.8%      3      17.0%     33        yes
    7             0      9       5.0%      1      15.0%     11        yes
    8             0      4       4.9%      2      18.0%     11        yes
    9             0      3       8.7%      0          -      2        yes
   10             2     11       5.3%      0          -     32        yes
   11             0      7       4.2%      0          -      2        yes
   12             0      3       6.0%      0          -      8        yes
Total                   70       7.1%     12      18.0%    325   12 of 12
```

## Call it

Build your own program in the same way, in place of lesson.cpp. Give `-DSTET_HIDES_NOTHING` to each
file that includes shore.hpp or tide.h, or g++ will warn of any type of yours that holds one of the
library's.

```cpp
#include <cstdio>
#include "shore.hpp"

int main() {
  tide_Layer clay = {.thickness = 3000, .hardness = 5, .max_overhang = 200,
                     .wetness_limit = {.is_some = true, .value = 90},
                     .breaks_into = tide_Grade_mud};
  tide_Fossil ammonite = {.id = 7, .layer = 0, .height = 1500, .depth = 100,
                          .size = 80, .grams = 400, .hardness = 30};
  tide::Shore shore({clay}, {.width = 30'000, .drop = 1500, .sand = 200}, {ammonite});

  for (int number = 1; number <= 3; number++) {
    auto low_tide = shore.pass_tide({.high = 1000, .low = -2000},
                                    {.waves = 2000, .rain = 20, .drying = 0});
    for (const tide_Record &find : low_tide.finds) {
      std::printf("Tide %d: fossil %d, from layer %d, %.1f%% worn\n", number, int(find.id),
                  int(find.layer), find.wear / 10.0);
      shore.collect(find.id);
    }
  }
}
```

The shore is one cross-section, and every length is in millimetres, up to 10 km. Heights are measured
up from the base of the cliff, and distances inland from where its face began. Hardness is from 1 to
100, and wear from 0 to 1000. dist/c/tide.h describes every field, and NOTES.md has the finer rules.

| `tide::Shore` | What it does |
|-|-|
| `Shore(layers, slope, fossils)` | Builds the cliff from its layers, lowest first, and its beach |
| `bury(fossil)` | Puts one more fossil in the cliff, at any time between other calls |
| `pass_tide(tide, weather)` | Runs one tide, and returns its `finds` and its rock `falls` |
| `dig(course, blows)` | Digs between tides, and returns the `blows` struck, the `falls` and the `hits` |
| `finds()` | Lists the fossils that are uncovered and above the water now |
| `collect(id)` | Takes one of those, or throws `tide::Refused` with the reason |
| `record(id)` | Says where any fossil is: in the cliff, on the beach, collected or lost |
| `courses()`, `ground()` | Return the profiles of the cliff and the beach, for drawing |

Impossible layers, fossils, tides or weather throw `std::invalid_argument`, and change nothing. If a
new shore has a number that's out of range, the message names the first, with a layer's position or
a fossil's id:

```text
layer 1: hardness 0 is out of range
slope: width 0 is out of range
fossil 7: grams 0 is out of range
```

To bury a fossil, give it just as you would to a new shore, with its depth from where the face began.
It needs no footing or reach, so it can go high on the cliff, behind the beach or under the water.
Among finds and hits it comes after all that were there before. A bad one throws
`std::invalid_argument`, and changes nothing, for the first of these that applies:

| Message | When |
|-|-|
| `fossil 7: grams 0 is out of range` | One of its numbers is out of range |
| `two fossils have the id 7` | Another has its id, even one that's been collected or lost |
| `fossil 7 is outside its layer` | There's no such layer, or its underside isn't below the top of it |
| `fossil 7 is where the rock has gone` | The face has passed all of it, so no standing rock would hold it |

To dig, give a course's position in `courses()`, and from 1 to 1000 blows. Any other course or number
throws `std::invalid_argument`. A dig stops early after a blow that hits a fossil or brings rock
down, or when digging there again would be refused. It collects nothing, and its `hits` are the
records of the fossils that it hit and wore, as they are afterward. If the course can't be dug now,
it changes nothing, and throws `tide::DigRefused` with the first `reason` that applies:

| `reason` | When |
|-|-|
| `tide_DigRefusal_nowhere_to_stand` | The beach at the foot is no higher than the water |
| `tide_DigRefusal_below_the_beach` | The course's base is lower than the beach at the foot |
| `tide_DigRefusal_out_of_reach` | Its top is over 2 m above that beach, or its face over 2 m inland of the most seaward face, even one that the beach hides |

Each blow looks at every course and fossil, so it can take nearly as long as a tide.

A fossil is a square of its size. In the cliff, it can show in, or be held by, any course that it
overlaps, of any layer. There are two limits to keep in mind when you draw one:

- Any part that's higher than the top of the cliff neither shows nor holds it.
- On the beach, the one strip under its seaward edge decides whether it's covered, even if it reaches
  into the next, or into the rock at the foot of the cliff.

## Call it from a shared library too

If your program has a shared library of its own, such as field.cpp here, link the same three files
into both parts:

```sh
c++ -std=c++20 -O2 -DSTET_HIDES_NOTHING -Idist/c -Ihosts/cpp -fPIC -shared field.cpp \
  dist/tide_rt.o dist/tide_try.o dist/c/libtide.a -pthread -o dist/libfield.so
c++ -std=c++20 -O2 -DSTET_HIDES_NOTHING -Idist/c -Ihosts/cpp main.cpp \
  -Ldist -lfield -Wl,-rpath,'$ORIGIN' \
  dist/tide_rt.o dist/tide_try.o dist/c/libtide.a -pthread -o dist/main
```

Either part can make a shore, use it or dispose of it, and they can take turns. These limits remain:

- Every part has to be built from the same dist/c. Nothing checks that across parts, so rebuild them
  all whenever you rebuild the library.
- Each part has its own `tide_use_allocator`. If one calls it, all have to, with the same allocator.
- A shore is for one thread at a time, as it is in any program.

## Limits that could mislead a class

- A new strip of beach starts bare, so it can open a trench at the foot and uncover a fossil.
- A falling fossil lands by the cliff's new foot, which can be inland of where it was buried.
- Even a little debris turns all of its strip's sand to mud.
- A long run of gentle waves can build a bank that shelters the cliff until a storm.
- A course slumps at most once in a tide, however hard it rains.

## What's proved

A *course* is a slice of one layer, at most 250 mm high. A *strip* is one metre of the beach, and the
*foot* is the strip next to the cliff. A fossil on the beach is *loose* if none of it is buried.

A new shore:

- If its numbers are in range, it's refused exactly when it has no layers, two fossils share an id,
  or a fossil is outside its layer. The reason that's given is true.
- Otherwise the cliff is sheer and dry, the beach has the slope that you gave, and each fossil is in
  the cliff, unworn, at the height and depth that you gave.

Burying:

- A fossil whose numbers are in range is refused exactly when its id is in use, it's outside its
  layer, or no standing rock would hold it. It's given the first of those reasons, and nothing
  changes.
- Otherwise it's in the cliff, unworn, at the height and depth that you gave, and last in the order
  of the fossils. The cliff, the beach, the water and every other fossil stay as they were. All
  that's proved below holds for it too.
- Making a shore with no fossils, and then at once burying a list of them in order, gives the same
  shore as making it with that list. If either way is refused, so is the other.

Fossils:

- Every fossil keeps its id and its original layer, and has exactly one place. It never returns to
  the cliff, and once it's collected or lost its record never changes. Its wear never goes down.
- A fossil is in the cliff exactly as long as standing rock holds some of it, unless it's collected
  first or a spade wears it away. All that time it doesn't move, only a spade wears it, and its
  underside is at the level of its own layer.
- Dropping out of the cliff never lifts a fossil, and never panics. The rest of that tide washes it
  like any other, and can drag it onto a higher strip. Where it drops goes by the foot as it was when
  the tide or blow began:
  - If its underside was lower than the beach there, it's left in that strip, at its own height and
    no more worn.
  - Otherwise it lands halfway up the debris of the lowest course that held it, or at its own height
    if that's lower. The height of that fall adds to its wear.
- On the beach, its lower, seaward corner is never in the air, in the bedrock or past either end.
- It's lost only when its wear reaches 1000, or waves drag it past the seaward end.
- Collecting succeeds exactly when the fossil is uncovered and all of it is above the water. In the
  cliff, it's uncovered when some of it shows in the face, above the beach. A refusal gives a true
  reason, and changes nothing. A tide never collects anything.
- Collecting returns the fossil's true record, and leaves the cliff, the beach, the water and the
  other fossils as they were. It changes nothing in that record but the place, so `record(id)` gives
  the wear that the fossil was found with, for good.
- The finds are exactly the fossils that can be collected. Each is listed once, in the order that you
  gave, with its true layer, wear and place.

Fossils in the waves:

- A tide shifts the sand and debris first, and that decides whether a fossil on the beach is covered
  or loose. The waves that count are those at its strip, which shallow water can make much lower than
  the ones that you gave.
- A covered fossil neither moves nor wears, and a partly buried one doesn't move.
- Waves drag a fossil only seaward, and wear it according to their height.
- Of two that lie loose in one strip, a tide never drags the heavier further than the lighter. If it
  drags one at all, it drags it further than one of four times its weight.
- Waves of a metre drag a loose fossil of up to a kilogram. Waves drag nothing more than seven times
  their height, and nothing at all if they're 200 mm or lower.

Rock and sand:

- A tide is refused exactly when low water is above high water or a number is out of range, and then
  gives a true reason and changes nothing.
- Rock falls only after losing its support or passing its wetness limit, and no tide leaves such rock
  standing. Support here is as NOTES.md defines it.
- Waves cut only the courses whose base they reach, and no deeper than they are high.
- A course's wetness follows the rain and the drying. No rain gets to one that the beach has buried,
  and a slump leaves it dry. One whose top is no higher than the tide's low water only dries, and
  never slumps.
- Rock never falls because of a cut under a standing ledge that juts at least as far as it does.
- Each fall is listed once, with its true cause and depth. With the cut of the waves or the spade,
  the falls are all that the cliff lost.
- In each tide or dig, the beach and the sea gain exactly as much as the cliff loses.
- Each course's rock lands at the foot as its layer's grade, rolls down steep steps and no others,
  and turns all the sand of the strip where it stops to mud. The beach also gains bare strips as the
  cliff retreats. A fall changes nothing else on it.
- Waves that are over a metre offshore take sand from the strips that they reach. Lower ones bring it
  back, up to its first depth, while any is offshore. A flat calm brings none.
- Waves drag debris only seaward, and not from under sheltering sand. From any one strip, they never
  drag a heavier grade further than a lighter one.
- `courses()` and `ground()` show the cliff and the beach that these rules are about. The courses
  fill the layers exactly, and the beach ends less than a metre short of the nearest rock.

Digging:

- A dig is refused exactly when there's no such course, the blows are out of range, or one of the
  three reasons in the table above applies. It gives the first of those, and changes nothing.
- A dig that strikes many blows leaves the shore just as that many digs of one blow would.
- It stops when its blows are used, after a blow that hits a fossil or brings rock down, or when
  digging there again would be refused, and neither sooner nor later.
- It cuts only its own course, by the same depth for each blow. Then all the rock that has lost its
  support falls, and no other. The spoil and the fallen rock land as a tide's do.
- A blow hits and wears exactly the fossils that its course held and that the face has reached. Each
  is returned once, in the order that you gave, as it is after the dig.
- A dig moves or wears no fossil but those that it hits or drops out of the cliff. It collects
  nothing, washes nothing, and leaves the wetness and the water as they were.

## What's only tested

- Just how far waves drag a given weight, within the limits above.
- Where a fossil lands within the metre of its strip.
- That through tides, a fossil that's buried late fares as it would have if it had been there from
  the start.
- That a shore gives the same answers whichever part of a program made it, and whichever calls it.
- All of the C++, including that it names the right number when one is out of range, that it throws
  the right refusal for a dig or a burial, and that it frees what the library returns. The lesson's
  table is only checked to add up, and to match the one above.

The claims repeat the code's rates of cutting, wear, and the movement of sand and debris, so it's
the tests' examples that check those numbers. They're chosen to teach, and not measured from a real
coast.

## What's checked at run time

The ranges of the numbers in layers, slopes and fossils are checked as they come in from C++. For
`bury`, shore.hpp checks them first, since a bad number that reached `tide_Shore_bury` would abort
the program.

Apart from the one that dropping a fossil never panics, the proofs are about calls that return. The
other indexes, and overflow, are checked at run time. A failed check would abort the program, as
would the library's running out of memory once a shore is made. Nothing limits how far the cliff
retreats, so overflow isn't ruled out, but three tides with the largest numbers are tested, and so
is a dig of 1000 blows in a cliff of 10 km.

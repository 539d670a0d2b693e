# Reviews

The owner has settled all ten questions below. Rain no longer reaches clay that's under the sea (9),
and the rest of the behaviour stays, with its limits in README.md. The bug across shared libraries
is fixed, and a collected fossil's wear is now proved.

## 2027-01-09, after burying was added (350bc95)

**No bug was found.**

### What was tried
All of it went through shore.hpp, from callers that aren't committed.

- 1.1 million random tides, digs, burials and collections on 20,000 shores, with four threads each
  on its own shore. The numbers favoured edges: layers of 1, 250 and 251 mm, the largest lengths,
  weights and ids, and repeated ids. After each call, the finds, the fossils' places, the support and
  the refusals were checked against NOTES.md, from the two profiles alone. Nothing differed or
  aborted. A tenth of it ran again with the C++ under the address and undefined-behaviour sanitizers.
- Size. A century of tides took 0.6 s, and so did two years on 30,000 layers of 1 mm. Burying a
  million fossils took 0.3 s, even with ids that differ only in their high bits, and 100 storms with
  a million in one spot took 1.7 s. 100 tides with the largest numbers didn't overflow. The slowest
  were 1000 blows among a million fossils (10 s), and slumps of a 10 km cliff down a 10 km beach
  (1 s a tide).
- README.md's example and the lesson, whose last drawing has a star for each column with a find.

### For the owner to decide
Each of these follows the rules as they're written, but could mislead a class. *Clay* has hardness 5,
may jut 200, has no wetness limit and breaks into mud. Unless a case says otherwise, the cliff is
1000 of clay, the slope's width, drop and sand are 30,000, 1500 and 0, and a fossil is in layer 0, of
size 40, 20,000 g and hardness 30.

1. **Should a new strip of beach start bare?** It opens a trench at the foot, and a fossil that's far
   below the beach becomes a find without a storm. Take 3000 of clay, 1500 of sand, and a fossil of
   size 100 at height 600 and depth 1000. Pass tides with high water at 3500, low water at -2000 and
   waves of 1000. In the tenth, the foot drops from 2245 to 190, beside a strip at 2135, and the
   fossil can be collected. NOTES.md doesn't say that the strip is bare. The lesson's beach never
   gains one.
2. **Should burying where the rock has gone be refused?** This is NOTES.md's open question, and the
   ticket has no such refusal. After one tide with high water at 2000, low water at -2000 and waves
   of 2000, a fossil at height 700 and depth 100 throws "fossil 1 is where the rock has gone". tide.h
   invites that mistake, since it calls `depth` "how much rock is in front of it", which is only true
   of a new shore.
3. **Should a fossil on the beach lie inside the cliff?** Put 250 of clay with a wetness limit of 20
   on 2000 of rock that has none. A fossil of size 200 is in layer 1, at height 0 and depth 990.
   After four tides at -2000 with 30 of rain, it's a find on the beach at distance -10, with 190 of
   its 200 mm inside solid rock. README.md names this limit.
4. **Should a fossil that sticks out of the cliff top show?** One of size 300 at height 999 and depth
   500 has 299 mm in the air, but is refused as covered. README.md names this limit too.
5. **Should a falling fossil move inland?** Give the clay hardness 1, and bury a fossil of 200,000 g
   at height 100 and depth 0. One tide with high water at 2000 and waves of 4000 leaves it at
   distance 2000, since everything lands at the cliff's new foot.
6. **Should one blow turn all of a strip's sand to mud?** With 400 of sand, one blow at course 2
   drops 5 mm of spoil, and the strip at the foot is then drawn with no sand and 405 of mud.
7. **Should a bad number abort a caller that doesn't use shore.hpp?** `tide_Shore_bury` with 0 grams
   does, as README.md warns. A bad number in a tide or a dig is only refused.

### What's called proved
One slip gets past every check. In a scratch copy, collecting was made to set the fossil's wear to
999. All 185 claims were still proved, and the 107 tests and test/hosts.sh passed, since nothing
looks at the wear that `record` gives after `collect`. The program as committed keeps that wear.

## 2027-01-09, a second look at the same code (417fba2)

**One bug was found.** It needs a way of linking that README.md neither shows nor rules out. None was
found in a program that's a single executable. Clay, the slope and a fossil are as above.

### Bug: a shore doesn't know its fossils when a shared library hands it to the program
**Input.** Build as README.md says, with `-fPIC`. Link tide_rt.o, tide_try.o and libtide.a into a
shared library of your own (`c++ -fPIC -shared`), which has this:

```cpp
extern "C" __attribute__((visibility("default"))) void *make() {
  std::vector<tide_Fossil> fossils;
  for (int64_t id = 1; id <= 9; id++) fossils.push_back({id, 0, 300, 0, 40, 20000, 30});
  return new tide::Shore({{1000, 5, 200, {}, tide_Grade_mud}}, {30000, 1500, 0}, fossils);
}
```

Link the program to that, and to the same three files, since it can't use shore.hpp without them.
It builds with no warning. On one thread, call these on `*static_cast<tide::Shore *>(make())`:

| Call | Right answer | What it did |
|-|-|-|
| `finds()` | 1 to 9 | The same |
| `collect(1)` | Its record, since every find can be collected (NOTES.md, rule 4) | Threw "no fossil has that id" |
| `record(1)` | Its record | Threw "no fossil has the id 1" |
| `bury` with the id 1 | Throws "two fossils have the id 1" | Succeeded, and the finds were 1 to 9 and 1 again, against rules 2 and 4 |
| `dig(1, 1)`, on a fresh shore | Nine hits | Aborted with "MissingKey at tide.stet:646" |

It did so in 100 runs of 100. With eight fossils the ids are found, so a small trial would miss it.
The same two files give the right answers as one executable. The ids are also found if both parts
link to one libtide.so, from `stet build --lib c --shared`. The only limit that shore.hpp gives on
passing a shore around is that it's for one thread at a time.

### What else was tried
- Changing one argument, on 6000 shores with 60 tides and digs each. The order and ids of the
  fossils, leaving out or collecting the others, splitting a layer at a course, adding tides with no
  weather, and digging a blow at a time changed nothing that they shouldn't. A harder fossil wore no
  more. All 32,479 that were collected kept their wear, which is the gap named above.
- One shore passed through 2000 threads, read by eight at once, made before `main`, used after a
  fork, and on a 64 KB stack. 160,000 bad shores on eight threads each got their own message.
- `stet release` gave the same answers as `stet build`, on those 6000 shores and the lesson. The
  lesson is also the same under valgrind, and as C++23 with a checked standard library.
- The lesson with 200 other seeds, in all of which the beach class took more, and for a century.
- Collecting a million fossils took 0.1 s. Two years on 10,000 mixed layers of 1 mm, with 100,000
  fossils that each lie across up to 300 of them, took 3 s.

### For the owner to decide
These follow the rules as they're written.

8. **Should gentle waves build a wall?** Take 3000 of clay and 400 of sand, and pass tides with high
   water at 2000, low water at -2000 and waves of 600. After 30, the last four strips are at 200,
   1748, 300 and -50. That wall, a metre wide, is unchanged after 2000 such tides, and the lowest
   face stays at 399. With no sand, it's at 2902 after 200. Only falling debris rolls down a step.
9. **Should rain soak clay that's under the sea, when the sea doesn't?** Give the clay a wetness limit
   of 90, with high water at 5000 and low water at 4000. After 100 tides with no rain its wetness is
   0, but one with 100 of rain slumps all four courses, 3 m under water.
10. **Should a cloudburst do no more than a shower?** With that limit and the sea at -2000, 1000 of
    rain in one tide takes the top course back by 300, just as 100 does. Over ten tides, the same
    rain takes it back by 3000.

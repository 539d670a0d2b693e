# Notes

README.md explains the words that are used here, such as *course*, *strip* and *foot*.

## Rules that must always hold
1. A fossil keeps its identity and its original layer. It's always in exactly one place, and one
   that's collected or lost never comes back.
2. A fossil can be collected exactly while it's uncovered and all of it is above the water. Those are
   the finds, and each is listed once, in the order given or buried.
3. Rock falls only after losing its support or exceeding its wetness limit, and never because of a
   cut under a standing ledge that juts at least as far as it does. Each fall is listed once, with
   its true depth, and none is left out.
4. Rain never wets a course that's under the sea for the whole tide.
5. Rock and sand move, but never appear from nowhere or vanish.
6. A fossil is in the cliff exactly as long as standing rock holds some of it, unless it's collected
   first, or a spade wears it away. Dropping out never lifts it.
7. A worn fossil never mends, and collecting one changes nothing in its record but its place.
8. A fossil is lost only when its wear reaches 1000, or it's dragged past the seaward end of the
   beach.
9. On the beach, a covered fossil neither moves nor wears, and a partly buried one doesn't move.
   Waves drag debris and loose fossils only seaward, and from one strip they never drag the heavier
   further than the lighter.
10. A dig that strikes many blows leaves the shore just as that many digs of one blow would. It moves
    or wears no fossil but those that it hits or drops out of the cliff.
11. Burying a fossil changes nothing else on the shore. Making a shore with no fossils, and then at
    once burying a list of them in order, gives the same shore as making it with that list.
12. A shore gives the same answers, whichever part of a program made it and whichever calls it. So it
    can't hold a Map or a Set, whose hashes differ in each linked copy of the library.

## Other rules

### Numbers that are out of range
- A new shore's first bad number is sought in the layers in order, then the slope, then the fossils
  in order, and within each in the order of its fields. It's reported ahead of the other refusals.
- A fossil's `layer` is out of range if it's negative or over 2^56, and its `height` if it's
  negative or over 10 km. Otherwise one that doesn't fit the layers is "outside its layer".

### Waves
- Waves run up to high water plus half their height, which is their *reach*, and shrink to the gap
  between that and the beach. So a heap of debris shelters the cliff until it's washed away.
- A strip takes the waves as they arrive, before its own sand and debris have shrunk them. So they
  eat into a bank that's higher than their reach, from its seaward side.
- Waves over 500 mm at the foot cut the whole height of every course whose base they reach, including
  any behind the beach. They cut less at the back of a notch. Cutting isn't reported as a fall.
- The sea stays at low water between tides. Before the first, it's level with the bedrock at the
  seaward end of the beach.

### Falls
- A course's overhang is how far it juts beyond the deepest cut below it, looking down only as far
  as the first course that juts as far as it does, or further. That ledge and all below it don't
  count.
- A course has lost its support when its overhang is more than its layer's `max_overhang`. It then
  collapses, which breaks it back to the course beneath it. Falls work upward within one tide, so a
  ledge that falls shields nothing.
- A course's wetness rises by the rain and falls by the drying, but never below zero. Past the limit,
  300 mm of it slumps and leaves it dry. Nothing else wets or dries it, not even the sea.
- No rain reaches a course whose top is no higher than the beach at the foot, or than that tide's
  low water. It still dries. One a millimetre higher gets all the rain.
- A tide lists its slumps and then its collapses, each from the base up. A course can have both.

### The beach
- All debris lands at the foot of the cliff, even from behind a ledge, and rolls down any step over
  600 mm. It never rolls off the seaward end, so on a very narrow beach it can heap up higher than
  the cliff.
- The beach gains a strip for each metre that the whole cliff retreats. The last strip's height
  carries on to the rock, and hides what's lower in the face.
- Waves over 1000 mm are a storm, which takes sand offshore. Lower waves bring it back, up to its
  first depth, for as long as there's any offshore. Debris that goes out to sea becomes such sand.
- Waves grind debris finer. 50 mm of sand shelters the debris under it.

### Fossils
- A fossil in the cliff lies in each course, of any layer, that it overlaps by at least a millimetre
  of height. Touching a course doesn't count. A millimetre of standing rock is enough to hold it, and
  it may overlap another fossil.
- It's uncovered when one of those courses has come back to its seaward edge or further, and the
  part of it in that course rises above the beach at the foot. A part that's level with the beach is
  hidden.
- A fossil that shows high on the cliff is a find. Each find gives its height and says whether it's
  still in the cliff, so that the caller can leave those out of reach.
- A fossil whose underside is exactly at the waterline can't be collected. One that's both covered
  and under water is refused as covered.
- A fossil drops out of the cliff in the tide when the face has passed all of it in every course
  that it lies in. Until then it doesn't move, even if only a higher layer holds it, and only a spade
  wears it.
- If its underside is lower than the beach at the foot was when that tide began, it has nowhere to
  fall. It's left at its own height, with no more wear, in the strip that was at the foot then, even
  if its rock's debris rolls away or the beach gains a strip.
- Any other lands halfway up the debris of the lowest course that still held it when that tide began,
  or at its own height if that's lower.
- Either way it's then on the beach, and the rest of that tide covers, scours, drags and wears it
  like any other. So waves can drag it onto a strip that's higher than it was buried.
- A fossil is worn by its fall, which is measured from its underside, and by waves while it's
  uncovered on the beach. The waves that count are those at its strip. Whether it's covered or loose
  goes by the beach after that tide has shifted the sand and debris.

### Digging
- A blow cuts one course back by 100 mm divided by its layer's hardness, rounded down. That isn't
  reported as a fall.
- It hits each fossil that the course held before the blow, and whose seaward edge the face has now
  reached or passed. A hit adds 6000 divided by the fossil's hardness, rounded down, to its wear. At
  1000 it's lost, even in the cliff. Otherwise it keeps that wear, and a later fall adds to it.
- After each blow the shore settles by the rules above, with "blow" for "tide": unsupported rock
  collapses, the beach follows the cliff, the spoil and fallen rock land from the base up, and
  fossils that nothing holds drop out.

### The lesson
- Before each blow, the digging class chooses the softest course that it can dig, and the highest on
  a tie. It collects each fossil that it hits if it can, even with a blow that brings rock down, and
  nothing else. It also goes home if no course can be dug.
- The drawings, the fossil's story, the count before each storm and the best five are from the beach
  class's shore. The drawing after the storm is made before the class collects.

# Notes

## Rules that must always hold
1. A fossil keeps its identity and its original layer.
2. A fossil is always in exactly one place, and one that's collected or lost never comes back.
3. A fossil can be collected only while it's uncovered and above the water.
4. The finds at low tide are exactly the fossils that can be collected. One in the cliff is a find
   exactly when some of it shows in the face and all of it is above the water. Each is listed once,
   in the order given or buried.
5. Rock falls only after losing its support or exceeding its wetness limit. Each fall is listed
   once, with its true depth, and none is left out.
6. A worn fossil never mends.
7. Rock and sand move, but never appear from nowhere or vanish.
8. A fossil is in the cliff exactly as long as standing rock holds some of it, unless it's collected
   first, or a spade wears it away.
9. A fossil is lost only when its wear reaches 1000, or it's dragged past the seaward end of the
   beach.
10. On the beach, a covered fossil neither moves nor wears, and a partly buried one doesn't move.
11. Waves drag debris and loose fossils only seaward. From one strip, they never drag the heavier
    further than the lighter.
12. Rock never falls because of a cut under a standing ledge that juts at least as far as it does.
13. Dropping out of the cliff never lifts a fossil.
14. A dig that strikes many blows leaves the shore just as that many digs of one blow would.
15. A dig moves or wears no fossil but those that it hits or drops out of the cliff.
16. Burying a fossil changes nothing else on the shore.
17. Making a shore with no fossils, and then at once burying a list of them in order, gives the same
    shore as making it with that list.
18. A shore gives the same answers, whichever part of a program made it and whichever calls it. So it
    can't hold a Map or a Set, whose hashes differ in each linked copy of the library.
19. Rain never wets a course that's under the sea for the whole tide.
20. Collecting a fossil changes nothing in its record but its place.

## Other rules
- A new shore's first bad number is sought in the layers in order, then the slope, then the fossils
  in order, and within each in the order of its fields. It's reported ahead of the other refusals.
- A fossil's `layer` is out of range if it's negative or over 2^56, and its `height` if it's
  negative or over 10 km. Otherwise one that doesn't fit the layers is "outside its layer".
- Each layer is sliced into courses of at most 250 mm, which erode and fall separately.
- Waves run up to high water plus half their height, and shrink to the gap between that reach and
  the beach. So a heap of debris shelters the cliff until it's washed away.
- A strip takes the waves as they arrive, before its own sand and debris have shrunk them. So they
  eat into a bank that's higher than their reach, from its seaward side.
- Waves over 500 mm at the foot cut the whole height of every course whose base they reach, including
  any behind the beach. They cut less at the back of a notch. Cutting isn't reported as a fall.
- A course's overhang is how far it juts beyond the deepest cut below it, looking down only as far
  as the first course that juts as far as it does, or further. That ledge and all below it don't
  count.
- A course has lost its support when its overhang is more than its layer's `max_overhang`. It then
  breaks back to the course beneath it. Falls work upward within one tide, so a ledge that falls
  shields nothing.
- A course's wetness rises by the rain and falls by the drying, but never below zero. Past the limit,
  300 mm of it slumps and leaves it dry. Cutting and collapses leave a course as wet as it was.
- No rain reaches a course whose top is no higher than the beach at the foot, or than that tide's
  low water. It still dries. One a millimetre higher gets all the rain. The sea soaks nothing.
- A tide lists its slumps and then its collapses, each from the base up. A course can have both.
- All debris lands at the foot of the cliff, even from behind a ledge, and rolls down any step over
  600 mm. Sand that it buries becomes mud. It never rolls off the seaward end, so on a very narrow
  beach it can heap up higher than the cliff.
- The beach is in strips of a metre, and gains one for each metre that the whole cliff retreats. The
  last strip's height carries on to the rock, and hides what's lower in the face.
- Waves over 1000 mm are a storm, which takes sand offshore. Lower waves bring it back, up to its
  first depth, for as long as there's any offshore. Debris that goes out to sea becomes such sand.
- Waves grind debris finer. 50 mm of sand shelters the debris under it.
- A fossil in the cliff is a square of its size. It lies in every course, of any layer, that it
  overlaps by at least a millimetre of height. Touching a course doesn't count.
- It's uncovered when one of those courses has come back to its seaward edge or further, and the
  part of it in that course rises above the beach at the foot. A part that's level with the beach is
  hidden.
- A fossil that shows high on the cliff is a find. Each find gives its height and says whether it's
  still in the cliff, so that the caller can leave those out of reach.
- A fossil is above the water when all of it is. One whose underside is exactly at the waterline
  can't be collected.
- The sea stays at low water between tides. Before the first, it's level with the bedrock at the
  seaward end of the beach.
- A fossil drops out of the cliff in the tide when the face has passed all of it in every course
  that it lies in. Until then it stays where it was buried, even if only a higher layer holds it,
  and only a spade wears it.
- If its underside is lower than the beach at the foot was when that tide began, it has nowhere to
  fall. It's left at its own height, with no more wear, in the strip that was at the foot then, even
  if its rock's debris rolls away or the beach gains a strip.
- Any other lands with the debris of the lowest course that still held it when that tide began, but
  never higher than it was buried.
- Either way it's then on the beach, and the rest of that tide covers, scours, drags and wears it
  like any other. So waves can drag it onto a strip that's higher than it was buried.
- A fossil is worn by its fall, which is measured from its underside, and by waves while it's
  uncovered on the beach. Whether it's covered or loose goes by the beach after that tide has shifted
  the sand and debris.
- A fossil that's both covered and under water is refused as covered.

### Digging
- A blow cuts one course back by 100 mm divided by its layer's hardness, rounded down. That isn't
  reported as a fall.
- It hits each fossil that the course held before the blow, and whose seaward edge the face has now
  reached or passed. A hit adds 6000 divided by the fossil's hardness, rounded down, to its wear. At
  1000 it's lost, even in the cliff. Otherwise it keeps that wear, and a later fall adds to it.
- After each blow the shore settles by the rules above, with "blow" for "tide": unsupported rock
  collapses, the beach follows the cliff, the spoil and fallen rock land from the base up, and
  fossils that nothing holds drop out.
- No time passes in a dig. Nothing is washed, slumps or is collected, and the wetness and the water
  stay as they were.
- A dig stops when its blows are used, after a blow that hits a fossil or brings rock down, or when
  digging there again would be refused.
- A dig is refused, and changes nothing, for the first of these that applies:
  1. There's no such course.
  2. The blows aren't from 1 to 1000.
  3. The beach at the foot is no higher than the water.
  4. The course's base is lower than the beach at the foot.
  5. Its top is more than 2000 mm above the beach at the foot, or its face is more than 2000 mm
     inland of the cliff's most seaward face, even if the beach hides that one.

### Burying
- One more fossil can be buried between any two calls. It's given as it is to a new shore, so its
  depth is from where the face began. It's then in the cliff, unworn, and like any other.
- Among finds and hits, it comes after every fossil that was given or buried before it.
- It takes no time, footing or reach. The fossil may be high on the cliff, behind the beach or under
  the water, and may overlap another.
- A fossil is refused as impossible input, and nothing changes, for the first of these that applies.
  The first three have a new shore's messages:
  1. One of its numbers is out of range.
  2. Another fossil has its id, even one that's been collected or lost.
  3. It's outside its layer.
  4. The face has already passed all of it, in every course that it would lie in. A millimetre of
     standing rock, of any layer, is enough to hold it.

### The lesson
- Two classes each have their own shore, with the same cliff, fossils and weather. After each storm,
  one collects every find on the beach.
- The other has 200 blows. Before each, it chooses the softest course that it can dig, and the
  highest on a tie. It collects each fossil that it hits if it can, even with a blow that brings rock
  down, and nothing else. It goes home when the blows are used, rock falls, or no course can be dug.
- The drawings, the fossil's story, the count before each storm and the best five are from the beach
  class's shore. The drawing after the storm is made before the class collects.

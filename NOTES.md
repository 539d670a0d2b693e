# Notes

## Open questions
- **Does a fossil that shows high on the cliff count as a find?** The spec asks only that it be
  uncovered and above the water, so it's listed and can be collected. Each find gives its height and
  says whether it's still in the cliff, so that the caller can leave those out of reach.
- **Is a beach a line or an area?** The library models one cross-section, from the sea to the cliff.
  Nothing drifts along the shore.
- **Can anyone dig?** No. The spec lists only what the sea and the rain do, and rock may fall for no
  other reason. The caller can ask where any fossil is, and so what digging would have found.

## Rules that must always hold
1. A fossil keeps its identity and its original layer.
2. A fossil is always in exactly one place, and one that's collected or lost never comes back.
3. A fossil can be collected only while it's uncovered and above the water.
4. The finds at low tide are exactly the fossils that can be collected.
5. Rock falls only after losing its support or exceeding its wetness limit.
6. A worn fossil never mends.
7. Rock and sand move, but never appear from nowhere or vanish.

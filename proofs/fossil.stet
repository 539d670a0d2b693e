// Lemmas that the proof of a whole tide uses.

part of fossil

// Washing leaves a covered fossil alone, and drags only a loose one, toward the sea. It neither
// drags nor wears one more than the waves offshore could have.
pub proof fn washing_spares(
  now: Specimen,
  earlier: Specimen,
  beach: Beach,
  surf: Surf,
  waves: Length,
  reach: Int,
) {
  require now.fossil == earlier.fossil and now.is_washed_from(earlier, beach, surf, reach)
  require every height in surf.at_strip { height <= waves }
  claim now.is_spared(earlier, beach, waves, reach)
}

// Washing doesn't disturb a fossil that was left behind the beach, unless it scours down to it.
pub proof fn washing_leaves_buried(
  now: Specimen,
  midway: Specimen,
  earlier: Specimen,
  before: Beach,
  beach: Beach,
  surf: Surf,
  reach: Int,
) {
  require beach.extends(before) and now.fossil == midway.fossil
  require midway == earlier or midway.is_left_behind(earlier, before)
  require now.is_washed_from(midway, beach, surf, reach)
  claim now.stays_buried(earlier, before, beach)
}

// Of two fossils that lie loose in one strip, washing never drags the heavier further.
pub proof fn washing_sorts(
  lighter: (Specimen, Specimen),
  heavier: (Specimen, Specimen),
  beach: Beach,
  surf: Surf,
  reach: Int,
) {
  require every (earlier, now) in [lighter, heavier] {
    now.fossil == earlier.fossil and now.is_washed_from(earlier, beach, surf, reach)
  }

  claim are_sorted(lighter, heavier, beach)

  // They're in one strip, so the same waves drag both.
  if lighter.0.fossil.grams <= heavier.0.fossil.grams
      and lighter.0.place is :on_beach(light)
      and surf.at_strip.get((light.distance - beach.start) / strip_width) is some(waves) {
    sea.sorts_by_weight(lighter.0.fossil.grams, heavier.0.fossil.grams, waves)
  }
}

// Lemmas that the proofs of a whole tide and a whole dig use.

part of tide

// Washing each fossil in the same surf sorts all of them.
proof fn ebb_sorts_fossils(now: Shore, midway: Shore, surf: Surf, reach: Int) {
  require every at, was in midway.specimens {
    now.specimens.get(at) is some(specimen)
      and specimen.fossil == was.fossil
      and specimen.is_washed_from(was, now.beach, surf, reach)
  }

  claim now.has_sorted_fossils(midway)

  prove every at, lighter in midway.specimens {
    every other, heavier in midway.specimens {
      fossil.are_sorted((lighter, now.specimens[at]), (heavier, now.specimens[other]), now.beach)
    }
  } by {
    lighter_now = now.specimens[at]
    fossil.washing_sorts(
      (lighter, lighter_now),
      (heavier, now.specimens[other]),
      now.beach,
      surf,
      reach,
    )
  }
}

// If some blows can be struck in turn, so can fewer.
proof fn blows_lead_up(shore: Shore, course: Int, fewer: Int, count: Int) {
  require fewer <= count and shore.after_blows(course, count) is not none
  claim shore.after_blows(course, fewer) is not none
}

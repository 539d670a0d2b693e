// What only the proofs of a shore need: lemmas, and the rules that compare several calls.

part of tide

// A tide found the shore as `earlier`, and its falls left it as `midway`. Washing each fossil in
// the same surf then sorts them by weight, and disturbs none that the beach protects.
proof fn ebb_does_no_harm(
  now: Shore,
  midway: Shore,
  earlier: Shore,
  surf: Surf,
  waves: Length,
  reach: Int,
) {
  require now.beach.extends(earlier.beach) and every height in surf.at_strip { height <= waves }
  require every at, was in earlier.specimens {
    midway.specimens.get(at) is some(specimen)
      and (specimen == was or specimen.is_left_behind(was, earlier.beach))
  }

  require every at, was in midway.specimens {
    now.specimens.get(at) is some(specimen)
      and specimen.fossil == was.fossil
      and specimen.is_washed_from(was, now.beach, surf, reach)
  }

  claim every at, was in midway.specimens {
    now.specimens[at].is_spared(was, now.beach, waves, reach)
  } by {
    fossil.washing_spares(now.specimens[at], was, now.beach, surf, waves, reach)
  }

  claim every at, was in earlier.specimens {
    now.specimens[at].stays_buried(was, earlier.beach, now.beach)
  } by {
    fossil.washing_leaves_buried(
      now.specimens[at],
      midway.specimens[at],
      was,
      earlier.beach,
      now.beach,
      surf,
      reach,
    )
  }

  claim now.has_sorted_fossils(midway)

  prove every at, lighter in midway.specimens {
    every other, heavier in midway.specimens {
      fossil.are_sorted((lighter, now.specimens[at]), (heavier, now.specimens[other]), now.beach)
    }
  } by {
    lighter_now = now.specimens[at]
    fossil.washing_sorts(
      (lighter, lighter_now),
      (heavier, now.specimens[other]),
      now.beach,
      surf,
      reach,
    )
  }
}

// Burying a list of fossils in order, in a shore that was just made with none, gives the same shore
// as making it with that list, and a list that's refused one way is refused the other. Nothing
// calls this, since it's here for its claim.
pub fn burials_add_up(layers: [Layer], slope: Slope, fossils: [Fossil]) -> ProofOnly<Bool> {
  claim result

  at_once: Shore? = Shore.new(layers, slope, fossils) catch _ { none }
  var one_by_one = Shore.new(layers, slope, []) catch _ { return proof_only(at_once is none) }
  for index, given in fossils {
    invariant one_by_one.ids() == fossils[..index].map(earlier => earlier.id)
    invariant every at, earlier in fossils[..index] {
      one_by_one.specimens[at].is_buried_as(earlier, layers)
    }

    invariant every at, later in fossils[..index] {
      later.is_inside(layers) and every earlier in fossils[..at] { earlier.id != later.id }
    }

    prove one_by_one.ids().has(given.id)
      == any earlier in fossils[..index] { earlier.id == given.id }
    one_by_one.bury(given) catch _ { return proof_only(at_once is none) }
  }

  shore = at_once else return proof_only(false)
  prove shore.cliff == one_by_one.cliff and shore.beach == one_by_one.beach
  prove every at, specimen in shore.specimens { specimen == one_by_one.specimens[at] }
  prove shore.specimens == one_by_one.specimens
  prove every id: Int { shore.positions.get(id) == one_by_one.positions.get(id) }

  // The two indexes give the same answers. How a SortedMap lays out its entries is its own affair.
  proof_only(
    identical(shore, Shore { ..one_by_one, positions: shore.positions })
      and every id: Int { shore.positions.get(id) == one_by_one.positions.get(id) }
  )
}

spec fn Shore.can_dig(self, course: Int) -> Bool {
  every reason: DigRefusal { not reason.applies(@cliff, @beach, @water, course, 1) }
}

// Returns the shore that one blow would leave, with its falls and hits, if there's such a course.
fn Shore.after_blow(self, course: Int) -> (Shore, List<Fall>, List<Record>)? {
  if not 0 <= course < @cliff.courses.size { return none }

  var shore = copy self
  (falls, hits) = shore.strike(course)
  (shore, falls, hits)
}

// The same for `count` blows in turn. It's none if any would be refused, or if one before the last
// had a fall or a hit.
spec fn Shore.after_blows(self, course: Int, count: Int) -> (Shore, List<Fall>, List<Record>)? {
  if count <= 0 { return (self, [], []) }

  (shore, falls, hits) = try @after_blows(course, count - 1)
  if falls.is_empty() and hits.is_empty() and shore.can_dig(course) {
    shore.after_blow(course)
  } else {
    none
  }
}

// If some blows can be struck in turn, so can fewer.
proof fn blows_lead_up(shore: Shore, course: Int, fewer: Int, count: Int) {
  require fewer <= count and shore.after_blows(course, count) is not none
  claim shore.after_blows(course, fewer) is not none
}

// A dig that strikes many blows leaves the shore just as that many digs of one blow would, and none
// of those is refused. Nothing calls this, since it's here for its claim.
pub fn digs_add_up(shore: Shore, course: Int, blows: Int) -> ProofOnly<Bool> {
  claim result

  var at_once = copy shore, one_by_one = copy shore
  dig = at_once.dig(course, blows) catch _ { return proof_only(true) }
  for done in 0..dig.blows {
    invariant shore.after_blows(course, done) is some(after) and identical(after.0, one_by_one)

    proof blows_lead_up(shore, course, done + 1, dig.blows)
    _ = one_by_one.dig(course, 1) catch _ { return proof_only(false) }
  }

  proof_only(identical(at_once, one_by_one))
}

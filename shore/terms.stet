// The terms that a shore's claims are written in. None of this runs.

part of tide

// Returns the fossil that has an id, if there is one.
spec fn Shore.specimen(self, id: Int) -> Specimen? { @specimens.get(try @positions.get(id)) }

// Whether a fossil is uncovered and above the water.
spec fn Shore.shows(self, id: Int) -> Bool {
  @specimen(id) is some(specimen) and specimen.is_exposed(@cliff, @beach, @water)
}

// Returns the ids of the fossils, in the order given or buried.
spec fn Shore.ids(self) -> [Int] { @specimens.map(specimen => specimen.fossil.id) }

// Whether `finds` has the true record of every fossil that shows, once and in order, and nothing
// else.
spec fn Shore.is_listed_by(self, finds: [Record]) -> Bool {
  exposed = @specimens.filter(specimen => specimen.is_exposed(@cliff, @beach, @water))
  finds == exposed.map(specimen => specimen.record())
    and every find in finds { @shows(find.id) and @record(find.id) == find }
}

// Whether `beach` is `earlier` with the rock that `cliff` has lost since its courses were `before`.
// That comes down a course at a time, from the base up, as its own layer's grade, at `landings`.
spec fn has_debris(
  beach: Beach,
  earlier: Beach,
  cliff: Cliff,
  before: [Course],
  landings: [Landing?],
) -> Bool {
  if landings.is_empty() { return beach == earlier }

  last = landings.size - 1
  was = before.get(last) else return false
  course = cliff.courses.get(last) else return false
  layer = cliff.layers.get(course.layer) else return false
  lost = (course.face - was.face) * (was.top - was.base)
  match landings[last] {
    none => lost == 0 and has_debris(beach, earlier, cliff, before, landings[..last])
    some(landing) => lost > 0 and any lower: Beach {
      has_debris(lower, earlier, cliff, before, landings[..last])
        and beach.has_received(lower, layer.breaks_into, lost, landing)
    }
  }
}

// Whether a beach and the fossils, each given as it was and as it is now, have taken just what
// `cliff` has let go since its courses were `before`. A fossil that has dropped out lies in the
// debris of its own rock, with the added wear of its fall, unless it was behind the beach and so is
// left at the foot.
spec fn has_settled(
  beach: (Beach, Beach),
  specimens: ([Specimen], [Specimen]),
  cliff: Cliff,
  before: [Course],
) -> Bool {
  opaque

  beach.1.is_heaped_on(beach.0) and any foot: Landing {
    beach.0.has_foot(foot) and any landings: List<Landing?> {
      landings.size == cliff.courses.size
        and (any widened: Beach {
          widened.is_widened_from(beach.0) and has_debris(beach.1, widened, cliff, before, landings)
        })
        and every at, was in specimens.0 {
          specimens.1.get(at) is some(specimen)
            and if was.place is :in_cliff(_) and not was.is_held(cliff.courses) {
              specimen.has_dropped_from(was, before, foot, landings)
            } else {
              specimen == was
            }
        }
    }
  }
}

// Whether it's `earlier` partway through a tide, when rock has fallen and nothing has been washed.
spec fn Shore.has_fallen_from(self, earlier: Shore) -> Bool {
  has_settled(
    (earlier.beach, @beach),
    (earlier.specimens, @specimens),
    @cliff,
    earlier.cliff.courses,
  )
}

// Whether no fossil has been dragged further than a lighter one that was loose in the same strip.
spec fn Shore.has_sorted_fossils(self, earlier: Shore) -> Bool {
  every at, lighter in earlier.specimens {
    every other, heavier in earlier.specimens {
      @specimens.get(at) is some(lighter_now)
        and @specimens.get(other) is some(heavier_now)
        and fossil.are_sorted((lighter, lighter_now), (heavier, heavier_now), @beach)
    }
  }
}

// Whether it's what `midway` became as `surf` worked on its beach.
spec fn Shore.has_ebbed_from(self, midway: Shore, surf: Surf, waves: Length, reach: Int) -> Bool {
  @cliff == midway.cliff
    and @has_sorted_fossils(midway)
    and midway.beach.has_surf(surf, waves, reach)
    and @beach.extends(midway.beach)
    and @beach.sediment() == midway.beach.sediment()
    and (any shifted: Beach {
      shifted.is_shifted_from(midway.beach, surf, waves, reach)
        and @beach.is_sorted_from(shifted, surf)
    })
    and every at, was in midway.specimens {
      @specimens.get(at) is some(specimen)
        and specimen.is_washed_from(was, @beach, surf, reach)
        and specimen.is_spared(was, @beach, waves, reach)
    }
}

spec fn none_newly_collected(earlier: [Specimen], now: [Specimen]) -> Bool {
  every at, specimen in now {
    if specimen.place is :collected { earlier.get(at) == specimen }
  }
}

// Whether `hits` has the record of each fossil that's hit as course `index` of `earlier` goes back
// to `face`, as it is now, once and in order, and nothing else.
spec fn Shore.has_hits(self, hits: [Record], earlier: Shore, index: Int, face: Int) -> Bool {
  course = earlier.cliff.courses.get(index) else return false
  struck = range_list(0, earlier.specimens.size).filter(at => earlier.is_hit(at, course, face))
  hits.size == struck.size and every i, at in struck {
    @specimens.get(at) is some(specimen) and specimen.record() == hits[i]
  }
}

spec fn Shore.is_hit(self, at: Int, course: Course, face: Int) -> Bool {
  @specimens.get(at) is some(specimen) and specimen.is_hit(course, face)
}

// The steps that a tide and a dig are made of.

part of tide

// Strikes one blow at course `index`, and returns the falls and the fossils that it hit.
fn Shore.strike(edit self, index: Size) -> (List<Fall>, List<Record>) {
  proved require index < @cliff.courses.size

  spec was = (old @cliff.courses)[index]
  spec face = (old @cliff).face_after(index, 1)
  claim @cliff.is_dug_from(old @cliff, index, face, result.0)
  claim @has_hits(result.1, old self, index, face)

  // All that happens to the beach and the fossils is that some are hit, and then things fall.
  claim any struck: List<Specimen> {
    (every at, earlier in old @specimens {
      struck.get(at) is some(specimen) and specimen.is_struck_from(earlier, was, face)
    }) and has_settled((old @beach, @beach), (struck, @specimens), @cliff, old @cliff.courses)
  }

  // A fossil that isn't hit changes only by dropping out, and only if rock falls.
  claim every at, earlier in old @specimens {
    @specimens[at] == earlier
      or (earlier.is_hit(was, face) and result.1.has(@specimens[at].record()))
      or (earlier.place is :in_cliff(_)
        and not earlier.is_held(@cliff.courses)
        and not result.0.is_empty())
  }

  claim @water == old @water and @beach.is_heaped_on(old @beach)
  claim none_newly_collected(old @specimens, @specimens)
  claim @beach.sediment() - (old @beach).sediment()
    == lost_rock(@cliff.courses) - lost_rock(old @cliff.courses)

  before = copy @cliff.courses
  @cliff.chip(index)

  var hit = List<Int>()
  for at, edit specimen in @specimens {
    invariant hit == range_list(0, at).filter(done => (old self).is_hit(done, was, face))

    if specimen.strike(before[index], @cliff.courses[index].face) { hit.push(at) }
  }

  spec struck_specimens = @specimens
  prove none_newly_collected(old @specimens, @specimens)
  falls = @cliff.collapse()
  settle(edit @beach, edit @specimens, @cliff, before)
  prove none_newly_collected(struck_specimens, @specimens)
  prove every at, earlier in old @specimens {
    @specimens.get(at) is some(specimen) and specimen.follows(earlier)
  }

  prove every at, earlier in old @specimens {
    if not earlier.is_hit(was, face) {
      @specimens[at] == earlier
        or (earlier.place is :in_cliff(_) and not earlier.is_held(@cliff.courses))
    }
  }

  prove every earlier in old @specimens {
    if not earlier.is_hit(was, face) and earlier.place is :in_cliff(_) and falls.is_empty() {
      earlier.is_held(@cliff.courses)
    }
  }

  hits = hit.map(at => @specimens[at].record())
  prove every at in hit { hits.has(@specimens[at].record()) }
  (falls, hits)
}

// Has the beach follow a cliff whose courses were `before`, and take the rock that it has lost and
// the fossils that it no longer holds.
fn settle(edit beach: Beach, edit specimens: List<Specimen>, cliff: Cliff, before: [Course]) {
  proved require cliff.has_retreated_from(before) and not before.is_empty()
  proved require every course in before { beach.landward_end() <= course.face }
  proved require every specimen in specimens {
    specimen.fits(cliff)
      and specimen.rests_on(beach)
      and (specimen.place is :in_cliff(_)) == specimen.is_held(before)
  }

  claim has_settled((old beach, beach), (old specimens, specimens), cliff, before)
  claim beach.is_heaped_on(old beach)
  claim beach.sediment() - (old beach).sediment() == lost_rock(cliff.courses) - lost_rock(before)
  claim every course in cliff.courses { beach.landward_end() <= course.face }
  claim any course in cliff.courses { course.face < beach.landward_end() + strip_width }

  claim specimens.size == (old specimens).size
  claim every specimen in specimens {
    specimen.fits(cliff)
      and specimen.rests_on(beach)
      and (specimen.place is :in_cliff(_)) == specimen.is_held(cliff.courses)
  }

  claim every at, was in old specimens {
    specimens.get(at) is some(specimen)
      and specimen.follows(was)
      and if was.place is :in_cliff(_) and not was.is_held(cliff.courses) {
        specimen.place is :on_beach(_) | :lost(_) and specimen.is_left_behind(was, old beach)
      } else {
        specimen == was
      }
  }

  foot = Landing { distance: beach.end() - strip_width, height: beach.foot() }
  beach.widen(cliff.front())
  landings = drop_debris(edit beach, cliff, before)
  prove beach.is_heaped_on(old beach)
  prove beach.has_landing(foot)
  for edit specimen in specimens { specimen.fall(cliff, before, foot, landings) }
}

// Puts on the beach all the rock that the cliff has lost since its courses were `before`, and
// returns where each course's share landed.
fn drop_debris(edit beach: Beach, cliff: Cliff, before: [Course]) -> List<Landing?> {
  proved require cliff.has_retreated_from(before)

  claim beach.sediment() - (old beach).sediment() == lost_rock(cliff.courses) - lost_rock(before)
  claim beach.is_heaped_on(old beach) and has_landed(cliff, before, result)
  claim has_debris(beach, old beach, cliff, before, result)
  claim every landed in result {
    if landed is some(landing) { beach.has_landing(landing) }
  }

  var landings = List<Landing?>()
  for index, course in cliff.courses {
    invariant beach.sediment() - (old beach).sediment()
      == lost_rock(cliff.courses[..index]) - lost_rock(before[..index])
    invariant beach.is_heaped_on(old beach) and landings.size == index
    invariant every i, landed in landings {
      match landed {
        none => cliff.courses[i].face == before[i].face
        some(landing) => beach.has_landing(landing)
      }
    }

    lost = (course.face - before[index].face) * (course.top - course.base)
    grade = cliff.layers[course.layer].breaks_into
    landings.push(if lost > 0 { beach.receive(grade, lost) } else { none })
  }

  landings
}

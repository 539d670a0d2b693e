// Undercuts a layered cliff, and washes what falls across a beach.
//
// Every length is in whole millimetres. A height is measured up from the base of the cliff, and a
// distance inland from where its face began, so the beach starts out at negative distances.

part shore/steps, shore/terms, proofs/tide

import sorted { SortedMap }
import ./beach { Beach, Ground, Landing, Slope, Surf, strip_width }
import ./cliff { Cliff, Course, Fall, Layer, are_in_order, lost_rock }
import ./fossil { Fossil, Record, Refusal, Specimen, has_landed }
import ./sea { BadTide, Tide, Weather }
import ./spade { DigRefusal }
import ./units { Length }

// Why a shore couldn't be made, or a fossil buried in it. A number is the id of the fossil that's
// at fault.
pub type BadShore = no_layers | duplicate_id(Int) | outside_its_layer(Int) | rock_has_gone(Int)

// What there is to see when the sea has gone out.
pub data LowTide {
  // Each fossil that's uncovered and above the water, in the order given or buried.
  finds: List<Record>,
  // The rock that fell during this tide.
  falls: List<Fall>,
}

// What came of a dig.
pub data Dig {
  // How many blows were struck.
  blows: Int,
  // The rock that fell, from the base up. What the spade cut isn't a fall.
  falls: List<Fall>,
  // Each fossil that was hit, as it is after the dig, in the order given or buried.
  hits: List<Record>,
}

// A cross-section of a cliff and its beach.
pub type Shore {
  cliff: Cliff,
  beach: Beach,
  // The height of the sea, which stays at low water from one tide to the next.
  water: Int,
  // The fossils that it was made with, in the order given, and then each one that was buried later.
  specimens: List<Specimen>,
  // Each id's position in that list. A Map won't do, since each copy of the library that a program
  // links has its own seed for hashes, and so can't find the keys that another copy put in.
  positions: SortedMap<Int, Size>,
}
  // Every fossil is found by its id, so no two share one, and no other id finds any.
  claim @positions.is_valid()
  claim every at, specimen in @specimens { @positions.get(specimen.fossil.id) == at }
  claim every entry in @positions.entries() {
    @specimens.get(entry.value) is some(specimen) and specimen.fossil.id == entry.key
  }
  claim every specimen in @specimens { specimen.fits(@cliff) }
  claim every specimen in @specimens { specimen.rests_on(@beach) }
  // A fossil is in the cliff for exactly as long as rock holds some of it, unless it's collected
  // or worn away.
  claim every specimen in @specimens {
    (specimen.place is :in_cliff(_)) == specimen.is_held(@cliff.courses)
  }
  // Only a spade changes one that rock still holds.
  claim every method except [dig, strike] {
    every at, earlier in old @specimens {
      if earlier.is_held(@cliff.courses) {
        @specimens.get(at) is some(specimen)
          and (specimen == earlier or specimen.place is :collected)
      }
    }
  }
  // No fossil vanishes or becomes another, and none goes back to an earlier stage.
  claim every method {
    every at, earlier in old @specimens {
      @specimens.get(at) is some(specimen) and specimen.follows(earlier)
    }
  }
  // The beach follows the cliff, so the two profiles never overlap or leave a whole strip between.
  claim every course in @cliff.courses { @beach.landward_end() <= course.face }
  claim any course in @cliff.courses { course.face < @beach.landward_end() + strip_width }
  // The fossils stay in their order, and only burying adds one.
  claim every method except [bury] {
    @specimens.size == old @specimens.size and @ids() == (old self).ids()
  }
  claim every method { @cliff.layers == old @cliff.layers }

// Makes a sheer, dry cliff from its layers, lowest first, with the fossils buried in it. Until
// the first tide, the sea is level with the bedrock at the end of the beach.
export fn Shore.new(layers: [Layer], slope: Slope, fossils: [Fossil]) -> Shore fails BadShore {
  claim if succeeds {
    result.ids() == fossils.map(given => given.id)
      and every at, given in fossils { result.specimens[at].is_buried_as(given, layers) }
  }

  claim if succeeds {
    result.cliff.layers == layers
      and (every course in result.cliff.courses { course.face == 0 and course.wetness == 0 })
      and result.beach.is_laid_as(slope)
      and result.water == -slope.drop
  }

  // The cliff and the beach owe nothing to the fossils.
  claim if succeeds {
    result.cliff == Cliff.new(layers) and result.beach == Beach.new(slope)
  }

  // Nothing else is refused, and the reason that's given is true.
  claim succeeds
    == (not layers.is_empty() and every i, given in fossils {
      given.is_inside(layers) and every earlier in fossils[..i] { earlier.id != given.id }
    })

  claim never (fails :rock_has_gone(_))
  claim if fails :no_layers { layers.is_empty() }
  claim if fails :duplicate_id(id) {
    any i, given in fossils {
      given.id == id and any earlier in fossils[..i] { earlier.id == id }
    }
  }

  claim if fails :outside_its_layer(id) {
    any given in fossils { given.id == id and not given.is_inside(layers) }
  }

  if layers.is_empty() { fail :no_layers }

  var shore = Shore {
    cliff: Cliff.new(layers),
    beach: Beach.new(slope),
    water: -slope.drop,
    specimens: [],
    positions: SortedMap.new(),
  }

  for index, given in fossils {
    invariant shore.ids() == fossils[..index].map(earlier => earlier.id)

    prove shore.ids().has(given.id) == any earlier in fossils[..index] { earlier.id == given.id }
    shore.bury(given)
  }

  shore
}

// Buries one more fossil, which comes after all the others. Standing rock has to hold some of it.
export fn Shore.bury(edit self, given: Fossil) fails BadShore {
  claim if succeeds {
    @ids() == (old self).ids() + [given.id]
      and @specimen(given.id) is some(specimen)
      and specimen.is_buried_as(given, @cliff.layers)
  }

  // It's refused for the first reason that applies, and for no other.
  claim if (old self).ids().has(given.id) {
    fails :duplicate_id(id) and id == given.id
  } else if not given.is_inside(@cliff.layers) {
    fails :outside_its_layer(id) and id == given.id
  } else if not given.meets_rock(@cliff) {
    fails :rock_has_gone(id) and id == given.id
  } else {
    succeeds
  }

  // Nothing else changes.
  claim if fails { identical(self, old self) }
  claim @cliff == old @cliff and @beach == old @beach and @water == old @water
  claim every at, specimen in old @specimens { @specimens.get(at) == specimen }

  if @positions.has(given.id) { fail :duplicate_id(given.id) }
  specimen = Specimen.of(given, @cliff) else fail :outside_its_layer(given.id)
  if not specimen.has_holder(@cliff) { fail :rock_has_gone(given.id) }
  _ = @positions.put(given.id, @specimens.size)
  @specimens.push(specimen)
}

// Brings the sea in and takes it out again.
export fn Shore.pass_tide(edit self, tide: Tide, weather: Weather) -> LowTide fails BadTide {
  claim fails == (sea.refusal(tide, weather) is not none)
  claim if fails reason { sea.refusal(tide, weather) == reason }
  claim if fails { identical(self, old self) }
  claim if succeeds { @water == tide.low and @is_listed_by(result.finds) }

  // The sea never collects anything.
  claim none_newly_collected(old @specimens, @specimens)

  // On the beach, waves leave a covered fossil alone, and move only a loose one, toward the sea.
  // It's lost only if they could have worn it away, or dragged it past the end.
  claim if succeeds {
    every at, earlier in old @specimens {
      @specimens[at].is_spared(earlier, @beach, weather.waves, tide.reach_in(weather))
    }
  }

  claim if succeeds { @has_sorted_fossils(old self) }

  // A fossil that's cut out from behind the beach stays hidden, until waves scour down to it.
  claim if succeeds {
    every at, earlier in old @specimens { @specimens[at].stays_buried(earlier, old @beach, @beach) }
  }

  // All that happens to the beach and its fossils is that things fall, and then the ebb washes
  // them.
  claim if succeeds {
    any midway: Shore {
      midway.has_fallen_from(old self) and any surf: Surf {
        @has_ebbed_from(midway, surf, weather.waves, tide.reach_in(weather))
      }
    }
  }

  // Rock falls when it should, and only then, and each fall has the cause that's reported.
  spec cover = max((old @beach).foot(), tide.low)
  claim if succeeds { @cliff.is_supported() }
  claim if succeeds {
    @cliff.sound_rock_is_only_cut(old @cliff, tide.reach_in(weather), weather, cover)
  }

  claim if succeeds {
    every fall in result.falls { @cliff.cause_is_true(fall, old @cliff, weather, cover) }
  }

  claim if succeeds { @cliff.wetness_follows_weather(old @cliff, weather, cover) }

  // A course that's under the sea for the whole tide only dries, and never slumps.
  claim if succeeds {
    every i, was in old @cliff.courses {
      if was.top <= tide.low {
        @cliff.courses[i].wetness == max(was.wetness - weather.drying, 0)
          and every fall in result.falls { fall.course != i or fall.cause != :soaked }
      }
    }
  }

  // Rock never falls because of a cut under a standing ledge that juts at least as far as it does.
  claim if succeeds {
    every fall in result.falls { @cliff.respects_ledges(fall) }
  }

  // Each fall is listed once, with its true depth, and none is left out.
  claim if succeeds { are_in_order(result.falls) }
  claim if succeeds {
    spec reach = tide.reach_in(weather)
    spec at_foot = (old @beach).surf(weather.waves, reach).at_cliff
    @cliff.falls_match_losses(result.falls, old @cliff, at_foot, reach, weather, cover)
  }

  // The beach and the sea gain exactly what the cliff loses.
  claim @beach.sediment() - (old @beach).sediment()
    == lost_rock(@cliff.courses) - lost_rock(old @cliff.courses)

  if sea.refusal(tide, weather) is some(reason) { fail reason }

  reach = sea.reach(tide, weather)
  before = copy @cliff.courses
  @cliff.undercut(@beach.surf(weather.waves, reach).at_cliff, reach)
  slumps = @cliff.soak(weather, max(@beach.foot(), tide.low))
  collapses = @cliff.collapse()
  settle(edit @beach, edit @specimens, @cliff, before)
  spec midway = self

  // The ebb works on the beach as the falls have left it.
  surf = @beach.surf(weather.waves, reach)
  @beach.shift_sand(surf, weather.waves, reach)
  @beach.sort_debris(surf)
  for edit specimen in @specimens { specimen.wash(@beach, surf, reach) }
  @water = tide.low

  // `midway` and `surf` are the ones that the claim on the beach and its fossils asks for.
  proof ebb_does_no_harm(self, midway, old self, surf, weather.waves, reach)
  prove midway.has_fallen_from(old self) and @has_ebbed_from(midway, surf, weather.waves, reach)
  LowTide { finds: @finds(), falls: slumps + collapses }
}

// Digs at a course, by its position from the lowest, with up to `blows` blows. It stops after one
// that hits a fossil or brings rock down, or when digging there again would be refused.
export fn Shore.dig(edit self, course: Int, blows: Int) -> Dig fails DigRefusal {
  spec refusal = spade.refusal(old @cliff, old @beach, old @water, course, blows)
  claim fails == (refusal is not none)
  claim if fails reason { refusal == reason and identical(self, old self) }

  // It strikes one blow after another, and stops at the first reason to, and no sooner.
  claim if succeeds {
    1 <= result.blows <= blows
      and (old self).after_blows(course, result.blows) is some((shore, falls, hits))
      and identical(self, shore)
      and result.falls == falls
      and result.hits == hits
  }

  claim if succeeds and result.falls.is_empty() and result.hits.is_empty() {
    result.blows == blows or spade.refusal(@cliff, @beach, @water, course, blows) is not none
  }

  // Each fall is listed once, with its true depth, and none is left out.
  claim if succeeds {
    @cliff.is_dug_from(
      old @cliff,
      course,
      (old @cliff).face_after(course, result.blows),
      result.falls,
    )
  }

  // Nothing is left hanging, and nothing falls for a cut under a standing ledge.
  claim if succeeds {
    @cliff.is_supported() and every fall in result.falls { @cliff.respects_ledges(fall) }
  }

  // It moves or wears no fossil but those that it hits or drops out of the cliff.
  claim if succeeds {
    every at, earlier in old @specimens {
      @specimens[at] == earlier
        or result.hits.has(@specimens[at].record())
        or (earlier.place is :in_cliff(_) and not earlier.is_held(@cliff.courses))
    }
  }

  // No time passes, nothing is collected, and the beach gains exactly what the cliff loses.
  claim @water == old @water and @beach.is_heaped_on(old @beach)
  claim none_newly_collected(old @specimens, @specimens)
  claim @beach.sediment() - (old @beach).sediment()
    == lost_rock(@cliff.courses) - lost_rock(old @cliff.courses)

  if spade.refusal(@cliff, @beach, @water, course, blows) is some(reason) { fail reason }

  var struck = 0
  loop {
    invariant 0 <= struck < blows and spade.refusal(@cliff, @beach, @water, course, blows) is none
    invariant (old self).after_blows(course, struck) is some((shore, no_falls, no_hits))
      and identical(self, shore)
      and no_falls.is_empty()
      and no_hits.is_empty()
    invariant @ids() == (old self).ids()
    invariant every at, was in old @specimens { @specimens.get(at) == was }
    invariant @cliff.layers == old @cliff.layers and @cliff.courses.size == old @cliff.courses.size
    invariant every i, was in old @cliff.courses {
      @cliff.courses[i] == Course { ..was, face: @cliff.courses[i].face }
        and @cliff.courses[i].face
          == if i == course { (old @cliff).face_after(course, struck) } else { was.face }
    }

    invariant @water == old @water and @beach.is_heaped_on(old @beach)
    invariant @beach.sediment() - (old @beach).sediment()
      == lost_rock(@cliff.courses) - lost_rock(old @cliff.courses)

    prove @can_dig(course)
    spec earlier = self
    (falls, hits) = @strike(course)
    prove earlier.after_blow(course) is some(after) and identical(after, (self, falls, hits))
    struck += 1
    if struck == blows
        or not hits.is_empty()
        or not falls.is_empty()
        or spade.refusal(@cliff, @beach, @water, course, blows) is not none {
      return Dig { blows: struck, falls, hits }
    }
  }
}

// Returns the fossils that can be collected now, in the order given or buried.
export fn Shore.finds(self) -> List<Record> {
  claim @is_listed_by(result)

  back = @cliff.back()
  var finds = List<Record>()
  for at, specimen in @specimens {
    invariant finds == @specimens[..at]
      .filter(done => done.is_exposed(@cliff, @beach, @water))
      .map(done => done.record())

    // Most fossils are behind every face, and this saves searching the courses of each.
    if specimen.place is :in_cliff(spot) and spot.distance > back { continue }
    if specimen.refusal(@cliff, @beach, @water) is none { finds.push(specimen.record()) }
  }

  finds
}

// Takes a fossil off the shore for good, and returns its record as it was found.
export fn Shore.collect(edit self, id: Int) -> Record fails Refusal {
  claim succeeds == (old self).shows(id)
  claim if succeeds { (old self).record(id) == result }

  // Only its place changes. Shore's claims then keep a collected fossil as it is for good.
  claim if succeeds { @record(id) == Record { ..result, place: :collected } }

  // The reason that's given is true.
  claim (fails :unknown_id) == not (old self).ids().has(id)
  claim if fails reason and (old self).specimen(id) is some(was) {
    was.is_refused_for(reason, @cliff, @beach, @water)
  }

  // Nothing else changes.
  claim @cliff == old @cliff and @beach == old @beach and @water == old @water
  claim every at, specimen in old @specimens {
    if fails or specimen.fossil.id != id { @specimens.get(at) == specimen }
  }

  at = @positions.get(id) else fail :unknown_id
  edit specimen = @specimens[at]
  found = specimen.record()
  specimen.collect(@cliff, @beach, @water)
  found
}

// Returns what has become of a fossil, whether or not it can be seen, or none for an unknown id.
export fn Shore.record(self, id: Int) -> Record? {
  claim (result is not none) == @ids().has(id)
  claim if result is some(record) {
    @specimen(id) is some(specimen)
      and record.id == id
      and record.layer == specimen.fossil.layer
      and record.wear == specimen.wear
      and record.place == specimen.place
  }

  @specimens[try @positions.get(id)].record()
}

// Returns the cliff's profile, from its base up.
export fn Shore.courses(self) -> List<Course> {
  // These are the courses that every other claim is about, and Cliff's claims say how they stack.
  claim result == @cliff.courses

  @cliff.courses
}

// Returns the beach's profile, from the sea to the cliff.
export fn Shore.ground(self) -> List<Ground> {
  claim @beach.is_drawn_by(result)

  @beach.ground()
}

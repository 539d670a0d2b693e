// The life of one fossil: in the cliff, then on the beach, and at last collected or lost.

part proofs/fossil

import ./beach { Beach, Landing, Surf, strip_width }
import ./cliff { Cliff, Course, Layer, layer_base }
import ./sea
import ./units { Extent, Grams, Hardness, Length, max_length }

// A fossil, as the caller buries it.
pub data Fossil {
  // Any number that no other fossil has.
  id: Int,
  // The layer's position in the caller's list.
  layer: Size,
  // How far its underside is above the base of that layer.
  height: Length,
  // How far inland its seaward edge is from where the face began, and not from where that is now.
  depth: Length,
  // How far across it is, both ways.
  size: Extent,
  grams: Grams,
  hardness: Hardness,
}

// The position of a fossil's lower, seaward corner.
pub data Spot { distance: Int, height: Int }

pub type Loss = washed_out_to_sea | worn_away

pub type Place = in_cliff(Spot) | on_beach(Spot) | collected | lost(Loss)

// Why a fossil can't be collected.
pub type Refusal = unknown_id | already_collected | lost | covered | under_water

// The wear at which nothing is left.
export const full_wear = 1000

// How much of a fossil has been worn off, in thousandths.
pub type Wear = Int where 0 <= it <= full_wear

// The wear that a spade's blow gives a fossil of hardness 1.
const blow_battering = 6000

// Where a fossil is now, and what has become of it.
pub data Record { id: Int, layer: Size, wear: Wear, place: Place }

pub type Specimen {
  pub readonly fossil: Fossil,
  // The lowest of the cliff's courses that it was buried in.
  pub readonly course: Size,
  pub readonly place: Place,
  pub readonly wear: Wear = 0,
}
  claim every method { @follows(old self) }
  // Dropping out of the cliff never lifts it.
  claim every method {
    if (old @place) is :in_cliff(was) and @place is :on_beach(spot) { spot.height <= was.height }
  }
  claim if @place is :in_cliff(spot) { spot.distance == @fossil.depth }
  claim (@place is :lost(:worn_away)) == (@wear == full_wear)

// Whether this is what `earlier` could have become.
pub spec fn Specimen.follows(self, earlier: Specimen) -> Bool {
  @fossil == earlier.fossil
    and @course == earlier.course
    and @wear >= earlier.wear
    and match earlier.place {
      :in_cliff(_) => @place == earlier.place or @place is not :in_cliff(_)
      :on_beach(_) => @place is not :in_cliff(_)
      :collected | :lost(_) => self == earlier
    }
}

// Whether its underside is in `course`, and that's of its own layer, if it's in the cliff at all.
pub spec fn Specimen.fits(self, cliff: Cliff) -> Bool {
  if @place is :in_cliff(spot) {
    cliff.courses.get(@course) is some(course)
      and course.layer == @fossil.layer
      and course.base <= spot.height < course.top
  } else {
    true
  }
}

// Whether it's in the cliff, with some of it inside what's left of `course`.
spec fn Specimen.is_held_by(self, course: Course) -> Bool {
  @place is :in_cliff(spot)
    and min(course.top, spot.height + @fossil.size) - max(course.base, spot.height) >= 1
    and course.face < spot.distance + @fossil.size
}

// Whether it's in the cliff, with some of it inside rock that's still standing.
pub spec fn Specimen.is_held(self, courses: [Course]) -> Bool {
  any course in courses { @is_held_by(course) }
}

// Whether the millimetre of the cliff just above `height` has neither rock nor beach in front of
// it, as far in as `distance`. Above the top, there's no cliff to be bare.
spec fn is_bare(cliff: Cliff, beach: Beach, distance: Int, height: Int) -> Bool {
  not beach.strips[beach.strips.size - 1].comes_up_to(height + 1) and any course in cliff.courses {
    course.base <= height < course.top and course.face >= distance
  }
}

// Whether it's uncovered and above the water. This goes by the shapes of the cliff and the beach
// alone, and shares no lookups with `refusal`.
pub spec fn Specimen.is_exposed(self, cliff: Cliff, beach: Beach, water: Int) -> Bool {
  match @place {
    :collected | :lost(_) => false
    :in_cliff(spot) => spot.height > water
      and any height in spot.height..spot.height + @fossil.size {
        is_bare(cliff, beach, spot.distance, height)
      }
    :on_beach(spot) => spot.height > water and every i, strip in beach.strips {
      if 0 <= spot.distance - beach.start - i * strip_width < strip_width {
        not strip.comes_up_to(spot.height + @fossil.size)
      }
    }
  }
}

// Whether it's uncovered, which is to say that it would be exposed if the sea were low enough.
spec fn Specimen.is_uncovered(self, cliff: Cliff, beach: Beach) -> Bool {
  @place is :in_cliff(spot) | :on_beach(spot) and @is_exposed(cliff, beach, spot.height - 1)
}

// Whether `reason` is true of it. One that's both covered and under water counts as covered.
pub spec fn Specimen.is_refused_for(
  self,
  reason: Refusal,
  cliff: Cliff,
  beach: Beach,
  water: Int,
) -> Bool {
  match reason {
    :unknown_id => false
    :already_collected => @place is :collected
    :lost => @place is :lost(_)
    :covered => @place is :in_cliff(_) | :on_beach(_) and not @is_uncovered(cliff, beach)
    :under_water => @is_uncovered(cliff, beach) and not @is_exposed(cliff, beach, water)
  }
}

// Whether there's such a layer, and the fossil's underside is below the top of it.
pub spec fn Fossil.is_inside(self, layers: [Layer]) -> Bool {
  layers.get(@layer) is some(layer) and @height < layer.thickness
}

// Whether some of it would be inside rock that's still standing, if it were buried now.
pub spec fn Fossil.meets_rock(self, cliff: Cliff) -> Bool {
  underside = layer_base(cliff.layers, @layer) + @height
  any course in cliff.courses {
    min(course.top, underside + @size) - max(course.base, underside) >= 1
      and course.face < @depth + @size
  }
}

// Whether it's `given`, unworn, and in the cliff just where the caller asked.
pub spec fn Specimen.is_buried_as(self, given: Fossil, layers: [Layer]) -> Bool {
  @fossil == given
    and @wear == 0
    and @place is :in_cliff(spot)
    and spot.distance == given.depth
    and spot.height == layer_base(layers, given.layer) + given.height
}

// Makes the specimen that a fossil would be in a cliff, whether or not the rock there still stands.
// Returns none if the cliff has no such layer, or the fossil is above the top of it.
pub fn Specimen.of(fossil: Fossil, cliff: Cliff) -> Specimen? {
  claim (result is not none) == fossil.is_inside(cliff.layers)
  claim if result is some(specimen) {
    specimen.is_buried_as(fossil, cliff.layers) and specimen.fits(cliff)
  }

  lowest =
    try cliff.courses.get(cliff.courses.partition_point(course => course.layer < fossil.layer))
  height = lowest.base + fossil.height
  index = cliff.courses.partition_point(course => course.top <= height)
  if (try cliff.courses.get(index)).layer != fossil.layer { return none }
  Specimen { fossil, course: index, place: :in_cliff(Spot { distance: fossil.depth, height }) }
}

pub fn Specimen.record(self) -> Record {
  Record { id: @fossil.id, layer: @fossil.layer, wear: @wear, place: @place }
}

// Returns the position of the lowest course that has some of it inside standing rock.
fn Specimen.lowest_holder(self, spot: Spot, courses: [Course]) -> Size? {
  for index in @course..courses.size {
    if courses[index].base >= spot.height + @fossil.size { break }
    if courses[index].face < spot.distance + @fossil.size { return index }
  }

  none
}

// Whether it's in the cliff, and standing rock holds some of it.
pub fn Specimen.has_holder(self, cliff: Cliff) -> Bool {
  claim if @fits(cliff) { result == @is_held(cliff.courses) }

  @place is :in_cliff(spot) and @lowest_holder(spot, cliff.courses) is not none
}

// Whether `landings` has a place for each course that has gone back since they were `before`.
pub spec fn has_landed(cliff: Cliff, before: [Course], landings: [Landing?]) -> Bool {
  before.size == cliff.courses.size == landings.size and every i, course in cliff.courses {
    course.base == before[i].base and course.top == before[i].top and match landings[i] {
      none => course.face == before[i].face
      // Any beach is within these limits, which keep a fall's arithmetic from overflowing.
      some(landing) => landing.distance < 1 << 62 and landing.height >= -max_length
    }
  }
}

// Whether it's what `earlier` became by dropping out of the cliff onto `landing`. If that's
// higher than it was, it keeps its own height.
spec fn Specimen.fell_onto(self, landing: Landing, earlier: Specimen) -> Bool {
  earlier.place is :in_cliff(was)
    and @wear
      == min(earlier.wear + max(was.height - landing.height, 0) / 10 / @fossil.hardness, full_wear)
    and if @wear == full_wear {
      @place is :lost(:worn_away)
    } else {
      @place is :on_beach(spot)
        and spot.height == min(was.height, landing.height)
        and 0 <= spot.distance - landing.distance < strip_width
    }
}

// Whether it's what `earlier` became by landing with the debris of the lowest course that held it,
// when the courses were `before`.
spec fn Specimen.fell_with_its_rock(
  self,
  earlier: Specimen,
  before: [Course],
  landings: [Landing?],
) -> Bool {
  any i, course in before {
    earlier.is_held_by(course)
      and not earlier.is_held(before[..i])
      and landings.get(i) is some(some(landing))
      and @fell_onto(landing, earlier)
  }
}

// Whether it's what `earlier` became by dropping out of the cliff, with the beach up to `foot`.
pub spec fn Specimen.has_dropped_from(
  self,
  earlier: Specimen,
  before: [Course],
  foot: Landing,
  landings: [Landing?],
) -> Bool {
  if earlier.place is :in_cliff(was) and was.height < foot.height {
    @fell_onto(foot, earlier)
  } else {
    @fell_with_its_rock(earlier, before, landings)
  }
}

// Drops it once no course holds it, after a tide or a blow. It lands in among the debris of the
// lowest course that held it until then, unless it was behind the beach. `before` and `foot` are
// the courses and the top of the beach as that tide or blow found them, and `landings` is where
// each course's debris came to rest.
pub fn Specimen.fall(
  edit self,
  cliff: Cliff,
  before: [Course],
  foot: Landing,
  landings: [Landing?],
) {
  proved require @fits(cliff) and has_landed(cliff, before, landings) and foot.distance < 1 << 62
  proved require if @place is :in_cliff(_) { @is_held(before) }

  claim never panics

  spec earlier = old self
  claim if earlier.place is :in_cliff(_) and not earlier.is_held(cliff.courses) {
    @has_dropped_from(earlier, before, foot, landings)
  } else {
    self == earlier
  }

  :in_cliff(spot) = @place else return
  if @lowest_holder(spot, cliff.courses) is not none { return }
  prove not @is_held(cliff.courses)

  holder = @lowest_holder(spot, before) else panic("a fossil in the cliff was held until now")
  prove @is_held_by(before[holder]) and not @is_held(before[..holder])
  debris = landings[holder] else panic("a face that passes a fossil has dropped debris")

  // One that's behind the beach has nowhere to fall, wherever its rock's debris goes.
  landing = if spot.height < foot.height { foot } else { debris }
  height = min(spot.height, landing.height)

  // Fossils that fall together are scattered across the strip.
  @place = :on_beach(Spot { distance: landing.distance + spot.distance % strip_width, height })
  @abrade((spot.height - height) / 10)
}

// Whether one that has dropped out is at its own height in the foot of the beach `before`, and no
// more worn, if it was behind that beach.
pub spec fn Specimen.is_left_behind(self, earlier: Specimen, before: Beach) -> Bool {
  if earlier.place is :in_cliff(was)
      and before.strips[before.strips.size - 1].comes_up_to(was.height + 1) {
    @wear == earlier.wear
      and @place is :on_beach(spot)
      and spot.height == was.height
      and 0 < before.landward_end() - spot.distance <= strip_width
  }
}

// Whether one that was in the cliff behind the beach `before` a tide has stayed buried, no more
// worn and at its own height, if the strip that was at the foot is still high enough to cover it.
pub spec fn Specimen.stays_buried(self, earlier: Specimen, before: Beach, beach: Beach) -> Bool {
  opaque

  :in_cliff(was) = earlier.place else return true
  foot = before.strips.size - 1
  strip = beach.strips.get(foot) else return false

  if before.strips[foot].comes_up_to(was.height + 1)
      and strip.comes_up_to(was.height + @fossil.size) {
    self == earlier or @is_left_behind(earlier, before)
  }
}

// Whether it's resting on the beach or buried in that, if it's said to be on the beach at all.
pub spec fn Specimen.rests_on(self, beach: Beach) -> Bool {
  if @place is :on_beach(spot) { beach.bears(spot.distance, spot.height) }
}

// The same, but it may be in the air, as it is when the waves have just scoured under it.
pub spec fn Specimen.is_over(self, beach: Beach) -> Bool {
  if @place is :on_beach(spot) {
    beach.strip_at(spot.distance) is some(strip) and strip.bedrock <= spot.height
  }
}

// Whether it's just what `earlier` became in `surf`, which left the beach as it's given here.
pub spec fn Specimen.is_washed_from(
  self,
  earlier: Specimen,
  beach: Beach,
  surf: Surf,
  reach: Int,
) -> Bool {
  opaque

  :on_beach(was) = earlier.place else return self == earlier
  strip = beach.strip_at(was.distance) else return false
  waves = surf.at_strip.get((was.distance - beach.start) / strip_width) else return false

  height = min(was.height, strip.level())
  is_struck = height < reach and not strip.comes_up_to(was.height + @fossil.size)
  is_dragged = is_struck and not strip.comes_up_to(was.height + 1)
  distance = was.distance - if is_dragged { sea.carry(@fossil.grams, waves) } else { 0 }
  last = beach.strip_at(distance)
    else return @place is :lost(:washed_out_to_sea) and @wear == earlier.wear

  worn = if is_struck { waves / 2 / @fossil.hardness } else { 0 }
  @wear == min(earlier.wear + worn, full_wear)
    and (@wear == full_wear
      or (@place is :on_beach(spot)
        and spot.distance == distance
        and spot.height == if is_dragged { last.level() } else { height }))
}

// Whether a fossil that was on the beach came to no harm that it shouldn't have, from waves that
// were `waves` high offshore. The beach is as they left it.
pub spec fn Specimen.is_spared(
  self,
  earlier: Specimen,
  beach: Beach,
  waves: Length,
  reach: Int,
) -> Bool {
  opaque

  :on_beach(was) = earlier.place else return true
  strip = beach.strip_at(was.distance) else return false

  is_covered = strip.comes_up_to(was.height + @fossil.size)
  is_dry = was.height >= reach and strip.comes_up_to(reach)
  is_fixed = is_dry or strip.comes_up_to(was.height + 1)
  most_wear = if is_covered or is_dry { 0 } else { waves / 2 / @fossil.hardness }
  most_drag = if is_fixed { 0 } else { sea.carry(@fossil.grams, waves) }
  @wear - earlier.wear <= most_wear and match @place {
    :on_beach(spot) => 0 <= was.distance - spot.distance <= most_drag
      and (spot.height == was.height or not strip.comes_up_to(was.height + 1))
    :lost(:washed_out_to_sea) => was.distance - most_drag < beach.start
    :lost(:worn_away) => @wear == full_wear
    :in_cliff(_) | :collected => false
  }
}

// Lets the waves work on it, after they've shifted the beach around it.
pub fn Specimen.wash(edit self, beach: Beach, surf: Surf, reach: Int) {
  proved require surf.at_strip.size == beach.strips.size

  claim @is_washed_from(old self, beach, surf, reach)
  claim if (old self).is_over(beach) { @rests_on(beach) }

  :on_beach(was) = @place else return

  // It sinks with a beach that's scoured away, and stays where it is under one that builds up.
  surface = beach.surface_at(was.distance)
  height = min(was.height, surface)
  @place = :on_beach(Spot { ..was, height })
  if height >= reach or surface >= height + @fossil.size { return }

  waves = surf.at_strip[beach.index_at(was.distance)]

  // One that's partly buried is worn where it lies. Only a loose one can move.
  if height == surface {
    distance = was.distance - sea.carry(@fossil.grams, waves)
    if distance < beach.start {
      @place = :lost(:washed_out_to_sea)
      return
    }

    @place = :on_beach(Spot { distance, height: beach.surface_at(distance) })
  }

  @abrade(waves / 2)
}

// Whether, of two that lay loose in one strip, the heavier was dragged no further than the lighter.
// Each is given as it was and as it is now.
pub spec fn are_sorted(
  lighter: (Specimen, Specimen),
  heavier: (Specimen, Specimen),
  beach: Beach,
) -> Bool {
  opaque

  :on_beach(light) = lighter.0.place else return true
  :on_beach(heavy) = heavier.0.place else return true
  strip = beach.strip_at(light.distance) else return false

  if lighter.0.fossil.grams <= heavier.0.fossil.grams
      and (light.distance - beach.start) / strip_width
        == (heavy.distance - beach.start) / strip_width
      and not strip.comes_up_to(light.height + 1) {
    match (lighter.1.place, heavier.1.place) {
      (:on_beach(light_now), :on_beach(heavy_now)) =>
        heavy.distance - heavy_now.distance <= light.distance - light_now.distance
      (:on_beach(light_now), :lost(:washed_out_to_sea)) =>
        heavy.distance - beach.start < light.distance - light_now.distance
      else => true
    }
  }
}

// Whether it's hit by a blow that takes `course` back to `face`.
pub spec fn Specimen.is_hit(self, course: Course, face: Int) -> Bool {
  @is_held_by(course) and @fossil.depth <= face
}

// Whether it's just what `earlier` became in that blow, before anything fell.
pub spec fn Specimen.is_struck_from(self, earlier: Specimen, course: Course, face: Int) -> Bool {
  if not earlier.is_hit(course, face) { return self == earlier }

  @follows(earlier)
    and @wear == min(earlier.wear + 6000 / @fossil.hardness, full_wear)
    and (@wear == full_wear or @place == earlier.place)
}

// Wears it if it's in the way of a blow that takes `course` back to `face`, and says whether it
// was.
pub fn Specimen.strike(edit self, course: Course, face: Int) -> Bool {
  claim result == (old self).is_hit(course, face) and @is_struck_from(old self, course, face)

  :in_cliff(spot) = @place else return false
  if spot.distance > face or spot.distance + @fossil.size <= course.face { return false }
  if spot.height >= course.top or spot.height + @fossil.size <= course.base { return false }

  @abrade(blow_battering)
  true
}

// Wears a fossil that's still on the shore.
fn Specimen.abrade(edit self, battering: Size) {
  require @place is :in_cliff(_) | :on_beach(_)

  @wear = min(@wear + battering / @fossil.hardness, full_wear)
  if @wear == full_wear { @place = :lost(:worn_away) }
}

// Whether some course has gone back as far as a part of it that's higher than the beach.
fn Specimen.shows_in_face(self, spot: Spot, cliff: Cliff, beach: Beach) -> Bool {
  claim if @fits(cliff) and @place == :in_cliff(spot) {
    result == any height in spot.height..spot.height + @fossil.size {
      is_bare(cliff, beach, spot.distance, height)
    }
  }

  top = spot.height + @fossil.size
  for index in @course..cliff.courses.size {
    course = cliff.courses[index]
    if course.base >= top { break }
    if course.face >= spot.distance and min(course.top, top) > beach.foot() {
      prove if @fits(cliff) and @place == :in_cliff(spot) {
        is_bare(cliff, beach, spot.distance, min(course.top, top) - 1)
      }

      return true
    }
  }

  false
}

// Returns none if it can be seen and picked up, with the sea at `water`.
pub fn Specimen.refusal(self, cliff: Cliff, beach: Beach, water: Int) -> Refusal? {
  claim if @fits(cliff) { (result is none) == @is_exposed(cliff, beach, water) }

  (spot, is_uncovered) = match @place {
    :collected => return :already_collected
    :lost(_) => return :lost
    :in_cliff(spot) => (spot, @shows_in_face(spot, cliff, beach))
    :on_beach(spot) => (spot, beach.surface_at(spot.distance) < spot.height + @fossil.size)
  }

  if not is_uncovered { return :covered }
  if spot.height <= water { :under_water } else { none }
}

pub fn Specimen.collect(edit self, cliff: Cliff, beach: Beach, water: Int) fails Refusal {
  if @refusal(cliff, beach, water) is some(reason) { fail reason }
  @place = :collected
}

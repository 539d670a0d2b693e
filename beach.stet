// The beach is a row of strips, from the sea to the cliff. Each has bedrock, then debris, then
// sand.

import ./sea
import ./units { Extent, Grams, Length, max_length }

// The beach that a shore starts with.
pub data Slope {
  // From the cliff to the seaward end. It's rounded up to whole metres.
  width: Extent,
  // How far the bedrock at the seaward end is below the base of the cliff.
  drop: Length,
  // The depth of the sand, which is also what calm weather builds it back up to.
  sand: Length,
}

// The size of a fragment of rock, from lightest to heaviest.
pub table Grade | grams: Grams {
  mud           | 1
  pebbles       | 50
  cobbles       | 2000
  boulders      | 20_000
}

// An amount of rock or sand, in square millimetres of the cross-section.
pub type Area = Int where 0 <= it

export const strip_width = 1000

// The greatest step between two strips that falling debris will rest on.
const steepest_step = 600

// Waves higher than this are a storm, which takes sand away. Lower ones bring it back.
const storm_waves = 1000

// This much sand keeps the waves off the debris beneath it.
const sheltering_sand = 50 * strip_width

pub data Strip {
  bedrock: Int,
  // The amount of each grade.
  debris: [Area; 4] = [0; 4],
  sand: Area = 0,
}

spec fn Strip.sediment(self) -> Int { @debris[0] + @debris[1] + @debris[2] + @debris[3] + @sand }

// Whether the bedrock and all that's on it come up to a height.
pub spec fn Strip.comes_up_to(self, height: Int) -> Bool {
  @sediment() >= (height - @bedrock) * strip_width
}

// The same as `surface`, for claims.
pub spec fn Strip.level(self) -> Int { @bedrock + @sediment() / strip_width }

pub fn Strip.surface(self) -> Int {
  claim result == @level()
  claim @comes_up_to(result) and not @comes_up_to(result + 1)

  @bedrock + (@debris.sum() + @sand) / strip_width
}

pub type Beach {
  // The distance of the seaward end.
  pub readonly start: Int,
  pub readonly strips: List<Strip>,
  // All that has gone out to sea, where it's ground to the sand that calm weather brings back.
  offshore: Area = 0,
  // How much sand calm weather leaves on a strip.
  full_sand: Area,
} where not strips.is_empty()
  claim -max_length <= @start < 0
  claim every strip in @strips { -max_length <= strip.bedrock <= 0 }
  claim every method { @full_sand == old @full_sand }

// A place to come to rest: the seaward edge of a strip, and a height. For a load of debris, that's
// the height of its middle.
pub data Landing { distance: Int, height: Int }

// The height of the waves that arrive at each strip, and of those that get past them all.
pub data Surf { at_strip: List<Length>, at_cliff: Length }

// One strip of the beach, for drawing.
pub data Ground {
  // Its seaward edge. It's `strip_width` wide.
  distance: Int,
  // The heights of the solid rock, and of whatever is on top.
  bedrock: Int,
  surface: Int,
  // The depth of each material, rounded down. The sand lies over the rest, which are mixed.
  sand: Int,
  mud: Int,
  pebbles: Int,
  cobbles: Int,
  boulders: Int,
}

// Whether it's as wide as `slope` asks, and rises from that drop toward the cliff under even sand.
pub spec fn Beach.is_laid_as(self, slope: Slope) -> Bool {
  @landward_end() == 0
    and slope.width <= -@start < slope.width + strip_width
    and @offshore == 0
    and @full_sand == slope.sand * strip_width
    and every i, strip in @strips {
      strip.bedrock == -(slope.drop * (@strips.size - i) / @strips.size)
        and strip.sand == @full_sand
        and strip.sediment() == strip.sand
    }
}

pub fn Beach.new(slope: Slope) -> Beach {
  claim result.is_laid_as(slope)

  sand = slope.sand * strip_width
  count = slope.width.ceil_div(strip_width)
  strips =
    List.filled_by(count, index => Strip { bedrock: -(slope.drop * (count - index) / count), sand })

  Beach { start: -count * strip_width, strips, full_sand: sand }
}

// Returns all the debris and sand that there is, on the beach and off it.
pub spec fn Beach.sediment(self) -> Int { @strips.sum(strip => strip.sediment()) + @offshore }

// The same as `end`, for claims, whose arithmetic can't overflow.
pub spec fn Beach.landward_end(self) -> Int { @start + @strips.size * strip_width }

// Returns the distance of the landward end.
pub fn Beach.end(self) -> Int { @start + @strips.size * strip_width }

// Returns the height of the beach where it meets the cliff.
pub fn Beach.foot(self) -> Int {
  spec last = @strips[@strips.size - 1]
  claim last.comes_up_to(result) and not last.comes_up_to(result + 1)

  @strips[@strips.size - 1].surface()
}

// Whether a landing is on the surface of the strip that's at the foot of the cliff.
pub spec fn Beach.has_foot(self, landing: Landing) -> Bool {
  landing.distance == @landward_end() - strip_width
    and landing.height == @strips[@strips.size - 1].level()
}

// Returns the strip that's at a distance, or none if that's past either end.
pub spec fn Beach.strip_at(self, distance: Int) -> Strip? {
  if distance < @start { none } else { @strips.get((distance - @start) / strip_width) }
}

// Whether a point is on the beach or in it, and not in the air, in the bedrock or past an end.
pub spec fn Beach.bears(self, distance: Int, height: Int) -> Bool {
  @strip_at(distance) is some(strip) and strip.bedrock <= height <= strip.level()
}

// Whether it has all the strips of `earlier`, in the same places and on the same bedrock, and the
// same limit on its sand.
pub spec fn Beach.extends(self, earlier: Beach) -> Bool {
  @start == earlier.start
    and @full_sand == earlier.full_sand
    and @strips.size >= earlier.strips.size
    and every i, was in earlier.strips { @strips[i].bedrock == was.bedrock }
}

// Whether it's `earlier` with debris heaped on it, and so nowhere lower.
pub spec fn Beach.is_heaped_on(self, earlier: Beach) -> Bool {
  @extends(earlier) and @offshore == earlier.offshore and every i, was in earlier.strips {
    strip = @strips[i]
    strip.sediment() >= was.sediment()
      and strip.sand <= was.sand
      and every grade in 0..4 { strip.debris[grade] >= was.debris[grade] }
  }
}

// Whether a landing is at the seaward edge of a strip, and no higher than what's there.
pub spec fn Beach.has_landing(self, landing: Landing) -> Bool {
  (landing.distance - @start) % strip_width == 0 and @bears(landing.distance, landing.height)
}

// Returns the position of the strip that's at a distance.
pub fn Beach.index_at(self, distance: Int) -> Size {
  require @start <= distance < @end()

  (distance - @start) / strip_width
}

pub fn Beach.surface_at(self, distance: Int) -> Int { @strips[@index_at(distance)].surface() }

// Whether it's `earlier`, with nothing but bare strips added at the landward end.
pub spec fn Beach.is_widened_from(self, earlier: Beach) -> Bool {
  @is_heaped_on(earlier)
    and every i, strip in @strips { strip == (earlier.strips.get(i) else Strip { bedrock: 0 }) }
}

// Follows a cliff that has retreated to `front`, over the level platform that it leaves.
pub fn Beach.widen(edit self, front: Int) {
  claim @sediment() == (old self).sediment()
  claim @is_widened_from(old self) and front < @landward_end() + strip_width
  claim (old self).landward_end() <= @landward_end() <= max((old self).landward_end(), front)

  while @end() + strip_width <= front { @strips.push(Strip { bedrock: 0 }) }
}

// Whether the step from a strip down to the next one seaward is too steep for debris to rest on.
spec fn Beach.is_steep_at(self, index: Int) -> Bool {
  0 < index < @strips.size and @strips[index].level() - @strips[index - 1].level() > steepest_step
}

// Whether it's `earlier` with one load of debris on it, whose middle is at `landing`. That has
// rolled down steep steps only, as far as they go, and has turned the sand under it to mud.
pub spec fn Beach.has_received(
  self,
  earlier: Beach,
  grade: Grade,
  amount: Int,
  landing: Landing,
) -> Bool {
  opaque

  rest = (landing.distance - @start) / strip_width
  @is_heaped_on(earlier)
    and @has_landing(landing)
    and @strips.size == earlier.strips.size
    and not earlier.is_steep_at(rest)
    and (every passed in rest + 1..@strips.size { earlier.is_steep_at(passed) })
    and every i, was in earlier.strips {
      strip = @strips[i]
      if i != rest {
        strip == was
      } else {
        landing.height == was.level() + amount / strip_width / 2
          and strip.sand == 0
          and every other: Grade {
            strip.debris[Int(other)] - was.debris[Int(other)]
              == (if other == grade { amount } else { 0 })
                + if other == :mud { was.sand } else { 0 }
          }
      }
    }
}

// Drops debris at the foot of the cliff, from where it rolls down any heap that's too steep.
pub fn Beach.receive(edit self, grade: Grade, amount: Area) -> Landing {
  claim @sediment() == (old self).sediment() + amount
  claim @is_heaped_on(old self) and @has_landing(result)
  claim @has_received(old self, grade, amount, result)

  var index = @strips.size - 1
  while index > 0 and @strips[index].surface() - @strips[index - 1].surface() > steepest_step {
    index -= 1
  }

  edit strip = @strips[index]
  height = strip.surface() + amount / strip_width / 2

  // Sand that's buried can't be on top any more, so it counts as the finest debris from now on.
  strip.debris[Int(Grade.mud)] += strip.sand
  strip.sand = 0
  strip.debris[Int(grade)] += amount
  Landing { distance: @start + index * strip_width, height }
}

// Returns the height of the waves that have crossed the first `count` strips.
spec fn Beach.waves_past(self, count: Int, waves: Int, reach: Int) -> Int {
  claim min(waves, 0) <= result <= waves

  if not 0 < count <= @strips.size { return waves }
  min(@waves_past(count - 1, waves, reach), max(reach - @strips[count - 1].level(), 0))
}

// Whether this is the surf that it makes of waves that are `waves` high offshore.
pub spec fn Beach.has_surf(self, surf: Surf, waves: Int, reach: Int) -> Bool {
  surf.at_strip.size == @strips.size
    and surf.at_cliff == @waves_past(@strips.size, waves, reach)
    and every i, strip in @strips {
      surf.at_strip[i] == min(@waves_past(i, waves, reach), max(reach - strip.bedrock, 0))
    }
}

// Follows waves up the beach. No wave is higher than the water is deep, so a heap of debris takes
// the force of the sea itself, and shelters what's behind it.
pub fn Beach.surf(self, waves: Length, reach: Int) -> Surf {
  claim result.at_cliff <= waves
  claim every height in result.at_strip { height <= waves }
  claim @has_surf(result, waves, reach)

  var at_strip = List<Length>(), height = waves
  for strip in @strips {
    at_strip.push(min(height, max(reach - strip.bedrock, 0)))
    height = min(height, max(reach - strip.surface(), 0))
  }

  Surf { at_strip, at_cliff: height }
}

// Whether it's `earlier` with only its sand moved. A storm takes that, and calm weather brings it
// back where it reaches, up to its first depth, for as long as there's any offshore.
pub spec fn Beach.is_shifted_from(
  self,
  earlier: Beach,
  surf: Surf,
  waves: Int,
  reach: Int,
) -> Bool {
  // Without this, a beach could be excused from gaining sand by having none offshore any more.
  if @sediment() != earlier.sediment() { return false }

  @strips.size == earlier.strips.size == surf.at_strip.size and every i, was in earlier.strips {
    sand = @strips[i].sand
    room = if was.level() < reach { max(earlier.full_sand - was.sand, 0) } else { 0 }
    most = was.sand + min(surf.at_strip[i] * strip_width / 30, room)
    @strips[i] == Strip { ..was, sand }
      and if waves > storm_waves {
        sand == max(was.sand - surf.at_strip[i] * strip_width / 10, 0)
      } else {
        was.sand <= sand <= most and (sand == most or @offshore == 0)
      }
  }
}

// A storm drags sand offshore in a tide or two, and calm weather takes weeks to put it back.
pub fn Beach.shift_sand(edit self, surf: Surf, waves: Length, reach: Int) {
  require surf.at_strip.size == @strips.size
  claim @sediment() == (old self).sediment()
  claim @extends(old self) and @strips.size == old @strips.size
  claim @is_shifted_from(old self, surf, waves, reach)

  for index, edit strip in @strips {
    if waves > storm_waves {
      taken = min(strip.sand, surf.at_strip[index] * strip_width / 10)
      strip.sand -= taken
      @offshore += taken
    } else if strip.surface() < reach and strip.sand < @full_sand {
      brought =
        min(surf.at_strip[index] * strip_width / 30, min(@full_sand - strip.sand, @offshore))
      strip.sand += brought
      @offshore -= brought
    }
  }
}

// Returns the position of the strip that waves drag a grade to. Below zero, it's out at sea.
spec fn destination(from: Int, grade: Grade, waves: Length) -> Int {
  from - sea.carry(grade.grams, waves) / strip_width
}

// Returns how much of a grade waves drag right off a strip that's bare.
spec fn Strip.dragged_off(self, grade: Grade, waves: Length) -> Int {
  if sea.carry(grade.grams, waves) < strip_width {
    0
  } else {
    min(@debris[Int(grade)], waves * strip_width / 10)
  }
}

// Returns how much of what they leave they grind to the next grade, or from mud to nothing.
spec fn Strip.ground_down(self, grade: Grade, waves: Length) -> Int {
  min(@debris[Int(grade)] - @dragged_off(grade, waves), waves * strip_width / 100)
}

// Returns how much of a grade the strip at `from` leaves on the one at `to`, in one tide.
spec fn Strip.share(self, from: Int, to: Int, grade: Grade, waves: Length) -> Int {
  if @sand >= sheltering_sand {
    return if to == from { @debris[Int(grade)] } else { 0 }
  }

  if to != from {
    return if to == destination(from, grade, waves) { @dragged_off(grade, waves) } else { 0 }
  }

  from_coarser = if Grade.all.get(Int(grade) + 1) is some(coarser) {
    @ground_down(coarser, waves)
  } else {
    0
  }

  @debris[Int(grade)] - @dragged_off(grade, waves) - @ground_down(grade, waves) + from_coarser
}

// Returns how much of a grade the first `count` strips leave on the one at `to`.
spec fn Beach.gathered(self, count: Int, to: Int, grade: Grade, surf: Surf) -> Int {
  claim if count <= to { result == 0 }

  from = count - 1
  strip = @strips.get(from) else return 0
  waves = surf.at_strip.get(from) else return 0
  @gathered(from, to, grade, surf) + strip.share(from, to, grade, waves)
}

// Whether its debris is just what the strips of `earlier` leave on each other, and its sand the
// same.
pub spec fn Beach.is_sorted_from(self, earlier: Beach, surf: Surf) -> Bool {
  @strips.size == earlier.strips.size and every to, strip in @strips {
    strip.sand == earlier.strips[to].sand and every grade: Grade {
      strip.debris[Int(grade)] == earlier.gathered(@strips.size, to, grade, surf)
    }
  }
}

// Debris never moves inland, and none leaves a strip that sand shelters.
pub proof fn debris_moves_seaward(strip: Strip, from: Size, to: Size, grade: Grade, waves: Length) {
  require to != from and strip.share(from, to, grade, waves) != 0
  claim to < from and waves > 0 and strip.sand < sheltering_sand
}

// If some of a grade leaves a strip, so does some of each lighter one that's there, and none of
// that stops short of it.
pub proof fn debris_sorts_by_weight(
  strip: Strip,
  from: Size,
  to: Size,
  lighter: Grade,
  heavier: Grade,
  waves: Length,
) {
  require lighter.grams <= heavier.grams and strip.debris[Int(lighter)] > 0
  require to < from and strip.share(from, to, heavier, waves) > 0
  claim strip.dragged_off(lighter, waves) > 0
  claim every nearer in to + 1..from { strip.share(from, nearer, lighter, waves) == 0 }
}

// Drags bare debris down the beach, the lightest furthest, and grinds what stays a little finer.
pub fn Beach.sort_debris(edit self, surf: Surf) {
  require surf.at_strip.size == @strips.size
  claim @sediment() == (old self).sediment()
  claim @extends(old self) and @strips.size == old @strips.size
  claim @is_sorted_from(old self, surf)

  // It starts from the sea, and from the finest grade, so that nothing moves twice in one tide.
  for index, waves in surf.at_strip {
    invariant every to, strip in @strips {
      strip.sand == (old @strips)[to].sand and every grade: Grade {
        strip.debris[Int(grade)]
          == if to < index {
            (old self).gathered(index, to, grade, surf)
          } else {
            (old @strips)[to].debris[Int(grade)]
          }
      }
    }

    @sort_strip(index, waves)
  }
}

fn Beach.sort_strip(edit self, index: Size, waves: Length) {
  claim @sediment() == (old self).sediment()
    and @extends(old self)
    and @strips.size == old @strips.size
  claim every to, was in old @strips {
    @strips[to].sand == was.sand and every grade: Grade {
      @strips[to].debris[Int(grade)]
        == (if to == index { 0 } else { was.debris[Int(grade)] })
          + (old @strips)[index].share(index, to, grade, waves)
    }
  }

  if @strips[index].sand >= sheltering_sand { return }
  for done, grade in Grade.all {
    // The last grade that's done is still to get what's ground from this one.
    invariant @strips.size == old @strips.size and every to, was in old @strips {
      @strips[to].sand == was.sand and every other: Grade {
        had = was.debris[Int(other)]
        share = (old @strips)[index].share(index, to, other, waves)
        @strips[to].debris[Int(other)]
          == if Int(other) >= done {
            had
          } else if to != index {
            had + share
          } else if Int(other) == done - 1 {
            had - was.dragged_off(other, waves) - was.ground_down(other, waves)
          } else {
            share
          }
      }
    }

    @drag(index, grade, waves)
    @grind(index, grade, waves)
  }
}

fn Beach.drag(edit self, index: Size, grade: Grade, waves: Length) {
  claim @sediment() == (old self).sediment() and @strips.size == old @strips.size

  target = index - sea.carry(grade.grams, waves) / strip_width
  amount = min(@strips[index].debris[Int(grade)], waves * strip_width / 10)
  @strips[index].debris[Int(grade)] -= amount
  if target < 0 { @offshore += amount } else { @strips[target].debris[Int(grade)] += amount }
}

fn Beach.grind(edit self, index: Size, grade: Grade, waves: Length) {
  claim @sediment() == (old self).sediment() and @strips.size == old @strips.size

  edit debris = @strips[index].debris
  amount = min(debris[Int(grade)], waves * strip_width / 100)
  debris[Int(grade)] -= amount
  if grade == :mud { @offshore += amount } else { debris[Int(grade) - 1] += amount }
}

// Whether `depth` is the whole millimetres that an amount fills, when it's spread over a strip.
spec fn is_depth_of(depth: Int, amount: Int) -> Bool {
  depth * strip_width <= amount < (depth + 1) * strip_width
}

// Whether `profile` has each strip in its place, with its true heights and depths.
pub spec fn Beach.is_drawn_by(self, profile: [Ground]) -> Bool {
  profile.size == @strips.size and every i, strip in @strips {
    ground = profile[i]
    ground.distance == @start + i * strip_width
      and ground.bedrock == strip.bedrock
      and strip.comes_up_to(ground.surface)
      and not strip.comes_up_to(ground.surface + 1)
      and is_depth_of(ground.sand, strip.sand)
      and is_depth_of(ground.mud, strip.debris[Int(Grade.mud)])
      and is_depth_of(ground.pebbles, strip.debris[Int(Grade.pebbles)])
      and is_depth_of(ground.cobbles, strip.debris[Int(Grade.cobbles)])
      and is_depth_of(ground.boulders, strip.debris[Int(Grade.boulders)])
  }
}

pub fn Beach.ground(self) -> List<Ground> {
  claim @is_drawn_by(result)

  List.filled_by(@strips.size, index => {
    strip = @strips[index]
    Ground {
      distance: @start + index * strip_width,
      bedrock: strip.bedrock,
      surface: strip.surface(),
      sand: strip.sand / strip_width,
      mud: strip.debris[Int(Grade.mud)] / strip_width,
      pebbles: strip.debris[Int(Grade.pebbles)] / strip_width,
      cobbles: strip.debris[Int(Grade.cobbles)] / strip_width,
      boulders: strip.debris[Int(Grade.boulders)] / strip_width,
    }
  })
}

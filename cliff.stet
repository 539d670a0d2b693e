// The cliff is a stack of thin horizontal courses. Each is solid from its face inland, without end,
// so the faces alone give the cliff's profile, with its notches, ledges and overhangs.

import ./beach { Grade }
import ./sea { Weather }
import ./units { Extent, Hardness, Length }

// One bed of rock.
pub data Layer {
  thickness: Extent,
  hardness: Hardness,
  // How far it can jut out beyond the deepest cut beneath it, down to the first course that juts
  // at least as far.
  max_overhang: Length,
  // How many millimetres of rain it can hold without slumping. Rock that never slumps has none.
  wetness_limit: Length?,
  // The fragments that it leaves on the beach.
  breaks_into: Grade,
}

// A horizontal slice of one layer.
pub data Course {
  // The layer's position in the caller's list.
  layer: Size,
  // The heights of its underside and its top.
  base: Int,
  top: Int,
  // How far inland it has retreated.
  face: Int = 0,
  // The millimetres of rain that it's holding.
  wetness: Int = 0,
} where base < top

pub type Cause = unsupported | soaked

// A piece of one course that broke away.
pub data Fall {
  // The course's position, counting from the lowest.
  course: Size,
  // How far its face went back.
  depth: Int,
  cause: Cause,
}

pub type Cliff { pub readonly layers: List<Layer>, pub readonly courses: List<Course> }
  claim every course in @courses { course.layer < @layers.size }
  // None is left wetter than its limit, so it takes more rain to slump one.
  claim every course in @courses {
    if @layers[course.layer].wetness_limit is some(limit) { course.wetness <= limit }
  }
  // The courses are stacked from the ground up, with no gaps or overlaps.
  claim every i, course in @courses {
    course.base == if i == 0 { 0 } else { @courses[i - 1].top }
  }
  claim every i, upper in @courses {
    every lower in @courses[..i] { lower.top <= upper.base and lower.layer <= upper.layer }
  }
  // They fill the layers exactly, and none is in two.
  claim every course in @courses {
    layer_base(@layers, course.layer) <= course.base
      and course.top <= layer_base(@layers, course.layer + 1)
      and course.top - course.base <= max_course_height
  }
  claim every i, course in @courses {
    0 <= course.base and course.top <= (i + 1) * max_course_height
  }
  claim (@courses.last()?.top else 0) == layer_base(@layers, @layers.size)

// Returns the height at which a layer begins, which is the thickness of all those beneath it.
pub spec fn layer_base(layers: [Layer], index: Int) -> Int {
  if index <= 0 or index > layers.size { 0 } else { layers[..index].sum(layer => layer.thickness) }
}

const max_course_height = 250

// Waves that are no higher than this at the foot cut no rock.
const gentle_waves = 500

// How far in the rain soaks, and so how much comes away in a slump.
const slump_depth = 300

// How far one blow of a spade cuts into rock of hardness 1.
const blow_depth = 100

// Builds a sheer cliff from its layers, lowest first.
pub fn Cliff.new(layers: [Layer]) -> Cliff {
  claim result.layers == layers
  claim every course in result.courses { course.face == 0 and course.wetness == 0 }

  var courses = List<Course>(), base = 0
  for index, layer in layers {
    invariant base == layer_base(layers, index)

    layer_top = base + layer.thickness
    while base < layer_top {
      top = min(base + max_course_height, layer_top)
      courses.push(Course { layer: index, base, top })
      base = top
    }
  }

  Cliff { layers, courses }
}

// Returns how much rock some courses have lost, in square millimetres of the cross-section.
pub spec fn lost_rock(courses: [Course]) -> Int {
  courses.sum(course => course.face * (course.top - course.base))
}

// Whether its courses are those of `before`, at the same heights and none further out.
pub spec fn Cliff.has_retreated_from(self, before: [Course]) -> Bool {
  before.size == @courses.size and every i, was in before {
    was.base == @courses[i].base and was.top == @courses[i].top and was.face <= @courses[i].face
  }
}

// Returns the distance of the rock that's nearest the sea.
pub fn Cliff.front(self) -> Int {
  claim every course in @courses { result <= course.face }
  claim @courses.is_empty() or any course in @courses { result == course.face }

  @courses.map(course => course.face).min() else 0
}

// Returns the distance of the face that has gone back furthest.
pub fn Cliff.back(self) -> Int { @courses.map(course => course.face).max() else 0 }

// Returns how far waves that are `waves` high at the foot would cut into one of its courses.
spec fn Cliff.cut_into(self, course: Course, waves: Int, reach: Int) -> Int {
  layer = @layers.get(course.layer) else return 0
  strength = waves - gentle_waves - (course.face - @front()) / 4
  if course.base < reach and strength > 0 { strength / layer.hardness } else { 0 }
}

// Cuts back the courses that are lower than `reach`, with waves that are `waves` high at the foot.
pub fn Cliff.undercut(edit self, waves: Length, reach: Int) {
  claim @layers == old @layers and @courses.size == old @courses.size
  claim every i, was in old @courses {
    @courses[i] == Course { ..was, face: @courses[i].face } and @courses[i].face >= was.face
  }

  claim every i, was in old @courses {
    @courses[i].face == was.face + (old self).cut_into(was, waves, reach)
  }

  // The sea takes no rock that it doesn't reach.
  claim every i, was in old @courses {
    if was.base >= reach or waves <= gentle_waves { @courses[i].face == was.face }
  }

  claim every i, was in old @courses { @courses[i].face - was.face <= waves }

  front = @front()
  for edit course in @courses {
    if course.base >= reach { continue }

    // A wave spends itself on its way to the back of a notch.
    strength = waves - gentle_waves - (course.face - front) / 4
    if strength > 0 { course.face += strength / @layers[course.layer].hardness }
  }
}

// Cuts one course back with a blow of a spade.
pub fn Cliff.chip(edit self, index: Size) {
  edit course = @courses[index]
  course.face += blow_depth / @layers[course.layer].hardness
}

// Returns the rain that a course would hold after some weather, with the cliff covered up to
// `cover`.
spec fn wetness_after(course: Course, weather: Weather, cover: Int) -> Int {
  max(course.wetness + (if course.top > cover { weather.rain } else { 0 }) - weather.drying, 0)
}

spec fn is_soaked(course: Course, layer: Layer, weather: Weather, cover: Int) -> Bool {
  layer.wetness_limit is some(limit) and wetness_after(course, weather, cover) > limit
}

// Whether no fall is listed twice. The slumps are first, and each kind is from the base up.
pub spec fn are_in_order(falls: [Fall]) -> Bool {
  every j, later in falls {
    every fall in falls[..j] {
      if fall.cause == later.cause { fall.course < later.course } else { fall.cause == :soaked }
    }
  }
}

spec fn lists(falls: [Fall], course: Int, cause: Cause) -> Bool {
  any fall in falls { fall.course == course and fall.cause == cause }
}

// Wets and dries the face. A course that's too wet slumps, which leaves dry rock showing.
//
// No rain gets to a course whose top is no higher than `cover`, which is where the beach or the sea
// comes up to. If the beach let it through, clay that the sea can't clear would go on slumping onto
// a heap that was higher than the cliff.
pub fn Cliff.soak(edit self, weather: Weather, cover: Int) -> List<Fall> {
  claim @layers == old @layers and @courses.size == old @courses.size
  claim every i, was in old @courses {
    if is_soaked(was, @layers[was.layer], weather, cover) {
      @courses[i] == Course { ..was, face: was.face + slump_depth, wetness: 0 }
    } else {
      @courses[i].wetness == wetness_after(was, weather, cover)
        and @courses[i] == Course { ..was, wetness: @courses[i].wetness }
    }
  }

  claim every fall in result {
    fall.cause == :soaked
      and fall.depth == slump_depth
      and (old @courses).get(fall.course) is some(was)
      and is_soaked(was, @layers[was.layer], weather, cover)
  }

  claim are_in_order(result)
  claim every i, was in old @courses {
    if is_soaked(was, @layers[was.layer], weather, cover) { lists(result, i, :soaked) }
  }

  var falls = List<Fall>()
  for index, edit course in @courses {
    if course.top > cover { course.wetness += weather.rain }
    course.wetness = max(course.wetness - weather.drying, 0)
    if @layers[course.layer].wetness_limit is some(limit) and course.wetness > limit {
      falls.push(Fall { course: index, depth: slump_depth, cause: :soaked })
      course.face += slump_depth
      course.wetness = 0
    }
  }

  falls
}

// Whether the rock at `face` in course `index` juts out further than `max_overhang` beyond one of
// the courses beneath, with no ledge in between that juts as far as it does.
spec fn lacks_support(courses: [Course], index: Int, face: Int, max_overhang: Int) -> Bool {
  0 < index <= courses.size and any cut in 0..index {
    courses[cut].face - face > max_overhang
      and every between in cut..index { courses[between].face > face }
  }
}

// Whether no rock is hanging without support.
pub spec fn Cliff.is_supported(self) -> Bool {
  every i, course in @courses {
    not lacks_support(@courses, i, course.face, @layers[course.layer].max_overhang)
  }
}

// Whether the piece that fell would be hanging without support, if it were put back.
spec fn Cliff.had_lost_support(self, fall: Fall) -> Bool {
  @courses.get(fall.course) is some(course)
    and lacks_support(
      @courses,
      fall.course,
      course.face - fall.depth,
      @layers[course.layer].max_overhang,
    )
}

// Whether a collapse owes nothing to what's under a ledge. Above any course that's left jutting as
// far as the fallen piece did, there's a cut that was deep enough by itself to bring it down.
pub spec fn Cliff.respects_ledges(self, fall: Fall) -> Bool {
  course = @courses.get(fall.course) else return false
  face = course.face - fall.depth
  every ledge in 0..fall.course {
    if fall.cause == :unsupported and @courses[ledge].face <= face {
      any cut in ledge + 1..fall.course {
        @courses[cut].face - face > @layers[course.layer].max_overhang
      }
    }
  }
}

// A ledge, and the run of courses under it that jut no further than it does. Looking down a band at
// a time saves a tall cliff from being searched to its base for every course.
data Band {
  // The positions of its lowest course, and of the one just above the ledge.
  start: Size,
  end: Size,
  // The face of the ledge, and the one that has gone back furthest.
  front: Int,
  back: Int,
}

spec fn Band.describes(self, courses: [Course]) -> Bool {
  @start < @end <= courses.size
    and courses[@end - 1].face == @front
    and (every i in @start..@end { @front <= courses[i].face <= @back })
    and any i in @start..@end { courses[i].face == @back }
}

// Whether `bands` describe the first `count` courses, from the base up.
spec fn are_banded(courses: [Course], count: Int, bands: [Band]) -> Bool {
  count == (bands.last()?.end else 0) and every i, band in bands {
    band.describes(courses)
      and band.end <= count
      and band.start == if i == 0 { 0 } else { bands[i - 1].end }
  }
}

// Adds course `index` to the bands beneath it. It takes over those that jut no further.
fn add_course(edit bands: List<Band>, courses: [Course], index: Size) {
  proved require index < courses.size and are_banded(courses, index, bands)
  claim are_banded(courses, index + 1, bands)

  face = courses[index].face
  var band = Band { start: index, end: index + 1, front: face, back: face }
  while bands.last() is some(lower) and lower.front >= face {
    band.start = lower.start
    band.back = max(band.back, lower.back)
    _ = bands.pop()
  }

  bands.push(band)
}

// Returns how far course `index` juts beyond the deepest cut in the bands beneath it, looking down
// only as far as the first ledge that juts as far as it does.
fn overhang(bands: [Band], courses: [Course], index: Size) -> Int {
  proved require index < courses.size and are_banded(courses, index, bands)
  claim every limit: Length {
    (result > limit) == lacks_support(courses, index, courses[index].face, limit)
  }

  face = courses[index].face
  var deepest = face
  for at, band in reverse bands {
    invariant every i in (if at == 0 { 0 } else { bands[at - 1].end })..index {
      face < courses[i].face <= deepest
    }

    if band.front <= face { break }
    deepest = max(deepest, band.back)
  }

  deepest - face
}

// Breaks each course that has lost its support back to the one beneath it. It works upward, so one
// fall can bring down all that's above.
pub fn Cliff.collapse(edit self) -> List<Fall> {
  claim @layers == old @layers and @courses.size == old @courses.size
  claim every i, was in old @courses {
    if lacks_support(@courses, i, was.face, @layers[was.layer].max_overhang) {
      @courses[i] == Course { ..was, face: @courses[i - 1].face }
    } else {
      @courses[i] == was
    }
  }

  claim every fall in result { fall.cause == :unsupported and @had_lost_support(fall) }
  claim every fall in result {
    (old @courses).get(fall.course) is some(was)
      and 0 < fall.depth == @courses[fall.course].face - was.face
  }

  claim are_in_order(result)
  claim every i, was in old @courses {
    if @courses[i].face != was.face { lists(result, i, :unsupported) }
  }

  var falls = List<Fall>(), bands = List<Band>()
  for index in 0..@courses.size {
    // The bands hold the faces as the falls below have left them, so a fallen ledge shields
    // nothing.
    invariant are_banded(@courses, index, bands)

    invariant every i, was in old @courses {
      if i < index and lacks_support(@courses, i, was.face, @layers[was.layer].max_overhang) {
        @courses[i] == Course { ..was, face: @courses[i - 1].face }
      } else {
        @courses[i] == was
      }
    }

    invariant every fall in falls {
      fall.course < index
        and fall.cause == :unsupported
        and @courses[fall.course].face - fall.depth == (old @courses)[fall.course].face
        and fall.depth > 0
    }

    if overhang(bands, @courses, index) > @layers[@courses[index].layer].max_overhang {
      beneath = @courses[index - 1].face
      edit course = @courses[index]
      falls.push(Fall { course: index, depth: beneath - course.face, cause: :unsupported })
      course.face = beneath
    }

    add_course(edit bands, @courses, index)
  }

  falls
}

// These are the rules for a whole tide, which found the cliff as `earlier`, and in which the beach
// or the sea kept the rain off it up to `cover`.

// Rock that was neither too wet nor unsupported lost only what waves cut where they reached it.
// This owes nothing to the list of falls or to the rate of cutting, so it would notice a slip in
// those.
pub spec fn Cliff.sound_rock_is_only_cut(
  self,
  earlier: Cliff,
  reach: Int,
  weather: Weather,
  cover: Int,
) -> Bool {
  @layers == earlier.layers
    and @courses.size == earlier.courses.size
    and every i, was in earlier.courses {
      layer = @layers[was.layer]
      most_cut = if was.base < reach { weather.waves } else { 0 }
      is_soaked(was, layer, weather, cover)
        or lacks_support(@courses, i, was.face, layer.max_overhang)
        or 0 <= @courses[i].face - was.face <= most_cut
    }
}

// Each course keeps its layer and its heights, and holds just the rain that the weather left in it.
pub spec fn Cliff.wetness_follows_weather(
  self,
  earlier: Cliff,
  weather: Weather,
  cover: Int,
) -> Bool {
  @courses.size == earlier.courses.size and every i, was in earlier.courses {
    course = @courses[i]
    has_slumped = is_soaked(was, earlier.layers[was.layer], weather, cover)
    course == Course { ..was, face: course.face, wetness: course.wetness }
      and course.wetness == if has_slumped { 0 } else { wetness_after(was, weather, cover) }
  }
}

// The cause that a fall gives is true.
pub spec fn Cliff.cause_is_true(
  self,
  fall: Fall,
  earlier: Cliff,
  weather: Weather,
  cover: Int,
) -> Bool {
  match fall.cause {
    :unsupported => @had_lost_support(fall)
    :soaked => earlier.courses.get(fall.course) is some(was)
      and is_soaked(was, earlier.layers[was.layer], weather, cover)
  }
}

// The falls, with what waves cut, are just what each course lost, and each one that got too wet has
// slumped. `waves` is their height at the foot.
pub spec fn Cliff.falls_match_losses(
  self,
  falls: [Fall],
  earlier: Cliff,
  waves: Int,
  reach: Int,
  weather: Weather,
  cover: Int,
) -> Bool {
  @courses.size == earlier.courses.size and every i, was in earlier.courses {
    slumped = if is_soaked(was, earlier.layers[was.layer], weather, cover) {
      slump_depth
    } else {
      0
    }

    collapsed = @courses[i].face - was.face - earlier.cut_into(was, waves, reach) - slumped
    is_reported(falls, i, :soaked, slumped) and is_reported(falls, i, :unsupported, collapsed)
  }
}

// Whether a course's fall is listed with its depth, or isn't listed if that's zero.
spec fn is_reported(falls: [Fall], course: Int, cause: Cause, depth: Int) -> Bool {
  (depth == 0 or lists(falls, course, cause)) and every fall in falls {
    if fall.course == course and fall.cause == cause { 0 < fall.depth == depth }
  }
}

// The rest are the rules for digging.

// Returns where the face of course `index` would be after some blows.
pub spec fn Cliff.face_after(self, index: Int, blows: Int) -> Int {
  course = @courses.get(index) else return 0
  course.face + blows * (100 / @layers[course.layer].hardness)
}

// Whether it's `earlier` with course `index` cut back to `face`, and with no other change but that
// all the rock which then lacked support has collapsed, as `falls` lists.
pub spec fn Cliff.is_dug_from(self, earlier: Cliff, index: Int, face: Int, falls: [Fall]) -> Bool {
  @layers == earlier.layers
    and @courses.size == earlier.courses.size
    and are_in_order(falls)
    and (every fall in falls { fall.cause == :unsupported and @had_lost_support(fall) })
    and every i, was in earlier.courses {
      course = @courses[i]
      cut = if i == index { face } else { was.face }
      has_fallen = lacks_support(@courses, i, cut, @layers[was.layer].max_overhang)
      course == Course { ..was, face: course.face }
        and course.face == (if has_fallen { @courses[i - 1].face } else { cut })
        and is_reported(falls, i, :unsupported, course.face - cut)
    }
}

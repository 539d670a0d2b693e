// The cliff is a stack of thin horizontal courses. Each is solid from its face inland, without end,
// so the faces alone give the cliff's profile, with its notches, ledges and overhangs.

import ./units { Extent, Hardness, Length }

// One bed of rock.
pub data Layer { thickness: Extent, hardness: Hardness }

// A horizontal slice of one layer.
pub data Course {
  // The layer's position in the caller's list.
  layer: Size,
  // The heights of its underside and its top.
  base: Int,
  top: Int,
  // How far inland it has retreated.
  face: Int = 0,
} where base < top

pub type Cliff { pub readonly layers: List<Layer>, pub readonly courses: List<Course> }
  claim every course in @courses { course.layer < @layers.size }

const max_course_height = 250

// Waves lower than this only wet the rock.
const gentle_waves = 500

// Builds a sheer cliff from its layers, lowest first.
pub fn Cliff.new(layers: [Layer]) -> Cliff {
  var courses = List<Course>(), base = 0
  for index, layer in layers {
    layer_top = base + layer.thickness
    while base < layer_top {
      top = min(base + max_course_height, layer_top)
      courses.push(Course { layer: index, base, top })
      base = top
    }
  }

  Cliff { layers, courses }
}

// Returns the distance of the rock that's nearest the sea.
pub fn Cliff.front(self) -> Int { @courses.map(course => course.face).min() else 0 }

// Cuts back the courses that are lower than `reach`, with waves that are `waves` high at the foot.
pub fn Cliff.undercut(edit self, waves: Length, reach: Int) {
  claim @layers == old @layers and @courses.size == old @courses.size
  claim every i, was in old @courses {
    @courses[i] == Course { ..was, face: @courses[i].face } and @courses[i].face >= was.face
  }

  // The sea takes no rock that it doesn't reach.
  claim every i, was in old @courses {
    if was.base >= reach or waves <= gentle_waves { @courses[i].face == was.face }
  }

  front = @front()
  for edit course in @courses {
    if course.base >= reach { continue }

    // A wave spends itself on its way to the back of a notch.
    strength = waves - gentle_waves - (course.face - front) / 4
    if strength > 0 { course.face += strength / @layers[course.layer].hardness }
  }
}

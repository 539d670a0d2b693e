// Undercuts a layered cliff, and washes what falls across a beach.
//
// Every length is in whole millimetres. A height is measured up from the base of the cliff, and a
// distance inland from where its face began, so the beach starts out at negative distances.

import ./beach { Beach, Ground, Slope }
import ./cliff { Cliff, Course, Fall, Layer }
import ./sea { BadTide, Tide, Weather }

// Why a shore couldn't be made.
pub type BadShore = no_layers

// What there is to see when the sea has gone out.
pub data LowTide {
  // The rock that fell during this tide.
  falls: List<Fall>,
}

// A cross-section of a cliff and its beach.
pub type Shore { cliff: Cliff, beach: Beach }

// Makes a sheer, dry cliff from its layers, lowest first.
export fn Shore.new(layers: [Layer], slope: Slope) -> Shore fails BadShore {
  if layers.is_empty() { fail :no_layers }
  Shore { cliff: Cliff.new(layers), beach: Beach.new(slope) }
}

// Brings the sea in and takes it out again.
export fn Shore.pass_tide(edit self, tide: Tide, weather: Weather) -> LowTide fails BadTide {
  claim fails == (sea.refusal(tide, weather) is not none)
  claim if fails { identical(self, old self) }

  if sea.refusal(tide, weather) is some(reason) { fail reason }

  reach = sea.reach(tide, weather)
  before = copy @cliff.courses
  @cliff.undercut(@beach.surf(weather.waves, reach).at_cliff, reach)
  slumps = @cliff.soak(weather.rain, weather.drying)
  collapses = @cliff.collapse()

  @beach.widen(@cliff.front())
  drop_debris(edit @beach, @cliff, before)

  // The ebb works on the beach as the falls have left it.
  surf = @beach.surf(weather.waves, reach)
  @beach.shift_sand(surf, weather.waves, reach)
  @beach.sort_debris(surf)
  LowTide { falls: slumps + collapses }
}

// Puts on the beach all the rock that the cliff has lost since its courses were `before`.
fn drop_debris(edit beach: Beach, cliff: Cliff, before: [Course]) {
  for index, course in cliff.courses {
    lost = (course.face - before[index].face) * (course.top - course.base)
    if lost > 0 {
      _ = beach.receive(cliff.layers[course.layer].breaks_into, lost)
    }
  }
}

// Returns the cliff's profile, from its base up.
export fn Shore.courses(self) -> List<Course> { @cliff.courses }

// Returns the beach's profile, from the sea to the cliff.
export fn Shore.ground(self) -> List<Ground> { @beach.ground() }

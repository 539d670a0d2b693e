// Where a digger can stand and reach.
//
// A dig's numbers are plain Ints, as a tide's are, so that a mistyped one can't cost the shore.

import ./beach { Beach }
import ./cliff { Cliff }

// The most blows in one dig.
export const max_blows = 1000

// How far a digger can reach, both up from the beach and in from the front of the cliff.
const arms_reach = 2000

// Why a dig was refused. The first two are impossible input, and the rest depend on the shore.
pub type DigRefusal =
  | no_such_course
  | blows_out_of_range
  | nowhere_to_stand
  | below_the_beach
  | out_of_reach

// Whether a reason is true of a dig at course `index`, with the sea at `water`.
pub spec fn DigRefusal.applies(
  self,
  cliff: Cliff,
  beach: Beach,
  water: Int,
  index: Int,
  blows: Int,
) -> Bool {
  course = cliff.courses.get(index) else return self == :no_such_course
  foot = beach.strips[beach.strips.size - 1].level()
  match self {
    :no_such_course => false
    :blows_out_of_range => blows < 1 or blows > 1000
    :nowhere_to_stand => foot <= water
    :below_the_beach => course.base < foot
    :out_of_reach => course.top > foot + 2000
      or any other in cliff.courses { course.face > other.face + 2000 }
  }
}

// Returns the first reason not to dig at course `index`, with the sea at `water`.
pub fn refusal(cliff: Cliff, beach: Beach, water: Int, index: Int, blows: Int) -> DigRefusal? {
  claim if result is some(reason) { reason.applies(cliff, beach, water, index, blows) }
  claim every other: DigRefusal {
    if other.applies(cliff, beach, water, index, blows) {
      result is some(reason) and Int(reason) <= Int(other)
    }
  }

  course = cliff.courses.get(index) else return :no_such_course
  if not 1 <= blows <= max_blows { return :blows_out_of_range }

  foot = beach.foot()
  if foot <= water { return :nowhere_to_stand }
  if course.base < foot { return :below_the_beach }
  if course.top - foot > arms_reach { return :out_of_reach }
  if course.face - cliff.front() > arms_reach { :out_of_reach } else { none }
}

// Where a digger can stand and reach.
//
// A dig's numbers are plain Ints, as a tide's are, so that a mistyped one can't cost the shore.

import ./beach { Beach }
import ./cliff { Cliff }

// The most blows in one dig.
export const max_blows = 1000

// How far a digger can reach, both up from the beach and in from the front of the cliff.
const arms_reach = 2000

// Why a dig was refused. The first two are impossible input, and the rest depend on the shore.
pub type DigRefusal =
  | no_such_course
  | blows_out_of_range
  | nowhere_to_stand
  | below_the_beach
  | out_of_reach

// Returns the first reason not to dig at course `index`, with the sea at `water`.
pub fn refusal(cliff: Cliff, beach: Beach, water: Int, index: Int, blows: Int) -> DigRefusal? {
  course = cliff.courses.get(index) else return :no_such_course
  if not 1 <= blows <= max_blows { return :blows_out_of_range }

  foot = beach.foot()
  if foot <= water { return :nowhere_to_stand }
  if course.base < foot { return :below_the_beach }
  if course.top - foot > arms_reach { return :out_of_reach }
  if course.face - cliff.front() > arms_reach { :out_of_reach } else { none }
}

// Rock that overhangs above a ledge, when there's a notch under that ledge.

import ../cliff { Fall, Layer }
import ../tide { Shore }
import ../units { Length }
import ./samples { faces, far_out, shower, slope, slumps, unsupported }

fn bed(max_overhang: Length, wetness_limit: Length?) -> Layer {
  Layer { thickness: 250, hardness: 50, max_overhang, wetness_limit, breaks_into: :mud }
}

// Returns the second shower's falls, and the faces that it leaves. By then the notch under the
// ledge is 600 deep, and the clay between the ledge and the sandstone has gone back by 300.
fn after_two_showers(ledge_may_jut: Length, sandstone_may_jut: Length) -> (List<Fall>, List<Int>) {
  var shore = Shore.new(
    [bed(200, 20), bed(ledge_may_jut, none), bed(300, 40), bed(sandstone_may_jut, none)],
    slope,
    [],
  )
  _ = shore.pass_tide(far_out, shower)
  falls = shore.pass_tide(far_out, shower).falls
  (falls, faces(shore))
}

test "a notch under a ledge that stands doesn't bring down the rock above it" {
  (falls, left) = after_two_showers(ledge_may_jut: 1200, sandstone_may_jut: each(500, 300))
  expect falls == slumps([0, 2])
  expect left == [600, 0, 300, 0]
}

test "rock above a ledge falls when it juts too far beyond a cut between them" {
  (falls, left) = after_two_showers(ledge_may_jut: 1200, sandstone_may_jut: 299)
  expect falls == slumps([0, 2]) + [unsupported(3, 300)]
  expect left == [600, 0, 300, 300]
}

test "a ledge that falls shields nothing" {
  (falls, left) = after_two_showers(ledge_may_jut: 599, sandstone_may_jut: 500)
  expect falls == slumps([0, 2]) + [unsupported(1, 600), unsupported(3, 300)]
  expect left == [600, 600, 300, 300]
}

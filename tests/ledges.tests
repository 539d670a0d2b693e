// Rock that overhangs above a ledge, when there's a notch under that ledge.

import ../beach { Slope }
import ../cliff { Fall, Layer }
import ../sea { Tide, Weather }
import ../tide { Shore }
import ../units { Length }

fn bed(max_overhang: Length, wetness_limit: Length?) -> Layer {
  Layer { thickness: 250, hardness: 50, max_overhang, wetness_limit, breaks_into: :mud }
}

// Returns the second shower's falls, and the faces that it leaves. By then the notch under the
// ledge is 600 deep, and the clay between the ledge and the sandstone has gone back by 300.
fn after_two_showers(ledge_may_jut: Length, sandstone_may_jut: Length) -> (List<Fall>, List<Int>) {
  var shore = Shore.new(
    [bed(200, 20), bed(ledge_may_jut, none), bed(300, 40), bed(sandstone_may_jut, none)],
    Slope { width: 30_000, drop: 1500, sand: 0 },
    [],
  )
  tide = Tide { high: -2000, low: -2000 }
  shower = Weather { waves: 0, rain: 30, drying: 0 }
  _ = shore.pass_tide(tide, shower)
  falls = shore.pass_tide(tide, shower).falls
  (falls, shore.courses().map(course => course.face))
}

const slumps: List<Fall> = [
  Fall { course: 0, depth: 300, cause: :soaked },
  Fall { course: 2, depth: 300, cause: :soaked },
]

test "a notch under a ledge that stands doesn't bring down the rock above it" {
  (falls, faces) = after_two_showers(ledge_may_jut: 1200, sandstone_may_jut: each(500, 300))
  expect falls == slumps
  expect faces == [600, 0, 300, 0]
}

test "rock above a ledge falls when it juts too far beyond a cut between them" {
  (falls, faces) = after_two_showers(ledge_may_jut: 1200, sandstone_may_jut: 299)
  expect falls == slumps + [Fall { course: 3, depth: 300, cause: :unsupported }]
  expect faces == [600, 0, 300, 300]
}

test "a ledge that falls shields nothing" {
  (falls, faces) = after_two_showers(ledge_may_jut: 599, sandstone_may_jut: 500)
  expect falls
    == slumps + [
      Fall { course: 1, depth: 600, cause: :unsupported },
      Fall { course: 3, depth: 300, cause: :unsupported },
    ]

  expect faces == [600, 600, 300, 300]
}

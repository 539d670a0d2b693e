// A cliff that the sea doesn't leave.

import ../beach { Slope }
import ../cliff { Fall, Layer }
import ../fossil { Fossil }
import ../sea { Tide, Weather }
import ../tide { Shore }
import ./samples { ammonite, clay, faces, ids, slope, slumps, wetness }

const layers = [Layer { ..clay, wetness_limit: 90 }]

fn falls_in_rain(edit shore: Shore, low: Int, rain: Int, drying: Int = 0) -> List<Fall> {
  shore.pass_tide(Tide { high: 5000, low }, Weather { waves: 0, rain, drying }).falls
}

test "a shower does nothing to a cliff that's under the sea" {
  var shore = Shore.new(layers, slope, [])
  expect falls_in_rain(edit shore, low: 4000, rain: 100) == []
  expect faces(shore) == [0, 0, 0, 0] and wetness(shore) == [0, 0, 0, 0]
}

test "rain reaches a course until low water is level with its top" {
  var level = Shore.new(layers, slope, [])
  expect falls_in_rain(edit level, low: 500, rain: 100) == slumps([2, 3])
  expect faces(level) == [0, 0, 300, 300] and wetness(level) == [0, 0, 0, 0]

  var lower = Shore.new(layers, slope, [])
  expect falls_in_rain(edit lower, low: 499, rain: 100) == slumps([1, 2, 3])
  expect faces(lower) == [0, 300, 300, 300]
}

test "a course under the sea keeps its wetness, less the drying" {
  var shore = Shore.new(layers, slope, [])
  _ = falls_in_rain(edit shore, low: -2000, rain: 80)
  expect wetness(shore) == [80, 80, 80, 80]

  expect falls_in_rain(edit shore, low: 4000, rain: 100, drying: 10) == []
  expect wetness(shore) == [70, 70, 70, 70]

  expect falls_in_rain(edit shore, low: -2000, rain: 21) == slumps([0, 1, 2, 3])
  expect faces(shore) == [300, 300, 300, 300]
}

test "until the first tide, the sea is level with a beach that has no drop" {
  var shore = Shore.new([clay], Slope { ..slope, drop: 0 }, [
    Fossil { ..ammonite, id: 1, height: 0 },
    Fossil { ..ammonite, id: 2, height: 1 },
    Fossil { ..ammonite, id: 3, height: 0, depth: 1 },
  ])
  expect ids(shore.finds()) == [2]
  expect shore.collect(1) fails :under_water

  // This one is under the water too.
  expect shore.collect(3) fails :covered
  expect shore.dig(1, 1) fails :nowhere_to_stand
}

// Digging at the cliff between tides.

import ../beach { Slope }
import ../cliff { Layer }
import ../fossil { Fossil, Record }
import ../sea { Tide }
import ../tide { Dig, Shore }
import ./samples {
  ammonite, clay, faces, far_out, foot, in_cliff, on_beach, shower, slope, still, storm, surfaces,
  surge, unsupported, wetness, worn_away,
}

const chalk = Layer { ..clay, thickness: 2500, hardness: 1, max_overhang: 10_000 }

// The third blow at course 1 of the clay reaches it.
const in_the_way = Fossil { ..ammonite, height: 300, depth: 50 }

fn quiet(blows: Int) -> Dig { Dig { blows, falls: [], hits: [] } }

fn hitting(blows: Int, hits: [Record]) -> Dig { Dig { blows, falls: [], hits } }

test "a dig undercuts the rock above until it falls, with a fossil that it never hit" {
  var shore = Shore.new([clay], slope, [Fossil { ..ammonite, height: 900, depth: 100 }])
  expect shore.dig(1, 10) == quiet(10)
  expect faces(shore) == [0, 200, 0, 0] and foot(shore) == 0

  expect shore.dig(1, 10)
    == Dig { blows: 1, falls: [unsupported(2, 220), unsupported(3, 220)], hits: [] }
  expect foot(shore) == 115 and shore.finds() == [on_beach(-900, 87, wear: 2)]
  expect shore.dig(0, 10) fails :below_the_beach
}

test "a dig stops when it hits a fossil, which can then be collected from the cliff" {
  var shore = Shore.new([clay], slope, [in_the_way])
  hit = in_cliff(50, 300, wear: 200)
  expect shore.dig(1, 100) == hitting(3, [hit])
  expect shore.finds() == [hit] and shore.collect(1) == hit
  expect shore.dig(1, 2) == quiet(2)
}

test "a fossil that's left is hit again until it drops out, and its fall adds to its wear" {
  var shore = Shore.new([clay], slope, [in_the_way])
  expect shore.dig(1, 100) == hitting(3, [in_cliff(50, 300, wear: 200)])
  expect shore.dig(1, 100) == hitting(1, [in_cliff(50, 300, wear: 400)])
  expect shore.dig(1, 100) == hitting(1, [on_beach(-950, -28, wear: 601)])
}

test "one blow can hit several fossils, and wear a soft one away in the cliff" {
  var shore = Shore.new([clay], slope, [
    Fossil { ..in_the_way, id: 9, depth: 60 },
    Fossil { ..ammonite, id: 4, hardness: 6, height: 400, depth: 41 },
    Fossil { ..in_the_way, id: 5, depth: 61 },
    Fossil { ..ammonite, id: 6, height: 210, depth: 0 },
  ])
  hit = in_cliff(60, 300, wear: 200, id: 9)
  expect shore.dig(1, 100) == hitting(3, [hit, worn_away(id: 4)])
  expect shore.record(5) == in_cliff(61, 300, wear: 0, id: 5)
  expect shore.finds() == [hit, in_cliff(0, 210, wear: 0, id: 6)]
  expect shore.collect(4) fails :lost
}

test "a fossil that another course holds isn't hit once the face is past it, and keeps its wear" {
  var shore = Shore.new([clay], slope, [Fossil { ..ammonite, height: 230, depth: 0 }])
  expect shore.dig(1, 5) == hitting(1, [in_cliff(0, 230, wear: 200)])
  expect shore.dig(1, 5) == hitting(1, [in_cliff(0, 230, wear: 400)])
  expect shore.dig(1, 5) == quiet(5)
  expect shore.record(1) == in_cliff(0, 230, wear: 400)

  _ = shore.pass_tide(surge, storm)
  expect shore.record(1) == on_beach(-1000, 22, wear: 400)
  expect shore.collect(1) fails :covered
}

test "one blow at a ledge can bring down the rock that it shielded, and dries nothing" {
  bed = Layer { ..clay, thickness: 250, hardness: 50 }
  var shore = Shore.new(
    [
      Layer { ..bed, max_overhang: 200, wetness_limit: 20 },
      Layer { ..bed, max_overhang: 1200 },
      Layer { ..bed, max_overhang: 300, wetness_limit: 40 },
      Layer { ..bed, max_overhang: 500 },
    ],
    slope,
    [],
  )
  for _ in 0..2 { _ = shore.pass_tide(far_out, shower) }
  expect faces(shore) == [600, 0, 300, 0]

  expect shore.dig(1, 1000) == Dig { blows: 1, falls: [unsupported(3, 300)], hits: [] }
  expect faces(shore) == [600, 2, 300, 300]
  expect wetness(shore) == [0, 60, 0, 60]
}

test "a dig stops when its own spoil has buried the course" {
  var shore = Shore.new([chalk], slope, [])
  expect shore.dig(0, 1000) == quiet(3) and foot(shore) == 25
  expect shore.dig(0, 1000) fails :below_the_beach
}

test "a dig stops when the face has gone out of reach" {
  var shore = Shore.new([chalk], slope, [])
  expect shore.dig(4, 1000) == quiet(21)
  expect faces(shore)[4] == 2100 and foot(shore) == 475
  expect shore.dig(4, 1000) fails :out_of_reach
}

test "the beach follows the cliff after each blow, and the spoil rolls down it" {
  var shore =
    Shore.new([Layer { ..chalk, thickness: 250 }], Slope { width: 2000, drop: 3000, sand: 0 }, [])
  expect shore.dig(0, 1000) == quiet(20)
  expect surfaces(shore) == [-2525, -1500, 0, 25]
}

test "a dig is refused for the first reason that applies" {
  var lower = Shore.new([chalk], Slope { ..slope, sand: 49 }, [])
  expect lower.dig(7, 1) fails :out_of_reach

  var shore = Shore.new([chalk], Slope { ..slope, sand: 50 }, [])
  expect foot(shore) == 0
  expect shore.dig(8, 1) fails :out_of_reach

  _ = shore.pass_tide(Tide { high: 0, low: 0 }, still)
  expect shore.dig(8, 1) fails :nowhere_to_stand
  expect shore.dig(7, 0) fails :blows_out_of_range
  expect shore.dig(7, 1001) fails :blows_out_of_range
  expect shore.dig(10, 0) fails :no_such_course
  expect shore.dig(-1, 1) fails :no_such_course

  _ = shore.pass_tide(Tide { high: -1, low: -1 }, still)
  expect shore.dig(7, 1) == quiet(1)
  expect faces(shore) == [0, 0, 0, 0, 0, 0, 0, 100, 0, 0]
}

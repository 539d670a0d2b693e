// Fossils that lie in more than one course of the cliff.

import ../beach { Slope }
import ../cliff { Layer }
import ../fossil { Fossil, Record, Spot }
import ../sea { Tide, Weather }
import ../tide { Shore }

const limestone = Layer {
  thickness: 1000,
  hardness: 100,
  max_overhang: 300,
  wetness_limit: none,
  breaks_into: :boulders,
}

const clay = Layer {
  thickness: 1000,
  hardness: 5,
  max_overhang: 200,
  wetness_limit: 40,
  breaks_into: :mud,
}

const shale = Layer {
  thickness: 500,
  hardness: 5,
  max_overhang: 200,
  wetness_limit: none,
  breaks_into: :pebbles,
}

const slope = Slope { width: 30_000, drop: 1500, sand: 200 }
const springs = Tide { high: 1000, low: -2000 }
const downpour = Weather { waves: 0, rain: 50, drying: 0 }

fn ammonite(height: Int, depth: Int, size: Int, id: Int = 7) -> Fossil {
  Fossil { id, layer: 0, height, depth, size, grams: 9000, hardness: 50 }
}

fn in_cliff(distance: Int, height: Int, id: Int = 7) -> Record {
  Record { id, layer: 0, wear: 0, place: :in_cliff(Spot { distance, height }) }
}

fn faces(shore: Shore) -> List<Int> { shore.courses().map(course => course.face) }

test "a fossil that's partly under the beach, and otherwise in standing rock, is covered" {
  var shore = Shore.new(
    [Layer { ..shale, thickness: 250, hardness: 10 }, limestone],
    Slope { ..slope, drop: 0, sand: 400 },
    [ammonite(height: 200, depth: 20, size: 150)],
  )
  finds = shore.pass_tide(
    Tide { ..springs, high: 2000 },
    Weather { waves: 1000, rain: 0, drying: 0 },
  ).finds
  expect faces(shore)[..2] == [50, 5] and shore.ground().last()?.surface == 295
  expect finds == []
  expect shore.collect(7) fails :covered
}

test "a fossil whose top is bared on a ledge is a find" {
  var shore = Shore.new([limestone, clay], slope, [ammonite(height: 900, depth: 100, size: 150)])
  finds = shore.pass_tide(springs, downpour).finds
  expect faces(shore) == [0, 0, 0, 0, 300, 300, 300, 300]
  expect finds == [in_cliff(100, 900)]
  expect shore.collect(7) == in_cliff(100, 900)
}

test "a fossil shows by a millimetre of overlap, once the face is at its seaward edge" {
  var shore = Shore.new([limestone, clay], slope, [
    ammonite(height: 850, depth: 100, size: 150, id: 1),
    ammonite(height: 851, depth: 100, size: 150, id: 2),
    ammonite(height: 900, depth: 300, size: 150, id: 3),
    ammonite(height: 900, depth: 301, size: 150, id: 4),
  ])
  expect shore.pass_tide(springs, downpour).finds
    == [in_cliff(100, 851, id: 2), in_cliff(300, 900, id: 3)]
  expect shore.collect(1) fails :covered
  expect shore.collect(4) fails :covered
}

test "a fossil in three courses is a find when only the middle one has gone back" {
  var shore = Shore.new(
    [Layer { ..limestone, thickness: 250 }, Layer { ..clay, thickness: 250 }, limestone],
    slope,
    [ammonite(height: 200, depth: 100, size: 400)],
  )
  finds = shore.pass_tide(springs, downpour).finds
  expect faces(shore) == [0, 300, 0, 0, 0, 0]
  expect finds == [in_cliff(100, 200)]
}

test "a fossil whose top shows is under water until its underside is clear" {
  var shore = Shore.new([limestone, clay], slope, [ammonite(height: 900, depth: 100, size: 150)])
  expect shore.pass_tide(Tide { ..springs, low: 900 }, downpour).finds == []
  expect shore.collect(7) fails :under_water
}

test "the part of a fossil that's above the top of the cliff doesn't show" {
  fossils = [ammonite(height: 999, depth: 0, size: 300)]
  expect Shore.new([limestone], Slope { ..slope, drop: 0, sand: 999 }, fossils).finds().size == 1
  expect Shore.new([limestone], Slope { ..slope, drop: 0, sand: 1000 }, fossils).finds() == []
}

// Fossils that lie in more than one course of the cliff.

import ../beach { Slope }
import ../cliff { Layer }
import ../fossil { Fossil, Record, Spot }
import ../sea { Tide, Weather }
import ../tide { Shore }

const limestone = Layer {
  thickness: 1000,
  hardness: 100,
  max_overhang: 300,
  wetness_limit: none,
  breaks_into: :boulders,
}

const clay = Layer {
  thickness: 1000,
  hardness: 5,
  max_overhang: 200,
  wetness_limit: 40,
  breaks_into: :mud,
}

const shale = Layer {
  thickness: 500,
  hardness: 5,
  max_overhang: 200,
  wetness_limit: none,
  breaks_into: :pebbles,
}

const slope = Slope { width: 30_000, drop: 1500, sand: 200 }
const springs = Tide { high: 1000, low: -2000 }
const storm = Weather { waves: 2000, rain: 0, drying: 0 }
const downpour = Weather { waves: 0, rain: 50, drying: 0 }

fn ammonite(height: Int, depth: Int, size: Int, id: Int = 7) -> Fossil {
  Fossil { id, layer: 0, height, depth, size, grams: 9000, hardness: 50 }
}

fn in_cliff(distance: Int, height: Int, id: Int = 7) -> Record {
  Record { id, layer: 0, wear: 0, place: :in_cliff(Spot { distance, height }) }
}

fn on_beach(distance: Int, height: Int, wear: Int, id: Int = 7) -> Record {
  Record { id, layer: 0, wear, place: :on_beach(Spot { distance, height }) }
}

fn faces(shore: Shore) -> List<Int> { shore.courses().map(course => course.face) }

test "a fossil that's partly under the beach, and otherwise in standing rock, is covered" {
  var shore = Shore.new(
    [Layer { ..shale, thickness: 250, hardness: 10 }, limestone],
    Slope { ..slope, drop: 0, sand: 400 },
    [ammonite(height: 200, depth: 20, size: 150)],
  )
  finds = shore.pass_tide(
    Tide { ..springs, high: 2000 },
    Weather { waves: 1000, rain: 0, drying: 0 },
  ).finds
  expect faces(shore)[..2] == [50, 5] and shore.ground().last()?.surface == 295
  expect finds == []
  expect shore.collect(7) fails :covered
}

test "a fossil whose top is bared on a ledge is a find" {
  var shore = Shore.new([limestone, clay], slope, [ammonite(height: 900, depth: 100, size: 150)])
  finds = shore.pass_tide(springs, downpour).finds
  expect faces(shore) == [0, 0, 0, 0, 300, 300, 300, 300]
  expect finds == [in_cliff(100, 900)]
  expect shore.collect(7) == in_cliff(100, 900)
}

test "a fossil shows by a millimetre of overlap, once the face is at its seaward edge" {
  var shore = Shore.new([limestone, clay], slope, [
    ammonite(height: 850, depth: 100, size: 150, id: 1),
    ammonite(height: 851, depth: 100, size: 150, id: 2),
    ammonite(height: 900, depth: 300, size: 150, id: 3),
    ammonite(height: 900, depth: 301, size: 150, id: 4),
  ])
  expect shore.pass_tide(springs, downpour).finds
    == [in_cliff(100, 851, id: 2), in_cliff(300, 900, id: 3)]
  expect shore.collect(1) fails :covered
  expect shore.collect(4) fails :covered
}

test "a fossil in three courses is a find when only the middle one has gone back" {
  var shore = Shore.new(
    [Layer { ..limestone, thickness: 250 }, Layer { ..clay, thickness: 250 }, limestone],
    slope,
    [ammonite(height: 200, depth: 100, size: 400)],
  )
  finds = shore.pass_tide(springs, downpour).finds
  expect faces(shore) == [0, 300, 0, 0, 0, 0]
  expect finds == [in_cliff(100, 200)]
}

test "a fossil whose top shows is under water until its underside is clear" {
  var shore = Shore.new([limestone, clay], slope, [ammonite(height: 900, depth: 100, size: 150)])
  expect shore.pass_tide(Tide { ..springs, low: 900 }, downpour).finds == []
  expect shore.collect(7) fails :under_water
}

test "the part of a fossil that's above the top of the cliff doesn't show" {
  fossils = [ammonite(height: 999, depth: 0, size: 300)]
  expect Shore.new([limestone], Slope { ..slope, drop: 0, sand: 999 }, fossils).finds().size == 1
  expect Shore.new([limestone], Slope { ..slope, drop: 0, sand: 1000 }, fossils).finds() == []
}

test "a fossil hangs unworn from the layer above, and then lands with that layer's debris" {
  var shore = Shore.new([shale, limestone], slope, [ammonite(height: 490, depth: 50, size: 200)])
  first = shore.pass_tide(springs, storm).finds
  expect faces(shore) == [270, 270, 13, 13, 13, 13]
  expect first == [in_cliff(50, 490)]

  second = shore.pass_tide(springs, storm).finds
  expect faces(shore).all(face => face == 557)
  expect second == [on_beach(-950, 174, wear: 19)]
}

test "a fossil drops out in a tide that takes nothing from its lowest course" {
  var shore = Shore.new(
    [Layer { ..shale, thickness: 250 }, Layer { ..clay, hardness: 100, max_overhang: 300 }],
    slope,
    [ammonite(height: 200, depth: 50, size: 200)],
  )
  expect shore.pass_tide(springs, storm).finds == [in_cliff(50, 200)]
  expect faces(shore) == [270, 13, 13, 13, 13]

  foot = shore.ground().last() else panic("there's always a beach")
  _ = shore.pass_tide(springs, downpour)
  expect faces(shore) == [270, 313, 313, 313, 313]

  // It's in the middle of the first 75 of clay that fell.
  expect shore.record(7)?.place == :on_beach(Spot { distance: -950, height: foot.surface + 37 })
}

test "a course holds a fossil by a millimetre either way, but not by touching it" {
  var shore = Shore.new([shale, limestone], slope, [
    ammonite(height: 300, depth: 50, size: 200, id: 1),
    ammonite(height: 301, depth: 50, size: 200, id: 2),
    ammonite(height: 499, depth: 3, size: 10, id: 3),
    ammonite(height: 499, depth: 4, size: 10, id: 4),
  ])
  _ = shore.pass_tide(springs, storm)
  expect faces(shore) == [270, 270, 13, 13, 13, 13]
  expect shore.record(1)?.place is some(:on_beach(_))
    and shore.record(2) == in_cliff(50, 301, id: 2)
  expect shore.record(3)?.place is some(:on_beach(_)) and shore.record(4) == in_cliff(4, 499, id: 4)
}

test "the part of a fossil that's above the top of the cliff doesn't hold it" {
  var shore = Shore.new([clay], slope, [
    ammonite(height: 999, depth: 5000, size: 300, id: 1),
    ammonite(height: 999, depth: 0, size: 300, id: 2),
  ])
  finds = shore.pass_tide(springs, downpour).finds
  expect faces(shore).all(face => face == 300)
  expect finds == [on_beach(-1000, 412, wear: 1, id: 2)]
  expect shore.record(1) == in_cliff(5000, 999, id: 1)
  expect shore.collect(1) fails :covered
}

test "a fossil that several courses let go at once lands with the lowest of them" {
  var shore = Shore.new([clay], slope, [ammonite(height: 490, depth: 0, size: 300)])

  // It lies in the upper three courses. One course of 75 fell before those, onto a beach at 150.
  expect shore.pass_tide(springs, downpour).finds == [on_beach(-1000, 150 + 75 + 37, wear: 0)]
}

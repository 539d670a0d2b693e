// Fossils that lie in more than one course of the cliff.

import ../beach { Slope }
import ../cliff { Layer }
import ../fossil { Fossil, Spot }
import ../sea { Tide, Weather }
import ../tide { Shore }
import ./samples {
  ammonite, clay, downpour, faces, foot, in_cliff, limestone, on_beach, sandy_slope, slope,
  slumping_clay, springs, storm, surge,
}

const flint = Layer { ..limestone, thickness: 1000, hardness: 100, max_overhang: 300 }
const shale = Layer { ..clay, thickness: 500, breaks_into: :pebbles }
const nautilus = Fossil { ..ammonite, grams: 9000, hardness: 50 }

test "a fossil that's partly under the beach, and otherwise in standing rock, is covered" {
  var shore = Shore.new(
    [Layer { ..shale, thickness: 250, hardness: 10 }, flint],
    Slope { ..slope, drop: 0, sand: 400 },
    [Fossil { ..nautilus, height: 200, depth: 20, size: 150 }],
  )
  finds = shore.pass_tide(surge, Weather { ..storm, waves: 1000 }).finds
  expect faces(shore)[..2] == [50, 5] and foot(shore) == 295
  expect finds == []
  expect shore.collect(1) fails :covered
}

test "a fossil whose top is bared on a ledge is a find" {
  var shore = Shore.new([flint, slumping_clay], sandy_slope, [
    Fossil { ..nautilus, height: 900, depth: 100, size: 150 },
  ])
  finds = shore.pass_tide(springs, downpour).finds
  expect faces(shore) == [0, 0, 0, 0, 300, 300, 300, 300]
  expect finds == [in_cliff(100, 900)]
  expect shore.collect(1) == in_cliff(100, 900)
}

test "a fossil shows by a millimetre of overlap, once the face is at its seaward edge" {
  var shore = Shore.new([flint, slumping_clay], sandy_slope, [
    Fossil { ..nautilus, id: 1, height: 850, depth: 100, size: 150 },
    Fossil { ..nautilus, id: 2, height: 851, depth: 100, size: 150 },
    Fossil { ..nautilus, id: 3, height: 900, depth: 300, size: 150 },
    Fossil { ..nautilus, id: 4, height: 900, depth: 301, size: 150 },
  ])
  expect shore.pass_tide(springs, downpour).finds
    == [in_cliff(100, 851, id: 2), in_cliff(300, 900, id: 3)]
  expect shore.collect(1) fails :covered
  expect shore.collect(4) fails :covered
}

test "a fossil in three courses is a find when only the middle one has gone back" {
  var shore = Shore.new(
    [Layer { ..flint, thickness: 250 }, Layer { ..slumping_clay, thickness: 250 }, flint],
    sandy_slope,
    [Fossil { ..nautilus, height: 200, depth: 100, size: 400 }],
  )
  finds = shore.pass_tide(springs, downpour).finds
  expect faces(shore) == [0, 300, 0, 0, 0, 0]
  expect finds == [in_cliff(100, 200)]
}

test "a fossil whose top shows is under water until its underside is clear" {
  var shore = Shore.new([flint, slumping_clay], sandy_slope, [
    Fossil { ..nautilus, height: 900, depth: 100, size: 150 },
  ])
  expect shore.pass_tide(Tide { ..springs, low: 900 }, downpour).finds == []
  expect shore.collect(1) fails :under_water
}

test "the part of a fossil that's above the top of the cliff doesn't show" {
  fossils = [Fossil { ..nautilus, height: 999, depth: 0, size: 300 }]
  expect Shore.new([flint], Slope { ..slope, drop: 0, sand: 999 }, fossils).finds().size == 1
  expect Shore.new([flint], Slope { ..slope, drop: 0, sand: 1000 }, fossils).finds() == []
}

test "a fossil hangs unworn from the layer above, and then lands with that layer's debris" {
  var shore = Shore.new([shale, flint], sandy_slope, [
    Fossil { ..nautilus, height: 490, depth: 50, size: 200 },
  ])
  first = shore.pass_tide(springs, storm).finds
  expect faces(shore) == [270, 270, 13, 13, 13, 13]
  expect first == [in_cliff(50, 490)]

  second = shore.pass_tide(springs, storm).finds
  expect faces(shore).all(face => face == 557)
  expect second == [on_beach(-950, 174, wear: 19)]
}

test "a fossil drops out in a tide that takes nothing from its lowest course" {
  var shore = Shore.new(
    [
      Layer { ..shale, thickness: 250 },
      Layer { ..slumping_clay, hardness: 100, max_overhang: 300 },
    ],
    sandy_slope,
    [Fossil { ..nautilus, height: 200, depth: 50, size: 200 }],
  )
  expect shore.pass_tide(springs, storm).finds == [in_cliff(50, 200)]
  expect faces(shore) == [270, 13, 13, 13, 13]

  beach = foot(shore) else panic("there's always a beach")
  _ = shore.pass_tide(springs, downpour)
  expect faces(shore) == [270, 313, 313, 313, 313]

  // It's in the middle of the first 75 of clay that fell.
  expect shore.record(1)?.place == :on_beach(Spot { distance: -950, height: beach + 37 })
}

test "a course holds a fossil by a millimetre either way, but not by touching it" {
  var shore = Shore.new([shale, flint], sandy_slope, [
    Fossil { ..nautilus, id: 1, height: 300, depth: 50, size: 200 },
    Fossil { ..nautilus, id: 2, height: 301, depth: 50, size: 200 },
    Fossil { ..nautilus, id: 3, height: 499, depth: 3, size: 10 },
    Fossil { ..nautilus, id: 4, height: 499, depth: 4, size: 10 },
  ])
  _ = shore.pass_tide(springs, storm)
  expect faces(shore) == [270, 270, 13, 13, 13, 13]
  expect shore.record(1)?.place is some(:on_beach(_))
    and shore.record(2) == in_cliff(50, 301, id: 2)
  expect shore.record(3)?.place is some(:on_beach(_)) and shore.record(4) == in_cliff(4, 499, id: 4)
}

test "the part of a fossil that's above the top of the cliff doesn't hold it" {
  var shore = Shore.new([slumping_clay], sandy_slope, [
    Fossil { ..nautilus, id: 1, height: 999, depth: 5000, size: 300 },
    Fossil { ..nautilus, id: 2, height: 999, depth: 0, size: 300 },
  ])
  finds = shore.pass_tide(springs, downpour).finds
  expect faces(shore).all(face => face == 300)
  expect finds == [on_beach(-1000, 412, wear: 1, id: 2)]
  expect shore.record(1) == in_cliff(5000, 999)
  expect shore.collect(1) fails :covered
}

test "a fossil that several courses let go at once lands with the lowest of them" {
  var shore = Shore.new([slumping_clay], sandy_slope, [
    Fossil { ..nautilus, height: 490, depth: 0, size: 300 },
  ])

  // It lies in the upper three courses. One course of 75 fell before those, onto a beach at 150.
  expect shore.pass_tide(springs, downpour).finds == [on_beach(-1000, 150 + 75 + 37, wear: 0)]
}

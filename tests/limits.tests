// Where the rules give an answer that could mislead a class. The owner has chosen to keep each of
// these, and README.md warns of them.

import ../beach { Slope }
import ../cliff { Layer }
import ../fossil { Fossil, Record }
import ../sea { Tide, Weather }
import ../tide { Shore }
import ./samples {
  ammonite, clay, faces, far_out, foot, in_cliff, on_beach, shower, slope, slumps, still, storm,
  surfaces, surge,
}

const tall_clay = Layer { ..clay, thickness: 3000 }

test "a new strip starts bare, which opens a trench and uncovers a fossil" {
  var shore = Shore.new([tall_clay], Slope { ..slope, sand: 1500 }, [
    Fossil { ..ammonite, height: 600, depth: 1000, size: 100 },
  ])
  tide = Tide { high: 3500, low: -2000 }
  swell = Weather { ..still, waves: 1000 }
  for _ in 0..9 { _ = shore.pass_tide(tide, swell) }
  expect faces(shore).all(face => face == 900) and foot(shore) == 2245
  expect shore.collect(1) fails :covered

  expect shore.pass_tide(tide, swell).finds == [in_cliff(1000, 600)]
  expect faces(shore).all(face => face == 1000)
  expect surfaces(shore).size == 31 and surfaces(shore).last_items(2) == [2135, 190]
}

test "a falling fossil lands by the new foot, inland of where it was buried" {
  var shore = Shore.new([Layer { ..clay, hardness: 1 }], slope, [
    Fossil { ..ammonite, height: 100, grams: 200_000 },
  ])
  expect shore.pass_tide(surge, Weather { ..still, waves: 4000 }).finds == []
  expect faces(shore) == [3500, 3500, 3500, 3500]
  expect shore.record(1) == on_beach(2000, 100)
}

test "the spoil of one blow turns all of its strip's sand to mud" {
  var shore = Shore.new([clay], Slope { ..slope, sand: 400 }, [])
  _ = shore.dig(2, 1)
  [beside, last] = shore.ground().last_items(2) else panic("the beach has 30 strips")
  expect last.surface == 355 and last.sand == 0 and last.mud == 405
  expect beside.surface == 300
}

test "gentle waves build a bank that shelters the cliff until a storm" {
  var shore = Shore.new([tall_clay], Slope { ..slope, sand: 400 }, [])
  for tides in [30, 100] {
    for _ in 0..tides { _ = shore.pass_tide(surge, Weather { ..still, waves: 600 }) }
    expect surfaces(shore).last_items(4) == [200, 1748, 300, -50] and faces(shore)[0] == 399
  }

  _ = shore.pass_tide(surge, storm)
  expect surfaces(shore).last_items(4) == [0, 1548, 174, 237] and faces(shore)[0] == 539
}

test "a course slumps only once in a tide, however hard it rains" {
  var shore = Shore.new([Layer { ..clay, wetness_limit: 90 }], slope, [])
  rain = each(1000, 100)
  expect shore.pass_tide(far_out, Weather { ..still, rain }).falls == slumps([0, 1, 2, 3])
  expect faces(shore) == [300, 300, 300, 300] and foot(shore) == 250
}

test "a fossil on the beach can reach into the rock at the foot, and still be a find" {
  var shore = Shore.new(
    [Layer { ..clay, thickness: 2000 }, Layer { ..clay, thickness: 250, wetness_limit: 20 }],
    slope,
    [Fossil { ..ammonite, layer: 1, depth: 990, size: 200 }],
  )
  for _ in 0..4 { _ = shore.pass_tide(far_out, shower) }
  expect faces(shore) == [0, 0, 0, 0, 0, 0, 0, 0, 1200]
  expect shore.finds() == [Record { ..on_beach(-10, 212, wear: 5), layer: 1 }]
}

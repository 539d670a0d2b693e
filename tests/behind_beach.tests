// Fossils that drop out of the cliff from behind the beach, or from just above it.

import ../beach { Slope }
import ../cliff { Layer }
import ../fossil { Fossil, Record, Spot }
import ../sea { Tide, Weather }
import ../tide { Shore }

const shale = Layer {
  thickness: 1000,
  hardness: 5,
  max_overhang: 200,
  wetness_limit: none,
  breaks_into: :mud,
}

const clay = Layer { ..shale, wetness_limit: 20 }

const ammonite = Fossil {
  id: 1,
  layer: 0,
  height: 0,
  depth: 0,
  size: 50,
  grams: 20_000,
  hardness: 30,
}

fn on_beach(distance: Int, height: Int, wear: Int = 0, id: Int = 1) -> Record {
  Record { id, layer: 0, wear, place: :on_beach(Spot { distance, height }) }
}

fn finds_after_storm(edit shore: Shore) -> List<Record> {
  shore.pass_tide(
    Tide { high: 2000, low: -2000 },
    Weather { waves: 2000, rain: 0, drying: 0 },
  ).finds
}

fn finds_after_shower(edit shore: Shore) -> List<Record> {
  shore.pass_tide(Tide { high: -2000, low: -2000 }, Weather { waves: 0, rain: 30, drying: 0 }).finds
}

test "a fossil that's cut out from behind the beach stays buried" {
  var shore = Shore.new([shale], Slope { width: 1000, drop: 0, sand: 1000 }, [
    Fossil { ..ammonite, size: 200 },
  ])
  expect finds_after_storm(edit shore) == []
  expect shore.record(1) == on_beach(-1000, 0)
  expect shore.collect(1) fails :covered
}

test "a fossil that's just below the beach stays at the foot, and one that's level with it rolls" {
  soft = Fossil { ..ammonite, hardness: 1 }
  var shore = Shore.new([clay], Slope { width: 2000, drop: 2000, sand: 1100 }, [
    Fossil { ..soft, height: 99 },
    Fossil { ..soft, id: 2, height: 100 },
  ])
  expect shore.ground().last()?.surface == 100
  expect finds_after_shower(edit shore) == [on_beach(-1000, 99)]
  expect shore.record(2) == on_beach(-2000, -863, wear: 96, id: 2)
}

test "a fossil lands no higher than it was buried, even if its debris does" {
  soft = Fossil { ..ammonite, hardness: 1 }
  var shore = Shore.new(
    [Layer { ..clay, thickness: 250 }],
    Slope { width: 2000, drop: 0, sand: 100 },
    [Fossil { ..soft, size: 100, height: 110 }, Fossil { ..soft, id: 2, size: 40, height: 200 }],
  )
  expect finds_after_shower(edit shore)
    == [on_beach(-1000, 110), on_beach(-1000, 137, wear: 6, id: 2)]
}

test "a buried fossil is left in the strip that was at the foot, though the beach gains another" {
  var shore = Shore.new(
    [Layer { ..shale, thickness: 250, hardness: 1 }],
    Slope { width: 1000, drop: 0, sand: 500 },
    [Fossil { ..ammonite, height: 100, depth: 1200 }],
  )
  _ = finds_after_storm(edit shore)
  expect shore.courses()[0].face == 1500 and shore.ground().size == 2
  expect shore.record(1) == on_beach(-800, 100)
  expect shore.collect(1) fails :covered
}

test "a storm that cuts a fossil out can also scour down to it, and then drag and wear it" {
  var shore = Shore.new(
    [Layer { ..shale, thickness: 100 }],
    Slope { width: 20_000, drop: 0, sand: 100 },
    [Fossil { ..ammonite, height: 40, grams: 1600 }],
  )
  expect shore.collect(1) fails :covered
  expect finds_after_storm(edit shore) == [on_beach(-2500, 0, wear: 33)]
}

test "waves can drag a fossil that has just dropped out onto a strip that's higher than it was" {
  var shore = Shore.new(
    [Layer { ..shale, thickness: 50, hardness: 1 }],
    Slope { width: 20_000, drop: 0, sand: 500 },
    [Fossil { ..ammonite, depth: 1600, grams: 400 }],
  )

  // The first storm leaves a bare strip at the foot, with a bank of sand in front of it.
  _ = shore.pass_tide(Tide { high: 2000, low: -2000 }, Weather { waves: 1800, rain: 0, drying: 0 })
  expect shore.record(1)?.place == :in_cliff(Spot { distance: 1600, height: 0 })
  expect finds_after_storm(edit shore) == [on_beach(-1900, 120, wear: 33)]
}

// Fossils that drop out of the cliff from behind the beach, or from just above it.

import ../beach { Slope }
import ../cliff { Layer }
import ../fossil { Fossil, Spot }
import ../sea { Weather }
import ../tide { Shore }
import ./samples { ammonite, clay, far_out, foot, on_beach, shower, storm, surge }

// One shower slumps it.
const weak_clay = Layer { ..clay, wetness_limit: 20 }

const brachiopod = Fossil { ..ammonite, size: 50 }

test "a fossil that's cut out from behind the beach stays buried" {
  var shore = Shore.new([clay], Slope { width: 1000, drop: 0, sand: 1000 }, [
    Fossil { ..brachiopod, size: 200 },
  ])
  expect shore.pass_tide(surge, storm).finds == []
  expect shore.record(1) == on_beach(-1000, 0)
  expect shore.collect(1) fails :covered
}

test "a fossil that's just below the beach stays at the foot, and one that's level with it rolls" {
  soft = Fossil { ..brachiopod, hardness: 1 }
  var shore = Shore.new([weak_clay], Slope { width: 2000, drop: 2000, sand: 1100 }, [
    Fossil { ..soft, height: 99 },
    Fossil { ..soft, id: 2, height: 100 },
  ])
  expect foot(shore) == 100
  expect shore.pass_tide(far_out, shower).finds == [on_beach(-1000, 99)]
  expect shore.record(2) == on_beach(-2000, -863, wear: 96, id: 2)
}

test "a fossil lands no higher than it was buried, even if its debris does" {
  soft = Fossil { ..brachiopod, hardness: 1 }
  var shore = Shore.new(
    [Layer { ..weak_clay, thickness: 250 }],
    Slope { width: 2000, drop: 0, sand: 100 },
    [Fossil { ..soft, size: 100, height: 110 }, Fossil { ..soft, id: 2, size: 40, height: 200 }],
  )
  expect shore.pass_tide(far_out, shower).finds
    == [on_beach(-1000, 110), on_beach(-1000, 137, wear: 6, id: 2)]
}

test "a buried fossil is left in the strip that was at the foot, though the beach gains another" {
  var shore = Shore.new(
    [Layer { ..clay, thickness: 250, hardness: 1 }],
    Slope { width: 1000, drop: 0, sand: 500 },
    [Fossil { ..brachiopod, height: 100, depth: 1200 }],
  )
  _ = shore.pass_tide(surge, storm)
  expect shore.courses()[0].face == 1500 and shore.ground().size == 2
  expect shore.record(1) == on_beach(-800, 100)
  expect shore.collect(1) fails :covered
}

test "a storm that cuts a fossil out can also scour down to it, and then drag and wear it" {
  var shore = Shore.new(
    [Layer { ..clay, thickness: 100 }],
    Slope { width: 20_000, drop: 0, sand: 100 },
    [Fossil { ..brachiopod, height: 40, grams: 1600 }],
  )
  expect shore.collect(1) fails :covered
  expect shore.pass_tide(surge, storm).finds == [on_beach(-2500, 0, wear: 33)]
}

test "waves can drag a fossil that has just dropped out onto a strip that's higher than it was" {
  var shore = Shore.new(
    [Layer { ..clay, thickness: 50, hardness: 1 }],
    Slope { width: 20_000, drop: 0, sand: 500 },
    [Fossil { ..brachiopod, depth: 1600, grams: 400 }],
  )

  // The first storm leaves a bare strip at the foot, with a bank of sand in front of it.
  _ = shore.pass_tide(surge, Weather { ..storm, waves: 1800 })
  expect shore.record(1)?.place == :in_cliff(Spot { distance: 1600, height: 0 })
  expect shore.pass_tide(surge, storm).finds == [on_beach(-1900, 120, wear: 33)]
}

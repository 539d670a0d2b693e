// Burying one more fossil in a shore that's already made.

import random
import ../beach { Slope }
import ../cliff { Layer }
import ../fossil { Fossil, Record }
import ../sea { Tide, Weather }
import ../tide { Dig, Shore }
import ./samples {
  ammonite, clay, faces, foot, ids, in_cliff, on_beach, slope, still, storm, surge,
}

fn finds_at_water(edit shore: Shore, water: Int) -> List<Record> {
  shore.pass_tide(Tide { high: water, low: water }, still).finds
}

test "a buried fossil is covered, until digging brings it down" {
  var shore = Shore.new([clay], slope, [])
  shore.bury(Fossil { ..ammonite, id: 7, height: 900, depth: 100 })
  expect shore.record(7) == in_cliff(100, 900, id: 7)
  expect shore.collect(7) fails :covered

  for _ in 0..2 { _ = shore.dig(1, 10) }
  expect shore.finds() == [on_beach(-900, 87, wear: 2, id: 7)]
}

test "a fossil that's buried in a dug face is a find at once, and is hit in its turn" {
  var shore = Shore.new([clay], slope, [])
  _ = shore.dig(1, 5)
  expect shore.courses()[1].face == 100

  shore.bury(Fossil { ..ammonite, id: 1, height: 300, depth: 100 })
  shore.bury(Fossil { ..ammonite, id: 2, height: 300, depth: 101 })
  expect ids(shore.finds()) == [1]
  expect shore.dig(1, 100) == Dig {
    blows: 1,
    falls: [],
    hits: [in_cliff(100, 300, wear: 200), in_cliff(101, 300, wear: 200, id: 2)],
  }
}

test "a buried fossil comes after all the others, even where one was collected" {
  var shore = Shore.new([clay], slope, [Fossil { ..ammonite, id: 9, height: 300, depth: 0 }])
  shore.bury(Fossil { ..ammonite, id: 5, height: 800, depth: 0 })
  shore.bury(Fossil { ..ammonite, id: 1, height: 100, depth: 0 })
  expect ids(shore.finds()) == [9, 5, 1]

  _ = shore.collect(5)
  shore.bury(Fossil { ..ammonite, id: 3, height: 800, depth: 0 })
  expect ids(shore.finds()) == [9, 1, 3] and shore.record(5)?.place == :collected
}

test "a fossil can be buried out of reach, or under the water" {
  var shore = Shore.new([clay, Layer { ..clay, thickness: 4000 }], slope, [])
  _ = finds_at_water(edit shore, 500)
  shore.bury(Fossil { ..ammonite, id: 1, layer: 1, height: 3500 })
  shore.bury(Fossil { ..ammonite, id: 2, height: 500, depth: 0 })
  expect shore.finds() == [Record { ..in_cliff(0, 4500), layer: 1 }]
  expect shore.collect(2) fails :under_water
  expect ids(finds_at_water(edit shore, 499)) == [1, 2]
}

test "a fossil can be buried behind the beach" {
  var shore = Shore.new([clay], Slope { ..slope, sand: 500 }, [])
  shore.bury(ammonite)
  expect shore.record(1) == in_cliff(0, 0)
  expect shore.collect(1) fails :covered
}

test "a fossil's depth is from where the face began, however far that has gone back" {
  var shore = Shore.new([clay], slope, [])
  _ = shore.pass_tide(surge, storm)
  courses = shore.courses()
  ground = shore.ground()
  expect faces(shore).all(face => face == 300) and foot(shore) == 30

  shore.bury(Fossil { ..ammonite, id: 1, height: 700, depth: 400 })
  expect shore.courses() == courses and shore.ground() == ground and shore.finds() == []
  expect shore.pass_tide(surge, storm).finds == [on_beach(-600, 110, wear: 34)]
}

test "an id can't be used again, even if its fossil has been lost or collected" {
  var shore = Shore.new([clay], slope, [
    Fossil { ..ammonite, id: 1, height: 300, depth: 0, hardness: 6 },
    Fossil { ..ammonite, id: 2, height: 800, depth: 0 },
    Fossil { ..ammonite, id: 3, height: 800, depth: 500 },
  ])
  _ = shore.dig(1, 1)
  _ = shore.collect(2)
  expect shore.record(1)?.place == :lost(:worn_away)

  id = each(1, 2, 3)
  records = [1, 2, 3].map(other => shore.record(other))
  again = Fossil { ..ammonite, id, height: 600, depth: 900 }
  expect shore.bury(again) fails :duplicate_id(at_fault) and at_fault == id
  expect [1, 2, 3].map(other => shore.record(other)) == records
}

test "a fossil is refused for its id before its layer, and a refusal doesn't use the id up" {
  var shore = Shore.new([clay], slope, [Fossil { ..ammonite, id: 1, height: 300, depth: 500 }])
  expect shore.bury(Fossil { ..ammonite, id: 1, height: 1000 }) fails :duplicate_id(1)
  expect shore.bury(Fossil { ..ammonite, id: 2, height: 1000 }) fails :outside_its_layer(2)
  expect shore.bury(Fossil { ..ammonite, id: 2, layer: 1 }) fails :outside_its_layer(2)
  expect shore.record(2) is none

  shore.bury(Fossil { ..ammonite, id: 2, height: 999, depth: 0 })
  expect finds_at_water(edit shore, -2000) == [in_cliff(0, 999, id: 2)]
}

test "a fossil can't be buried where the rock has gone, and that's the last reason to refuse it" {
  var shore = Shore.new([clay], slope, [Fossil { ..ammonite, id: 1, height: 300, depth: 500 }])
  _ = shore.pass_tide(surge, storm)
  in_the_air = Fossil { ..ammonite, id: 2, height: 700, depth: 260 }
  expect shore.bury(Fossil { ..in_the_air, id: 1 }) fails :duplicate_id(1)
  expect shore.bury(Fossil { ..in_the_air, height: 1000 }) fails :outside_its_layer(2)
  expect shore.bury(in_the_air) fails :rock_has_gone(2)
  expect shore.record(2) is none

  // The face is at 300, so a millimetre of this one is in the rock.
  shore.bury(Fossil { ..in_the_air, depth: 261 })
  expect shore.finds() == [in_cliff(261, 700, id: 2)]
}

test "in a notch, a millimetre of the rock above or below is enough to hold a fossil" {
  var shore = Shore.new([Layer { ..clay, thickness: 500 }, clay], slope, [])
  _ = shore.dig(1, 5)

  // The notch is from 250 to 500, and its roof is of the next layer.
  expect shore.bury(Fossil { ..ammonite, id: 1, height: 250, depth: 0 }) fails :rock_has_gone(1)
  expect shore.bury(Fossil { ..ammonite, id: 1, height: 460, depth: 0 }) fails :rock_has_gone(1)
  shore.bury(Fossil { ..ammonite, id: 1, height: 249, depth: 0 })
  shore.bury(Fossil { ..ammonite, id: 2, height: 461, depth: 0 })
  expect shore.finds() == [in_cliff(0, 249), in_cliff(0, 461, id: 2)]
}

const beds = [
  Layer { ..clay, thickness: 600, hardness: 12, breaks_into: :pebbles },
  Layer { ..clay, wetness_limit: 60 },
  Layer { ..clay, thickness: 300, hardness: 30, max_overhang: 600, breaks_into: :boulders },
]

// The ids are in no order.
fn scattered(edit rng: random.Rng, count: Size) -> List<Fossil> {
  List.filled_by(count, number => {
    layer = rng.below(beds.size)
    Fossil {
      id: number * 7 % 31,
      layer,
      height: rng.below(beds[layer].thickness),
      depth: rng.below(1500),
      size: 1 + rng.below(400),
      grams: 1 + rng.below(5000),
      hardness: 1 + rng.below(100),
    }
  })
}

test "burying a list in an empty shore gives the shore that's made with that list" (seed: u32) {
  var rng = random.new(seed), shore = Shore.new(beds, slope, [])
  fossils = scattered(edit rng, 30)
  for given in fossils { shore.bury(given) }

  at_once = Shore.new(beds, slope, fossils)
  expect shore == at_once and shore.finds() == at_once.finds()
}

// This is what the teacher had to do before. A fossil is refused just when the replay shows that it
// would have left the cliff by then.
test "a fossil that's buried late fares as it would if the tides were replayed" (seed: u32) {
  var rng = random.new(seed), refused = List<Int>()
  fossils = scattered(edit rng, 30)
  var shore = Shore.new(beds, slope, []), replay = Shore.new(beds, slope, fossils)

  for given in fossils {
    if replay.record(given.id)?.place is some(:in_cliff(_)) {
      shore.bury(given)
    } else {
      expect shore.bury(given) fails :rock_has_gone(_)
      refused.push(given.id)
    }

    tide = Tide { high: 500 + rng.below(1500), low: 500 - rng.below(3000) }
    weather = Weather { waves: rng.below(2000), rain: rng.below(20), drying: 5 }
    low_tide = shore.pass_tide(tide, weather)
    replayed = replay.pass_tide(tide, weather)
    expect low_tide.falls == replayed.falls and shore.ground() == replay.ground()
    expect low_tide.finds == replayed.finds.filter(find => shore.record(find.id) is not none)
  }

  for given in fossils {
    expect shore.record(given.id)
      == if refused.has(given.id) { none } else { replay.record(given.id) }
  }
}

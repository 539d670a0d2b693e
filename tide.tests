import ./fossil { Spot }
import ./tests/samples {
  ammonite, downpour, faces, ids, limestone, sandy_slope, slope, slumping_clay, springs, still,
  storm,
}

const deep_clay = Layer { ..slumping_clay, thickness: 2000 }
const calm = Weather { waves: 300, rain: 0, drying: 3 }

test "a cliff needs a layer, and a tide has to go out" {
  expect Shore.new([], sandy_slope, []) fails :no_layers
  var shore = Shore.new([deep_clay], sandy_slope, [])
  expect shore.pass_tide(Tide { high: 0, low: 1 }, storm) fails :low_above_high
}

test "a year of calm, dry weather leaves the cliff as it was" {
  var shore = Shore.new([deep_clay, limestone], sandy_slope, [])
  for _ in 0..705 { expect shore.pass_tide(springs, calm).falls == [] }
  expect faces(shore).all(face => face == 0)
}

test "a storm undercuts the cliff until the rock above comes down" {
  var shore = Shore.new([deep_clay, Layer { ..limestone, max_overhang: 300 }], sandy_slope, [])
  expect shore.pass_tide(springs, storm).falls == []

  // The sea reaches 2000 and the beach 150, so waves of 1850 get to the clay.
  expect faces(shore) == [270, 270, 270, 270, 270, 270, 270, 270, 0, 0]

  falls = shore.pass_tide(springs, storm).falls
  expect falls.map(fall => (fall.course, fall.cause)) == [(8, :unsupported), (9, :unsupported)]
  expect shore.ground().sum(ground => ground.boulders) > 0
}

test "a storm that stops short of the cliff doesn't cut it" {
  var shore = Shore.new([deep_clay], sandy_slope, [])
  _ = shore.pass_tide(Tide { high: -1000, low: -2000 }, storm)
  expect faces(shore).all(face => face == 0)
}

test "rain slumps clay onto the beach, and with it the rock that it held up" {
  var shore = Shore.new(
    [
      Layer { ..slumping_clay, thickness: 250 },
      Layer { ..limestone, thickness: 250, max_overhang: 299 },
    ],
    sandy_slope,
    [],
  )
  expect shore.pass_tide(springs, downpour).falls == [
    Fall { course: 0, depth: 300, cause: :soaked },
    Fall { course: 1, depth: 300, cause: :unsupported },
  ]

  expect shore.ground().last()?.boulders == 75
}

test "a course that's cut, slumps and collapses in one tide has two falls, without the cut" {
  soft = Layer { ..slumping_clay, thickness: 250, hardness: 1 }
  var shore = Shore.new([soft, Layer { ..soft, hardness: 10 }], sandy_slope, [])

  // Waves of 1850 cut 1350 from the lower course, and 135 from the upper.
  expect shore.pass_tide(springs, Weather { ..storm, rain: 50 }).falls == [
    Fall { course: 0, depth: 300, cause: :soaked },
    Fall { course: 1, depth: 300, cause: :soaked },
    Fall { course: 1, depth: 1215, cause: :unsupported },
  ]

  expect faces(shore) == [1650, 1650]
}

test "rock that's bared by a collapse is as wet as the rock that fell" {
  var shore =
    Shore.new([Layer { ..slumping_clay, thickness: 250, hardness: 1 }, deep_clay], sandy_slope, [])
  _ = shore.pass_tide(springs, Weather { ..storm, rain: 30 })
  expect shore.courses().all(course => course.face == 1350 and course.wetness == 30)
}

const belemnite = Fossil { ..ammonite, id: 7, height: 1500, depth: 100, size: 80, grams: 400 }

fn Shore.place(self, id: Int) -> fossil.Place { (@record(id) else panic("unknown id")).place }

test "a fossil is buried at its height above the base of its own layer" {
  shore =
    Shore.new([limestone, deep_clay], sandy_slope, [Fossil { ..belemnite, layer: 1, height: 1999 }])
  expect shore.record(7)?.layer == 1 and shore.record(8) is none
  expect shore.place(7) == :in_cliff(Spot { distance: 100, height: 2499 })
}

test "a fossil needs an id of its own, and has to be inside its layer" {
  expect Shore.new([deep_clay], sandy_slope, [belemnite, belemnite]) fails :duplicate_id(7)

  in_no_layer = Fossil { ..belemnite, layer: 1 }
  expect Shore.new([deep_clay], sandy_slope, [in_no_layer]) fails :outside_its_layer(7)

  too_high = Fossil { ..belemnite, height: 2000 }
  expect Shore.new([deep_clay], sandy_slope, [too_high]) fails :outside_its_layer(7)
  expect Shore.new([deep_clay, deep_clay], sandy_slope, [too_high]) fails :outside_its_layer(7)
}

test "a fossil can be buried from the very base of a layer to its very top, however thin" {
  layers = [
    Layer { ..slumping_clay, thickness: 251 },
    Layer { ..limestone, thickness: 1 },
    deep_clay,
  ]
  (layer, height, above_base) = each((0, 0, 0), (0, 250, 250), (1, 0, 251), (2, 0, 252))
  shore = Shore.new(layers, sandy_slope, [Fossil { ..belemnite, layer, height }])
  expect shore.record(7) == Record {
    id: 7,
    layer,
    wear: 0,
    place: :in_cliff(Spot { distance: 100, height: above_base }),
  }
}

test "a fossil falls with its rock once the face has passed all of it" {
  var shore = Shore.new([deep_clay], sandy_slope, [
    Fossil { ..belemnite, depth: 220 },
    Fossil { ..belemnite, id: 8, depth: 221 },
  ])
  _ = shore.pass_tide(springs, downpour)

  // Six courses, of 75 each, fell before its own onto a beach at 150.
  expect shore.place(7) == :on_beach(Spot { distance: -780, height: 150 + 6 * 75 + 37 })
  expect shore.place(8) == :in_cliff(Spot { distance: 221, height: 1500 })
}

test "a fossil in the face can be collected once, and one behind it can't" {
  var shore = Shore.new([deep_clay], sandy_slope, [
    Fossil { ..belemnite, depth: 0 },
    Fossil { ..belemnite, id: 8, depth: 1 },
  ])
  expect ids(shore.finds()) == [7]
  expect shore.collect(8) fails :covered
  expect shore.collect(9) fails :unknown_id

  expect shore.collect(7)
    == Record { id: 7, layer: 0, wear: 0, place: :in_cliff(Spot { distance: 0, height: 1500 }) }
  expect shore.collect(7) fails :already_collected

  for _ in 0..10 { _ = shore.pass_tide(springs, storm) }
  expect shore.place(7) == :collected
}

test "the finds keep the order that they were given in, whatever their ids and places" {
  in_face = Fossil { ..belemnite, depth: 0, size: 400 }
  var shore = Shore.new([deep_clay], sandy_slope, [
    Fossil { ..in_face, id: 5 },
    Fossil { ..in_face, id: 9, height: 1900, size: 80 },
    Fossil { ..in_face, id: -2, height: 1700 },
    Fossil { ..in_face, id: 3, height: 1200 },
  ])
  expect ids(shore.finds()) == [5, 9, -2, 3]
  _ = shore.collect(5)
  expect ids(shore.pass_tide(springs, downpour).finds) == [9, -2, 3]
  expect shore.place(9) is :on_beach(_)
}

test "the beach hides the foot of the cliff" {
  // The sand is at 150.
  low = Fossil { ..belemnite, depth: 0, height: 70 }
  var shore = Shore.new([deep_clay], sandy_slope, [low, Fossil { ..low, id: 8, height: 71 }])
  expect ids(shore.finds()) == [8]
  expect shore.collect(7) fails :covered
}

test "a fossil at the waterline has to wait for a lower tide" {
  var shore = Shore.new([deep_clay], sandy_slope, [Fossil { ..belemnite, depth: 0 }])
  expect shore.pass_tide(Tide { high: 2000, low: 1500 }, still).finds == []
  expect shore.collect(7) fails :under_water
  expect ids(shore.pass_tide(Tide { high: 2000, low: 1499 }, still).finds) == [7]
  expect shore.collect(7).id == 7
}

test "a storm uncovers a fossil, calm weather hides it, and later storms show it and then take it" {
  var shore = Shore.new([Layer { ..deep_clay, hardness: 10 }], sandy_slope, [
    Fossil { ..belemnite, depth: 10 },
  ])
  first = shore.pass_tide(springs, storm).finds
  expect ids(first) == [7] and first[0].place is :on_beach(_)

  for _ in 0..28 { _ = shore.pass_tide(springs, calm) }
  expect shore.collect(7) fails :covered

  second = shore.pass_tide(springs, storm).finds
  expect ids(second) == [7] and second[0].wear > first[0].wear

  for _ in 0..20 { _ = shore.pass_tide(springs, storm) }
  expect shore.place(7) == :lost(:washed_out_to_sea)
  expect shore.collect(7) fails :lost
}

test "fossils that drop out together are sorted by weight in the same tide" {
  fossils = [100, 400, 1600, 20_000].map(grams => Fossil {
    ..belemnite,
    id: grams,
    height: 0,
    depth: 0,
    grams,
  })

  var shore =
    Shore.new([Layer { ..slumping_clay, thickness: 250 }], Slope { ..slope, drop: 0 }, fossils)

  // They land at -1000, in 75 of mud that waves of 2000 then clear away.
  expect shore.pass_tide(springs, storm).finds.map(find => find.place)
    == [-7000, -4500, -2500, -1000].map(distance => fossil.Place.on_beach(Spot {
      distance,
      height: 0,
    }))
}

test "rain can't reach clay that its own debris has buried, so the heap stops growing" {
  var shore = Shore.new([limestone, deep_clay], sandy_slope, [])
  for _ in 0..2000 { _ = shore.pass_tide(springs, downpour) }

  // The cliff is 2500 high, and the last slump of its top course adds 75 at most.
  expect shore.ground().all(ground => ground.surface < 2575)
  expect shore.pass_tide(springs, downpour).falls == []
}

// What a shore keeps private, for tests/model.tests to copy. Only this file of tests can see it.
pub data Insides { cliff: Cliff, beach: Beach, water: Int, specimens: List<Specimen> }

pub fn insides(shore: Shore) -> Insides {
  Insides { cliff: shore.cliff, beach: shore.beach, water: shore.water, specimens: shore.specimens }
}

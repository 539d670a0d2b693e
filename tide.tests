import random
import ./fossil { Spot }
import ./tests/samples {
  ammonite, downpour, faces, ids, limestone, sandy_slope, slope, slumping_clay, springs, still,
  storm,
}

const deep_clay = Layer { ..slumping_clay, thickness: 2000 }
const calm = Weather { waves: 300, rain: 0, drying: 3 }

test "a cliff needs a layer, and a tide has to go out" {
  expect Shore.new([], sandy_slope, []) fails :no_layers
  var shore = Shore.new([deep_clay], sandy_slope, [])
  expect shore.pass_tide(Tide { high: 0, low: 1 }, storm) fails :low_above_high
}

test "a year of calm, dry weather leaves the cliff as it was" {
  var shore = Shore.new([deep_clay, limestone], sandy_slope, [])
  for _ in 0..705 { expect shore.pass_tide(springs, calm).falls == [] }
  expect faces(shore).all(face => face == 0)
}

test "a storm undercuts the cliff until the rock above comes down" {
  var shore = Shore.new([deep_clay, Layer { ..limestone, max_overhang: 300 }], sandy_slope, [])
  expect shore.pass_tide(springs, storm).falls == []

  // The sea reaches 2000 and the beach 150, so waves of 1850 get to the clay.
  expect faces(shore) == [270, 270, 270, 270, 270, 270, 270, 270, 0, 0]

  falls = shore.pass_tide(springs, storm).falls
  expect falls.map(fall => (fall.course, fall.cause)) == [(8, :unsupported), (9, :unsupported)]
  expect shore.ground().sum(ground => ground.boulders) > 0
}

test "a storm that stops short of the cliff doesn't cut it" {
  var shore = Shore.new([deep_clay], sandy_slope, [])
  _ = shore.pass_tide(Tide { high: -1000, low: -2000 }, storm)
  expect faces(shore).all(face => face == 0)
}

test "rain slumps clay onto the beach, and with it the rock that it held up" {
  var shore = Shore.new(
    [
      Layer { ..slumping_clay, thickness: 250 },
      Layer { ..limestone, thickness: 250, max_overhang: 299 },
    ],
    sandy_slope,
    [],
  )
  expect shore.pass_tide(springs, downpour).falls == [
    Fall { course: 0, depth: 300, cause: :soaked },
    Fall { course: 1, depth: 300, cause: :unsupported },
  ]

  expect shore.ground().last()?.boulders == 75
}

test "a course that's cut, slumps and collapses in one tide has two falls, without the cut" {
  soft = Layer { ..slumping_clay, thickness: 250, hardness: 1 }
  var shore = Shore.new([soft, Layer { ..soft, hardness: 10 }], sandy_slope, [])

  // Waves of 1850 cut 1350 from the lower course, and 135 from the upper.
  expect shore.pass_tide(springs, Weather { ..storm, rain: 50 }).falls == [
    Fall { course: 0, depth: 300, cause: :soaked },
    Fall { course: 1, depth: 300, cause: :soaked },
    Fall { course: 1, depth: 1215, cause: :unsupported },
  ]

  expect faces(shore) == [1650, 1650]
}

test "rock that's bared by a collapse is as wet as the rock that fell" {
  var shore =
    Shore.new([Layer { ..slumping_clay, thickness: 250, hardness: 1 }, deep_clay], sandy_slope, [])
  _ = shore.pass_tide(springs, Weather { ..storm, rain: 30 })
  expect shore.courses().all(course => course.face == 1350 and course.wetness == 30)
}

const belemnite = Fossil { ..ammonite, id: 7, height: 1500, depth: 100, size: 80, grams: 400 }

fn Shore.place(self, id: Int) -> fossil.Place { (@record(id) else panic("unknown id")).place }

test "a fossil is buried at its height above the base of its own layer" {
  shore =
    Shore.new([limestone, deep_clay], sandy_slope, [Fossil { ..belemnite, layer: 1, height: 1999 }])
  expect shore.record(7)?.layer == 1 and shore.record(8) is none
  expect shore.place(7) == :in_cliff(Spot { distance: 100, height: 2499 })
}

test "a fossil needs an id of its own, and has to be inside its layer" {
  expect Shore.new([deep_clay], sandy_slope, [belemnite, belemnite]) fails :duplicate_id(7)

  in_no_layer = Fossil { ..belemnite, layer: 1 }
  expect Shore.new([deep_clay], sandy_slope, [in_no_layer]) fails :outside_its_layer(7)

  too_high = Fossil { ..belemnite, height: 2000 }
  expect Shore.new([deep_clay], sandy_slope, [too_high]) fails :outside_its_layer(7)
  expect Shore.new([deep_clay, deep_clay], sandy_slope, [too_high]) fails :outside_its_layer(7)
}

test "a fossil can be buried from the very base of a layer to its very top, however thin" {
  layers = [
    Layer { ..slumping_clay, thickness: 251 },
    Layer { ..limestone, thickness: 1 },
    deep_clay,
  ]
  (layer, height, above_base) = each((0, 0, 0), (0, 250, 250), (1, 0, 251), (2, 0, 252))
  shore = Shore.new(layers, sandy_slope, [Fossil { ..belemnite, layer, height }])
  expect shore.record(7) == Record {
    id: 7,
    layer,
    wear: 0,
    place: :in_cliff(Spot { distance: 100, height: above_base }),
  }
}

test "a fossil falls with its rock once the face has passed all of it" {
  var shore = Shore.new([deep_clay], sandy_slope, [
    Fossil { ..belemnite, depth: 220 },
    Fossil { ..belemnite, id: 8, depth: 221 },
  ])
  _ = shore.pass_tide(springs, downpour)

  // Six courses, of 75 each, fell before its own onto a beach at 150.
  expect shore.place(7) == :on_beach(Spot { distance: -780, height: 150 + 6 * 75 + 37 })
  expect shore.place(8) == :in_cliff(Spot { distance: 221, height: 1500 })
}

test "a fossil in the face can be collected once, and one behind it can't" {
  var shore = Shore.new([deep_clay], sandy_slope, [
    Fossil { ..belemnite, depth: 0 },
    Fossil { ..belemnite, id: 8, depth: 1 },
  ])
  expect ids(shore.finds()) == [7]
  expect shore.collect(8) fails :covered
  expect shore.collect(9) fails :unknown_id

  expect shore.collect(7)
    == Record { id: 7, layer: 0, wear: 0, place: :in_cliff(Spot { distance: 0, height: 1500 }) }
  expect shore.collect(7) fails :already_collected

  for _ in 0..10 { _ = shore.pass_tide(springs, storm) }
  expect shore.place(7) == :collected
}

test "the finds keep the order that they were given in, whatever their ids and places" {
  in_face = Fossil { ..belemnite, depth: 0, size: 400 }
  var shore = Shore.new([deep_clay], sandy_slope, [
    Fossil { ..in_face, id: 5 },
    Fossil { ..in_face, id: 9, height: 1900, size: 80 },
    Fossil { ..in_face, id: -2, height: 1700 },
    Fossil { ..in_face, id: 3, height: 1200 },
  ])
  expect ids(shore.finds()) == [5, 9, -2, 3]
  _ = shore.collect(5)
  expect ids(shore.pass_tide(springs, downpour).finds) == [9, -2, 3]
  expect shore.place(9) is :on_beach(_)
}

test "the beach hides the foot of the cliff" {
  // The sand is at 150.
  low = Fossil { ..belemnite, depth: 0, height: 70 }
  var shore = Shore.new([deep_clay], sandy_slope, [low, Fossil { ..low, id: 8, height: 71 }])
  expect ids(shore.finds()) == [8]
  expect shore.collect(7) fails :covered
}

test "a fossil at the waterline has to wait for a lower tide" {
  var shore = Shore.new([deep_clay], sandy_slope, [Fossil { ..belemnite, depth: 0 }])
  expect shore.pass_tide(Tide { high: 2000, low: 1500 }, still).finds == []
  expect shore.collect(7) fails :under_water
  expect ids(shore.pass_tide(Tide { high: 2000, low: 1499 }, still).finds) == [7]
  expect shore.collect(7).id == 7
}

test "a storm uncovers a fossil, calm weather hides it, and later storms show it and then take it" {
  var shore = Shore.new([Layer { ..deep_clay, hardness: 10 }], sandy_slope, [
    Fossil { ..belemnite, depth: 10 },
  ])
  first = shore.pass_tide(springs, storm).finds
  expect ids(first) == [7] and first[0].place is :on_beach(_)

  for _ in 0..28 { _ = shore.pass_tide(springs, calm) }
  expect shore.collect(7) fails :covered

  second = shore.pass_tide(springs, storm).finds
  expect ids(second) == [7] and second[0].wear > first[0].wear

  for _ in 0..20 { _ = shore.pass_tide(springs, storm) }
  expect shore.place(7) == :lost(:washed_out_to_sea)
  expect shore.collect(7) fails :lost
}

test "fossils that drop out together are sorted by weight in the same tide" {
  fossils = [100, 400, 1600, 20_000].map(grams => Fossil {
    ..belemnite,
    id: grams,
    height: 0,
    depth: 0,
    grams,
  })

  var shore =
    Shore.new([Layer { ..slumping_clay, thickness: 250 }], Slope { ..slope, drop: 0 }, fossils)

  // They land at -1000, in 75 of mud that waves of 2000 then clear away.
  expect shore.pass_tide(springs, storm).finds.map(find => find.place)
    == [-7000, -4500, -2500, -1000].map(distance => fossil.Place.on_beach(Spot {
      distance,
      height: 0,
    }))
}

test "rain can't reach clay that its own debris has buried, so the heap stops growing" {
  var shore = Shore.new([limestone, deep_clay], sandy_slope, [])
  for _ in 0..2000 { _ = shore.pass_tide(springs, downpour) }

  // The cliff is 2500 high, and the last slump of its top course adds 75 at most.
  expect shore.ground().all(ground => ground.surface < 2575)
  expect shore.pass_tide(springs, downpour).falls == []
}

// A slow model of digging and burying, written from the tickets' words. It starts from a copy of a
// shore's numbers, and calls none of the library's helpers.
data Model {
  layers: List<Layer>,
  courses: List<Course>,
  start: Int,
  // Each strip's bedrock, and the area of all that's on it.
  strips: List<(Int, Int)>,
  water: Int,
  fossils: List<(Fossil, Record)>,
}

fn Model.of(shore: Shore) -> Model {
  Model {
    layers: shore.cliff.layers,
    courses: shore.courses(),
    start: shore.beach.start,
    strips: shore.beach.strips.map(strip => (strip.bedrock, strip.debris.sum() + strip.sand)),
    water: shore.water,
    fossils: shore.specimens.map(specimen => (specimen.fossil, specimen.record())),
  }
}

fn Model.level(self, strip: Int) -> Int { @strips[strip].0 + @strips[strip].1 / 1000 }

fn Model.refusal(self, index: Int, blows: Int) -> DigRefusal? {
  foot = @level(@strips.size - 1)
  if index < 0 or index >= @courses.size { return :no_such_course }
  if blows < 1 or blows > 1000 { return :blows_out_of_range }
  if foot <= @water { return :nowhere_to_stand }
  if @courses[index].base < foot { return :below_the_beach }

  is_too_deep = @courses.any(other => @courses[index].face > other.face + 2000)
  if @courses[index].top > foot + 2000 or is_too_deep { :out_of_reach } else { none }
}

fn holds(course: Course, given: Fossil, spot: Spot) -> Bool {
  min(course.top, spot.height + given.size) > max(course.base, spot.height)
    and course.face < given.depth + given.size
}

fn worn(record: Record, more: Int, place: fossil.Place) -> Record {
  wear = min(record.wear + more, 1000)
  Record { ..record, wear, place: if wear == 1000 { :lost(:worn_away) } else { place } }
}

fn Model.collapse(edit self) -> List<Fall> {
  var falls = List<Fall>()
  for index in 1..@courses.size {
    face = @courses[index].face
    above_ledge = (@courses[..index].find_last_where(below => below.face <= face) else -1) + 1
    limit = @layers[@courses[index].layer].max_overhang
    if @courses[above_ledge..index].any(below => below.face - face > limit) {
      @courses[index].face = @courses[index - 1].face
      falls.push(Fall { course: index, depth: @courses[index].face - face, cause: :unsupported })
    }
  }

  falls
}

// Returns the strip where some debris stops, and the height of its middle.
fn Model.heap(edit self, area: Int) -> (Int, Int) {
  var strip = @strips.size - 1
  while strip > 0 and @level(strip) - @level(strip - 1) > 600 { strip -= 1 }
  middle = @level(strip) + area / 2000
  @strips[strip].1 += area
  (strip, middle)
}

fn Model.blow(edit self, index: Int) -> Dig {
  before = copy @courses
  foot = (@strips.size - 1, @level(@strips.size - 1))
  face = before[index].face + 100 / @layers[before[index].layer].hardness
  @courses[index].face = face
  falls = @collapse()

  while @courses.all(course => course.face >= @start + (@strips.size + 1) * 1000) {
    @strips.push((0, 0))
  }

  var landings = List<(Int, Int)>()
  for at, was in before {
    landings.push(@heap((@courses[at].face - was.face) * (was.top - was.base)))
  }

  var hits = List<Record>()
  for at in 0..@fossils.size {
    given = @fossils[at].0
    var record = @fossils[at].1
    :in_cliff(spot) = record.place else continue
    is_hit = holds(before[index], given, spot) and face >= given.depth
    if is_hit {
      record = worn(record, 6000 / given.hardness, :in_cliff(spot))
    }

    if record.wear < 1000 and not @courses.any(course => holds(course, given, spot)) {
      lowest = before.find_where(course => holds(course, given, spot)) else panic("it was held")
      (strip, level) = if spot.height < foot.1 { foot } else { landings[lowest] }
      height = min(spot.height, level)
      landed = Spot { distance: @start + strip * 1000 + given.depth % 1000, height }
      record = worn(record, (spot.height - height) / 10 / given.hardness, :on_beach(landed))
    }

    if is_hit { hits.push(record) }
    @fossils[at].1 = record
  }

  Dig { blows: 1, falls, hits }
}

// Digs, and compares the outcome with the model's and with digs of one blow. Returns a word for
// each thing that happened.
fn Shore.check_dig(edit self, course: Int, blows: Int) -> List<Text> {
  var model = Model.of(self), stepped = copy self
  if model.refusal(course, blows) is some(reason) {
    expect @dig(course, blows) fails refused and refused == reason
    expect self == stepped
    return [reason.name]
  }

  var expected = Dig { blows: 0, falls: [], hits: [] }
  while expected.falls == []
      and expected.hits == []
      and model.refusal(course, blows - expected.blows) is none {
    one = model.blow(course)
    expect stepped.dig(course, 1) == one
    expected = Dig { ..one, blows: expected.blows + 1 }
  }

  expect @dig(course, blows) == expected
  expect Model.of(self) == model and self == stepped

  var seen: List<Text> = expected.hits.map(hit => match hit.place {
    :in_cliff(_) => "dented"
    :on_beach(_) => "dug out"
    :lost(_) | :collected => "smashed"
  })

  if expected.falls != [] { seen.push("fall") }
  if expected.falls == [] and expected.hits == [] and expected.blows < blows {
    seen.push("stopped")
  }

  seen
}

// Returns why a fossil is refused, or else buries it.
fn Model.bury(edit self, given: Fossil) -> BadShore? {
  if @fossils.any(other => other.0.id == given.id) { return :duplicate_id(given.id) }
  if given.layer >= @layers.size or given.height >= @layers[given.layer].thickness {
    return :outside_its_layer(given.id)
  }

  base = @layers[..given.layer].sum(layer => layer.thickness)
  spot = Spot { distance: given.depth, height: base + given.height }
  if not @courses.any(course => holds(course, given, spot)) { return :rock_has_gone(given.id) }

  @fossils.push(
    (given, Record { id: given.id, layer: given.layer, wear: 0, place: :in_cliff(spot) })
  )
  none
}

// Buries a fossil, and compares the outcome with the model's. Returns a word for what happened.
fn Shore.check_burial(edit self, given: Fossil) -> Text {
  var model = Model.of(self)
  earlier = copy self
  if model.bury(given) is some(reason) {
    expect @bury(given) fails refused and refused == reason
    expect self == earlier
    return match reason {
      :duplicate_id(_) => "id in use"
      :outside_its_layer(_) => "outside"
      :rock_has_gone(_) => "no rock"
      :no_layers => panic("a shore has layers")
    }
  }

  @bury(given)
  expect Model.of(self) == model and @beach == earlier.beach
  if ids(@finds()).has(given.id) { "found at once" } else { "hidden" }
}

// Makes a shore from a seed, and checks many digs on it, with tides and collecting in between. It
// tries to bury `burials` more fossils before each.
fn dig_through_a_season(seed: Int, burials: Int = 0) -> Set<Text> {
  var rng = random.new(seed), seen = Set<Text>()
  layers = List.filled_by(1 + rng.below(5), _ => Layer {
    thickness: 1 + rng.below(1200),
    hardness: [1, 2, 3, 7, 30, 100][rng.below(6)],
    max_overhang: [0, 100, 300, 1500, 5000][rng.below(5)],
    wetness_limit: if rng.below(3) == 0 { rng.below(100) } else { none },
    breaks_into: beach.Grade.all[rng.below(4)],
  })

  fossils = List.filled_by(rng.below(30), number => {
    layer = rng.below(layers.size)
    Fossil {
      id: number * 7 % 31,
      layer,
      height: rng.below(layers[layer].thickness) / 10 * 10,
      depth: rng.below(200) * 10,
      size: 10 + rng.below(40) * 10,
      grams: 1 + rng.below(5000),
      hardness: 1 + rng.below(100),
    }
  })

  shape = Slope { width: 1 + rng.below(9000), drop: rng.below(3000), sand: rng.below(400) }
  var shore = Shore.new(layers, shape, fossils)
  for _ in 0..60 {
    for _ in 0..burials {
      given = Fossil {
        id: rng.below(100),
        layer: rng.below(layers.size + 1),
        height: rng.below(80) * 10,
        depth: rng.below(200) * 10,
        size: 10 + rng.below(40) * 10,
        grams: 1 + rng.below(5000),
        hardness: 1 + rng.below(100),
      }

      seen.add(shore.check_burial(given))
    }

    course = rng.below(min(shore.courses().size, 14) + 2) - 1
    seen.extend(shore.check_dig(course, [0, 1, 2, 7, 30, 100][rng.below(6)]))
    if rng.below(4) > 0 { continue }

    tide = Tide { high: 1000 + rng.below(1500), low: 1000 - rng.below(4000) }
    weather = Weather { waves: rng.below(2500), rain: rng.below(30), drying: 5 }
    if shore.pass_tide(tide, weather).finds.first() is some(find) { _ = shore.collect(find.id) }
  }

  seen
}

test "a dig does what the model does, and what that many digs of one blow do" (seed: u32) {
  _ = dig_through_a_season(seed)
}

test "those digs meet every refusal, and every way to stop" {
  var seen = Set<Text>()
  for seed in 0..20 { seen.add_all(dig_through_a_season(seed)) }
  expect DigRefusal.all.all(reason => seen.has(reason.name))
  expect ["dented", "dug out", "smashed", "fall", "stopped"].all(word => seen.has(word))
}

test "a burial does what the model does, and so do the digs after it" (seed: u32) {
  _ = dig_through_a_season(seed, burials: 1)
}

test "those burials meet every refusal, and some are finds at once" {
  var seen = Set<Text>()
  for seed in 0..10 { seen.add_all(dig_through_a_season(seed, burials: 1)) }
  expect ["id in use", "outside", "no rock", "found at once", "hidden"].all(word => seen.has(word))
}

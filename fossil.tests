import ./beach { Slope }
import ./tests/samples { ammonite, clay, in_cliff, on_beach, worn_away }

const urchin = Fossil { ..ammonite, size: 80, grams: 400, hardness: 20 }

// A level beach of 20 metres, whose surface is at `sand`.
fn level_beach(sand: Length) -> Beach { Beach.new(Slope { width: 20_000, drop: 0, sand }) }

fn lying(fossil: Fossil, distance: Int, height: Int) -> Specimen {
  Specimen { fossil, course: 0, place: :on_beach(Spot { distance, height }) }
}

fn Specimen.washed(take self, beach: Beach, waves: Length, reach: Int = 9000) -> Record {
  @wash(beach, beach.surf(waves, reach), reach)
  @record()
}

test "a storm rolls a light fossil further than a heavy one, and wears both" {
  beach = level_beach(0)
  expect lying(Fossil { ..urchin, grams: 100 }, -1000, 0).washed(beach, 2000)
    == on_beach(-7000, 0, wear: 50)
  expect lying(Fossil { ..urchin, grams: 1600 }, -1000, 0).washed(beach, 2000)
    == on_beach(-2500, 0, wear: 50)
}

test "a buried fossil is safe, and one that's partly buried is worn where it lies" {
  expect lying(urchin, -1000, 0).washed(level_beach(80), 2000) == on_beach(-1000, 0, wear: 0)
  expect lying(urchin, -1000, 0).washed(level_beach(79), 2000) == on_beach(-1000, 0, wear: 50)
}

test "a fossil sinks with the beach, and is safe above the waves" {
  expect lying(urchin, -1000, 900).washed(level_beach(500), 2000, reach: 500)
    == on_beach(-1000, 500, wear: 0)
}

test "a fossil that's dragged past the end of the beach is lost" {
  beach = level_beach(0)
  expect lying(urchin, -16_500, 0).washed(beach, 2000) == on_beach(-20_000, 0, wear: 50)
  expect lying(urchin, -16_501, 0).washed(beach, 2000).place == :lost(:washed_out_to_sea)
}

test "a soft fossil wears away" {
  soft = lying(Fossil { ..urchin, grams: 50_000, hardness: 1 }, -1000, 0)
  expect soft.washed(level_beach(0), 1998) == on_beach(-1000, 0, wear: 999)
  expect soft.washed(level_beach(0), 3000) == worn_away()
}

test "a longer fall does more damage" {
  var cliff = Cliff.new([Layer { ..clay, thickness: 9000, max_overhang: 0, wetness_limit: 0 }])
  before = copy cliff.courses
  _ = cliff.soak(sea.Weather { waves: 0, rain: 1, drying: 0 }, 0)
  landings = cliff.courses.map(_ => some(Landing { distance: -1000, height: 200 }))
  foot = Landing { distance: -1000, height: 0 }
  for (height, landed, wear) in [(0, 0, 0), (2200, 200, 10), (8200, 200, 40)] {
    var specimen =
      Specimen.of(Fossil { ..urchin, height }, cliff) else panic("it's inside the layer")
    specimen.fall(cliff, before, foot, landings)
    expect specimen.record() == on_beach(-1000, landed, wear)
  }
}

fn embedded(fossil: Fossil) -> Specimen {
  Specimen {
    fossil,
    course: 0,
    place: :in_cliff(Spot { distance: fossil.depth, height: fossil.height }),
  }
}

const notched = Course { layer: 0, base: 250, top: 500, face: 100 }

test "a blow hits a fossil that its course held, once the face has reached it" {
  (height, depth, is_hit) = each(
    (300, 120, true),
    (300, 121, false),
    (300, 21, true),
    (300, 20, false),
    (171, 100, true),
    (170, 100, false),
    (499, 100, true),
    (500, 100, false),
  )
  var specimen = embedded(Fossil { ..urchin, height, depth })
  expect specimen.strike(notched, 120) == is_hit
  expect specimen.record() == in_cliff(depth, height, wear: if is_hit { 300 } else { 0 })
}

test "blows wear a fossil away where it's buried, and then there's nothing to hit" {
  var specimen = embedded(Fossil { ..urchin, height: 300, depth: 100, hardness: 7 })
  expect specimen.strike(notched, 101) and specimen.wear == 857
  expect specimen.strike(notched, 102) and specimen.wear == 1000
  expect specimen.place == :lost(:worn_away) and not specimen.strike(notched, 103)
}

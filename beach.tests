fn Beach.surfaces(self) -> List<Int> { @strips.map(strip => strip.surface()) }

test "a beach slopes up to the cliff under even sand, in whole strips" {
  beach = Beach.new(Slope { width: 3001, drop: 800, sand: 100 })
  expect beach.start == -4000 and beach.end() == 0
  expect beach.surfaces() == [-700, -500, -300, -100]
}

test "a beach gains a bare strip for each whole metre that the cliff retreats" {
  var beach = Beach.new(Slope { width: 1000, drop: 0, sand: 100 })
  beach.widen(999)
  expect beach.surfaces() == [100]
  beach.widen(2000)
  expect beach.surfaces() == [100, 0, 0]
}

test "a fall buries the sand at the foot of the cliff" {
  var beach = Beach.new(Slope { width: 2000, drop: 0, sand: 100 })
  expect beach.receive(:cobbles, 400_000) == Landing { distance: -1000, height: 300 }
  expect beach.surfaces() == [100, 500] and beach.strips[1].sand == 0
}

test "a large fall spreads into a heap that slopes toward the sea" {
  var beach = Beach.new(Slope { width: 5000, drop: 0, sand: 0 })
  for _ in 0..20 { _ = beach.receive(:boulders, 200_000) }
  expect beach.surfaces() == [0, 0, 600, 1400, 2000]
}

test "debris never rolls off the seaward end, however high it's heaped" {
  var beach = Beach.new(Slope { width: 1000, drop: 0, sand: 0 })
  for _ in 0..20 { _ = beach.receive(:boulders, 200_000) }
  expect beach.surfaces() == [4000]
}

test "waves shrink in the shallows, and a heap shelters the cliff" {
  var beach = Beach.new(Slope { width: 3000, drop: 1500, sand: 0 })
  expect beach.surf(2000, 800) == Surf { at_strip: [2000, 1800, 1300], at_cliff: 1300 }
  _ = beach.receive(:boulders, 1_400_000)
  expect beach.surf(2000, 800) == Surf { at_strip: [2000, 1800, 1300], at_cliff: 0 }
}

fn Beach.sand_depths(self) -> List<Int> { @ground().map(ground => ground.sand) }

fn Beach.wash_sand(edit self, waves: Length, reach: Int) {
  @shift_sand(@surf(waves, reach), waves, reach)
}

test "a storm strips the sand quickly, and calm weather brings it back slowly" {
  var beach = Beach.new(Slope { width: 2000, drop: 0, sand: 300 })
  beach.wash_sand(2000, 9000)
  expect beach.sand_depths() == [100, 100]
  beach.wash_sand(2000, 9000)
  expect beach.sand_depths() == [0, 0]

  beach.wash_sand(300, 9000)
  expect beach.sand_depths() == [10, 10]
  for _ in 0..100 { beach.wash_sand(300, 9000) }
  expect beach.sand_depths() == [300, 300]
}

test "waves of a metre are not yet a storm" {
  var beach = Beach.new(Slope { width: 1000, drop: 0, sand: 300 })
  beach.wash_sand(1000, 9000)
  expect beach.sand_depths() == [300]
  beach.wash_sand(1001, 9000)
  expect beach.sand_depths() == [199]
}

test "sand stays put where the waves don't come" {
  var beach = Beach.new(Slope { width: 2000, drop: 8000, sand: 300 })
  beach.wash_sand(3000, -5000)
  expect beach.sand_depths() == [0, 300]
}

test "a storm eats into a bank that's higher than its reach, from the seaward side" {
  var beach = Beach.new(Slope { width: 2000, drop: 0, sand: 3000 })
  beach.wash_sand(2000, 1000)
  expect beach.sand_depths() == [2900, 3000]
}

test "calm weather has no sand to bring until some has gone offshore" {
  var beach = Beach.new(Slope { width: 1000, drop: 0, sand: 300 })
  beach.widen(1000)
  beach.wash_sand(300, 9000)
  expect beach.sand_depths() == [300, 0]
}

fn Beach.strips_with(self, grade: Grade) -> List<Int> {
  List
    .filled_by(@strips.size, index => index)
    .filter(index => @strips[index].debris[Int(grade)] > 0)
}

// Returns a level beach of 20 strips after one storm, which began with one grade at the cliff.
fn after_storm(grade: Grade, amount: Area, waves: Length) -> Beach {
  var beach = Beach.new(Slope { width: 20_000, drop: 0, sand: 0 })
  _ = beach.receive(grade, amount)
  beach.sort_debris(beach.surf(waves, 9000))
  beach
}

test "a storm leaves each grade further from the cliff than the next heavier" {
  expect Grade.all.map(grade => after_storm(grade, 100_000, 2000).strips_with(grade))
    == [[7], [12], [18], [19]]
}

test "boulders that can't be moved are ground into cobbles" {
  expect after_storm(:boulders, 100_000, 2000).strips[19].debris == [0, 0, 20_000, 80_000]
}

test "what's dragged past the end of the beach goes offshore" {
  beach = after_storm(:mud, 100_000, 4000)
  expect beach.strips_with(:mud) == [] and beach.offshore == 100_000
}

test "debris from two strips gathers on a third, and isn't dragged again in that tide" {
  var beach = Beach.new(Slope { width: 4000, drop: 0, sand: 0 })
  beach.strips[2].debris[Int(Grade.cobbles)] = 1000
  beach.strips[3].debris[Int(Grade.cobbles)] = 20
  beach.sort_debris(Surf { at_strip: [2000, 2000, 2000, 2600], at_cliff: 0 })
  expect beach.strips.map(strip => strip.debris[Int(Grade.cobbles)]) == [0, 1020, 0, 0]
}

test "sand shelters the debris beneath it" {
  var beach = Beach.new(Slope { width: 2000, drop: 0, sand: 50 })
  beach.strips[1].debris = [1000; 4]
  beach.sort_debris(beach.surf(900, 9000))
  expect beach.strips[1].debris == [1000; 4]
}

test "the profile gives each material its own depth, and the surface goes by their total" {
  var beach = Beach.new(Slope { width: 2000, drop: 600, sand: 0 })
  beach.strips[1].debris = [1999, 2999, 3999, 4999]
  beach.strips[1].sand = 5999
  expect beach.ground()[1] == Ground {
    distance: -1000,
    bedrock: -300,
    surface: -281,
    sand: 5,
    mud: 1,
    pebbles: 2,
    cobbles: 3,
    boulders: 4,
  }
}

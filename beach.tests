fn Beach.surfaces(self) -> List<Int> { @strips.map(strip => strip.surface()) }

test "a beach slopes up to the cliff under even sand, in whole strips" {
  beach = Beach.new(Slope { width: 3001, drop: 800, sand: 100 })
  expect beach.start == -4000 and beach.end() == 0
  expect beach.surfaces() == [-700, -500, -300, -100]
}

test "a beach gains a bare strip for each whole metre that the cliff retreats" {
  var beach = Beach.new(Slope { width: 1000, drop: 0, sand: 100 })
  beach.widen(999)
  expect beach.surfaces() == [100]
  beach.widen(2000)
  expect beach.surfaces() == [100, 0, 0]
}

test "a fall buries the sand at the foot of the cliff" {
  var beach = Beach.new(Slope { width: 2000, drop: 0, sand: 100 })
  expect beach.receive(:cobbles, 400_000) == Landing { distance: -1000, height: 300 }
  expect beach.surfaces() == [100, 500] and beach.strips[1].sand == 0
}

test "a large fall spreads into a heap that slopes toward the sea" {
  var beach = Beach.new(Slope { width: 5000, drop: 0, sand: 0 })
  for _ in 0..20 { _ = beach.receive(:boulders, 200_000) }
  expect beach.surfaces() == [0, 0, 600, 1400, 2000]
}

test "waves shrink in the shallows, and a heap shelters the cliff" {
  var beach = Beach.new(Slope { width: 3000, drop: 1500, sand: 0 })
  expect beach.surf(2000, 800) == Surf { at_strip: [2000, 1800, 1300], at_cliff: 1300 }
  _ = beach.receive(:boulders, 1_400_000)
  expect beach.surf(2000, 800) == Surf { at_strip: [2000, 1800, 1300], at_cliff: 0 }
}

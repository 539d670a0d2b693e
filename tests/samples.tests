// The rock, weather and fossils that the tests share, and short ways to write what they expect.
// A test that needs other numbers changes just those, as in `Layer { ..clay, thickness: 250 }`.

import ../beach { Slope }
import ../cliff { Fall, Layer }
import ../fossil { Fossil, Record, Spot }
import ../sea { Tide, Weather }
import ../tide { Shore }

pub const clay = Layer {
  thickness: 1000,
  hardness: 5,
  max_overhang: 200,
  wetness_limit: none,
  breaks_into: :mud,
}

// One downpour slumps it, and so do two showers.
pub const slumping_clay = Layer { ..clay, wetness_limit: 40 }

pub const limestone = Layer {
  thickness: 500,
  hardness: 30,
  max_overhang: 1000,
  wetness_limit: none,
  breaks_into: :boulders,
}

// The beach at the foot starts at -50, or at 150 with the sand.
pub const slope = Slope { width: 30_000, drop: 1500, sand: 0 }
pub const sandy_slope = Slope { ..slope, sand: 200 }

pub const springs = Tide { high: 1000, low: -2000 }
pub const surge = Tide { high: 2000, low: -2000 }

// The sea stays below the seaward end of `slope`.
pub const far_out = Tide { high: -2000, low: -2000 }

pub const still = Weather { waves: 0, rain: 0, drying: 0 }
pub const storm = Weather { ..still, waves: 2000 }
pub const shower = Weather { ..still, rain: 30 }
pub const downpour = Weather { ..still, rain: 50 }

// It's too heavy for `storm` to drag.
pub const ammonite = Fossil {
  id: 1,
  layer: 0,
  height: 0,
  depth: 0,
  size: 40,
  grams: 20_000,
  hardness: 30,
}

// The records of a fossil from layer 0, which has the ammonite's id unless another is given.
pub fn in_cliff(distance: Int, height: Int, wear: Int = 0, id: Int = 1) -> Record {
  Record { id, layer: 0, wear, place: :in_cliff(Spot { distance, height }) }
}

pub fn on_beach(distance: Int, height: Int, wear: Int = 0, id: Int = 1) -> Record {
  Record { id, layer: 0, wear, place: :on_beach(Spot { distance, height }) }
}

pub fn worn_away(id: Int = 1) -> Record {
  Record { id, layer: 0, wear: 1000, place: :lost(:worn_away) }
}

pub fn unsupported(course: Int, depth: Int) -> Fall { Fall { course, depth, cause: :unsupported } }

pub fn slumps(courses: [Size]) -> List<Fall> {
  courses.map(course => Fall { course, depth: 300, cause: :soaked })
}

pub fn ids(records: [Record]) -> List<Int> { records.map(record => record.id) }

pub fn faces(shore: Shore) -> List<Int> { shore.courses().map(course => course.face) }

pub fn wetness(shore: Shore) -> List<Int> { shore.courses().map(course => course.wetness) }

pub fn surfaces(shore: Shore) -> List<Int> { shore.ground().map(ground => ground.surface) }

pub fn foot(shore: Shore) -> Int? { shore.ground().last()?.surface }

// What's known of a fossil after it has been collected.

import ../beach { Slope }
import ../cliff { Layer }
import ../fossil { Fossil, Record }
import ../sea { Tide, Weather }
import ../tide { Shore }

const clay = Layer {
  thickness: 1000,
  hardness: 5,
  max_overhang: 200,
  wetness_limit: none,
  breaks_into: :mud,
}

fn ammonite(id: Int, height: Int) -> Fossil {
  Fossil { id, layer: 0, height, depth: 0, size: 40, grams: 20_000, hardness: 30 }
}

fn pass_storm(edit shore: Shore) {
  _ = shore.pass_tide(Tide { high: 2000, low: -2000 }, Weather { waves: 2000, rain: 0, drying: 0 })
}

test "a collected fossil keeps the wear that it was found with, from a spade, the sea or neither" {
  var shore = Shore.new([clay], Slope { width: 30_000, drop: 1500, sand: 0 }, [
    ammonite(1, height: 300),
    ammonite(2, height: 800),
    ammonite(3, height: 900),
  ])
  expect shore.dig(1, 1).hits.map(hit => hit.id) == [1]
  expect shore.collect(1).wear == 200 and shore.collect(2).wear == 0

  pass_storm(edit shore)
  found = shore.collect(3)
  expect found.place is :on_beach(_) and found.wear == 35

  pass_storm(edit shore)
  for (id, wear) in [(1, 200), (2, 0), (3, 35)] {
    expect shore.record(id) == Record { id, layer: 0, wear, place: :collected }
  }
}

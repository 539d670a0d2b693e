// What's known of a fossil after it has been collected.

import ../fossil { Fossil, Record }
import ../tide { Shore }
import ./samples { ammonite, clay, ids, slope, storm, surge }

test "a collected fossil keeps the wear that it was found with, from a spade, the sea or neither" {
  var shore = Shore.new([clay], slope, [
    Fossil { ..ammonite, id: 1, height: 300 },
    Fossil { ..ammonite, id: 2, height: 800 },
    Fossil { ..ammonite, id: 3, height: 900 },
  ])
  expect ids(shore.dig(1, 1).hits) == [1]
  expect shore.collect(1).wear == 200 and shore.collect(2).wear == 0

  _ = shore.pass_tide(surge, storm)
  found = shore.collect(3)
  expect found.place is :on_beach(_) and found.wear == 35

  _ = shore.pass_tide(surge, storm)
  for (id, wear) in [(1, 200), (2, 0), (3, 35)] {
    expect shore.record(id) == Record { id, layer: 0, wear, place: :collected }
  }
}

// Runs generated shores through generated weather, and watches them as a caller would. It goes by
// the profiles and records that the library returns, and calls none of its helpers.

import ../beach { Grade, Ground, Slope }
import ../cliff { Course, Layer }
import ../fossil { Fossil, Record, Spot }
import ../sea { Tide, Weather }
import ../tide { Shore }

// Each is scaled up below, so that the small numbers that are generated most are still eventful.
type Digit = Int where 0 <= it <= 9
data Bed { thickness: Digit, hardness: Digit, overhang: Digit, limit: Digit?, grade: Grade }
data Burial { layer: Digit, height: Digit, depth: Digit, size: Digit, hardness: Digit }
data Day { high: Digit, fall: Digit, waves: Digit, rain: Digit, picks: Digit }

fn to_layer(bed: Bed) -> Layer {
  Layer {
    thickness: 1 + bed.thickness * 170,
    hardness: 1 + bed.hardness * 4,
    max_overhang: bed.overhang * 150,
    wetness_limit: bed.limit.map(limit => limit * 10),
    breaks_into: bed.grade,
  }
}

fn to_fossil(id: Int, burial: Burial, layers: [Layer]) -> Fossil {
  layer = burial.layer % layers.size
  Fossil {
    id,
    layer,
    height: layers[layer].thickness * burial.height / 10,
    depth: burial.depth * 130,
    size: 10 + burial.size * 30,
    grams: 1 + burial.size.pow(4),
    hardness: 1 + burial.hardness * 11,
  }
}

// Returns the courses that a fossil buried at `spot` overlaps by at least a millimetre.
fn courses_around(courses: [Course], fossil: Fossil, spot: Spot) -> List<Course> {
  courses.filter(
    course => min(course.top, spot.height + fossil.size) - max(course.base, spot.height) >= 1
  )
}

fn burial_spot(fossil: Fossil, layers: [Layer]) -> Spot {
  base = layers[..fossil.layer].sum(layer => layer.thickness)
  Spot { distance: fossil.depth, height: base + fossil.height }
}

fn ground_at(shore: Shore, distance: Int) -> Ground {
  [ground] = shore.ground().filter(ground => 0 <= distance - ground.distance < 1000)
    else panic("a fossil on the beach is in one strip")
  ground
}

// Says whether someone looking at the caller's drawing would see the fossil above the water.
fn is_in_view(shore: Shore, fossil: Fossil, record: Record, water: Int) -> Bool {
  match record.place {
    :collected | :lost(_) => false
    :in_cliff(spot) => {
      [course] = shore.courses().filter(course => course.base <= spot.height < course.top)
        else panic("a fossil in the cliff is in one course")
      foot = shore.ground().last() else panic("there's always a beach")
      expect course.layer == fossil.layer
      spot.height > water and courses_around(shore.courses(), fossil, spot).any(around => {
        around.face >= spot.distance and min(around.top, spot.height + fossil.size) > foot.surface
      })
    }
    :on_beach(spot) => {
      ground = ground_at(shore, spot.distance)
      expect ground.bedrock <= spot.height <= ground.surface
      ground.surface < spot.height + fossil.size and spot.height > water
    }
  }
}

// Checks what a tide did to a fossil that was on the beach, against the drawing that's made after.
fn check_washing(shore: Shore, fossil: Fossil, earlier: Record, record: Record) {
  :on_beach(was) = earlier.place else return
  ground = ground_at(shore, was.distance)
  if ground.surface >= was.height + fossil.size {
    expect record == earlier
  } else if ground.surface > was.height {
    expect record.place == earlier.place or record.wear == 1000
  } else if record.place is :on_beach(spot) {
    expect spot.distance <= was.distance and spot.height == ground_at(shore, spot.distance).surface
  }
}

test "every fossil is accounted for, and is a find exactly when it's in view" (
  first: Bed,
  beds: List<Bed>,
  shape: (Digit, Digit, Digit),
  burials: List<Burial>,
  days: List<Day>,
) {
  layers = [to_layer(first)] + beds.map(to_layer)
  fossils = List.filled_by(burials.size, id => to_fossil(id, burials[id], layers))
  slope = Slope { width: 1 + shape.0 * 3000, drop: shape.1 * 300, sand: shape.2 * 60 }
  var shore = Shore.new(layers, slope, fossils), bag = List<Int>()

  for day in days {
    tide = Tide { high: 2500 - day.high * 400, low: 2500 - day.high * 400 - day.fall * 900 }
    weather = Weather { waves: day.waves * 450, rain: day.rain * 8, drying: 10 }
    before = shore.courses()
    records_before = fossils.filter_map(fossil => shore.record(fossil.id))
    low_tide = shore.pass_tide(tide, weather)

    // Above the waves, the falls that are reported are all that the cliff lost.
    for index, course in shore.courses() {
      fallen = low_tide.falls.filter(fall => fall.course == index).sum(fall => fall.depth)
      cut = course.face - before[index].face - fallen
      expect cut == 0 or (cut > 0 and course.base < tide.high + weather.waves / 2)
    }

    var in_view = List<Record>()
    for fossil in fossils {
      record = shore.record(fossil.id) else panic("no fossil is forgotten")
      expect record.id == fossil.id and record.layer == fossil.layer
      expect (record.place is :collected) == bag.has(fossil.id)
      expect (record.place is :lost(:worn_away)) == (record.wear == 1000)
      check_washing(shore, fossil, records_before[fossil.id], record)

      // Until it's collected, it stays just as it was buried for as long as any rock holds it.
      spot = burial_spot(fossil, layers)
      is_held = courses_around(shore.courses(), fossil, spot)
        .any(around => around.face < spot.distance + fossil.size)
      if is_held and not bag.has(fossil.id) {
        expect record.place == :in_cliff(spot) and record.wear == 0
      } else {
        expect record.place is not :in_cliff(_)
      }

      if is_in_view(shore, fossil, record, tide.low) { in_view.push(record) }
    }

    expect low_tide.finds == in_view

    for fossil in fossils.filter(fossil => fossil.id % 10 == day.picks) {
      if in_view.first_where(record => record.id == fossil.id) is some(record) {
        expect shore.collect(fossil.id) == record
        bag.push(fossil.id)
      } else {
        expect shore.collect(fossil.id) fails
      }
    }
  }
}

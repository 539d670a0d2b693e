// Runs generated shores through generated weather, and watches them as a caller would. It goes by
// the profiles and records that the library returns, and calls none of its helpers.

import random
import ../beach { Grade, Ground, Slope }
import ../cliff { Course, Fall, Layer }
import ../fossil { Fossil, Record, Spot }
import ../sea { Tide, Weather }
import ../tide { Shore }

// Each is scaled up below, so that the small numbers that are generated most are still eventful.
type Digit = Int where 0 <= it <= 9
data Bed { thickness: Digit, hardness: Digit, overhang: Digit, limit: Digit?, grade: Grade }
data Burial { layer: Digit, height: Digit, depth: Digit, size: Digit, hardness: Digit }
data Day { high: Digit, fall: Digit, waves: Digit, rain: Digit, picks: Digit }

fn to_layer(bed: Bed) -> Layer {
  Layer {
    thickness: 1 + bed.thickness * 170,
    hardness: 1 + bed.hardness * 4,
    max_overhang: bed.overhang * 150,
    wetness_limit: bed.limit.map(limit => limit * 10),
    breaks_into: bed.grade,
  }
}

fn to_fossil(id: Int, burial: Burial, layers: [Layer]) -> Fossil {
  layer = burial.layer % layers.size
  Fossil {
    id,
    layer,
    height: layers[layer].thickness * burial.height / 10,
    depth: burial.depth * 130,
    size: 10 + burial.size * 30,
    grams: 1 + burial.size.pow(4),
    hardness: 1 + burial.hardness * 11,
  }
}

// Returns the courses that a fossil buried at `spot` overlaps by at least a millimetre.
fn courses_around(courses: [Course], fossil: Fossil, spot: Spot) -> List<Course> {
  courses.filter(
    course => min(course.top, spot.height + fossil.size) - max(course.base, spot.height) >= 1
  )
}

fn burial_spot(fossil: Fossil, layers: [Layer]) -> Spot {
  base = layers[..fossil.layer].sum(layer => layer.thickness)
  Spot { distance: fossil.depth, height: base + fossil.height }
}

fn foot_of(shore: Shore) -> Ground { shore.ground().last() else panic("there's always a beach") }

fn record_of(shore: Shore, fossil: Fossil) -> Record {
  shore.record(fossil.id) else panic("no fossil is forgotten")
}

fn ground_at(shore: Shore, distance: Int) -> Ground {
  [ground] = shore.ground().filter(ground => 0 <= distance - ground.distance < 1000)
    else panic("a fossil on the beach is in one strip")
  ground
}

// Says whether someone looking at the caller's drawing would see the fossil above the water.
fn is_in_view(shore: Shore, fossil: Fossil, record: Record, water: Int) -> Bool {
  match record.place {
    :collected | :lost(_) => false
    :in_cliff(spot) => {
      [course] = shore.courses().filter(course => course.base <= spot.height < course.top)
        else panic("a fossil in the cliff is in one course")
      foot = foot_of(shore)
      expect course.layer == fossil.layer
      spot.height > water and courses_around(shore.courses(), fossil, spot).any(around => {
        around.face >= spot.distance and min(around.top, spot.height + fossil.size) > foot.surface
      })
    }
    :on_beach(spot) => {
      ground = ground_at(shore, spot.distance)
      expect ground.bedrock <= spot.height <= ground.surface
      ground.surface < spot.height + fossil.size and spot.height > water
    }
  }
}

// Something that a run has checked, so that a test can tell that it wasn't too quiet.
type Event =
  | slump
  | rain_on_the_sea
  | collapse
  | left_behind_beach
  | covered
  | partly_buried
  | dragged
  | collected
  | worn_away
  | washed_out

// Checks what a tide did to a fossil that was on the beach, against the drawing that's made after.
fn check_washing(
  shore: Shore,
  fossil: Fossil,
  earlier: Record,
  record: Record,
  edit seen: Set<Event>,
) {
  :on_beach(was) = earlier.place else return
  ground = ground_at(shore, was.distance)
  if ground.surface >= was.height + fossil.size {
    expect record == earlier
    seen.add(:covered)
  } else if ground.surface > was.height {
    expect record.place == earlier.place or record.wear == 1000
    seen.add(:partly_buried)
  } else if record.place is :on_beach(spot) {
    expect spot.distance <= was.distance and spot.height == ground_at(shore, spot.distance).surface
    if spot.distance < was.distance { seen.add(:dragged) }
  }

  if record.place is :lost(:worn_away) { seen.add(:worn_away) }
  if record.place is :lost(:washed_out_to_sea) { seen.add(:washed_out) }
}

// Checks what a tide did to a fossil that dropped out of the cliff in it. `foot` is the beach's
// last strip as it was before.
fn check_dropping(
  shore: Shore,
  fossil: Fossil,
  earlier: Record,
  record: Record,
  foot: Ground,
  edit seen: Set<Event>,
) {
  :in_cliff(was) = earlier.place else return
  if record == earlier { return }

  if was.height < foot.surface {
    // It has nowhere to fall, and is washed like one that was already lying there.
    left = Spot { distance: foot.distance + was.distance % 1000, height: was.height }
    check_washing(shore, fossil, Record { ..earlier, place: :on_beach(left) }, record, edit seen)
    seen.add(:left_behind_beach)
  } else if record.place is :on_beach(spot) and spot.height > was.height {
    // Only waves can take it higher, by dragging it out of the last strip and onto another.
    expect spot.height == ground_at(shore, spot.distance).surface
    expect shore.ground().last()?.distance != ground_at(shore, spot.distance).distance
  }
}

// A tide that has just passed, with the shore as it was before and the falls that were reported.
data Passed { tide: Tide, weather: Weather, earlier: Shore, falls: List<Fall> }

// Above the waves, the falls that are reported are all that the cliff lost.
fn check_cutting(shore: Shore, passed: Passed, edit seen: Set<Event>) {
  reach = passed.tide.high + passed.weather.waves / 2
  for index, course in shore.courses() {
    fallen = passed.falls.filter(fall => fall.course == index).sum(fall => fall.depth)
    cut = course.face - passed.earlier.courses()[index].face - fallen
    expect cut == 0 or (cut > 0 and course.base < reach)
  }

  for fall in passed.falls {
    seen.add(if fall.cause == :soaked { :slump } else { :collapse })
  }
}

// Rain reaches just the courses that rise above both the beach and low water.
fn check_rain(shore: Shore, layers: [Layer], passed: Passed, edit seen: Set<Event>) {
  Passed { tide, weather, earlier, falls } = passed
  foot = foot_of(earlier)
  for index, was in earlier.courses() {
    is_sheltered = was.top <= foot.surface or was.top <= tide.low
    wetness = max(was.wetness + (if is_sheltered { 0 } else { weather.rain }) - weather.drying, 0)
    slumps = layers[was.layer].wetness_limit is some(limit) and wetness > limit
    expect shore.courses()[index].wetness == if slumps { 0 } else { wetness }
    expect falls.any(fall => fall.course == index and fall.cause == :soaked) == slumps
    if foot.surface < was.top <= tide.low and weather.rain > 0 { seen.add(:rain_on_the_sea) }
  }
}

// A fossil keeps its id and layer. Until it's collected, it stays just as it was buried for as long
// as any rock holds it.
fn check_record(shore: Shore, layers: [Layer], fossil: Fossil, is_collected: Bool) {
  record = record_of(shore, fossil)
  expect record.id == fossil.id and record.layer == fossil.layer
  expect (record.place is :collected) == is_collected
  expect (record.place is :lost(:worn_away)) == (record.wear == 1000)

  spot = burial_spot(fossil, layers)
  is_held = courses_around(shore.courses(), fossil, spot)
    .any(around => around.face < spot.distance + fossil.size)
  if is_held and not is_collected {
    expect record.place == :in_cliff(spot) and record.wear == 0
  } else {
    expect record.place is not :in_cliff(_)
  }
}

fn records_in_view(shore: Shore, fossils: [Fossil], water: Int) -> List<Record> {
  fossils
    .filter(fossil => is_in_view(shore, fossil, record_of(shore, fossil), water))
    .map(fossil => record_of(shore, fossil))
}

// Tries to collect each of `wanted`, which has to succeed just for those that are in view.
fn check_collecting(edit shore: Shore, wanted: [Fossil], in_view: [Record], edit bag: List<Int>) {
  for fossil in wanted {
    if in_view.first_where(record => record.id == fossil.id) is some(record) {
      expect shore.collect(fossil.id) == record
      bag.push(fossil.id)
    } else {
      expect shore.collect(fossil.id) fails
    }
  }
}

// Checks the shore after each day's tide, and returns what there was to check.
fn watch(beds: [Bed], shape: (Digit, Digit, Digit), burials: [Burial], days: [Day]) -> Set<Event> {
  layers = beds.map(to_layer)
  fossils = List.filled_by(burials.size, id => to_fossil(id, burials[id], layers))
  slope = Slope { width: 1 + shape.0 * 3000, drop: shape.1 * 300, sand: shape.2 * 60 }
  var shore = Shore.new(layers, slope, fossils), bag = List<Int>(), seen = Set<Event>()

  for day in days {
    tide = Tide { high: 2500 - day.high * 400, low: 2500 - day.high * 400 - day.fall * 900 }
    weather = Weather { waves: day.waves * 450, rain: day.rain * 8, drying: 10 }
    earlier = copy shore
    low_tide = shore.pass_tide(tide, weather)
    passed = Passed { tide, weather, earlier, falls: low_tide.falls }

    check_cutting(shore, passed, edit seen)
    check_rain(shore, layers, passed, edit seen)
    for fossil in fossils {
      check_record(shore, layers, fossil, is_collected: bag.has(fossil.id))
      (was, now) = (record_of(earlier, fossil), record_of(shore, fossil))
      check_dropping(shore, fossil, was, now, foot_of(earlier), edit seen)
      check_washing(shore, fossil, was, now, edit seen)
    }

    in_view = records_in_view(shore, fossils, tide.low)
    expect low_tide.finds == in_view
    wanted = fossils.filter(fossil => fossil.id % 10 == day.picks)
    check_collecting(edit shore, wanted, in_view, edit bag)
  }

  if not bag.is_empty() { seen.add(:collected) }
  seen
}

test "every fossil is accounted for, and is a find exactly when it's in view" (
  first: Bed,
  beds: List<Bed>,
  shape: (Digit, Digit, Digit),
  burials: List<Burial>,
  days: List<Day>,
) {
  _ = watch([first] + beds, shape, burials, days)
}

// Generated runs are short, and it takes many tides to bury a fossil in sand or to wear it away.
test "the same holds through a long season, in which everything happens" {
  var rng = random.new(each(1, 2, 3))
  beds = [
    Bed { thickness: 4, hardness: 3, overhang: 2, limit: none, grade: :pebbles },
    Bed { thickness: 6, hardness: 1, overhang: 1, limit: 9, grade: :mud },
    Bed { thickness: 2, hardness: 7, overhang: 4, limit: none, grade: :boulders },
  ]

  burials = List.filled_by(60, _ => Burial {
    layer: rng.below(10),
    height: rng.below(10),
    depth: rng.below(10),
    size: rng.below(10),
    hardness: rng.below(3),
  })

  // Only a tenth of the fossils are ever picked, which leaves the rest to the sea.
  days = List.filled_by(200, number => Day {
    high: rng.below(6),
    fall: rng.below(10),
    waves: rng.below(if number % 20 < 3 { 10 } else { 3 }),
    rain: rng.below(4),
    picks: 0,
  })

  expect watch(beds, (9, 5, 4), burials, days) == Set.of(Event.all)
}

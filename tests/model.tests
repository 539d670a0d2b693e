// A slow model of digging and burying, written from their rules. It starts from a copy of a shore's
// numbers, and calls none of the library's helpers. digging_seasons.tests and burying_seasons.tests
// compare the two.

import ../cliff { Course, Fall, Layer }
import ../fossil { Fossil, Place, Record, Spot }
import ../spade { DigRefusal }
import ../tide { BadShore, Dig, Shore, insides }

pub data Model {
  layers: List<Layer>,
  courses: List<Course>,
  start: Int,
  // Each strip's bedrock, and the area of all that's on it.
  strips: List<(Int, Int)>,
  water: Int,
  fossils: List<(Fossil, Record)>,
}

pub fn Model.of(shore: Shore) -> Model {
  real = insides(shore)
  Model {
    layers: real.cliff.layers,
    courses: shore.courses(),
    start: real.beach.start,
    strips: real.beach.strips.map(strip => (strip.bedrock, strip.debris.sum() + strip.sand)),
    water: real.water,
    fossils: real.specimens.map(specimen => (specimen.fossil, specimen.record())),
  }
}

fn Model.level(self, strip: Int) -> Int { @strips[strip].0 + @strips[strip].1 / 1000 }

pub fn Model.refusal(self, index: Int, blows: Int) -> DigRefusal? {
  foot = @level(@strips.size - 1)
  if index < 0 or index >= @courses.size { return :no_such_course }
  if blows < 1 or blows > 1000 { return :blows_out_of_range }
  if foot <= @water { return :nowhere_to_stand }
  if @courses[index].base < foot { return :below_the_beach }

  is_too_deep = @courses.any(other => @courses[index].face > other.face + 2000)
  if @courses[index].top > foot + 2000 or is_too_deep { :out_of_reach } else { none }
}

fn holds(course: Course, given: Fossil, spot: Spot) -> Bool {
  min(course.top, spot.height + given.size) > max(course.base, spot.height)
    and course.face < given.depth + given.size
}

fn worn(record: Record, more: Int, place: Place) -> Record {
  wear = min(record.wear + more, 1000)
  Record { ..record, wear, place: if wear == 1000 { :lost(:worn_away) } else { place } }
}

fn Model.collapse(edit self) -> List<Fall> {
  var falls = List<Fall>()
  for index in 1..@courses.size {
    face = @courses[index].face
    above_ledge = (@courses[..index].find_last_where(below => below.face <= face) else -1) + 1
    limit = @layers[@courses[index].layer].max_overhang
    if @courses[above_ledge..index].any(below => below.face - face > limit) {
      @courses[index].face = @courses[index - 1].face
      falls.push(Fall { course: index, depth: @courses[index].face - face, cause: :unsupported })
    }
  }

  falls
}

// Returns the strip where some debris stops, and the height of its middle.
fn Model.heap(edit self, area: Int) -> (Int, Int) {
  var strip = @strips.size - 1
  while strip > 0 and @level(strip) - @level(strip - 1) > 600 { strip -= 1 }
  middle = @level(strip) + area / 2000
  @strips[strip].1 += area
  (strip, middle)
}

pub fn Model.blow(edit self, index: Int) -> Dig {
  before = copy @courses
  foot = (@strips.size - 1, @level(@strips.size - 1))
  face = before[index].face + 100 / @layers[before[index].layer].hardness
  @courses[index].face = face
  falls = @collapse()

  while @courses.all(course => course.face >= @start + (@strips.size + 1) * 1000) {
    @strips.push((0, 0))
  }

  var landings = List<(Int, Int)>()
  for at, was in before {
    landings.push(@heap((@courses[at].face - was.face) * (was.top - was.base)))
  }

  var hits = List<Record>()
  for at in 0..@fossils.size {
    given = @fossils[at].0
    var record = @fossils[at].1
    :in_cliff(spot) = record.place else continue
    is_hit = holds(before[index], given, spot) and face >= given.depth
    if is_hit {
      record = worn(record, 6000 / given.hardness, :in_cliff(spot))
    }

    if record.wear < 1000 and not @courses.any(course => holds(course, given, spot)) {
      lowest = before.find_where(course => holds(course, given, spot)) else panic("it was held")
      (strip, level) = if spot.height < foot.1 { foot } else { landings[lowest] }
      height = min(spot.height, level)
      landed = Spot { distance: @start + strip * 1000 + given.depth % 1000, height }
      record = worn(record, (spot.height - height) / 10 / given.hardness, :on_beach(landed))
    }

    if is_hit { hits.push(record) }
    @fossils[at].1 = record
  }

  Dig { blows: 1, falls, hits }
}

// Returns why a fossil is refused, or else buries it.
pub fn Model.bury(edit self, given: Fossil) -> BadShore? {
  if @fossils.any(other => other.0.id == given.id) { return :duplicate_id(given.id) }
  if given.layer >= @layers.size or given.height >= @layers[given.layer].thickness {
    return :outside_its_layer(given.id)
  }

  base = @layers[..given.layer].sum(layer => layer.thickness)
  spot = Spot { distance: given.depth, height: base + given.height }
  if not @courses.any(course => holds(course, given, spot)) { return :rock_has_gone(given.id) }

  @fossils.push(
    (given, Record { id: given.id, layer: given.layer, wear: 0, place: :in_cliff(spot) })
  )
  none
}

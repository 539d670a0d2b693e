import ./tests/samples { clay, limestone, slumping_clay }

fn Cliff.faces(self) -> List<Int> { @courses.map(course => course.face) }

test "courses fill each layer exactly, whatever its thickness" {
  cliff = Cliff.new([Layer { ..clay, thickness: 600 }, Layer { ..limestone, thickness: 1 }])
  expect cliff.courses.map(course => (course.layer, course.base, course.top))
    == [(0, 0, 250), (0, 250, 500), (0, 500, 600), (1, 600, 601)]
}

test "waves cut soft rock faster, and only as high as they reach" {
  var cliff = Cliff.new([limestone, Layer { ..clay, thickness: 500 }])
  cliff.undercut(2000, 750)
  expect cliff.faces() == [50, 50, 300, 0]
}

test "gentle waves cut nothing" {
  var cliff = Cliff.new([Layer { ..clay, thickness: 500 }])
  cliff.undercut(500, 9000)
  expect cliff.faces() == [0, 0]
}

test "the back of a notch is sheltered" {
  var cliff = Cliff.new([Layer { ..clay, thickness: 500 }])
  cliff.undercut(2500, 250)
  cliff.undercut(2500, 250)
  expect cliff.faces() == [400 + 380, 0]
}

// Makes a cliff with one course for each layer, whose face is as given.
fn carved(courses: [(Layer, Int)]) -> Cliff {
  var cliff = Cliff.new(courses.map(((layer, _)) => Layer { ..layer, thickness: 250 }))
  for index, (_, face) in courses { cliff.courses[index].face = face }
  cliff
}

test "an overhang stands at its limit, and breaks right back when it's past it" {
  var at_limit = carved([(clay, 1000), (limestone, 0)])
  expect at_limit.collapse() == [] and at_limit.faces() == [1000, 0]

  var past_limit = carved([(clay, 1001), (limestone, 0)])
  expect past_limit.collapse() == [Fall { course: 1, depth: 1001, cause: :unsupported }]
  expect past_limit.faces() == [1001, 1001]
}

test "a strong ledge holds up the weak rock on it, until it falls itself" {
  var held = carved([(clay, 900), (limestone, 0), (clay, 0)])
  expect held.collapse() == []

  var dropped = carved([(clay, 1100), (limestone, 0), (clay, 0)])
  expect dropped.collapse().map(fall => fall.course) == [1, 2]
}

test "a notch counts against an overhang unless it's under a ledge that juts as far" {
  sandstone = Layer { ..limestone, max_overhang: 500 }
  var shielded = carved([(clay, 501), (limestone, 0), (clay, 300), (sandstone, 0)])
  expect shielded.collapse() == []

  var unshielded = carved([(clay, 501), (limestone, 1), (clay, 300), (sandstone, 0)])
  expect unshielded.collapse() == [Fall { course: 3, depth: 300, cause: :unsupported }]
}

test "strong rock is left jutting over weak rock that falls" {
  var cliff = carved([(clay, 300), (clay, 0), (limestone, 0)])
  _ = cliff.collapse()
  expect cliff.faces() == [300, 300, 0]
}

test "small steps can't add up to an overhang that's past the limit" {
  var cliff = carved([(clay, 450), (clay, 300), (clay, 150), (clay, 0)])
  _ = cliff.collapse()
  expect cliff.faces() == [450, 300, 300, 300]
}

// Searching down from every course would take billions of steps for either of these.
test "a very tall cliff is measured right to its base, whether it's stepped or sheer" {
  strong = Layer { ..limestone, max_overhang: 99_998 }
  var stepped = carved(List.filled_by(100_000, index => (strong, 99_999 - index)))
  expect stepped.collapse() == [Fall { course: 99_999, depth: 1, cause: :unsupported }]

  var sheer = carved([(strong, 99_999), (strong, 1)] + List.filled(100_000, (strong, 0)))
  expect sheer.collapse().size == 100_000
}

// Returns the faces that are left standing. It's the slow way, which looks down from each course.
fn faces_left(courses: [(Layer, Int)]) -> List<Int> {
  var faces = List<Int>()
  for (layer, face) in courses {
    above_ledge = (faces.find_last_where(below => below <= face) else -1) + 1
    has_fallen = faces[above_ledge..].max() is some(cut) and cut - face > layer.max_overhang
    faces.push(if has_fallen { faces[faces.size - 1] } else { face })
  }

  faces
}

// With so few lengths, faces are often level, and overhangs are often right at their limits.
type Short = Int where 0 <= it <= 6

test "on any cliff, an overhang is measured down to the first ledge and no further" (
  shape: List<(Short, Short)>,
) {
  courses = shape.map(((max_overhang, face)) => (Layer { ..limestone, max_overhang }, Int(face)))
  var cliff = carved(courses)
  _ = cliff.collapse()
  expect cliff.faces() == faces_left(courses)
}

fn Cliff.rain_on(edit self, rain: Int, drying: Int) -> List<Fall> {
  @soak(Weather { waves: 0, rain, drying }, 0)
}

test "clay stands at its wetness limit, and slumps past it" {
  var cliff = carved([(limestone, 0), (slumping_clay, 0)])
  expect cliff.rain_on(25, 0) == [] and cliff.rain_on(15, 0) == []
  expect cliff.rain_on(1, 0) == [Fall { course: 1, depth: 300, cause: :soaked }]
  expect cliff.faces() == [0, 300]

  // The fresh face starts dry.
  expect cliff.rain_on(40, 0) == []
}

test "dry spells let clay take more rain, but a drought can't be saved up" {
  var cliff = carved([(slumping_clay, 0)])
  for _ in 0..10 {
    expect cliff.rain_on(40, 0) == [] and cliff.rain_on(0, 1000) == []
  }

  expect cliff.rain_on(41, 0).size == 1
}

test "rain reaches a course until the beach is level with its top" {
  var cliff = carved([(slumping_clay, 0), (slumping_clay, 0)])
  _ = cliff.soak(Weather { waves: 0, rain: 10, drying: 0 }, 249)
  _ = cliff.soak(Weather { waves: 0, rain: 10, drying: 0 }, 250)
  expect cliff.courses.map(course => course.wetness) == [10, 20]
}

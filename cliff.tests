const limestone = Layer { thickness: 500, hardness: 30 }
const clay = Layer { thickness: 500, hardness: 5 }

fn Cliff.faces(self) -> List<Int> { @courses.map(course => course.face) }

test "courses fill each layer exactly, whatever its thickness" {
  cliff = Cliff.new([Layer { ..clay, thickness: 600 }, Layer { ..limestone, thickness: 1 }])
  expect cliff.courses.map(course => (course.layer, course.base, course.top))
    == [(0, 0, 250), (0, 250, 500), (0, 500, 600), (1, 600, 601)]
}

test "waves cut soft rock faster, and only as high as they reach" {
  var cliff = Cliff.new([limestone, clay])
  cliff.undercut(2000, 750)
  expect cliff.faces() == [50, 50, 300, 0]
}

test "gentle waves cut nothing" {
  var cliff = Cliff.new([clay])
  cliff.undercut(500, 9000)
  expect cliff.faces() == [0, 0]
}

test "the back of a notch is sheltered" {
  var cliff = Cliff.new([clay])
  cliff.undercut(2500, 250)
  cliff.undercut(2500, 250)
  expect cliff.faces() == [400 + 380, 0]
}

// Each has a point at every fourth unit from 100 to 288.
fn eastward(y: Int) -> Leg { Leg { corners: [Point(97, y), Point(288, y)] } }
fn westward(y: Int) -> Leg { Leg { corners: [Point(291, y), Point(100, y)] } }

test "an arrowhead points the way from the middle of its leg" {
  found = along([eastward(100), westward(200)], []) else panic("there's room")
  expect found == [
    Arrow { tail: Point(180, 100), tip: Point(212, 100) },
    Arrow { tail: Point(208, 200), tip: Point(176, 200) },
  ]
}

test "an arrowhead moves along to clear a disc" {
  disc = Rect(170, 105, 216, 151)
  found = along([eastward(100)], [disc]) else panic("there's room")
  expect found.size == 1 and not found[0].room().touches(disc)
}

test "there's no arrowhead where it could be taken for another leg's" {
  expect along([eastward(100), eastward(110)], []) is none
}

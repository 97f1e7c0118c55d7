import ./samples { cottage }

test "a cricket stays out from under the eaves" {
  // Here its "zz" would be lost on the roof of the wing.
  expect not has_room_for_cricket(Point(72, 56), cottage, [])

  // Each of these is clear of the wall, but the upper one isn't clear of the roof.
  expect has_room_for_cricket(Point(66, 200), cottage, [])
  expect not has_room_for_cricket(Point(66, 100), cottage, [])
  expect has_room_for_cricket(Point(848, 100), cottage, [])
  expect not has_room_for_cricket(Point(848, 50), cottage, [])
}

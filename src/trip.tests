const cottage = House {
  body: Rect(94, 0, 820, 132),
  wing: Rect(94, 0, 256, 226),
  door: Rect(664, 50, 712, 132),
  decks: [Rect(256, 132, 820, 346)],
  railings: [Rect(256, 338, 600, 346)],
  steps: Rect(600, 346, 684, 394),
}

test "a cricket stays out from under the eaves" {
  // Case 31415 once had one here, with its "zz" lost on the roof of the wing.
  expect not has_room_for_cricket(Point(72, 56), cottage, [])

  // Each of these is clear of the wall, but the upper one isn't clear of the roof.
  expect has_room_for_cricket(Point(66, 200), cottage, [])
  expect not has_room_for_cricket(Point(66, 100), cottage, [])
  expect has_room_for_cricket(Point(848, 100), cottage, [])
  expect not has_room_for_cricket(Point(848, 50), cottage, [])
}

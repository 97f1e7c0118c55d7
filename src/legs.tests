const a = Point { x: 0, y: 0 }
const turn = Point { x: 6, y: 0 }
const b = Point { x: 6, y: 6 }
const c = Point { x: 0, y: 6 }

test "each leg runs from one stop to the next, by way of the corners between" {
  expect legs_of([a, turn, b, c], [a, b, c])
    == [Leg { corners: [a, turn, b] }, Leg { corners: [b, c] }]
}

test "a leg's points leave out its start, and take in each other corner once" {
  expect Leg { corners: [a, turn, b] }.points(4) == [Point(3, 0), turn, Point(6, 3), b]
}

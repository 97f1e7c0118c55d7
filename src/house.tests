import random
import ./geometry { Point, map_area }

// Floods outward from the doormat, four units at a time, which is finer than any railing.
fn can_leave_porch(house: House, blocked: [Rect]) -> Bool {
  start = Point(house.door.center().x, house.door.bottom + 20)
  var seen = Set.of([start]), waiting: List<Point> = [start]
  while waiting.pop() is some(point) {
    if not (house.steps.has(point) or house.decks.any(deck => deck.has(point))) { return true }
    for (dx, dy) in [(4, 0), (-4, 0), (0, 4), (0, -4)] {
      next = Point(point.x + dx, point.y + dy)
      if seen.has(next) or blocked.any(rect => rect.has(next)) { continue }
      seen.add(next)
      waiting.push(next)
    }
  }

  false
}

test "the steps are a way off the porch, and the only one" {
  var rng = random.new(each(0..60))
  house = build(edit rng)
  expect can_leave_porch(house, house.barriers())
  expect not can_leave_porch(house, house.barriers() + [house.steps])
}

test "the house fits on the map" (seed: u32) {
  var rng = random.new(seed)
  house = build(edit rng)
  expect (house.barriers() + house.decks + [house.steps]).all(rect => map_area.encloses(rect))
  expect house.body.encloses(house.door)
}

const evening = Weather { air_degrees: 55, breeze: :east }
const origin = Point { x: 0, y: 0 }

test "Dolbear's law gives 60 chirps at 55 degrees, and 220 at 95" {
  expect evening.chirps_at([], origin) == 60
  expect evening.chirps_at([Spill { at: origin, age: 0 }], origin) == 220
}

test "a spill loses a tenth of its warmth each minute" (age: Age) {
  expect F64(evening.chirps_after(age)) == (60.0 + 160.0 * 0.9.powi(age)).round()
}

test "warmth is gone 9 feet downwind and 6 feet upwind, and is a quarter at half way" {
  spills = [Spill { at: origin, age: 0 }]
  expect evening.warmth_at(spills, Point(179, 0)) > 0
  expect evening.warmth_at(spills, Point(180, 0)) == 0
  expect evening.warmth_at(spills, Point(-119, 0)) > 0
  expect evening.warmth_at(spills, Point(-120, 0)) == 0
  expect evening.warmth_at(spills, Point(90, 0)) == 10 * degree
  expect evening.warmth_at(spills, Point(-60, 0)) == 10 * degree
}

test "skipping the square root loses no warmth, whichever way the breeze blows" {
  breeze = each(Breeze.all)
  for y in -200..=200 {
    for x in -200..=200 {
      plain = reach - (10_000 * (x * x + y * y)).isqrt() + (x * breeze.dx + y * breeze.dy) / 5
      expect reach_left(breeze, origin, Point(x, y)) == max(plain, 0)
    }
  }
}

test "overlapping patches add up" {
  spills = [Spill { at: Point(-90, 0), age: 0 }, Spill { at: Point(60, 0), age: 1 }]
  expect evening.warmth_at(spills, origin) == 19 * degree
}

test "spills that are close in place or time, or out of order, aren't distinct" {
  first = Spill { at: origin, age: 5 }
  expect evening.are_distinct([first, Spill { at: Point(180, 0), age: 3 }])
  expect not evening.are_distinct([first, Spill { at: Point(each(179, -179), 0), age: 3 }])
  expect not evening.are_distinct([first, Spill { at: Point(180, 0), age: each(4, 5, 9) }])
}

test "a point has a share only where the warmth is close to a simple fraction" {
  spill = Spill { at: origin, age: 3 }
  expect evening.share_at(spill, each(Point(90, 0), Point(-60, 0), Point(0, 72))) == 4
  expect evening.chirps_at([spill], Point(90, 0)) == 89
  expect evening.share_at(spill, Point(120, 0)) == 9
  expect evening.share_at(spill, Point(each(0, 30, 88, 92, 150, 180), 0)) is none
  expect evening.warms(spill, Point(179, 0)) and not evening.warms(spill, Point(180, 0))
}

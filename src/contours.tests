const evening = Weather { air_degrees: 55, breeze: :south }

fn fresh(x: Int, y: Int) -> Spill { Spill { at: Point(x, y), age: 0 } }

expect rates(evening) == [65, 75, 90, 110, 135, 165]

test "a lone spill has one ring for each rate, even in a corner of the map" {
  spills = [each(fresh(400, 300), fresh(0, 0), fresh(960, 680))]
  rings = trace(evening, spills)
  expect rings.map(ring => ring.rate) == rates(evening)
  expect show_each_spill(rings, spills)
}

test "crickets along a line chirp at its rate, as nearly as a whole unit allows" {
  spills = [fresh(400, 300), Spill { at: Point(560, 320), age: 9 }]
  for ring in trace(evening, spills) {
    for point in ring.points {
      expect (evening.chirps_at(spills, on_map(point)) - ring.rate).abs() <= 2
    }
  }
}

test "two spills that share all their rings aren't shown" {
  spills = [fresh(400, 300), fresh(430, 300)]
  expect not show_each_spill(trace(evening, spills), spills)
}

test "a ring around no spill is refused" {
  spills = [fresh(200, 300), fresh(700, 300)]
  expect not show_each_spill(trace(evening, spills), spills[..1])
}

test "a ring that its cricket would hide doesn't show a spill" {
  radius = each(249, 250)
  points = [Point(radius, 0), Point(0, radius), Point(-radius, 0), Point(0, -radius)]
  expect show_each_spill([Ring { rate: 65, points }], [fresh(0, 0)]) == (radius == 250)
}

// The pupil found rings that ran through the middle of such a spill, and not around it.
test "every ring goes around a peak that lies between samples and barely passes a rate" {
  weather = Weather { air_degrees: 54, breeze: each(cooling.Breeze.all) }
  spills = [Spill { at: each(Point(518, 650), Point(519, 651)), age: 7 }]
  rings = trace(weather, spills)
  expect rings.size >= 4 and rings.all(ring => ring.surrounds(spills[0].at))
}

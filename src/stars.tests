const evening = Weather { air_degrees: 55, breeze: :east }

fn share(spill: Size, parts: Parts) -> Share {
  nowhere = Point(0, 0)
  Share { spill, parts, from: nowhere, to: nowhere, label: nowhere }
}

// Four spills in a row, too far apart to warm the same cricket.
fn row() -> List<Spill> {
  [16, 10, 3, 1].map(age => Spill { at: Point(0, 300 * age), age })
}

// Half way downwind, a quarter of the warmth is left.
fn quarter(k: Size) -> Star {
  Star { at: Point(90, row()[k].at.y), own: share(k, 4), other: none }
}

test "two witnesses make a grade 5 puzzle, and no other" {
  stars: List<Star?> = [none, none, quarter(2), quarter(3)]
  level = each(Grade.all)
  expect are_fair(stars, level, evening, row()) == (level == :fifth)
  expect quarter(2).clue(evening, row()) == Clue { reading: 89, parts: 4 }
  expect not are_fair([none, none, quarter(2), none], level, evening, row())
}

test "the first spill is never empty" {
  half = Star { at: Point(53, row()[0].at.y), own: share(0, 2), other: none }
  expect half.speaks_for(0, evening, row()) and not quarter(0).speaks_for(0, evening, row())
  expect not are_fair([half, none, quarter(2), none], :fifth, evening, row())
}

test "witnesses whose own numbers rank in the right order aren't fair" {
  var spills = row()
  spills[0].age = 18
  _ = spills.remove(1)
  stars: List<Star?> = [
    none,
    Star { ..quarter(2), own: share(1, 4) },
    Star { ..quarter(3), own: share(2, 4) },
  ]
  expect not are_fair(stars, :fifth, evening, spills)  // They read 84, 89 and 96.
  spills[0].age = 16
  expect are_fair(stars, :fifth, evening, spills)
}

test "a witness needs a true share of every spill that warms it" {
  spills = [Spill { at: Point(0, -61), age: 8 }, Spill { at: Point(0, 96), age: 1 }]
  star = Star { at: Point(0, 0), own: share(0, 3), other: share(1, 9) }
  expect star.clue(evening, spills)
    == Clue { reading: 99, parts: 3, neighbor: Neighbor { heavy: 204, parts: 9 } }
  expect star.speaks_for(0, evening, spills)
  expect not Star { ..star, other: share(1, 10) }.speaks_for(0, evening, spills)
  expect not Star { ..star, other: none }.speaks_for(0, evening, spills)
  expect not star.speaks_for(0, evening, spills[..] + [Spill { at: Point(-179, 0), age: 18 }])
}

test "a second share comes from a spill that has a heavy number" {
  neighbor = each(0, 1)
  leaning = Star { ..quarter(3), other: share(neighbor, 9) }
  expect suit([none, quarter(1), quarter(2), leaning], :sixth) == (neighbor == 0)
}

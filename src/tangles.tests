import ./legs { legs_of }
import ./markers { marker_radius }
import ./puzzle
import ./trip

const steps = Rect { left: 600, top: 200, right: 648, bottom: 284 }

test "two legs may cross by the steps, but not run together" {
  (start, turn) = (Point(700, 100), Point(700, 400))
  across = [start, turn, Point(800, 240), Point(660, 240)]
  expect not is_knotted(legs_of(across, [start, turn, across[3]]), steps)

  back = [start, turn, Point(706, 100)]
  expect is_knotted(legs_of(back, back), steps)
}

test "a leg that doubles back on top of another is a knot, whichever came first" {
  hairpin = [Point(690, 300), Point(690, 240), Point(694, 300)]
  straight = [Point(692, 200), Point(692, 262)]
  pair = [Leg { corners: hairpin }, Leg { corners: straight }]
  expect is_knotted(pair, steps) and is_knotted(pair.reversed(), steps)
}

test "far from the steps, legs may cross or meet, but not run together for five feet" {
  (start, turn) = (Point(100, 500), Point(400, 500))
  across = [start, turn, Point(300, 400), Point(200, 600)]
  expect not is_tangled(legs_of(across, [start, turn, across[3]]))

  // The way back is this far from the way out, for this long.
  for (apart, length, is_tangle) in [(10, 101, true), (10, 80, false), (12, 300, false)] {
    (corner, y) = (400 - length, 500 + apart)
    back = [start, turn, Point(400, y), Point(corner, y), Point(corner, 600)]
    stops = [start, turn, back[4]]
    expect is_tangled(legs_of(back, stops)) == is_tangle
    expect is_tangled(legs_of(back.reversed(), stops.reversed())) == is_tangle
  }
}

// The claim goes by points along the legs, and this goes by the lines that they stand for.
test "two lines that are six inches apart for just over five feet are a tangle, at any slope" {
  (dx, dy) = each((101, 0), (97, 26), (87, 51), (80, 61), (71, 71), (12, 100), (-61, 80))
  for x in -10..=10 {
    for y in -10..=10 {
      if x * x + y * y > 100 { continue }
      ends = [Point(300, 300), Point(300 + dx, 300 + dy)]
      beside = ends.reversed().map(end => Point(end.x + x, end.y + y))
      expect is_tangled([Leg { corners: ends }, Leg { corners: beside }])
    }
  }
}

// These legs are from a real draft. They part by just over six inches.
test "two legs that cross twice at a corner, and only just part between, are a tangle" {
  out = [
    (219, 442),
    (203, 455),
    (195, 473),
    (192, 491),
    (195, 509),
    (203, 527),
    (220, 537),
    (271, 562),
    (431, 627),
  ]
  back = [
    (433, 574),
    (267, 535),
    (229, 536),
    (209, 538),
    (190, 540),
    (196, 520),
    (199, 501),
    (200, 481),
    (197, 462),
    (192, 445),
    (183, 427),
  ]
  path = out.map(((x, y)) => Point(x, y)) + back.map(((x, y)) => Point(x, y))
  expect is_tangled(legs_of(path, [path[0], Point(431, 627), path[path.size - 1]]))
}

test "on a finished puzzle, no two legs run together for more than five feet outside the discs" {
  // This case has a draft that would be fair but for a tangle.
  made = puzzle.invent(2406, :fifth)
  places = trip.places(made.stops)
  trails = legs_of(made.path, places).map(leg => leg.points(4))
  for index, trail in trails {
    for other in trails[..index] {
      var paces_together = 0
      for point in trail {
        is_together = other.any(dot => dot.distance(point) < 10)
          and places.all(disc => disc.distance(point) > marker_radius)
        paces_together = if is_together { paces_together + 1 } else { 0 }
        expect paces_together <= 25
      }
    }
  }
}

// Traces the isochirps, the lines along which crickets agree, by marching squares.
import ./cooling { Spill, Weather }
import ./geometry { Point, Rect, map_area }

// A ring's points are in tenths of a unit, so that it draws smoothly.
pub const fineness = 10

// A closed line along which crickets chirp `rate` times a minute.
pub data Ring { rate: Int, points: List<Point> }

const cell = 5

// The survey runs past the reach of any spill on the map, so every line closes.
const survey: Rect = map_area.grown(190)
const columns = survey.width() / cell + 1
const rows = survey.height() / cell + 1

// The side of a cell that joins two neighboring samples.
data Crossing { warm: Int, cool: Int }

// The rates that get a line: round numbers, closer together at the cool end, as in an atlas.
pub fn rates(weather: Weather) -> List<Int> {
  lowest = (weather.night_chirps() + 3).round_up(5)
  [0, 10, 25, 45, 70, 100].map(step => lowest + step)
}

pub fn trace(weather: Weather, spills: [Spill]) -> List<Ring> {
  samples = List.filled_by(columns * rows, index => weather.warmth_at(spills, sample_point(index)))
  var rings = List<Ring>()
  for rate in rates(weather) {
    level = weather.warmth_for(rate)
    var links = link_crossings(samples, level)
    for start in links.keys() {
      var points = List<Point>(), crossing = start
      while links.swap_remove(crossing) is some(next) {
        points.push(locate(crossing, level, point => weather.warmth_at(spills, point)))
        crossing = next
      }

      if not points.is_empty() and not is_speck(points, spills) {
        rings.push(Ring { rate, points })
      }
    }
  }

  rings
}

// A peak that barely passes a rate has a ring too small for the samples to trace. It's left out,
// since the cricket would be sitting on it anyway.
fn is_speck(points: [Point], spills: [Spill]) -> Bool {
  spills.any(spill => points.all(point => on_map(point).distance(spill.at) <= cell + 2))
}

fn sample_point(index: Int) -> Point {
  Point(survey.left + index % columns * cell, survey.top + index / columns * cell)
}

// Returns, for each side where the line enters a cell, the side where it leaves.
fn link_crossings(samples: [Int], level: Int) -> Map<Crossing, Crossing> {
  var links = Map<Crossing, Crossing>()
  for row in 0..rows - 1 {
    for first in row * columns..(row + 1) * columns - 1 {
      corners = [first, first + 1, first + columns + 1, first + columns]
      if corners.all(corner => samples[corner] < level) { continue }
      for i in 0..4 {
        if samples[corners[i]] >= level or samples[corners[(i + 1) % 4]] < level { continue }

        // Going clockwise, the line leaves where this run of warm corners ends.
        var last = i + 1
        while samples[corners[(last + 1) % 4]] >= level { last += 1 }
        entry = Crossing { warm: corners[(i + 1) % 4], cool: corners[i] }
        links[entry] = Crossing { warm: corners[last % 4], cool: corners[(last + 1) % 4] }
      }
    }
  }

  links
}

// Walks along the cell's side a unit at a time. A straight guess from its two ends isn't enough,
// since the sharp peak of a spill may lie between them.
fn locate(crossing: Crossing, level: Int, warmth_at: fn(Point) -> Int) -> Point {
  var warm = sample_point(crossing.warm)
  dx = (sample_point(crossing.cool).x - warm.x).sign()
  dy = (sample_point(crossing.cool).y - warm.y).sign()
  while warmth_at(Point(warm.x + dx, warm.y + dy)) >= level {
    warm = Point(warm.x + dx, warm.y + dy)
  }

  drop = warmth_at(warm) - warmth_at(Point(warm.x + dx, warm.y + dy))
  beyond = fineness * (warmth_at(warm) - level) / drop
  Point(fineness * warm.x + dx * beyond, fineness * warm.y + dy * beyond)
}

// The nearest whole point of the map to one of a ring's points.
pub fn on_map(fine: Point) -> Point {
  Point((fine.x + fineness / 2).floor_div(fineness), (fine.y + fineness / 2).floor_div(fineness))
}

// The side from a to b, in a ring's units, crosses the ray that runs east from a point of the map.
spec fn crosses_east_of(a: Point, b: Point, point: Point) -> Bool {
  (upper, lower) = if a.y < b.y { (a, b) } else { (b, a) }
  x = point.x * fineness
  y = point.y * fineness
  upper.y <= y < lower.y
    and upper.x * (lower.y - y) + lower.x * (y - upper.y) > x * (lower.y - upper.y)
}

// How many of the ring's first few sides cross that ray.
spec fn Ring.crossings(self, point: Point, sides: Int) -> Int {
  if not 0 < sides <= @points.size { return 0 }
  next = if sides == @points.size { 0 } else { sides }
  @crossings(point, sides - 1)
    + if crosses_east_of(@points[sides - 1], @points[next], point) { 1 } else { 0 }
}

spec fn Ring.has_inside(self, point: Point) -> Bool { @crossings(point, @points.size) % 2 == 1 }

// The ring goes around this spill and no other, and its points are all 25 units or more from it.
spec fn Ring.singles_out(self, spill: Spill, spills: [Spill]) -> Bool {
  (every other in spills { @has_inside(other.at) == (other == spill) }) and every point in @points {
    across = point.x - spill.at.x * fineness
    down = point.y - spill.at.y * fineness
    across * across + down * down >= (25 * fineness) * (25 * fineness)
  }
}

// Each spill has a ring to itself, and there's no false patch: a ring with no spill in it.
pub spec fn tell_patches_apart(rings: [Ring], spills: [Spill]) -> Bool {
  (every spill in spills {
    any ring in rings { ring.singles_out(spill, spills) }
  })
    and every ring in rings {
      any spill in spills { ring.has_inside(spill.at) }
    }
}

// Counts how often the ring crosses a ray that runs east from the point.
fn Ring.surrounds(self, point: Point) -> Bool {
  claim result == @has_inside(point)

  var is_inside = false
  for i, a in @points {
    invariant is_inside == (@crossings(point, i) % 2 == 1) and @crossings(point, i) >= 0

    b = @points.get(i + 1) else @points[0]
    if passes_east(a, b, point) { is_inside = not is_inside }
  }

  is_inside
}

fn passes_east(a: Point, b: Point, point: Point) -> Bool {
  claim result == crosses_east_of(a, b, point)

  x = point.x * fineness
  y = point.y * fineness
  if (a.y > y) == (b.y > y) { return false }
  turn = (b.x - a.x) * (y - a.y) - (b.y - a.y) * (x - a.x)
  if b.y > a.y { turn > 0 } else { turn < 0 }
}

// The ring is around this spill alone, and too wide to hide under its cricket.
fn Ring.shows(self, spill: Spill, spills: [Spill]) -> Bool {
  claim if result { @singles_out(spill, spills) }

  middle = Point(spill.at.x * fineness, spill.at.y * fineness)
  @surrounds(spill.at)
    and spills.all(other => other == spill or not @surrounds(other.at))
    and @points.all(point => middle.distance(point) >= 25 * fineness)
}

// Every spill has a ring to itself, and no ring is empty, where it could be taken for one more
// patch.
pub fn show_each_spill(rings: [Ring], spills: [Spill]) -> Bool {
  claim if result { tell_patches_apart(rings, spills) }

  rings.all(ring => spills.any(spill => ring.surrounds(spill.at)))
    and spills.all(spill => rings.any(ring => ring.shows(spill, spills)))
}

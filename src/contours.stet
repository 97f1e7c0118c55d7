// Traces the isochirps, the lines along which crickets agree, by marching squares.
import ./cooling { Spill, Weather }
import ./geometry { Point, Rect, map_area }

// A ring's points are in tenths of a unit, so that it draws smoothly.
pub const fineness = 10

// A closed line along which crickets chirp `rate` times a minute.
pub data Ring { rate: Int, points: List<Point> }

const cell = 5

// The survey runs past the reach of any spill on the map, so every line closes.
const survey: Rect = map_area.grown(190)
const columns = survey.width() / cell + 1
const rows = survey.height() / cell + 1

// The side of a cell that joins two neighboring samples.
data Crossing { warm: Int, cool: Int }

// The rates that get a line: round numbers, closer together at the cool end, as in an atlas.
pub fn rates(weather: Weather) -> List<Int> {
  lowest = (weather.night_chirps() + 3).round_up(5)
  [0, 10, 25, 45, 70, 100].map(step => lowest + step)
}

pub fn trace(weather: Weather, spills: [Spill]) -> List<Ring> {
  samples = List.filled_by(columns * rows, index => weather.warmth_at(spills, sample_point(index)))
  var rings = List<Ring>()
  for rate in rates(weather) {
    level = weather.warmth_for(rate)
    var links = link_crossings(samples, level)
    for start in links.keys() {
      var points = List<Point>(), crossing = start
      while links.swap_remove(crossing) is some(next) {
        points.push(locate(crossing, level, point => weather.warmth_at(spills, point)))
        crossing = next
      }

      if not points.is_empty() and not is_speck(points, spills) {
        rings.push(Ring { rate, points })
      }
    }
  }

  rings
}

// A peak that barely passes a rate has a ring too small for the samples to trace. It's left out,
// since the cricket would be sitting on it anyway.
fn is_speck(points: [Point], spills: [Spill]) -> Bool {
  spills.any(spill => points.all(point => on_map(point).distance(spill.at) <= cell + 2))
}

fn sample_point(index: Int) -> Point {
  Point(survey.left + index % columns * cell, survey.top + index / columns * cell)
}

// Returns, for each side where the line enters a cell, the side where it leaves.
fn link_crossings(samples: [Int], level: Int) -> Map<Crossing, Crossing> {
  var links = Map<Crossing, Crossing>()
  for row in 0..rows - 1 {
    for first in row * columns..(row + 1) * columns - 1 {
      corners = [first, first + 1, first + columns + 1, first + columns]
      for i in 0..4 {
        if samples[corners[i]] >= level or samples[corners[(i + 1) % 4]] < level { continue }

        // Going clockwise, the line leaves where this run of warm corners ends.
        var last = i + 1
        while samples[corners[(last + 1) % 4]] >= level { last += 1 }
        entry = Crossing { warm: corners[(i + 1) % 4], cool: corners[i] }
        links[entry] = Crossing { warm: corners[last % 4], cool: corners[(last + 1) % 4] }
      }
    }
  }

  links
}

// Walks along the cell's side a unit at a time. A straight guess from its two ends isn't enough,
// since the sharp peak of a spill may lie between them.
fn locate(crossing: Crossing, level: Int, warmth_at: fn(Point) -> Int) -> Point {
  var warm = sample_point(crossing.warm)
  dx = (sample_point(crossing.cool).x - warm.x).sign()
  dy = (sample_point(crossing.cool).y - warm.y).sign()
  while warmth_at(Point(warm.x + dx, warm.y + dy)) >= level {
    warm = Point(warm.x + dx, warm.y + dy)
  }

  drop = warmth_at(warm) - warmth_at(Point(warm.x + dx, warm.y + dy))
  beyond = fineness * (warmth_at(warm) - level) / drop
  Point(fineness * warm.x + dx * beyond, fineness * warm.y + dy * beyond)
}

// The nearest whole point of the map to one of a ring's points.
pub fn on_map(fine: Point) -> Point {
  Point((fine.x + fineness / 2).floor_div(fineness), (fine.y + fineness / 2).floor_div(fineness))
}

// Counts how often the ring crosses a ray that runs east from the point.
fn Ring.surrounds(self, point: Point) -> Bool {
  x = point.x * fineness
  y = point.y * fineness
  var is_inside = false
  for i, a in @points {
    b = @points[(i + 1) % @points.size]
    if (a.y > y) != (b.y > y) and a.x + (b.x - a.x) * (y - a.y) / (b.y - a.y) > x {
      is_inside = not is_inside
    }
  }

  is_inside
}

// Every spill has a ring to itself that's too wide to hide under its cricket, and no ring is
// empty, where it could be taken for one more patch.
pub fn show_each_spill(rings: [Ring], spills: [Spill]) -> Bool {
  var shown = Set<Point>()
  for ring in rings {
    inside = spills.filter(spill => ring.surrounds(spill.at))
    if inside.is_empty() { return false }
    if inside.size == 1 and ring.points.all(point => on_map(point).distance(inside[0].at) >= 25) {
      shown.add(inside[0].at)
    }
  }

  spills.all(spill => shown.has(spill.at))
}

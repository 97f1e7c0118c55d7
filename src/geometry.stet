// Points and upright boxes on the map. One unit is one SVG pixel, and y grows down the page.
import random { Rng }

pub const units_per_foot = 20

pub data Point { x: Int, y: Int }

pub fn Point.new(x: Int, y: Int) -> Point { Point { x, y } }

// A box includes its edges.
pub data Rect { left: Int, top: Int, right: Int, bottom: Int }

pub fn Rect.new(left: Int, top: Int, right: Int, bottom: Int) -> Rect {
  Rect { left, top, right, bottom }
}

pub const map_area = Rect { left: 0, top: 0, right: 960, bottom: 680 }

pub fn Rect.width(self) -> Int { @right - @left }
pub fn Rect.height(self) -> Int { @bottom - @top }
pub fn Rect.center(self) -> Point { Point((@left + @right) / 2, (@top + @bottom) / 2) }

pub fn Rect.has(self, point: Point) -> Bool {
  @left <= point.x <= @right and @top <= point.y <= @bottom
}

pub fn Rect.encloses(self, other: Rect) -> Bool {
  @has(Point(other.left, other.top)) and @has(Point(other.right, other.bottom))
}

pub fn Rect.touches(self, other: Rect) -> Bool {
  @left <= other.right and other.left <= @right and @top <= other.bottom and other.top <= @bottom
}

pub fn Rect.grown(self, margin: Int) -> Rect {
  Rect(@left - margin, @top - margin, @right + margin, @bottom + margin)
}

// The smallest box that holds both.
pub fn Rect.joined(self, other: Rect) -> Rect {
  Rect(
    min(@left, other.left),
    min(@top, other.top),
    max(@right, other.right),
    max(@bottom, other.bottom),
  )
}

// Swaps the left and right of the map.
pub fn Rect.mirrored(self) -> Rect {
  Rect(map_area.right - @right, @top, map_area.right - @left, @bottom)
}

pub spec fn Point.squared_distance(self, other: Point) -> Int {
  (other.x - @x) * (other.x - @x) + (other.y - @y) * (other.y - @y)
}

// Rounds down to a whole unit.
pub fn Point.distance(self, other: Point) -> Int {
  claim result >= 0 and result * result <= @squared_distance(other) < (result + 1) * (result + 1)

  ((other.x - @x).pow(2) + (other.y - @y).pow(2)).isqrt()
}

// The same as `distance(other) < reach`, without the square root.
pub fn Point.is_within(self, other: Point, reach: Size) -> Bool {
  (dx, dy) = (other.x - @x, other.y - @y)
  dx * dx + dy * dy < reach * reach
}

// The distance between the nearest points of two boxes, which is 0 if they touch.
pub fn Rect.gap(self, other: Rect) -> Int {
  claim every a: Point, b: Point {
    if @has(a) and other.has(b) { result * result <= a.squared_distance(b) }
  }

  across = max(max(other.left - @right, @left - other.right), 0)
  down = max(max(other.top - @bottom, @top - other.bottom), 0)
  prove every a: Point, b: Point {
    if @has(a) and other.has(b) { across * across + down * down <= a.squared_distance(b) }
  } by {
    squares_keep_order(across, b.x - a.x)
    squares_keep_order(down, b.y - a.y)
  }

  (across * across + down * down).isqrt()
}

proof fn squares_keep_order(small: Int, large: Int) {
  claim if 0 <= small <= max(large, -large) { small * small <= large * large }
}

// The point that is `part / whole` of the way to another, to within a unit.
pub fn Point.toward(self, other: Point, part: Int, whole: Int) -> Point {
  Point(@x + (other.x - @x) * part / whole, @y + (other.y - @y) * part / whole)
}

// Returns evenly spaced points from one end of a line to the other, about this far apart.
pub fn points_along(from: Point, to: Point, apart: Int) -> List<Point> {
  pieces = from.distance(to) / apart + 1
  List.filled_by(pieces + 1, piece => from.toward(to, piece, pieces))
}

pub fn Point.rect(self) -> Rect { Rect(@x, @y, @x, @y) }

// Every point of the box is more than twice as far from `at` as `near` is.
pub spec fn Rect.is_twice_as_far(self, at: Point, near: Point) -> Bool {
  every point: Point {
    if @has(point) { point.squared_distance(at) > 4 * near.squared_distance(at) }
  }
}

// Whether the box is that far, allowing for distances that are rounded down.
pub fn Rect.is_well_beyond(self, at: Point, near: Point) -> Bool {
  claim if result { @is_twice_as_far(at, near) }

  gap = @gap(at.rect())
  reach = near.distance(at) + 1
  gap >= 2 * reach
}

pub fn Rect.random_point(self, edit rng: Rng) -> Point {
  Point(rng.between(@left, @right), rng.between(@top, @bottom))
}

// The point that is `part / whole` of the way from a to b is in the box. This is exact, so it
// covers the points between whole units too.
pub spec fn Rect.has_point_along(self, a: Point, b: Point, part: Int, whole: Int) -> Bool {
  0 <= part <= whole
    and whole > 0
    and @left * whole <= a.x * whole + (b.x - a.x) * part <= @right * whole
    and @top * whole <= a.y * whole + (b.y - a.y) * part <= @bottom * whole
}

// The straight line from a to b neither crosses nor touches the box.
pub fn Rect.is_missed_by(self, a: Point, b: Point) -> Bool {
  claim if result {
    every part: Int, whole: Int { not @has_point_along(a, b, part, whole) }
  }

  prove every part: Int, whole: Int {
    if @has_point_along(a, b, part, whole) { @straddles(a, b) }
  } by {
    a_hit_straddles(self, a, b, part, whole)
  }

  if max(a.x, b.x) < @left or min(a.x, b.x) > @right { return true }
  if max(a.y, b.y) < @top or min(a.y, b.y) > @bottom { return true }

  // Otherwise it misses only if all four corners are on the same side of it.
  top_left = side(a, b, @left, @top)
  top_right = side(a, b, @right, @top)
  bottom_left = side(a, b, @left, @bottom)
  bottom_right = side(a, b, @right, @bottom)
  (top_left > 0 and top_right > 0 and bottom_left > 0 and bottom_right > 0)
    or (top_left < 0 and top_right < 0 and bottom_left < 0 and bottom_right < 0)
}

// The sign says which side of the line from a to b the point (x, y) is on.
fn side(a: Point, b: Point, x: Int, y: Int) -> Int {
  (b.x - a.x) * (y - a.y) - (b.y - a.y) * (x - a.x)
}

spec fn exact_side(a: Point, b: Point, x: Int, y: Int) -> Int {
  (b.x - a.x) * (y - a.y) - (b.y - a.y) * (x - a.x)
}

// The box has a corner on or to each side of the line through a and b.
spec fn Rect.straddles(self, a: Point, b: Point) -> Bool {
  x = if b.y >= a.y { (@left, @right) } else { (@right, @left) }
  y = if b.x >= a.x { (@top, @bottom) } else { (@bottom, @top) }
  exact_side(a, b, x.1, y.0) <= 0 <= exact_side(a, b, x.0, y.1)
}

proof fn a_hit_straddles(rect: Rect, a: Point, b: Point, part: Int, whole: Int) {
  claim if rect.has_point_along(a, b, part, whole) { rect.straddles(a, b) }

  // Whichever way the line runs, the hit lies between two opposite corners: either these,
  side_from_hit(a, b, rect.left, rect.top, part, whole)
  side_from_hit(a, b, rect.right, rect.bottom, part, whole)

  // or these.
  side_from_hit(a, b, rect.right, rect.top, part, whole)
  side_from_hit(a, b, rect.left, rect.bottom, part, whole)
}

// A corner's side can be told from where it lies relative to any one point of the line.
proof fn side_from_hit(a: Point, b: Point, x: Int, y: Int, part: Int, whole: Int) {
  spec across = x * whole - (a.x * whole + (b.x - a.x) * part)
  spec down = y * whole - (a.y * whole + (b.y - a.y) * part)
  claim if whole > 0 and (b.x - a.x) * down >= 0 and (b.y - a.y) * across <= 0 {
    exact_side(a, b, x, y) >= 0
  }

  claim if whole > 0 and (b.x - a.x) * down <= 0 and (b.y - a.y) * across >= 0 {
    exact_side(a, b, x, y) <= 0
  }

  // Moving the origin along the line changes nothing.
  prove exact_side(a, b, x, y) * whole == (b.x - a.x) * down - (b.y - a.y) * across
}

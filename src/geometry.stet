// Points and upright boxes on the map. One unit is one SVG pixel, and y grows down the page.
import random { Rng }

pub const units_per_foot = 20

pub data Point { x: Int, y: Int }

pub fn Point.new(x: Int, y: Int) -> Point { Point { x, y } }

// A box includes its edges.
pub data Rect { left: Int, top: Int, right: Int, bottom: Int }

pub fn Rect.new(left: Int, top: Int, right: Int, bottom: Int) -> Rect {
  Rect { left, top, right, bottom }
}

pub const map_area = Rect { left: 0, top: 0, right: 960, bottom: 680 }

pub fn Rect.width(self) -> Int { @right - @left }
pub fn Rect.height(self) -> Int { @bottom - @top }
pub fn Rect.center(self) -> Point { Point((@left + @right) / 2, (@top + @bottom) / 2) }

pub fn Rect.has(self, point: Point) -> Bool {
  @left <= point.x <= @right and @top <= point.y <= @bottom
}

pub fn Rect.encloses(self, other: Rect) -> Bool {
  @has(Point(other.left, other.top)) and @has(Point(other.right, other.bottom))
}

pub fn Rect.touches(self, other: Rect) -> Bool {
  @left <= other.right and other.left <= @right and @top <= other.bottom and other.top <= @bottom
}

pub fn Rect.grown(self, margin: Int) -> Rect {
  Rect(@left - margin, @top - margin, @right + margin, @bottom + margin)
}

// Swaps the left and right of the map.
pub fn Rect.mirrored(self) -> Rect {
  Rect(map_area.right - @right, @top, map_area.right - @left, @bottom)
}

pub fn Point.distance(self, other: Point) -> Int {
  ((other.x - @x).pow(2) + (other.y - @y).pow(2)).isqrt()
}

// The distance between the nearest points of two boxes, which is 0 if they touch.
pub fn Rect.gap(self, other: Rect) -> Int {
  across = max(max(other.left - @right, @left - other.right), 0)
  down = max(max(other.top - @bottom, @top - other.bottom), 0)
  (across * across + down * down).isqrt()
}

pub fn Point.rect(self) -> Rect { Rect(@x, @y, @x, @y) }

pub fn Rect.random_point(self, edit rng: Rng) -> Point {
  Point(rng.between(@left, @right), rng.between(@top, @bottom))
}

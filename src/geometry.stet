// Points and upright boxes on the map. One unit is one SVG pixel, and y grows down the page.

pub const units_per_foot = 20

pub data Point { x: Int, y: Int }

pub fn Point.new(x: Int, y: Int) -> Point { Point { x, y } }

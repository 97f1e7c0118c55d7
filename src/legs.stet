// A leg is the part of Father's route from one stop to the next.
import ./geometry { Point, points_along }

// The line runs straight from each corner to the next. The first and last are at the two stops.
pub data Leg { corners: List<Point> }

// Cuts a path at each stop.
pub fn legs_of(path: [Point], stops: [Point]) -> List<Leg> {
  var legs = List<Leg>(), start = 0
  for end in 1..path.size {
    if stops.get(legs.size + 1) == path[end] {
      legs.push(Leg { corners: path[start..=end] })
      start = end
    }
  }

  legs
}

// Returns points along the leg, after its start, that are about this far apart.
pub fn Leg.points(self, apart: Int) -> List<Point> {
  var points = List<Point>()
  for i in 1..@corners.size {
    points.extend(points_along(@corners[i - 1], @corners[i], apart)[1..])
  }

  points
}

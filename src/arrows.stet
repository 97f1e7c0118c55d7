// Finds room on the answer map for an arrowhead on each leg of the route.
import ./geometry { Point, Rect, map_area }

// A triangle that points from `tail` to `tip`, and is a little narrower than it's long.
pub data Arrow { tail: Point, tip: Point }

// An arrowhead is as long as this many of a leg's paces.
const paces = 8
const min_length = 24

pub fn Arrow.corners(self) -> [Point; 3] {
  (dx, dy) = ((@tip.x - @tail.x) * 2 / 5, (@tip.y - @tail.y) * 2 / 5)
  [@tip, Point(@tail.x - dy, @tail.y + dx), Point(@tail.x + dy, @tail.y - dx)]
}

// The room that it takes up, with enough to spare for half a dot.
fn Arrow.room(self) -> Rect {
  [a, b, c] = @corners()
  a.rect().joined(b.rect()).joined(c.rect()).grown(4)
}

// Returns an arrowhead for each leg, or none if one of them has no room that's clear of the
// obstacles, the other legs and their arrowheads.
pub fn along(legs: [List<Point>], obstacles: [Rect]) -> List<Arrow>? {
  var placed = List<Arrow>()
  for index, leg in legs {
    arrow = try from_the_middle(leg).first_where(choice => {
      room = choice.room()
      map_area.grown(-2).encloses(room)
        and not obstacles.any(obstacle => obstacle.touches(room))
        and not placed.any(other => other.room().touches(room))
        and every other in 0..legs.size {
          other == index or not legs[other].any(point => room.has(point))
        }
    })

    placed.push(arrow)
  }

  placed
}

// Returns the arrowheads that would lie straight along a leg, the nearest to its middle first.
fn from_the_middle(leg: [Point]) -> List<Arrow> {
  var tails = List<Int>()
  for tail in 0..leg.size - paces {
    (from, to) = (leg[tail], leg[tail + paces])
    is_straight = from.toward(to, 1, 2).distance(leg[tail + paces / 2]) <= 2
    if is_straight and from.distance(to) >= min_length { tails.push(tail) }
  }

  tails.sort_by(tail => (2 * tail + paces - leg.size).abs())
  tails.map(tail => Arrow { tail: leg[tail], tip: leg[tail + paces] })
}

// Finds room on the answer map for an arrowhead on each leg of the route.
import ./geometry { Point, Rect, map_area }
import ./legs { Leg }

// A triangle that points from `tail` to `tip`, and is a little narrower than it's long.
pub data Arrow { tail: Point, tip: Point }

// An arrowhead can start at any of a leg's points that are a `pace` apart, and spans this many
// paces. Paces are shorter where the leg curves, so it has a least length too.
const pace = 4
const paces = 8
const min_length = 24

pub fn Arrow.corners(self) -> [Point; 3] {
  (dx, dy) = ((@tip.x - @tail.x) * 2 / 5, (@tip.y - @tail.y) * 2 / 5)
  [@tip, Point(@tail.x - dy, @tail.y + dx), Point(@tail.x + dy, @tail.y - dx)]
}

// The room that it takes up, with enough to spare for half a dot.
fn Arrow.room(self) -> Rect {
  [a, b, c] = @corners()
  a.rect().joined(b.rect()).joined(c.rect()).grown(4)
}

// Returns an arrowhead for each leg, or none if one of them has no room that's clear of the
// obstacles, the other legs and their arrowheads.
pub fn along(legs: [Leg], obstacles: [Rect]) -> List<Arrow>? {
  trails = legs.map(leg => leg.points(pace))
  var placed = List<Arrow>()
  for index, trail in trails {
    arrow = try from_the_middle(trail).first_where(choice => {
      room = choice.room()
      map_area.grown(-2).encloses(room)
        and not obstacles.any(obstacle => obstacle.touches(room))
        and not placed.any(other => other.room().touches(room))
        and every other in 0..trails.size {
          other == index or not trails[other].any(point => room.has(point))
        }
    })

    placed.push(arrow)
  }

  placed
}

// Returns the arrowheads that would lie straight along a leg's points, the nearest to its middle
// first.
fn from_the_middle(trail: [Point]) -> List<Arrow> {
  var tails = List<Int>()
  for tail in 0..trail.size - paces {
    (from, to) = (trail[tail], trail[tail + paces])
    is_straight = from.toward(to, 1, 2).distance(trail[tail + paces / 2]) <= 2
    if is_straight and from.distance(to) >= min_length { tails.push(tail) }
  }

  tails.sort_by(tail => (2 * tail + paces - trail.size).abs())
  tails.map(tail => Arrow { tail: trail[tail], tip: trail[tail + paces] })
}

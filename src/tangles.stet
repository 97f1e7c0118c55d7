// Judges whether the dotted route can be followed, or two of its legs would look like one.
import ./geometry { Point, Rect, units_per_foot }
import ./legs { Leg }
import ./route { dots_apart }

// Within `knot_reach` of the steps, two legs may only be nearer than `dots_apart` while they cross.
// That's measured at points a `knot_spacing` apart.
const knot_reach = 70
const longest_crossing = 48
const knot_spacing = 4

// Tangles are measured close up, in tenths of a unit, so that few fair routes are refused.
const zoom = 10

// The rule is that no two legs stay within six inches of each other for more than five feet. This
// reach is 7.2 inches, since legs that only just part, and meet again at once, still look like one.
const six_inches = zoom * units_per_foot / 2
const tangle_reach = six_inches * 6 / 5

// Close up, a leg's points are no more than a unit apart, so this many span five feet at most.
const tangle_points = 5 * units_per_foot

// Close up, any 100 points in a row of one leg, which span five feet at most, include one that's
// over seven inches from all of another leg's.
pub spec fn keep_apart(legs: [Leg]) -> Bool {
  close = close_up(legs)
  every one in 0..close.size {
    every other in 0..close.size {
      one == other or parts_from(close[one], close[other], 120, 100)
    }
  }
}

spec fn parts_from(points: [Point], others: [Point], reach: Int, count: Int) -> Bool {
  every start in 0..=points.size - count {
    any i in start..min(start + count, points.size) { is_out_of_reach(points[i], others, reach) }
  }
}

spec fn is_out_of_reach(point: Point, others: [Point], reach: Int) -> Bool {
  every other in others { other.squared_distance(point) >= reach * reach }
}

// Near the steps, two legs run together for longer than it takes to cross.
pub fn is_knotted(legs: [Leg], steps: Rect) -> Bool {
  around = steps.grown(knot_reach)
  nearby = legs.map(leg => leg.points(knot_spacing).filter(point => around.has(point)))
  run_together(nearby, dots_apart, longest_crossing / knot_spacing + 1)
}

// Two legs run together for five feet. To be safe, that includes what's under a disc.
pub fn is_tangled(legs: [Leg]) -> Bool {
  claim result or keep_apart(legs)

  run_together(close_up(legs), tangle_reach, tangle_points)
}

// Returns the points along each leg, in tenths of a unit, and no more than a unit apart.
fn close_up(legs: [Leg]) -> List<List<Point>> {
  legs.map(leg => {
    enlarged = Leg { corners: leg.corners.map(corner => Point(zoom * corner.x, zoom * corner.y)) }
    enlarged.points(zoom)
  })
}

// Given the points along each leg, one is within reach of another for this many points in a row.
fn run_together(trails: [List<Point>], reach: Size, count: Size) -> Bool {
  claim result or every one in 0..trails.size {
    every other in 0..trails.size {
      one == other or parts_from(trails[one], trails[other], reach, count)
    }
  }

  any one in 0..trails.size {
    any other in 0..trails.size {
      one != other and runs_along(trails[one], trails[other], reach, count)
    }
  }
}

// Looks at each stretch from its far end, since a point that's out of reach clears all before it.
fn runs_along(points: [Point], others: [Point], reach: Size, count: Size) -> Bool {
  claim result or parts_from(points, others, reach, count)

  var start = 0
  while start + count <= points.size {
    invariant start >= 0 and every earlier in 0..start {
      any i in earlier..min(earlier + count, points.size) {
        is_out_of_reach(points[i], others, reach)
      }
    }

    stretch = points[start..start + count]
    clear = stretch.find_last_where(point => not others.any(other => other.is_within(point, reach)))
      else return true
    start += clear + 1
  }

  false
}

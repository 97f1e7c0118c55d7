// Gives Father a track of his own for each time that he takes the steps.
import ./geometry { Point }
import ./house { House, steps_depth }

// The steps are wide enough for this many tracks, side by side.
pub const max_count = 4
const spacing = 20

// A track runs on at least this far past the top and the foot, to clear the railings.
const past_the_top = 21
const past_the_foot = 16

// Each track runs on this much farther than the last, so that no two turn off along the same line.
const stagger = 16

// A straight way over the steps, on the leg that ends at this stop.
pub data Track { stop: Int, from: Point, to: Point }

// A leg that needs a track, and the angles from the steps at which its two spills lie.
data Crossing { stop: Int, porch_angle: F64, yard_angle: F64 }

// Returns the positions of the stops that Father reaches by way of the steps.
pub fn needed(house: House, stops: [Point]) -> List<Int> {
  var found = List<Int>()
  for stop in 1..stops.size {
    if house.is_on_porch(stops[stop - 1]) != house.is_on_porch(stops[stop]) { found.push(stop) }
  }

  found
}

// Each leg gets the side of the steps that it's heading for, so that few of them cross.
pub fn lay(house: House, stops: [Point]) -> List<Track> {
  var crossings = needed(house, stops).map(stop => crossing(house, stops, stop))
  crossings.sort_by(leg => leg.porch_angle + leg.yard_angle)
  tops = run_ons(crossings.map(leg => leg.porch_angle))
  feet = run_ons(crossings.map(leg => leg.yard_angle))
  List.filled_by(crossings.size, lane => {
    across = spacing * (2 * lane + 1 - crossings.size) / 2
    top = house.by_the_steps(across, -steps_depth / 2 - past_the_top - tops[lane])
    foot = house.by_the_steps(across, steps_depth / 2 + past_the_foot + feet[lane])
    stop = crossings[lane].stop
    (from, to) = if house.is_on_porch(stops[stop]) { (foot, top) } else { (top, foot) }
    Track { stop, from, to }
  })
}

fn crossing(house: House, stops: [Point], stop: Int) -> Crossing {
  (before, after) = (stops[stop - 1], stops[stop])
  (on_porch, in_yard) = if house.is_on_porch(before) { (before, after) } else { (after, before) }
  (porch_across, porch_down) = house.from_the_steps(on_porch)
  (yard_across, yard_down) = house.from_the_steps(in_yard)
  Crossing {
    stop,
    porch_angle: F64(porch_across).atan2(F64(-porch_down)),
    yard_angle: F64(yard_across).atan2(F64(yard_down)),
  }
}

// Returns how much farther each track runs on at one end. Those with the fewest others to pass in
// front of turn off first.
fn run_ons(angles: [F64]) -> List<Int> {
  lanes = List.filled_by(angles.size, lane => lane)
  in_turn = lanes.sorted_by(lane => if angles[lane] < 0.0 { lane } else { angles.size - 1 - lane })
  var lengths = List.filled(angles.size, 0)
  for turn, lane in in_turn { lengths[lane] = stagger * turn }
  lengths
}

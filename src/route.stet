// Finds the way that Father went from each spill to the next.
import graph { Network }
import ./geometry { Point, Rect, map_area }
import ./markers { markers_at }
import ./tracks { Track }

// How far he keeps from whatever he goes around, and how wide he takes its corners.
const elbow_room = 5
const corner_room = 13

// His dots stay clear of the map's frame.
const in_bounds: Rect = map_area.grown(-6)

// Dots that are nearer than this look like one track.
pub const dots_apart = 10

// No part of the path, at its points or between them, touches a barrier.
pub spec fn never_touches(path: [Point], barriers: [Rect]) -> Bool {
  every i in 1..path.size {
    every barrier in barriers {
      every part: Int, whole: Int {
        not barrier.has_point_along(path[i - 1], path[i], part, whole)
      }
    }
  }
}

// The path starts at the first stop, takes in the others in order, and ends at the last. Each stop
// has a marker, and no leg touches any but the two at its ends.
pub spec fn takes_in(path: [Point], stops: [Point], markers: [Rect]) -> Bool {
  markers.size == stops.size and gets_to(path, stops, markers, stops.size - 1)
}

// The same, for a path that has come as far as this stop.
spec fn gets_to(path: [Point], stops: [Point], markers: [Rect], stop: Int) -> Bool {
  if not 0 < stop < stops.size <= markers.size {
    return stop == 0 and path.size == 1 and path.first() == stops.first()
  }

  path.last() == stops[stop] and any end in 1..path.size {
    gets_to(path[..end], stops, markers, stop - 1)
      and never_touches(path[end - 1..], markers[..stop - 1] + markers[stop + 1..])
  }
}

pub fn is_clear(path: [Point], barriers: [Rect]) -> Bool {
  claim if result { never_touches(path, barriers) }

  every i in 1..path.size {
    barriers.all(barrier => barrier.is_missed_by(path[i - 1], path[i]))
  }
}

// Returns a path through the stops in order, or none if one of them can't be reached. It's only
// on the steps along a track, since an exercise counts those times.
pub fn through(
  stops: [Point],
  obstacles: [Rect],
  steps: Rect,
  over_steps: [Track],
) -> List<Point>? {
  claim if result is some(path) { takes_in(path, stops, markers_at(stops)) }

  markers = markers_at(stops)

  // A leg that grazed the top or the foot of the steps would join up the tracks there.
  landing = steps.grown(dots_apart)
  var path: List<Point> = [try stops.first()]
  for stop in 1..stops.size {
    invariant gets_to(path, stops, markers, stop - 1)

    start = stops[stop - 1]
    other_markers = markers[..stop - 1] + markers[stop + 1..]
    in_the_way = obstacles + other_markers
    padded = in_the_way.map(obstacle => obstacle.grown(elbow_room))
    avoided = padded + [landing.grown(elbow_room)]
    turning_places = corners(in_the_way + [landing], path)
    turns = if over_steps.first_where(track => track.stop == stop) is some(track) {
      ends = [track.from, track.to]
      if not (is_clear(ends, padded) and is_clear(ends, markers)) { return none }
      before = try shortest_way(start, track.from, turning_places, avoided)
      after = try shortest_way(track.to, stops[stop], turning_places, avoided)
      before + ends + after
    } else {
      try shortest_way(start, stops[stop], turning_places, avoided)
    }

    points = lurch_by_way_of(start, turns, stops[stop], avoided)
    if not is_clear([start] + points, other_markers) { panic("a leg goes around the markers") }

    // The leg that was just checked is the tail of the longer path.
    prove (path + points)[path.size - 1..] == [start] + points
    path.extend(points)
  }

  path
}

// Returns the places where the shortest way from `start` to `end` turns, or none if there's no way.
fn shortest_way(
  start: Point,
  end: Point,
  turning_places: [Point],
  obstacles: [Rect],
) -> List<Point>? {
  if is_clear([start, end], obstacles) { return [] }
  reachable = turning_places.filter(place => not obstacles.any(obstacle => obstacle.has(place)))
  places: List<Point> = [start, end] + reachable
  var sight_lines = List<(Int, Int)>(), lengths = List<u32>()
  for to in 0..places.size {
    for from in 0..to {
      if not is_clear([places[from], places[to]], obstacles) { continue }
      sight_lines.push((from, to))
      lengths.push(u32(places[from].distance(places[to]) + 1))
    }
  }

  network = Network.undirected(places.size, sight_lines) else panic("each line joins two places")
  way = try network.shortest_path(0, 1, lengths)
  way.nodes[1..way.nodes.size - 1].map(node => places[node])
}

// Returns the points after `start`, by way of each turn, up to `end`.
fn lurch_by_way_of(start: Point, turns: [Point], end: Point, obstacles: [Rect]) -> List<Point> {
  claim result.last() == end

  targets = turns + [end]
  var points = List<Point>(), from = start
  for to in targets {
    points.extend(lurch(from, to, obstacles))
    from = to
  }

  points
}

// A shortest way around boxes only ever turns at their corners. He takes one wider each time, so
// that his dots don't run together.
fn corners(obstacles: [Rect], walked: [Point]) -> List<Point> {
  var points = List<Point>()
  for obstacle in obstacles {
    around = obstacle.grown(corner_room)
    for (x, dx) in [(around.left, -corner_room), (around.right, corner_room)] {
      for (y, dy) in [(around.top, -corner_room), (around.bottom, corner_room)] {
        var corner = Point(x, y)
        while walked.has(corner) { corner = Point(corner.x + dx, corner.y + dy) }
        points.push(corner)
      }
    }
  }

  points.filter(point => in_bounds.has(point))
}

// Returns the points after `from`, up to `to`. A man with a pot does not walk straight. He veers to
// one side as far as there's room, which also keeps a return trip off the dots of the trip out.
fn lurch(from: Point, to: Point, obstacles: [Rect]) -> List<Point> {
  claim result.last() == to

  dx = to.x - from.x
  dy = to.y - from.y
  pieces = from.distance(to) / 20 + 1
  for percent in [16, 8, 4] {
    curve = List.filled_by(pieces + 1, i => {
      veer = 4 * percent * i * (pieces - i)
      scale = 100 * pieces * pieces
      Point(
        from.x + dx * i / pieces - dy * veer / scale,
        from.y + dy * i / pieces + dx * veer / scale,
      )
    })

    if is_clear(curve, obstacles) and curve.all(point => in_bounds.has(point)) { return curve[1..] }
  }

  [to]
}

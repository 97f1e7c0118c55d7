// Finds the way that Father went from each spill to the next.
import graph { Network }
import ./geometry { Point, Rect, map_area }

// How far he keeps from whatever he goes around, and how wide he takes its corners.
const elbow_room = 5
const corner_room = 13

// His dots stay clear of the map's frame.
const in_bounds: Rect = map_area.grown(-6)

// On the answer map, a lettered disc marks each stop.
pub const marker_radius = 21

// The room that a stop's disc takes up, with its outline.
pub fn marker_room(stop: Point) -> Rect { stop.rect().grown(marker_radius + 2) }
pub fn markers_at(stops: [Point]) -> List<Rect> { stops.map(stop => marker_room(stop)) }

// No part of the path, at its points or between them, touches a barrier.
pub spec fn never_touches(path: [Point], barriers: [Rect]) -> Bool {
  every i in 1..path.size {
    every barrier in barriers {
      every part: Int, whole: Int {
        not barrier.has_point_along(path[i - 1], path[i], part, whole)
      }
    }
  }
}

// The path starts at the first stop, takes in the others in order, and ends at the last. Each stop
// has a marker, and no leg touches any but the two at its ends.
pub spec fn takes_in(path: [Point], stops: [Point], markers: [Rect]) -> Bool {
  markers.size == stops.size and gets_to(path, stops, markers, stops.size - 1)
}

// The same, for a path that has come as far as this stop.
spec fn gets_to(path: [Point], stops: [Point], markers: [Rect], stop: Int) -> Bool {
  if not 0 < stop < stops.size <= markers.size {
    return stop == 0 and path.size == 1 and path.first() == stops.first()
  }

  path.last() == stops[stop] and any end in 1..path.size {
    gets_to(path[..end], stops, markers, stop - 1)
      and never_touches(path[end - 1..], markers[..stop - 1] + markers[stop + 1..])
  }
}

pub fn is_clear(path: [Point], barriers: [Rect]) -> Bool {
  claim if result { never_touches(path, barriers) }

  every i in 1..path.size {
    barriers.all(barrier => barrier.is_missed_by(path[i - 1], path[i]))
  }
}

// Returns a path through the stops in order, or none if one of them can't be reached. It's only
// on the steps when it has to be, since an exercise counts those times.
pub fn through(stops: [Point], obstacles: [Rect], steps: Rect) -> List<Point>? {
  claim if result is some(path) { takes_in(path, stops, markers_at(stops)) }

  markers = markers_at(stops)
  var path: List<Point> = [try stops.first()]
  for stop in 1..stops.size {
    invariant gets_to(path, stops, markers, stop - 1)

    start = stops[stop - 1]
    other_markers = markers[..stop - 1] + markers[stop + 1..]
    in_the_way = obstacles + other_markers
    padded = in_the_way.map(obstacle => obstacle.grown(elbow_room))

    // The steps are no place to dodge a marker.
    turning_places = corners(in_the_way).filter(corner => not steps.has(corner))
    turns = try shortest_way(start, stops[stop], turning_places, padded)
    points = leg(start, turns, stops[stop], padded, steps)
    if not is_clear([start] + points, other_markers) { panic("a leg goes around the markers") }

    // The leg that was just checked is the tail of the longer path.
    prove (path + points)[path.size - 1..] == [start] + points
    path.extend(points)
  }

  path
}

// Returns the places where the shortest way from `start` to `end` turns, or none if there's no way.
fn shortest_way(
  start: Point,
  end: Point,
  turning_places: [Point],
  obstacles: [Rect],
) -> List<Point>? {
  places: List<Point> = [start, end] + turning_places
  var sight_lines = List<(Int, Int)>(), lengths = List<u32>()
  for to in 0..places.size {
    for from in 0..to {
      if not is_clear([places[from], places[to]], obstacles) { continue }
      sight_lines.push((from, to))
      lengths.push(u32(places[from].distance(places[to]) + 1))
    }
  }

  network = Network.undirected(places.size, sight_lines) else panic("each line joins two places")
  way = try network.shortest_path(0, 1, lengths)
  way.nodes[1..way.nodes.size - 1].map(node => places[node])
}

// Returns the points after `start`, by way of each turn, up to `end`.
fn leg(start: Point, turns: [Point], end: Point, obstacles: [Rect], steps: Rect) -> List<Point> {
  claim result.last() == end

  and_steps = obstacles + [steps]
  targets = turns + [end]
  var points = List<Point>(), from = start
  for done, to in targets {
    invariant done == 0 or points.last() == targets[done - 1]

    avoided = if steps.is_missed_by(from, to) { and_steps[..] } else { obstacles }
    points.extend(lurch(from, to, avoided))
    from = to
  }

  points
}

// A shortest way around boxes only ever turns at their corners.
fn corners(obstacles: [Rect]) -> List<Point> {
  var points = List<Point>()
  for obstacle in obstacles {
    around = obstacle.grown(corner_room)
    for x in [around.left, around.right] {
      for y in [around.top, around.bottom] { points.push(Point(x, y)) }
    }
  }

  points.filter(point => in_bounds.has(point))
}

// Returns the points after `from`, up to `to`. A man with a pot does not walk straight. He veers to
// one side as far as there's room, which also keeps a return trip off the dots of the trip out.
fn lurch(from: Point, to: Point, obstacles: [Rect]) -> List<Point> {
  claim result.last() == to

  dx = to.x - from.x
  dy = to.y - from.y
  pieces = from.distance(to) / 20 + 1
  for percent in [16, 8, 4] {
    curve = List.filled_by(pieces + 1, i => {
      veer = 4 * percent * i * (pieces - i)
      scale = 100 * pieces * pieces
      Point(
        from.x + dx * i / pieces - dy * veer / scale,
        from.y + dy * i / pieces + dx * veer / scale,
      )
    })

    if is_clear(curve, obstacles) and curve.all(point => in_bounds.has(point)) { return curve[1..] }
  }

  [to]
}

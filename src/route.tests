const fence = Rect { left: 300, top: 0, right: 308, bottom: 400 }
const steps = Rect { left: 600, top: 200, right: 648, bottom: 284 }
const near_side = Point { x: 200, y: 100 }
const far_side = Point { x: 400, y: 100 }

test "a route goes around the end of a fence, and comes back" {
  back = Point(50, 100)
  path = through([near_side, far_side, back], [fence], steps, []) else panic("there's a way")
  expect path.first() == near_side and path.has(far_side) and path.last() == back
  expect path.any(point => point.y > fence.bottom)
  expect is_clear(path, [fence])
}

expect not is_clear([near_side, far_side], [fence])

expect through([near_side, far_side], [Rect { ..fence, bottom: map_area.bottom }], steps, [])
  is none

test "going past the foot of the steps, Father doesn't veer onto them" {
  above = Point(656, 150)
  below = Point(656, 340)
  path = through(each([above, below], [below, above]), [], steps, []) else panic("there's a way")
  expect is_clear(path, [steps])
}

test "on his way from one spill to the next, Father doesn't call at a later one" {
  // This one is just where he would turn the end of the fence.
  later = Point(290, 410)
  path = through([near_side, far_side, later], [fence], steps, []) else panic("there's a way")
  expect path.count(point => point == later) == 1
}

test "Father goes around a spill at the foot of the steps, and not up them" {
  railings = [Rect(592, 192, 648, 200), Rect(592, 284, 648, 292), Rect(592, 0, 600, 680)]
  hammock = Rect(706, 210, 850, 284)
  stops = [Point(661, 100), Point(661, 384), Point(682, 242)]
  path = through(stops, railings + [hammock], steps, []) else panic("there's a way")
  expect is_clear(path, [steps])
}

test "Father doesn't veer into the frame of the map" {
  path = through([Point(100, 648), Point(500, 648)], [], steps, []) else panic("there's a way")
  expect path.all(point => point.y < map_area.bottom - 5)
}

test "Father keeps to his track over the steps, and has no way if a spill lies on it" {
  track = Track { stop: 1, from: Point(579, 222), to: Point(664, 222) }
  stops = [Point(400, 100), Point(800, 400)]
  path = through(stops, [], steps, [track]) else panic("there's a way")
  expect any i in 1..path.size { path[i - 1] == track.from and path[i] == track.to }
  expect through([stops[0], stops[1], Point(675, 222)], [], steps, [track]) is none
}

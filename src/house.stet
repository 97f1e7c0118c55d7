// Lays out a house front. The house stands along the top of the map, the porch lies below it, and
// one flight of steps is the only way from the porch to the yard.
import random { Rng }
import ./dice { pick }
import ./geometry { Point, Rect }

pub const front_wall_y = 132
pub const door_width = 48
const rail_width = 8
const steps_width = 84
pub const steps_depth = 48

pub data House {
  body: Rect,
  // A gabled room that juts out beside the porch.
  wing: Rect?,
  door: Rect,
  // The porch floor. There's a second piece if it wraps around a corner.
  decks: List<Rect>,
  railings: List<Rect>,
  steps: Rect,
}

type Shape = plain | winged | wrapped

pub fn House.walls(self) -> List<Rect> {
  if @wing is some(wing) { [@body, wing] } else { [@body] }
}

// All that Father can't pass through.
pub fn House.barriers(self) -> List<Rect> {
  claim result.has(@body) and every railing in @railings { result.has(railing) }
  claim if @wing is some(wing) { result.has(wing) }

  @walls() + @railings
}

// The roofs overhang the walls.
pub fn House.roof(self) -> Rect { Rect(@body.left - 10, -2, @body.right + 10, 24) }
pub fn wing_roof(wing: Rect) -> Rect { Rect(wing.left - 8, -2, wing.right + 8, wing.bottom - 92) }

// All that a cricket would be lost against, with a margin for outlines and the railings' posts.
pub fn House.drawn_parts(self) -> List<Rect> {
  var parts = @barriers() + [@steps, @roof()]
  if @wing is some(wing) { parts.push(wing_roof(wing)) }
  parts.map(part => part.grown(2))
}

pub fn House.is_on_porch(self, point: Point) -> Bool { @decks.any(deck => deck.has(point)) }

pub fn House.has_side_steps(self) -> Bool { @steps.top < @decks[0].bottom }

// The way down the steps, one unit long.
fn House.downstairs(self) -> Point {
  if @has_side_steps() { Point((@steps.left - @decks[0].left).sign(), 0) } else { Point(0, 1) }
}

// The point that's this far across the steps, and this far down them, from their middle.
pub fn House.by_the_steps(self, across: Int, down: Int) -> Point {
  (middle, way) = (@steps.center(), @downstairs())
  Point(middle.x + across * way.y + down * way.x, middle.y - across * way.x + down * way.y)
}

// The reverse: how far across and down a point is.
pub fn House.from_the_steps(self, point: Point) -> (Int, Int) {
  (middle, way) = (@steps.center(), @downstairs())
  (dx, dy) = (point.x - middle.x, point.y - middle.y)
  (dx * way.y - dy * way.x, dx * way.x + dy * way.y)
}

pub fn build(edit rng: Rng) -> House {
  shape = pick(edit rng, Shape.all)
  left = rng.between(30, 130)
  porch_left = left + match shape {
    :plain => rng.between(0, 50)
    :winged => rng.between(150, 190)
    :wrapped => rng.between(0, 90)
  }

  porch_right = min(porch_left + rng.between(560, 720), 925)
  porch = Rect(porch_left, front_wall_y, porch_right, front_wall_y + rng.between(190, 225))
  right = if shape == :wrapped { porch.right - rng.between(130, 160) } else { porch.right }
  door_left = rng.between(porch.left + 70, right - 70 - door_width)
  var house = House {
    body: Rect(left, 0, right, front_wall_y),
    wing: if shape == :winged { Rect(left, 0, porch.left, rng.between(215, 255)) } else { none },
    door: Rect(door_left, 50, door_left + door_width, front_wall_y),
    decks: [porch],
    railings: [],
    steps: place_steps(edit rng, porch),
  }

  if shape == :wrapped { house.decks.push(Rect(right, 36, porch.right, front_wall_y)) }
  house.railings = house.fence_in()
  if rng.chance(0.5) { house.mirrored() } else { house }
}

fn place_steps(edit rng: Rng, porch: Rect) -> Rect {
  if porch.right <= 790 and rng.chance(0.45) {
    top = porch.bottom - steps_width - rng.between(20, 60)
    return Rect(porch.right, top, porch.right + steps_depth, top + steps_width)
  }

  left = rng.between(porch.left + 50, porch.right - 50 - steps_width)
  Rect(left, porch.bottom, left + steps_width, porch.bottom + steps_depth)
}

// Returns railings for each open edge of the porch, and for both sides of the steps.
fn House.fence_in(self) -> List<Rect> {
  porch = @decks[0]
  steps = @steps
  inner_right = porch.right - rail_width
  inner_bottom = porch.bottom - rail_width
  left_top = if @wing is some(wing) { wing.bottom } else { porch.top }
  var railings: List<Rect> = [Rect(porch.left, left_top, porch.left + rail_width, porch.bottom)]
  var right_top = porch.top
  if @decks.get(1) is some(side) {
    railings.push(Rect(side.left, side.top, side.right, side.top + rail_width))
    right_top = side.top
  }

  railings.extend(
    if @has_side_steps() {
      [
        Rect(porch.left, inner_bottom, porch.right, porch.bottom),
        Rect(inner_right, right_top, porch.right, steps.top),
        Rect(inner_right, steps.bottom, porch.right, porch.bottom),
        Rect(inner_right, steps.top - rail_width, steps.right, steps.top),
        Rect(inner_right, steps.bottom, steps.right, steps.bottom + rail_width),
      ]
    } else {
      [
        Rect(inner_right, right_top, porch.right, porch.bottom),
        Rect(porch.left, inner_bottom, steps.left, porch.bottom),
        Rect(steps.right, inner_bottom, porch.right, porch.bottom),
        Rect(steps.left - rail_width, inner_bottom, steps.left, steps.bottom),
        Rect(steps.right, inner_bottom, steps.right + rail_width, steps.bottom),
      ]
    }
  )

  railings
}

fn House.mirrored(self) -> House {
  House {
    body: @body.mirrored(),
    wing: @wing.map(wing => wing.mirrored()),
    door: @door.mirrored(),
    decks: @decks.map(deck => deck.mirrored()),
    railings: @railings.map(railing => railing.mirrored()),
    steps: @steps.mirrored(),
  }
}

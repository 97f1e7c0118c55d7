// Draws the house as a pictorial map does: the ground from above, and the walls from the front.
import markup
import ./geometry { Point, Rect, map_area }
import ./house { House, wing_roof }
import ./ink

const window_spacing = 96

// The colors of the lawn and the porch, which go under the warm patches.
pub fn ground(house: House) -> Html {
  decks = house.decks.map(deck => ink.fill(deck, ink.tan))
  "{ink.fill(map_area, ink.lawn)}{ink.fill(map_area, "url(#grass)")}{decks}"
}

// The floorboards and steps, which show through the warm patches.
pub fn floor(house: House) -> Html {
  boards = house.decks.map(deck => ink.rows(deck, 16) + "M{deck.left} {deck.top}H{deck.right}")
  steps = house.steps
  treads = if house.has_side_steps() { ink.columns(steps, 16) } else { ink.rows(steps, 16) }
  """
    <g opacity=".3">{ink.stroke(boards.join(""), ink.rust, 1.0)}</g>
    <g class="steps" fill-opacity=".5">{ink.outline(steps, ink.cream)}{ink.stroke(treads, ink.brown, 1.3)}</g>

    """
}

pub fn railings(house: House) -> Html {
  var rails = List<Html>(), posts = List<Html>()
  for railing in house.railings {
    rails.push(ink.outline(railing, ink.cream, 1.3))
    is_level = railing.width() > railing.height()
    balusters = if is_level { ink.columns(railing, 9) } else { ink.rows(railing, 9) }
    rails.push(ink.stroke(balusters, ink.brown, 1.6))
    for end in [
      Point(railing.left + 4, railing.top + 4),
      Point(railing.right - 4, railing.bottom - 4),
    ] {
      posts.push(ink.fill(end.rect().grown(6), ink.brown))
    }
  }

  "{ink.group("railings", Html.join(rails))}{posts}"
}

pub fn front(house: House) -> Html {
  body = house.body
  var parts: List<Html> = [siding(body)]
  parts.push(ink.outline(house.roof(), "url(#shingles)"))
  for index, x in window_places(house) {
    // Mother has the first window. She saw everything, and is not a witness.
    parts.push(ink.picture(if index == 0 { "mother" } else { "window" }, Point(x, 80)))
  }

  parts.push(ink.group("door", screen_door(house.door)))
  if house.wing is some(wing) { parts.push(gabled_wing(wing)) }
  Html.join(parts)
}

fn siding(wall: Rect) -> Html {
  """
    {ink.group("wall", ink.outline(wall, ink.cream, 2.0))}<g opacity=".5">{ink.stroke(ink.rows(wall, 11), ink.rust, 0.8)}</g>

    """
}

// Spreads windows evenly over the wall on each side of the door.
fn window_places(house: House) -> List<Int> {
  left = max(house.body.left, house.decks[0].left)
  right = min(house.body.right, house.decks[0].right)
  var places = List<Int>()
  for (from, to) in [(left, house.door.left), (house.door.right, right)] {
    count = (to - from) / window_spacing
    for index in 0..count {
      places.push(from + (to - from) * (2 * index + 1) / (2 * count))
    }
  }

  places
}

fn screen_door(door: Rect) -> Html {
  screen = Rect(door.left + 7, door.top + 7, door.right - 7, door.bottom - 30)
  panel = Rect(screen.left, door.bottom - 23, screen.right, door.bottom - 6)
  Html.join([
    ink.outline(door, ink.avocado),
    ink.outline(screen, ink.mustard, 1.0),
    ink.stroke(ink.rows(screen, 4) + ink.columns(screen, 4), ink.brown, 0.5),
    ink.outline(panel, ink.avocado, 1.0),
    ink.stroke("M{door.right - 4} {door.bottom - 44}v10", ink.cream, 2.0),
  ])
}

fn gabled_wing(wing: Rect) -> Html {
  middle = wing.center().x
  roof = wing_roof(wing)
  eaves = roof.bottom
  peak = eaves - 52
  gable = "M{roof.left} {eaves}L{middle} {peak}L{roof.right} {eaves}"
  Html.join([
    siding(wing),
    ink.shape("{gable}V{roof.top}H{roof.left}z", "url(#shingles)"),
    ink.stroke("{gable}M{middle} {peak}V0", ink.brown, 4.0),
    ink.shape("M{middle - 9} {eaves - 8}a9 11 0 0 1 18 0v6h-18z", ink.mustard, 1.2),
    ink.picture("window", Point(middle, wing.bottom - 50)),
  ])
}

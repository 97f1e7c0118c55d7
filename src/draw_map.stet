// Draws Figure 9 itself, in the map's own units.
import markup
import ./arrows { Arrow }
import ./contours { Ring }
import ./crickets { Cricket }
import ./draw_house
import ./draw_stars
import ./geometry { Point, map_area }
import ./house { House }
import ./ink
import ./markers { marker_radius, stop_letter }
import ./puzzle { Puzzle }
import ./things { Thing, label_size }
import ./typeset { Style }

const label_style = Style { face: :italic, size: label_size, anchor: :middle }

// A cricket in a spill shows its mood, by how many chirps it makes above the night's rate. It's
// drowsy in a spill that's 14 minutes old or more. The latest spill has to be shrill, and may be
// three minutes old, so `shrill_above` has to stay under that age's 117.
const drowsy_below = 40
const shrill_above = 100

pub fn figure(puzzle: Puzzle) -> Html {
  layers = [
    draw_house.ground(puzzle.house),
    isochirps(puzzle),
    draw_house.floor(puzzle.house),
    draw_house.railings(puzzle.house),
    draw_house.front(puzzle.house),
    Html.join(puzzle.things.map(thing => labeled_thing(thing))),
    steps_label(puzzle.house),
    empty_spills(puzzle),
    chorus(puzzle),
  ]

  framed(Html.join(layers))
}

// The same map for the answers, with Father's trajectory in place of the evidence. It's printed
// small, so its marks are large.
pub fn solution(puzzle: Puzzle) -> Html {
  house = puzzle.house
  plan = [
    ink.fill(map_area, ink.cream),
    Html.join(house.decks.map(deck => ink.fill(deck, ink.tan))),
    draw_house.floor(house),
    draw_house.front(house),
    Html.join(puzzle.things.map(thing => drawing(thing))),
  ]

  points = puzzle.path.map(point => "{point.x},{point.y}").join(" ")
  framed("""
    <g opacity=".65">{Html.join(plan)}</g>
    {house.railings.map(railing => ink.fill(railing, ink.avocado))}
    <polyline class="trajectory" points="{points}" fill="none" stroke="{ink.brown}" stroke-width="7" stroke-dasharray="0.1 13"/>
    {puzzle.arrowheads.map(arrow => arrowhead(arrow))}
    {stop_markers(puzzle)}
    """)
}

fn arrowhead(arrow: Arrow) -> Html {
  corners = arrow.corners().map(corner => "{corner.x} {corner.y}")
  ink.group("arrowhead", ink.shape("M{corners.join("L")}z", ink.brown, 1.0))
}

fn stop_markers(puzzle: Puzzle) -> List<Html> {
  style = Style { face: :heading, size: 32, anchor: :middle }
  var markers = List<Html>()
  for index, stop in puzzle.stops {
    at = stop.spill.at
    letter = typeset.line(stop_letter(index), Point(at.x, at.y + 10), style)
    markers.push("""
      <g class="stop"><circle cx="{at.x}" cy="{at.y}" r="{marker_radius}" fill="{ink.mustard}" stroke="{ink.brown}" stroke-width="3"/>{letter}</g>

      """)
  }

  markers
}

fn framed(content: Html) -> Html {
  "<g clip-path=\"url(#frame)\">\n{content}</g>\n{ink.outline(map_area, "none", 3.0)}"
}

// The door has no drawing of its own, since it's drawn with the house.
fn drawing(thing: Thing) -> Html {
  if thing.kind == :door { "" } else { ink.picture(thing.kind.name, thing.at) }
}

fn labeled_thing(thing: Thing) -> Html {
  area = thing.footprint()
  baseline = if thing.kind == :door { area.top - 5 } else { area.bottom - 5 }
  label = ink.haloed(typeset.line(thing.kind.label, Point(thing.at.x, baseline), label_style))
  ink.group("thing", "{ink.fill(area, "none")}{drawing(thing)}{label}")
}

fn steps_label(house: House) -> Html {
  middle = house.steps.center()
  ink.haloed(typeset.line("steps", Point(middle.x, middle.y + 4), label_style))
}

// The coolest rings come first, so each tint is laid over the one around it.
fn isochirps(puzzle: Puzzle) -> Html {
  var bands = List<Html>()
  for index, rate in contours.rates(puzzle.weather) {
    outlines = puzzle.rings.filter(ring => ring.rate == rate).map(ring => ring_path(ring))
    bands.push(ink.shape(outlines.join(""), ink.tints[index], 1.1))
  }

  ink.group("isochirps", Html.join(bands))
}

fn ring_path(ring: Ring) -> Text {
  scale = F64(contours.fineness)
  points = ring.points.map(point => "{F64(point.x) / scale} {F64(point.y) / scale}")
  "M{points.join("L")}z"
}

// Marks are written from the top of the map down, so the file doesn't give away the order.
fn empty_spills(puzzle: Puzzle) -> Html {
  in_reading_order = puzzle.stars.filter_map(star => star).sorted_by(star => (star.at.y, star.at.x))
  Html.join(in_reading_order.flat_map(star => {
    splash = draw_stars.splash(puzzle.stops[star.own.spill].spill.at)
    star.shares().map(share => draw_stars.share(share)) + [ink.group("splash", splash)]
  }))
}

// So are the crickets.
fn chorus(puzzle: Puzzle) -> Html {
  in_reading_order = puzzle.crickets.sorted_by(cricket => (cricket.at.y, cricket.at.x))
  Html.join(in_reading_order.map(cricket => {
    at = cricket.at
    body = ink.picture(if at.x % 2 == 0 { "cricket" } else { "cricket-west" }, at)
    label = if puzzle.stars.any(star => star?.at == at) {
      ink.group("badge", draw_stars.badge(at, "{cricket.rate}"))
    } else {
      is_in_spill = puzzle.stops.any(stop => stop.spill.at == at)
      number_and_mood(cricket, is_in_spill, puzzle.weather.night_chirps())
    }

    ink.group("cricket", "{body}{label}")
  }))
}

fn number_and_mood(cricket: Cricket, is_in_spill: Bool, night_chirps: Int) -> Html {
  at = cricket.at
  style = Style {
    face: if is_in_spill { :bold } else { :roman },
    size: if is_in_spill { 20 } else { 16 },
    anchor: :middle,
  }

  var parts: List<Html> = [ink.haloed(typeset.line("{cricket.rate}", Point(at.x, at.y - 9), style))]

  excitement = cricket.rate - night_chirps
  if excitement == 0 or (is_in_spill and excitement < drowsy_below) {
    parts.push(ink.picture("drowsy", at))
  }

  if is_in_spill and excitement > shrill_above { parts.push(ink.picture("shrill", at)) }
  Html.join(parts)
}

// Draws Figure 9 itself, in the map's own units.
import markup
import ./draw_house
import ./geometry { map_area }
import ./ink
import ./puzzle { Puzzle }

pub fn figure(puzzle: Puzzle) -> Html {
  layers = [
    draw_house.ground(puzzle.house),
    draw_house.floor(puzzle.house),
    draw_house.railings(puzzle.house),
    draw_house.front(puzzle.house),
  ]

  framed(Html.join(layers))
}

fn framed(content: Html) -> Html {
  "<g clip-path=\"url(#frame)\">\n{content}</g>\n{ink.outline(map_area, "none", 3.0)}"
}

// Draws the marks of the harder grades. They aren't in art.svg, which goes on every page.
import markup
import ./geometry { Point }
import ./ink
import ./seating { share_size }
import ./stars { Share }
import ./typeset { Style }

pub fn splash(at: Point) -> Html {
  puddle = "M-3-6q2-4 4-2t3 3q5 0 4 3t2 4q0 2-4 2t-4 4q-2 3-4-1t-4-3q-5 0-4-3t3-3t4-4z"
  drops = "M7-10q3-1 3 1t-4 2zM-9-10q2 0 2 3q-4 0-3-2zM8 7q3 1 2 3q-3 1-2-3zM-7 7q0 4-3 3q0-3 3-3z"
  ink.moved(at, ink.shape(puddle + drops, ink.cream, 1.0))
}

fn star(at: Point) -> Html {
  ink.shape(
    "M{at.x} {at.y - 6}l1.5 4.2h4.4l-3.5 2.8l1.3 4.3l-3.7-2.6l-3.7 2.6l1.3-4.3l-3.5-2.8h4.4z",
    ink.brown,
    0.5,
  )
}

// A star witness at this place wears its number on a badge.
pub fn badge(at: Point, number: Str) -> Html {
  Html.join([
    ink.shape(
      "M{at.x - 18} {at.y - 25}h36q4 0 4 4v8q0 4-4 4h-36q-4 0-4-4v-8q0-4 4-4z",
      ink.cream,
      1.2,
    ),
    star(Point(at.x - 13, at.y - 17)),
    typeset.line(number, Point(at.x + 7, at.y - 11), Style { size: 16, anchor: :middle }),
  ])
}

pub fn share(shared: Share) -> Html {
  (from, to, at) = (shared.from, shared.to, shared.label)
  style = Style { face: :italic, size: share_size, anchor: :middle }
  line = ink.stroke("M{from.x} {from.y}L{to.x} {to.y}", ink.brown, 1.6)
  ink.group(
    "share",
    "{line}{ink.haloed(typeset.line(shared.text(), Point(at.x, at.y + 5), style))}",
  )
}

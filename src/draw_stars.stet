// Draws the marks of the harder grades. They aren't in art.svg, which goes on every page.
import markup
import ./geometry { Point }
import ./ink
import ./seating { share_size }
import ./stars { Share }
import ./typeset { Style }

pub fn splash(at: Point) -> Html {
  blot = "q0-5 3-5t2 5q4-4 6-2t-2 5q5 0 5 2.5t-5 2.5q3 4 1 5.5t-5-2.5q-1 4-3.5 4t-1.5-5q-4 3-5.5 1t2.5-5q-4-1-3.5-3.5t6.5-2.5z"
  ink.shape("M{at.x - 3} {at.y - 5}{blot}", ink.avocado, 1.2)
}

pub fn star(at: Point) -> Html {
  ink.shape(
    "M{at.x} {at.y - 6}l1.5 4.2h4.4l-3.5 2.8l1.3 4.3l-3.7-2.6l-3.7 2.6l1.3-4.3l-3.5-2.8h4.4z",
    ink.brown,
    0.5,
  )
}

// A star witness at this place wears its number on a badge.
pub fn badge(at: Point, number: Str) -> Html {
  Html.join([
    ink.shape(
      "M{at.x - 18} {at.y - 25}h36q4 0 4 4v8q0 4-4 4h-36q-4 0-4-4v-8q0-4 4-4z",
      ink.cream,
      1.2,
    ),
    star(Point(at.x - 13, at.y - 17)),
    typeset.line(number, Point(at.x + 7, at.y - 12), Style { size: 15, anchor: :middle }),
  ])
}

pub fn share(shared: Share) -> Html {
  (from, to, at) = (shared.from, shared.to, shared.label)
  style = Style { face: :italic, size: share_size, anchor: :middle }
  line = ink.stroke("M{from.x} {from.y}L{to.x} {to.y}", ink.brown, 1.6)
  ink.group(
    "share",
    "{line}{ink.haloed(typeset.line(shared.text(), Point(at.x, at.y + 5), style))}",
  )
}

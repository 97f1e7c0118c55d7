// The book's inks, and the few SVG shapes that everything else is drawn with.
import markup
import ./geometry { Point, Rect }

pub const paper = "#f5ecd2"
pub const cream = "#fbf4dc"
pub const mustard = "#dba627"
pub const tan = "#dfc596"
pub const lawn = "#bcc278"
pub const avocado = "#6b7a2a"
pub const rust = "#96591f"
pub const brown = "#452a14"

// The tints between one contour line and the next, from cool to warm.
pub const tints = ["#efe2a4", "#efd370", "#e7bb3c", "#d99f24", "#c27e1e", "#a35d1b"]

pub fn fill(area: Rect, color: Str) -> Html { outline(area, color, 0.0) }

pub fn outline(area: Rect, color: Str, edge: F64 = 1.5) -> Html {
  """
    <rect x="{area.left}" y="{area.top}" width="{area.width()}" height="{area.height()}" fill="{color}" stroke="{brown}" stroke-width="{edge}"/>

    """
}

pub fn stroke(path: Str, color: Str, width: F64) -> Html {
  """
    <path d="{path}" fill="none" stroke="{color}" stroke-width="{width}"/>

    """
}

pub fn shape(path: Str, color: Str, edge: F64 = 1.5) -> Html {
  """
    <path d="{path}" fill="{color}" stroke="{brown}" stroke-width="{edge}"/>

    """
}

// Returns a path of level lines across the area, `gap` apart.
pub fn rows(area: Rect, gap: Int) -> Text {
  var path = ""
  for row in 1..area.height().ceil_div(gap) {
    path.add("M{area.left} {area.top + row * gap}H{area.right}")
  }

  path
}

// Returns a path of upright lines across the area, `gap` apart.
pub fn columns(area: Rect, gap: Int) -> Text {
  var path = ""
  for column in 1..area.width().ceil_div(gap) {
    path.add("M{area.left + column * gap} {area.top}V{area.bottom}")
  }

  path
}

// Places one of the drawings in art.svg.
pub fn picture(id: Literal, at: Point) -> Html {
  """
    <use href="#{id}" x="{at.x}" y="{at.y}"/>

    """
}

pub fn group(class: Str, content: Html) -> Html { "<g class=\"{class}\">\n{content}</g>\n" }

pub fn moved(to: Point, content: Html) -> Html {
  "<g transform=\"translate({to.x} {to.y})\">\n{content}</g>\n"
}

// Clears a little paper around lettering, so that it can be read over lines.
pub fn haloed(text: Html) -> Html {
  "<g stroke=\"{cream}\" stroke-width=\"3\" paint-order=\"stroke\">{text}</g>\n"
}

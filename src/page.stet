// Lays out the schoolbook page.
import markup
import ./draw_map
import ./geometry { Point, Rect, map_area }
import ./ink
import ./puzzle { Puzzle }

const art: Html = embed "art.svg"
const sheet = Rect { left: 0, top: 0, right: 1100, bottom: 1700 }
const margin = 70
const map_top = 212

pub fn render(puzzle: Puzzle) -> Text {
  parts = [
    ink.fill(sheet, ink.paper),
    ink.group("map", ink.moved(Point(margin, map_top), draw_map.figure(puzzle))),
  ]

  document: Html = """
    <svg xmlns="http://www.w3.org/2000/svg" viewBox="0 0 {sheet.right} {sheet.bottom}" width="{sheet.right}" height="{sheet.bottom}" stroke-linejoin="round" stroke-linecap="round">
    <title>Figure 9. The Porch (case {puzzle.seed})</title>
    <defs>
    <clipPath id="frame">{ink.fill(map_area, "none")}</clipPath>
    {art}</defs>
    {Html.join(parts)}</svg>

    """
  document.xml()
}

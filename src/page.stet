// Lays out the schoolbook page.
import markup
import ./draw_map
import ./geometry { Point, Rect, map_area }
import ./ink
import ./key
import ./puzzle { Puzzle }
import ./typeset { Column, Style }

const art: Html = embed "art.svg"
const sheet = Rect { left: 0, top: 0, right: 1100, bottom: 1700 }
const margin = 70
const map_top = 212
const lesson_top = 940

pub fn render(puzzle: Puzzle) -> Text {
  parts = [
    ink.fill(sheet, ink.paper),
    heading(puzzle),
    ink.group("map", ink.moved(Point(margin, map_top), draw_map.figure(puzzle))),
    caption(puzzle),
    ink.group("key", ink.moved(Point(margin, lesson_top), key.draw(puzzle.weather))),
  ]

  document: Html = """
    <svg xmlns="http://www.w3.org/2000/svg" viewBox="0 0 {sheet.right} {sheet.bottom}" width="{sheet.right}" height="{sheet.bottom}" stroke-linejoin="round" stroke-linecap="round">
    <title>Figure 9. The Porch (case {puzzle.seed})</title>
    <defs>
    <clipPath id="frame">{ink.fill(map_area, "none")}</clipPath>
    {art}</defs>
    {Html.join(parts)}</svg>

    """
  document.xml()
}

fn heading(puzzle: Puzzle) -> Html {
  right = sheet.right - margin
  banner = Style { face: :heading, size: 15, color: ink.cream }
  var introduction = Column { left: margin, measure: map_area.width(), y: 128 }
  introduction.paragraph(
    "Something has happened on this porch. We know that Father {puzzle.household.family} came out "
      + "of the screen door with a pot of hot {puzzle.household.soup} soup. We know that there is "
      + "no soup now. Father does not wish to discuss it. When a witness will not speak, the "
      + "scientist does not lose heart. The scientist finds a smaller witness.",
    Style { size: 18 },
  )

  Html.join([
    ink.fill(Rect(0, 30, sheet.right, 62), ink.avocado),
    ink.fill(Rect(0, 62, sheet.right, 68), ink.mustard),
    typeset.line("UNIT FOUR  ·  HEAT IN THE HOME", Point(margin, 52), banner),
    typeset.line("SCIENCE ALL AROUND US", Point(right, 52), Style { ..banner, anchor: :end }),
    typeset.line("What the Crickets Know", Point(margin, 116), Style { face: :heading, size: 36 }),
    introduction.content,
  ])
}

fn caption(puzzle: Puzzle) -> Html {
  y = map_top + map_area.height() + 26
  text = "Cricket chirps per minute at the {puzzle.household.family} residence, "
    + "{puzzle.household.clock(0)} p.m. Father is not shown. (Case {puzzle.seed}.)"
  Html.join([
    typeset.line("Figure 9. The Porch.", Point(margin, y), Style { face: :heading, size: 17 }),
    typeset.line(text, Point(margin + 184, y), Style { face: :italic, size: 17 }),
  ])
}

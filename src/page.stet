// Lays out the schoolbook page.
import markup
import ./dice { pick }
import ./draw_map
import ./geometry { Point, Rect, map_area }
import ./grade { Grade }
import ./ink
import ./key
import ./lesson { Exercise, blanks_per_row }
import ./markers { stop_letter }
import ./openings
import ./puzzle { Puzzle }
import ./typeset { Column, Style }

const art: Html = embed "art.svg"

// The sheet has the shape of Letter inside a browser's margins, so that it prints as large as it
// can.
const sheet = Rect { left: 0, top: 0, right: 1200, bottom: 1600 }
const margin = 20
const gutter = 16
const map_top = 140
const lesson_top = 858
const lesson_bottom = 1326
const foot = Rect { left: margin, top: 1348, right: sheet.right - margin, bottom: 1588 }

const opening_style = Style { size: 18 }
const solution_percent = 35
const answer_sizes: List<Int> = [13, 12, 11]

// At its own size the page is over 16 inches tall, and a browser would print it in pieces.
const fit_to_paper: Html = `<style>@media print { :root { width: 100vw; height: 100vh } }</style>`

// The two editions differ only at the foot of the page.
pub type Edition = teacher | pupil

// The harder grades have more laws, so the key takes more of the room below the map.
table laws_width(grade: Grade) -> Int {
  :fourth => 620
  :fifth  => 650
  :sixth  => 680
}

// The key runs down beside the map, and on below it.
pub const symbols_area = Rect {
  left: margin + map_area.right + gutter,
  top: map_top,
  right: foot.right,
  bottom: lesson_top,
}

pub fn laws_area(grade: Grade) -> Rect {
  Rect(foot.right - laws_width(grade), lesson_top, foot.right, lesson_bottom)
}

pub fn render(puzzle: Puzzle, edition: Edition) -> Text {
  exercises = lesson.exercises(puzzle)
  parts = [
    ink.fill(sheet, ink.paper),
    heading(puzzle),
    ink.group("map", ink.moved(Point(margin, map_top), draw_map.figure(puzzle))),
    caption(puzzle),
    ink.group("key", key_for(puzzle)),
    ink.group("exercises", questions(exercises, puzzle).content),
    ink.stroke("M{foot.left} {foot.top - 10}H{foot.right}", ink.avocado, 1.0),
    match edition {
      :teacher => answers(exercises, puzzle)
      :pupil => room_for_working()
    },
  ]

  document: Html = """
    <svg xmlns="http://www.w3.org/2000/svg" viewBox="0 0 {sheet.right} {sheet.bottom}" width="{sheet.right}" height="{sheet.bottom}" stroke-linejoin="round" stroke-linecap="round">
    <title>Figure 9. The Porch (case {puzzle.seed}, grade {puzzle.grade.number})</title>
    {fit_to_paper}
    <defs>
    <clipPath id="frame">{ink.fill(map_area, "none")}</clipPath>
    {art}</defs>
    {Html.join(parts)}</svg>

    """
  document.xml()
}

fn heading(puzzle: Puzzle) -> Html {
  right = sheet.right - margin
  banner = Style { face: :heading, size: 17, color: ink.cream }
  var rng = dice.for_page(puzzle.seed, puzzle.grade, :heading)
  title = pick(edit rng, openings.titles)
  var introduction = Column { left: margin, measure: right - margin, y: 80 }
  introduction.paragraph(pick(edit rng, openings.paragraphs(puzzle.household)), opening_style)
  Html.join([
    ink.fill(Rect(0, 0, sheet.right, 30), ink.avocado),
    ink.fill(Rect(0, 30, sheet.right, 35), ink.mustard),
    typeset.line("UNIT FOUR · HEAT IN THE HOME", Point(margin, 21), banner),
    typeset.line("SCIENCE ALL AROUND US", Point(right, 21), Style { ..banner, anchor: :end }),
    typeset.line(title, Point(margin, 73), Style { face: :heading, size: 36 }),
    introduction.content,
  ])
}

fn caption(puzzle: Puzzle) -> Html {
  y = map_top + map_area.height() + 24
  text = "Cricket chirps per minute at the {puzzle.household.family} residence, "
    + "{puzzle.household.clock(0)} p.m. Father is not shown. "
    + "(Case {puzzle.seed}, grade {puzzle.grade.number}.)"
  Html.join([
    typeset.line("Figure 9. The Porch.", Point(margin, y), Style { face: :heading, size: 18 }),
    typeset.line(text, Point(margin + 184, y), Style { face: :italic, size: 17 }),
  ])
}

fn key_for(puzzle: Puzzle) -> Html {
  var rng = dice.for_page(puzzle.seed, puzzle.grade, :key)
  example_age = key.choose_example_age(edit rng, puzzle.spills())
  key.draw(puzzle.weather, puzzle.grade, example_age, symbols_area, laws_area(puzzle.grade))
}

fn questions(exercises: [Exercise], puzzle: Puzzle) -> Column {
  right = laws_area(puzzle.grade).left - gutter
  title = Style { face: :heading, size: 20, color: ink.avocado }
  typeset.fitted(typeset.reading_sizes, lesson_bottom, size => {
    var column = Column { left: margin, measure: right - margin, y: lesson_top + 30 }
    column.content.add(typeset.line("THINGS TO FIND OUT", Point(margin, lesson_top + 18), title))
    column.content.add(ink.stroke("M{margin} {lesson_top + 26}H{right}", ink.avocado, 2.0))
    for index, exercise in exercises {
      column.numbered(index + 1, exercise.question, Style { size })
      if index == 0 { add_blanks(edit column, puzzle.stops.size, size) }
      column.y += 2
    }

    column
  })
}

// A lettered blank for each spill, for the pupil's pencil.
fn add_blanks(edit column: Column, count: Int, size: Int) {
  indent = typeset.indent(size)
  width = (column.measure - indent) / blanks_per_row
  for index in 0..count {
    if index % blanks_per_row == 0 { column.y += 26 }
    x = column.left + indent + index % blanks_per_row * width
    label = "{stop_letter(index)}."
    letter = typeset.line(label, Point(x, column.y), Style { face: :italic, size })
    rule = ink.stroke("M{x + size} {column.y + 2}H{x + width - 6}", ink.brown, 0.8)
    column.content.add(ink.group("blank", "{letter}{rule}"))
  }

  column.y += 8
}

fn room_for_working() -> Html {
  y = foot.top + 22
  date_left = foot.right - 300
  work = Rect { ..foot, top: y + 14 }
  note = "Show your work here. Keep it away from soup."
  parts = [
    typeset.line("Name", Point(foot.left, y), Style { size: 17 }),
    ink.stroke("M{foot.left + 48} {y + 2}H{date_left - 30}", ink.brown, 0.8),
    typeset.line("Date", Point(date_left, y), Style { size: 17 }),
    ink.stroke("M{date_left + 40} {y + 2}H{foot.right}", ink.brown, 0.8),
    ink.outline(work, ink.cream, 0.8),
    typeset.line(note, Point(work.left + 12, work.top + 22), Style { face: :italic, size: 16 }),
  ]

  ink.group("worksheet", Html.join(parts))
}

// The answers are laid out the right way up, and then turned about their far corner.
fn answers(exercises: [Exercise], puzzle: Puzzle) -> Html {
  scale = F64(solution_percent) / 100.0
  """
    <g class="answers" transform="translate({foot.right} {foot.bottom}) rotate(180)">
    <g transform="scale({scale})">{draw_map.solution(puzzle)}</g>
    {answer_text(exercises).content}</g>

    """
}

fn answer_text(exercises: [Exercise]) -> Column {
  left = map_area.width() * solution_percent / 100 + gutter
  title = Style { face: :heading, size: 13, color: ink.avocado }
  typeset.fitted(answer_sizes, foot.height(), size => {
    var column = Column { left, measure: foot.width() - left, y: 14 }
    column.content.add(typeset.line("ANSWERS. DO NOT SHOW FATHER.", Point(left, 10), title))
    for index, exercise in exercises { column.numbered(index + 1, exercise.answer, Style { size }) }

    column
  })
}

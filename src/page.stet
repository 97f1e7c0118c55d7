// Lays out the schoolbook page.
import markup
import ./dice
import ./draw_map
import ./geometry { Point, Rect, map_area }
import ./grade { Grade }
import ./household { pick }
import ./ink
import ./key
import ./lesson { Exercise, blanks_per_row }
import ./openings
import ./puzzle { Puzzle }
import ./trip
import ./typeset { Column, Style }

const art: Html = embed "art.svg"
const page_width = 1100
const margin = 70
const map_top = 212
const lesson_top = 940
const solution_percent = 37
const opening_style = Style { size: 18 }

// At its own size the page is at least 18 inches tall, and a browser would print it in pieces.
const fit_to_paper: Html = `<style>@media print { :root { width: 100vw; height: 100vh } }</style>`

// The two editions differ only at the foot of the page.
pub type Edition = teacher | pupil

// The harder grades need more room at the foot, for their working.
table foot_height(grade: Grade) -> Int {
  :fourth => 268
  :fifth  => 320
  :sixth  => 368
}

fn foot_area(grade: Grade) -> Rect {
  top = lesson_top + key.height(grade) + 26
  Rect(margin, top, page_width - margin, top + foot_height(grade))
}

pub fn render(puzzle: Puzzle, edition: Edition) -> Text {
  exercises = lesson.exercises(puzzle)
  foot = foot_area(puzzle.grade)
  sheet = Rect(0, 0, page_width, foot.bottom + 26)
  parts = [
    ink.fill(sheet, ink.paper),
    heading(puzzle),
    ink.group("map", ink.moved(Point(margin, map_top), draw_map.figure(puzzle))),
    caption(puzzle),
    ink.group("key", ink.moved(Point(margin, lesson_top), key_for(puzzle))),
    ink.group("exercises", questions(exercises, puzzle.stops.size).content),
    ink.stroke("M{foot.left} {foot.top - 12}H{foot.right}", ink.avocado, 1.0),
    match edition {
      :teacher => answers(exercises, puzzle, foot)
      :pupil => room_for_working(foot)
    },
  ]

  document: Html = """
    <svg xmlns="http://www.w3.org/2000/svg" viewBox="0 0 {sheet.right} {sheet.bottom}" width="{sheet.right}" height="{sheet.bottom}" stroke-linejoin="round" stroke-linecap="round">
    <title>Figure 9. The Porch (case {puzzle.seed}, grade {puzzle.grade.number})</title>
    {fit_to_paper}
    <defs>
    <clipPath id="frame">{ink.fill(map_area, "none")}</clipPath>
    {art}</defs>
    {Html.join(parts)}</svg>

    """
  document.xml()
}

fn heading(puzzle: Puzzle) -> Html {
  right = page_width - margin
  banner = Style { face: :heading, size: 15, color: ink.cream }
  var rng = dice.for_page(puzzle.seed, puzzle.grade, :heading)
  title = pick(edit rng, openings.titles)
  var introduction = Column { left: margin, measure: map_area.width(), y: 128 }
  introduction.paragraph(pick(edit rng, openings.paragraphs(puzzle.household)), opening_style)
  Html.join([
    ink.fill(Rect(0, 30, page_width, 62), ink.avocado),
    ink.fill(Rect(0, 62, page_width, 68), ink.mustard),
    typeset.line("UNIT FOUR · HEAT IN THE HOME", Point(margin, 52), banner),
    typeset.line("SCIENCE ALL AROUND US", Point(right, 52), Style { ..banner, anchor: :end }),
    typeset.line(title, Point(margin, 116), Style { face: :heading, size: 36 }),
    introduction.content,
  ])
}

fn caption(puzzle: Puzzle) -> Html {
  y = map_top + map_area.height() + 26
  text = "Cricket chirps per minute at the {puzzle.household.family} residence, "
    + "{puzzle.household.clock(0)} p.m. Father is not shown. "
    + "(Case {puzzle.seed}, grade {puzzle.grade.number}.)"
  Html.join([
    typeset.line("Figure 9. The Porch.", Point(margin, y), Style { face: :heading, size: 17 }),
    typeset.line(text, Point(margin + 184, y), Style { face: :italic, size: 16 }),
  ])
}

fn key_for(puzzle: Puzzle) -> Html {
  var rng = dice.for_page(puzzle.seed, puzzle.grade, :key)
  key.draw(puzzle.weather, puzzle.grade, key.choose_example_age(edit rng, puzzle.spills()))
}

fn questions(exercises: [Exercise], stop_count: Int) -> Column {
  left = margin + key.width + 30
  right = page_width - margin
  var column = Column { left, measure: right - left, y: lesson_top + 34 }
  title = Style { face: :heading, size: 18, color: ink.avocado }
  column.content.add(typeset.line("THINGS TO FIND OUT", Point(left, lesson_top + 20), title))
  column.content.add(ink.stroke("M{left} {lesson_top + 28}H{right}", ink.avocado, 2.0))
  for index, exercise in exercises {
    column.numbered(index + 1, exercise.question, Style { size: 17 })
    if index == 0 { add_blanks(edit column, stop_count) }
    column.y += 5
  }

  column
}

// A lettered blank for each spill, for the pupil's pencil.
fn add_blanks(edit column: Column, count: Int) {
  for index in 0..count {
    if index % blanks_per_row == 0 { column.y += 26 }
    x = column.left + 22 + index % blanks_per_row * 110
    label = "{trip.stop_letter(index)}."
    letter = typeset.line(label, Point(x, column.y), Style { face: :italic, size: 15 })
    rule = ink.stroke("M{x + 15} {column.y + 2}h86", ink.brown, 0.8)
    column.content.add(ink.group("blank", "{letter}{rule}"))
  }

  column.y += 10
}

fn room_for_working(foot: Rect) -> Html {
  y = foot.top + 26
  date_left = foot.right - 300
  work = Rect { ..foot, top: y + 20 }
  note = "Show your work here. Keep it away from soup."
  parts = [
    typeset.line("Name", Point(foot.left, y), Style { size: 17 }),
    ink.stroke("M{foot.left + 48} {y + 2}H{date_left - 30}", ink.brown, 0.8),
    typeset.line("Date", Point(date_left, y), Style { size: 17 }),
    ink.stroke("M{date_left + 40} {y + 2}H{foot.right}", ink.brown, 0.8),
    ink.outline(work, ink.cream, 0.8),
    typeset.line(note, Point(work.left + 12, work.top + 22), Style { face: :italic, size: 15 }),
  ]

  ink.group("worksheet", Html.join(parts))
}

// The answers are laid out the right way up, and then turned about their far corner.
fn answers(exercises: [Exercise], puzzle: Puzzle, foot: Rect) -> Html {
  scale = F64(solution_percent) / 100.0
  """
    <g class="answers" transform="translate({foot.right} {foot.bottom}) rotate(180)">
    <g transform="scale({scale})">{draw_map.solution(puzzle)}</g>
    {answer_text(exercises).content}</g>

    """
}

fn answer_text(exercises: [Exercise]) -> Column {
  left = map_area.width() * solution_percent / 100 + 20
  var column = Column { left, measure: map_area.width() - left, y: 16 }
  title = Style { face: :heading, size: 12, color: ink.avocado }
  column.content.add(typeset.line("ANSWERS. DO NOT SHOW FATHER.", Point(left, 10), title))
  for index, exercise in exercises {
    column.numbered(index + 1, exercise.answer, Style { size: 13 })
  }

  column
}

// Sets type. SVG doesn't wrap text, so lines are measured and broken here.
import markup
import ./geometry { Point }
import ./ink

pub table Face | family: Str | weight: Str | slant: Str {
  roman        | serif       | "normal"    | "normal"
  italic       | serif       | "normal"    | "italic"
  bold         | serif       | "bold"      | "normal"
  heading      | sans        | "bold"      | "normal"
}

const serif = "Times New Roman,Liberation Serif,Times,serif"
const sans = "Futura,Helvetica,Arial,Liberation Sans,sans-serif"

// The sizes for text above the foot, largest first. On Letter they're 9.2 points down to 7.4.
pub const reading_sizes: List<Int> = [20, 19, 18, 17, 16]

pub type Anchor = start | middle | end

pub data Style { face: Face = :roman, size: Int, color: Str = ink.brown, anchor: Anchor = :start }

// The widths of Times from space to tilde, in thousandths of the type's size. Bold is only used for
// numbers, which are just as wide in it.
const serif_widths: List<Int> = [
  250, 333, 408, 500, 500, 833, 778, 180, 333, 333, 500, 564, 250, 333, 250, 278,
  500, 500, 500, 500, 500, 500, 500, 500, 500, 500, 278, 278, 564, 564, 564, 444,
  921, 722, 667, 667, 722, 611, 556, 722, 722, 333, 389, 722, 611, 889, 722, 722,
  556, 722, 667, 556, 611, 722, 722, 944, 722, 722, 611, 333, 278, 333, 469, 500,
  333, 444, 500, 444, 500, 444, 333, 500, 500, 278, 278, 500, 278, 778, 500, 500,
  500, 500, 333, 389, 278, 500, 500, 722, 500, 500, 444, 480, 200, 480, 541,
]

// The same for Helvetica Bold.
const heading_widths: List<Int> = [
  278, 333, 474, 556, 556, 889, 722, 238, 333, 333, 389, 584, 278, 333, 278, 278,
  556, 556, 556, 556, 556, 556, 556, 556, 556, 556, 333, 333, 584, 584, 584, 611,
  975, 722, 722, 722, 722, 667, 611, 778, 722, 278, 556, 722, 611, 833, 722, 778,
  667, 778, 722, 667, 611, 722, 667, 944, 667, 667, 611, 333, 278, 333, 584, 556,
  333, 556, 611, 556, 611, 556, 333, 611, 611, 278, 278, 556, 278, 889, 611, 611,
  611, 611, 389, 556, 333, 611, 556, 778, 556, 556, 500, 389, 280, 389, 584,
]

// Outside ASCII the book uses only signs of arithmetic, curly quotes, a dot and the degree sign.
fn other_width(letter: Char) -> Int {
  if letter is '−' | '×' | '÷' { 564 } else { 400 }
}

pub fn width(text: Str, size: Int, face: Face = :roman) -> Int {
  widths = if face == :heading { heading_widths[..] } else { serif_widths[..] }
  var total = 0
  for letter in text.chars {
    total += widths.get(Int(letter) - 32) else other_width(letter)
  }

  (total * size).ceil_div(1000)
}

// Breaks text into lines at spaces. A word that's wider than the measure gets a line of its own.
pub fn wrap(text: Str, size: Int, measure: Int) -> List<Text> {
  var lines = List<Text>(), current = ""
  for word in text.words() {
    if current.is_empty() {
      current = word
    } else if width("{current} {word}", size) <= measure {
      current.add(" {word}")
    } else {
      lines.push(replace(edit current, word))
    }
  }

  if not current.is_empty() { lines.push(current) }
  lines
}

pub fn line(text: Str, at: Point, style: Style) -> Html {
  // Holding text to its measured width keeps it in its place, whatever fonts the reader has.
  face = style.face
  length = width(text, style.size, face)
  """
    <text x="{at.x}" y="{at.y}" font-family="{face.family}" font-weight="{face.weight}" font-style="{face.slant}" font-size="{style.size}" fill="{style.color}" text-anchor="{style.anchor.name}" textLength="{length}" lengthAdjust="spacingAndGlyphs">{text}</text>

    """
}

// A column of text that's filled from the top down. `y` is the bottom of what has been set so far.
pub data Column { left: Int, measure: Int, y: Int, content: Html = "" }

// A line break in the text starts a new line.
pub fn Column.paragraph(edit self, text: Str, style: Style, inset: Int = 0) {
  for each_line in text.lines().flat_map(part => wrap(part, style.size, @measure - inset)) {
    @y += leading(style)
    @content.add(line(each_line, Point(@left + inset, @y), style))
  }

  @y += style.size / 3
}

pub fn Column.numbered(edit self, number: Int, text: Str, style: Style) {
  at = Point(@left, @y + leading(style))
  @content.add(line("{number}.", at, Style { ..style, face: :bold, color: ink.rust }))
  @paragraph(text, style, inset: indent(style.size))
}

// The room that's left for a paragraph's number.
pub fn indent(size: Int) -> Int { size * 4 / 3 }

// Sets a column in the largest of these sizes that ends by `bottom`.
pub fn fitted(sizes: [Int], bottom: Int, set_in: fn(Int) -> Column) -> Column {
  claim result.y <= bottom

  for size in sizes {
    column = set_in(size)
    if column.y <= bottom { return column }
  }

  panic("the page leaves room for the smallest size")
}

fn leading(style: Style) -> Int { style.size * 5 / 4 }

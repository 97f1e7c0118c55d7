// Draws the key, which gives the reader the whole model of cooling.
import markup
import random { Rng }
import ./contours
import ./cooling { Parts, Spill, Weather, chirps_per_degree, fresh_degrees }
import ./dice { pick }
import ./draw_stars
import ./geometry { Point, Rect, units_per_foot }
import ./grade { Grade }
import ./ink
import ./timetable { Age, max_age }
import ./typeset { Column, Style }
import ./working { Clue, Neighbor }

const inset = 10
const centered = Style { size: 18, anchor: :middle }
const chart_height = 136

// Below the symbols there's room for a strip of tints at least this tall, and then for the scale.
const shortest_strip = 154
const scale_height = 58

// The examples are about a spill of one of these ages. A younger one would rule out an age for the
// latest spill, and the bar for 13 minutes has no share that comes out even.
const example_ages: List<Age> = [4, 5, 6, 7, 8, 9, 10, 11, 12]

// Returns an age that none of the spills has. It's picked at random, since a rule such as "the
// first that's free" would tell a pupil which ones aren't.
pub fn choose_example_age(edit rng: Rng, spills: [Spill]) -> Age {
  claim every spill in spills { spill.age != result }

  pick(edit rng, example_ages.filter(age => spills.all(spill => spill.age != age)))
}

// The key has a narrow box for the symbols, and a wide one for the laws and the chart.
pub fn draw(weather: Weather, grade: Grade, example_age: Age, narrow: Rect, wide: Rect) -> Html {
  title_bar = Rect { ..narrow, bottom: narrow.top + 30 }
  strip_bottom = narrow.bottom - scale_height
  legend = typeset.fitted(typeset.reading_sizes, strip_bottom - shortest_strip - inset, size => {
    symbols(grade, Rect { ..narrow, top: title_bar.bottom }, size)
  })

  paragraphs = laws(weather, grade) + methods(weather, grade, example_age)
  text = typeset.fitted(typeset.reading_sizes, wide.bottom - chart_height, size => {
    var column = Column {
      left: wide.left + inset,
      measure: wide.width() - 2 * inset,
      y: wide.top + 3,
    }

    for index, law in paragraphs { column.numbered(index + 1, law, Style { size }) }
    column
  })

  strip = Rect(legend.left, legend.y + inset, legend.left + 26, strip_bottom)
  Html.join([
    ink.outline(narrow, ink.cream, 2.0),
    ink.outline(wide, ink.cream, 2.0),
    ink.outline(title_bar, ink.mustard, 2.0),
    typeset.line("KEY", Point(legend.left, narrow.top + 22), Style { face: :heading, size: 20 }),
    legend.content,
    tint_strip(weather, strip),
    breeze(weather, Point(narrow.right - 50, strip.center().y)),
    scale(Point(narrow.center().x, strip_bottom + 20)),
    text.content,
    ink.group("chart", cooling_chart(weather, wide)),
  ])
}

fn laws(weather: Weather, grade: Grade) -> List<Text> {
  moral = if grade == :fourth {
    "So the oldest spill has the drowsiest cricket, and the latest has the shrillest."
  } else {
    "So the oldest spill has the slowest rate in its middle, and the latest has the fastest."
  }

  [
    "The air is {weather.air_degrees}° F., and a cricket in it chirps {weather.night_chirps()} "
      + "times a minute. Each degree of extra warmth adds {chirps_per_degree} chirps (Dolbear’s law).",
    "A fresh spill warms its spot by {fresh_degrees}°. Each minute it loses one tenth of the warmth it "
      + "has left (Newton’s law). {moral}",
    "Warmth reaches 9 feet downwind of a spill and 6 feet upwind, fading to a quarter at half way. "
      + "Where patches overlap, it adds up. Each spill is the fault of the nearest object.",
  ]
}

fn methods(weather: Weather, grade: Grade, example_age: Age) -> List<Text> {
  if grade == :fourth { return [] }
  night = weather.night_chirps()
  middle = weather.chirps_after(example_age)
  extra = middle - night
  example = Clue { reading: night + (extra + 1) / 3, parts: 3 }  // It's to the nearest chirp.
  var steps: List<Text> = [
    "For an empty spill, subtract {night} from its star witness. Multiply by the bottom number of "
      + "the share, add the {night} back, and take the chart’s nearest bar. On some other porch, a "
      + "witness with a share of 1/{example.parts} reads {example.reading}. So {example.written_out(weather)}",
  ]

  if grade.has_subtraction {
    neighbor = Neighbor { heavy: middle, parts: even_share(extra) }
    steps.push(
      "A star witness with a second line, to a heavy number, has been influenced. Subtract that "
        + "spill’s share too, before you multiply. For 1/{neighbor.parts} of a heavy {middle}, you would "
        + "subtract {neighbor.written_out(weather)}."
    )
  }

  steps
}

// The smallest share of these chirps that needs no rounding.
fn even_share(chirps: Int) -> Parts {
  for parts in reverse 2..=10 {
    if chirps % parts == 0 { return parts }
  }

  panic("every example has a share that comes out even")
}

// Each symbol has its meaning below it. The sample cricket has no number, so that nobody ranks it.
fn symbols(grade: Grade, area: Rect, size: Int) -> Column {
  var entries: List<(Html, Str)> = [
    (ink.picture("cricket", Point(18, 0)), "Witness. A heavy number marks the middle of a spill."),
    (
      ink.stroke("M1 5q8-9 17-3t17-4", ink.brown, 1.1),
      "Isochirp, a line joining crickets that agree.",
    ),
  ]

  if grade != :fourth {
    entries.extend([
      (draw_stars.splash(Point(12, 0)), "Empty spill. The cricket has left the scene."),
      (draw_stars.badge(Point(22, 17), "?"), "Star witness, who stayed near enough to testify."),
      (
        ink.stroke("M1 4h34", ink.brown, 1.6),
        "Straight line, with the share of a spill’s warmth that the star gets.",
      ),
    ])
  }

  var column = Column { left: area.left + inset, measure: area.width() - 2 * inset, y: area.top }
  for (symbol, meaning) in entries {
    column.content.add(ink.moved(Point(column.left, column.y + 19), symbol))
    column.y += 26
    column.paragraph(meaning, Style { size })
  }

  column
}

// The strip gets warmer going up, and each rate is written at the line between two tints.
fn tint_strip(weather: Weather, strip: Rect) -> Html {
  step = strip.height() / (ink.tints.size + 1)
  var parts: List<Html> = [ink.outline(Rect { ..strip, top: strip.bottom - step }, ink.lawn, 1.1)]
  for index, rate in contours.rates(weather) {
    bottom = strip.bottom - step * (index + 1)
    parts.push(ink.outline(Rect { ..strip, top: bottom - step, bottom }, ink.tints[index], 1.1))
    parts.push(typeset.line("{rate}", Point(strip.right + 6, bottom + 6), Style { size: 18 }))
  }

  ink.group("tints", Html.join(parts))
}

fn breeze(weather: Weather, at: Point) -> Html {
  heading = F64(weather.breeze.dy).atan2(F64(weather.breeze.dx)).to_degrees().round()
  arrow = ink.shape("M-13-2.5h14v-5l13 7.5l-13 7.5v-5h-14z", ink.avocado, 1.0)
  Html.join([
    "<g class=\"breeze\" transform=\"translate({at.x} {at.y - 14}) rotate({heading})\">{arrow}</g>\n",
    typeset.line("Breeze", Point(at.x, at.y + 22), centered),
  ])
}

fn scale(at: Point) -> Html {
  half = 5 * units_per_foot / 2
  bar = Rect(at.x - half, at.y, at.x + half, at.y + 7)
  parts = [
    ink.outline(bar, ink.tan, 1.1),
    ink.stroke(ink.columns(bar, units_per_foot), ink.brown, 1.1),
    typeset.line("5 feet", Point(at.x, bar.bottom + 19), centered),
  ]

  ink.group("scale", Html.join(parts))
}

// A bar for each minute, with its rate on top, so a cricket can be turned into a time.
fn cooling_chart(weather: Weather, area: Rect) -> Html {
  floor = area.bottom - 44
  step = (area.width() - 2 * inset) / max_age
  first_left = area.center().x - step * max_age / 2
  var parts = List<Html>()
  for age in 1..=max_age {
    rate = weather.chirps_after(age)
    left = first_left + (age - 1) * step
    bar = Rect(left + 2, floor - rate * 3 / 10, left + step - 2, floor)
    parts.push(ink.outline(bar, if age % 2 == 1 { ink.mustard } else { ink.lawn }, 1.0))
    parts.push(typeset.line("{rate}", Point(bar.center().x, bar.top - 4), centered))
    parts.push(typeset.line("{age}", Point(bar.center().x, floor + 18), centered))
  }

  note = Style { face: :italic, size: 17, anchor: :end }
  parts.push(
    typeset.line(
      "Chirps per minute in the middle of a spill",
      Point(area.right - inset, floor - 72),
      note,
    )
  )
  parts.push(typeset.line("Minutes since Father", Point(area.center().x, floor + 37), Style {
    ..note,
    anchor: :middle,
  }))

  Html.join(parts)
}

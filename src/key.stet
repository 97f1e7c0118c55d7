// Draws the key, which gives the reader the whole model of cooling.
import markup
import random { Rng }
import ./contours
import ./cooling { Age, Parts, Spill, Weather, chirps_per_degree, fresh_degrees, max_age }
import ./draw_stars
import ./geometry { Point, Rect, units_per_foot }
import ./grade { Grade }
import ./household { pick }
import ./ink
import ./typeset { Column, Style }
import ./working { Clue, Neighbor }

pub const width = 470
const inset = 16
const small = Style { size: 14 }
const centered = Style { size: 13, anchor: :middle }

// The examples are about a spill of one of these ages. A younger one would rule out an age for the
// latest spill, and the bar for 13 minutes has no share that comes out even.
const example_ages: List<Age> = [4, 5, 6, 7, 8, 9, 10, 11, 12]

// The harder grades have more symbols and more laws.
pub table height(grade: Grade) -> Int {
  :fourth => 470
  :fifth  => 620
  :sixth  => 680
}

// Returns an age that none of the spills has. It's picked at random, since a rule such as "the
// first that's free" would tell a pupil which ones aren't.
pub fn choose_example_age(edit rng: Rng, spills: [Spill]) -> Age {
  claim every spill in spills { spill.age != result }

  pick(edit rng, example_ages.filter(age => spills.all(spill => spill.age != age)))
}

pub fn draw(weather: Weather, grade: Grade, example_age: Age) -> Html {
  area = Rect(0, 0, width, height(grade))
  (more_symbols, drop) = if grade == :fourth { (Html.join([]), 0) } else { (star_symbols(), 70) }
  var text = Column { left: inset, measure: width - 2 * inset, y: 136 + drop }
  for index, law in laws(weather, grade) + methods(weather, grade, example_age) {
    text.numbered(index + 1, law, Style { size: 15 })
  }

  Html.join([
    ink.outline(area, ink.cream, 2.0),
    ink.outline(Rect(0, 0, area.right, 28), ink.mustard, 2.0),
    typeset.line("KEY", Point(inset, 20), Style { face: :heading, size: 16 }),
    symbols(),
    more_symbols,
    tint_strip(weather, 92 + drop),
    breeze_and_scale(weather, 92 + drop),
    text.content,
    ink.group("chart", cooling_chart(weather, area)),
  ])
}

fn laws(weather: Weather, grade: Grade) -> List<Text> {
  moral = if grade == :fourth {
    "So the oldest spill has the drowsiest cricket, and the latest has the shrillest."
  } else {
    "So the oldest spill has the slowest rate in its middle, and the latest has the fastest."
  }

  [
    "The air is {weather.air_degrees}° F., and a cricket in it chirps {weather.night_chirps()} "
      + "times a minute. Each degree of extra warmth adds {chirps_per_degree} chirps (Dolbear’s law).",
    "A fresh spill warms its spot by {fresh_degrees}°. Each minute it loses one tenth of the warmth it "
      + "has left (Newton’s law). {moral}",
    "Warmth reaches 9 feet downwind of a spill and 6 feet upwind, fading to a quarter at half way. "
      + "Where patches overlap, it adds up. Each spill is the fault of the nearest object.",
  ]
}

fn methods(weather: Weather, grade: Grade, example_age: Age) -> List<Text> {
  if grade == :fourth { return [] }
  night = weather.night_chirps()
  middle = weather.chirps_after(example_age)
  extra = middle - night
  example = Clue { reading: night + (extra + 1) / 3, parts: 3 }  // It's to the nearest chirp.
  var steps: List<Text> = [
    "For an empty spill, subtract {night} from its star witness. Multiply by the bottom number of "
      + "the share, add the {night} back, and take the chart’s nearest bar. On some other porch, a "
      + "witness with a share of 1/{example.parts} reads {example.reading}. So {example.written_out(weather)}",
  ]

  if grade.has_subtraction {
    neighbor = Neighbor { heavy: middle, parts: even_share(extra) }
    steps.push(
      "A star witness with a second line, to a heavy number, has been influenced. Subtract that "
        + "spill’s share too, before you multiply. For 1/{neighbor.parts} of a heavy {middle}, you would "
        + "subtract {neighbor.written_out(weather)}."
    )
  }

  steps
}

// The smallest share of these chirps that needs no rounding.
fn even_share(chirps: Int) -> Parts {
  for parts in reverse 2..=10 {
    if chirps % parts == 0 { return parts }
  }

  panic("every example has a share that comes out even")
}

// The sample cricket has no number, so that nobody ranks it.
fn symbols() -> Html {
  Html.join([
    ink.picture("cricket", Point(34, 50)),
    typeset.line("Witness. A heavy number marks the middle of a spill.", Point(64, 54), small),
    ink.stroke("M18 76q8-9 17-3t17-4", ink.brown, 1.1),
    typeset.line("Isochirp, a line joining crickets that agree.", Point(64, 76), small),
  ])
}

fn star_symbols() -> Html {
  Html.join([
    draw_stars.splash(Point(34, 95)),
    typeset.line("Empty spill. The cricket has left the scene.", Point(64, 99), small),
    draw_stars.badge(Point(36, 135), "?"),
    typeset.line("Star witness, who stayed near enough to testify.", Point(64, 122), small),
    ink.stroke("M18 141h34", ink.brown, 1.6),
    typeset.line(
      "Straight line, with the share of a spill’s warmth that the star gets.",
      Point(64, 145),
      small,
    ),
  ])
}

// Each rate is written at the line between two tints.
fn tint_strip(weather: Weather, top: Int) -> Html {
  step = 42
  var parts: List<Html> = [ink.outline(Rect(inset, top, inset + step, top + 16), ink.lawn, 1.1)]
  for index, rate in contours.rates(weather) {
    left = inset + step * (index + 1)
    parts.push(ink.outline(Rect(left, top, left + step, top + 16), ink.tints[index], 1.1))
    parts.push(typeset.line("{rate}", Point(left, top + 31), centered))
  }

  ink.group("tints", Html.join(parts))
}

fn breeze_and_scale(weather: Weather, top: Int) -> Html {
  heading = F64(weather.breeze.dy).atan2(F64(weather.breeze.dx)).to_degrees().round()
  bar = Rect(width - inset - 5 * units_per_foot, top + 9, width - inset, top + 16)
  arrow = ink.shape("M-13-2.5h14v-5l13 7.5l-13 7.5v-5h-14z", ink.avocado, 1.0)
  scale = [
    ink.outline(bar, ink.tan, 1.1),
    ink.stroke(ink.columns(bar, units_per_foot), ink.brown, 1.1),
    typeset.line("5 feet", Point(bar.center().x, top + 31), centered),
  ]

  Html.join([
    "<g class=\"breeze\" transform=\"translate(430 54) rotate({heading})\">{arrow}</g>\n",
    typeset.line("Breeze", Point(430, 84), centered),
    ink.group("scale", Html.join(scale)),
  ])
}

// A bar for each minute, with its rate on top, so a cricket can be turned into a time.
fn cooling_chart(weather: Weather, area: Rect) -> Html {
  floor = area.bottom - 42
  var parts = List<Html>()
  for age in 1..=max_age {
    rate = weather.chirps_after(age)
    left = inset + 3 + (age - 1) * 24
    bar = Rect(left + 2, floor - rate * 2 / 5, left + 22, floor)
    parts.push(ink.outline(bar, if age % 2 == 1 { ink.mustard } else { ink.lawn }, 1.0))
    parts.push(typeset.line("{rate}", Point(left + 12, bar.top - 4), centered))
    parts.push(typeset.line("{age}", Point(left + 12, floor + 15), centered))
  }

  note = Style { face: :italic, size: 14, anchor: :end }
  parts.push(
    typeset.line(
      "Chirps per minute in the middle of a spill",
      Point(area.right - inset, floor - 88),
      note,
    )
  )
  parts.push(typeset.line("Minutes since Father", Point(area.center().x, floor + 32), Style {
    ..note,
    anchor: :middle,
  }))

  Html.join(parts)
}

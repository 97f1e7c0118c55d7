// Draws the key, which gives the reader the whole model of cooling.
import markup
import ./contours
import ./cooling { Weather, chirps_per_degree, fresh_degrees, max_age }
import ./geometry { Point, Rect, units_per_foot }
import ./ink
import ./typeset { Column, Style }

pub const area = Rect { left: 0, top: 0, right: 470, bottom: 470 }
const inset = 16
const small = Style { size: 14 }
const centered = Style { size: 13, anchor: :middle }

pub fn draw(weather: Weather) -> Html {
  var text = Column { left: inset, measure: area.width() - 2 * inset, y: 136 }
  for index, law in laws(weather) { text.numbered(index + 1, law, Style { size: 15 }) }
  Html.join([
    ink.outline(area, ink.cream, 2.0),
    ink.outline(Rect(0, 0, area.right, 28), ink.mustard, 2.0),
    typeset.line("KEY", Point(inset, 20), Style { face: :heading, size: 16 }),
    symbols(),
    tint_strip(weather),
    breeze_and_scale(weather),
    text.content,
    ink.group("chart", cooling_chart(weather)),
  ])
}

fn laws(weather: Weather) -> List<Text> {
  [
    "The air is {weather.air_degrees}° F., and a cricket in it chirps {weather.night_chirps()} "
      + "times a minute. Each degree of extra warmth adds {chirps_per_degree} chirps (Dolbear’s law).",
    "A fresh spill warms its spot by {fresh_degrees}°. Each minute it loses one tenth of the warmth it "
      + "has left (Newton’s law). So the oldest spill has the drowsiest cricket, and the latest has the shrillest.",
    "Warmth reaches 9 feet downwind of a spill and 6 feet upwind, fading to a quarter at half way. "
      + "Where patches overlap, it adds up. Each spill is the fault of the nearest object.",
  ]
}

// The sample cricket has no number, so that nobody ranks it.
fn symbols() -> Html {
  Html.join([
    ink.picture("cricket", Point(34, 50)),
    typeset.line("Witness. A heavy number marks the middle of a spill.", Point(64, 54), small),
    ink.stroke("M18 76q8-9 17-3t17-4", ink.brown, 1.1),
    typeset.line("Isochirp, a line joining crickets that agree.", Point(64, 76), small),
  ])
}

// Each rate is written at the line between two tints.
fn tint_strip(weather: Weather) -> Html {
  step = 42
  var parts: List<Html> = [ink.outline(Rect(inset, 92, inset + step, 108), ink.lawn, 1.1)]
  for index, rate in contours.rates(weather) {
    left = inset + step * (index + 1)
    parts.push(ink.outline(Rect(left, 92, left + step, 108), ink.tints[index], 1.1))
    parts.push(typeset.line("{rate}", Point(left, 123), centered))
  }

  ink.group("tints", Html.join(parts))
}

fn breeze_and_scale(weather: Weather) -> Html {
  heading = F64(weather.breeze.dy).atan2(F64(weather.breeze.dx)).to_degrees().round()
  bar = Rect(area.right - inset - 5 * units_per_foot, 101, area.right - inset, 108)
  arrow = ink.shape("M-13-2.5h14v-5l13 7.5l-13 7.5v-5h-14z", ink.avocado, 1.0)
  scale = [
    ink.outline(bar, ink.tan, 1.1),
    ink.stroke(ink.columns(bar, units_per_foot), ink.brown, 1.1),
    typeset.line("5 feet", Point(bar.center().x, 123), centered),
  ]

  Html.join([
    "<g class=\"breeze\" transform=\"translate(430 54) rotate({heading})\">{arrow}</g>\n",
    typeset.line("Breeze", Point(430, 84), centered),
    ink.group("scale", Html.join(scale)),
  ])
}

// A bar for each minute, with its rate on top, so a cricket can be turned into a time.
fn cooling_chart(weather: Weather) -> Html {
  floor = area.bottom - 42
  var parts = List<Html>()
  for age in 1..=max_age {
    rate = weather.chirps_after(age)
    left = inset + 3 + (age - 1) * 24
    bar = Rect(left + 2, floor - rate * 2 / 5, left + 22, floor)
    parts.push(ink.outline(bar, if age % 2 == 1 { ink.mustard } else { ink.lawn }, 1.0))
    parts.push(typeset.line("{rate}", Point(left + 12, bar.top - 4), centered))
    parts.push(typeset.line("{age}", Point(left + 12, floor + 15), centered))
  }

  note = Style { face: :italic, size: 14, anchor: :end }
  parts.push(
    typeset.line(
      "Chirps per minute in the middle of a spill",
      Point(area.right - inset, floor - 88),
      note,
    )
  )
  parts.push(typeset.line("Minutes since Father", Point(area.center().x, floor + 32), Style {
    ..note,
    anchor: :middle,
  }))

  Html.join(parts)
}

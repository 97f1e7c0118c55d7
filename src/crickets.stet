// Posts the witnesses: one for each spill, some along the contour lines and a few out in the cold.
import random { Rng }
import ./contours { Ring }
import ./cooling { Spill, Weather }
import ./geometry { Point, Rect, map_area }
import ./house { House }
import ./stars { Star, witness_of }
import ./things { Thing }

pub data Cricket { at: Point, rate: Int }

// Crickets on lines of one rate keep this far apart, and those in the cold likewise.
const spacing = 150
const tries_in_the_cold = 20

// The room that a cricket at this point takes up, with its number and its marks of mood.
pub fn cricket_room(at: Point) -> Rect { Rect(at.x - 23, at.y - 26, at.x + 23, at.y + 10) }

pub fn has_room_for_cricket(at: Point, house: House, things: [Thing]) -> Bool {
  room = cricket_room(at)
  map_area.encloses(room.grown(8))
    and not house.drawn_parts().any(part => part.touches(room))
    and not things.any(thing => thing.footprint().touches(room))
}

// Returns a cricket for each spill, in the same order, and then the bystanders.
pub fn listen(
  weather: Weather,
  spills: [Spill],
  stars: [Star?],
  bystanders: [Point],
) -> List<Cricket> {
  claim result.size == spills.size + bystanders.size
  claim every k in 0..spills.size { result[k].at == witness_of(k, spills, stars) }
  claim every cricket in result { cricket.rate == weather.chirps_at(spills, cricket.at) }

  places = List.filled_by(spills.size, k => witness_of(k, spills, stars)) + bystanders
  places.map(at => Cricket { at, rate: weather.chirps_at(spills, at) })
}

// Returns places for the crickets that speak for no spill. Each is on a line whose rate it has, so
// that it labels the line, or else is beyond all warmth. They keep out of the `reserved` places.
pub fn seat_bystanders(
  edit rng: Rng,
  weather: Weather,
  spills: [Spill],
  rings: [Ring],
  house: House,
  things: [Thing],
  reserved: [Rect],
) -> List<Point> {
  // The tight inner rings choose first, since they have the fewest places to offer.
  var offers = List<Cricket>()
  for ring in reverse rings {
    var points = ring.points.map(point => contours.on_map(point))
    rng.shuffle(edit points)
    for at in points {
      if weather.chirps_at(spills, at) == ring.rate { offers.push(Cricket { at, rate: ring.rate }) }
    }
  }

  for _ in 0..tries_in_the_cold {
    at = map_area.random_point(edit rng)
    if weather.warmth_at(spills, at) == 0 {
      offers.push(Cricket { at, rate: weather.night_chirps() })
    }
  }

  var seated = List<Cricket>()
  for offer in offers {
    room = cricket_room(offer.at).grown(5)
    is_crowded = spills.any(spill => cricket_room(spill.at).grown(6).touches(room))
      or reserved.any(place => place.touches(room))
      or seated.any(other => cricket_room(other.at).touches(room))
      or seated.any(other => other.rate == offer.rate and other.at.distance(offer.at) < spacing)
    if not is_crowded and has_room_for_cricket(offer.at, house, things) { seated.push(offer) }
  }

  seated.map(cricket => cricket.at)
}

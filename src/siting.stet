// Finds a place for a spill, where nobody can doubt which thing caused it.
import random { Rng }
import ./cooling { Weather }
import ./crickets { has_room_for_cricket }
import ./geometry { Point, Rect }
import ./house { House }
import ./markers { has_room_for_marker }
import ./things { Kind, Thing }

// A place for a spill that has no time yet.
pub data Site { kind: Kind, at: Point }

// The farthest that a spill lands from the thing that caused it.
const splash = 34

// Returns a site by the thing of this kind, apart from those that are taken, if one turns up.
pub fn find_site(
  edit rng: Rng,
  kind: Kind,
  weather: Weather,
  house: House,
  things: [Thing],
  taken: [Site],
) -> Site? {
  claim if result is some(site) { has_plain_owner(site.at, site.kind, house, things) }

  thing = try things.first_where(thing => thing.kind == kind)
  for _ in 0..120 {
    at = thing.footprint().grown(splash).random_point(edit rng)
    if taken.all(site => weather.are_apart(site.at, at))
        and has_room_for_cricket(at, house, things)
        and has_room_for_marker(at, house)
        and plainly_belongs(at, thing, house, things) {
      return Site { kind, at }
    }
  }

  none
}

// The spill is more than twice as near to some ink of a thing of this kind as it is to any part of
// another thing, or of the steps.
pub spec fn has_plain_owner(at: Point, kind: Kind, house: House, things: [Thing]) -> Bool {
  any thing in things {
    thing.kind == kind and any ink in thing.inked_points() {
      house.steps.is_twice_as_far(at, ink) and every other in things {
        other.kind == kind or other.footprint().is_twice_as_far(at, ink)
      }
    }
  }
}

// A spill is on the same side of the railing as its thing, and every other landmark is at least
// twice as far from it, whether the reader measures to its thing's footprint or to the ink.
fn plainly_belongs(at: Point, thing: Thing, house: House, things: [Thing]) -> Bool {
  claim if result and things.has(thing) { has_plain_owner(at, thing.kind, house, things) }

  distance = thing.footprint().gap(at.rect())
  inked = thing.inked_points()
  ink = inked.min_by(point => point.distance(at)) else panic("every kind has tips")
  distance <= splash
    and house.is_on_porch(at) == (thing.kind == :door or house.is_on_porch(thing.at))
    and is_no_rival(house.steps, at, distance, ink)
    and things.all(
      other => other.kind == thing.kind or is_no_rival(other.footprint(), at, distance, ink)
    )
}

// The spill is `distance` from its own thing's footprint, and `ink` is on that thing.
fn is_no_rival(landmark: Rect, at: Point, distance: Int, ink: Point) -> Bool {
  landmark.gap(at.rect()) >= 2 * distance + 10 and landmark.is_well_beyond(at, ink)
}

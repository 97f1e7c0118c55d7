// Drafts an evening, and proposes the marks that would show it on the map. It's for `puzzle.invent`
// to judge whether they're fair.
import random { Rng }
import ./arrows { Arrow }
import ./contours { Ring }
import ./cooling { Breeze, Spill, Weather }
import ./crickets
import ./dice { pick }
import ./geometry { Point, Rect }
import ./grade { Grade }
import ./house { House }
import ./household { Household }
import ./legs { Leg }
import ./markers { markers_at }
import ./plot { Plot }
import ./route
import ./seating { Scene }
import ./siting
import ./stars { Star }
import ./things { Thing }
import ./tracks
import ./trip { Stop }

// What happened, and where.
pub data Evening {
  household: Household,
  weather: Weather,
  house: House,
  things: List<Thing>,
  stops: List<Stop>,
}

pub fn Evening.spills(self) -> List<Spill> { trip.spills(@stops) }
pub fn Evening.places(self) -> List<Point> { trip.places(@stops) }
fn Evening.footprints(self) -> List<Rect> { @things.map(thing => thing.footprint()) }

// Returns none if the house that comes up doesn't suit the plot, or has no room for it.
pub fn draft_evening(edit rng: Rng, plot: Plot) -> Evening? {
  claim if result is some(evening) { things.has_the_usual_suspects(evening.things) }
  claim if result is some(evening) {
    6 <= evening.stops.size <= 8 and trip.keep_time(evening.stops)
  }

  claim if result is some(evening) {
    every stop in evening.stops {
      siting.has_plain_owner(stop.spill.at, stop.kind, evening.house, evening.things)
    }
  }

  family = household.choose(edit rng)
  weather = Weather { air_degrees: rng.between(52, 62), breeze: pick(edit rng, Breeze.all) }
  home = house.build(edit rng)
  if home.has_side_steps() != plot.has_side_steps { return none }
  objects = try things.furnish(edit rng, home, [plot.revisited, plot.ending])
  stops = try trip.plan(edit rng, plot, weather, home, objects)
  Evening { household: family, weather, house: home, things: objects, stops }
}

pub fn Evening.propose_witnesses(self, edit rng: Rng, grade: Grade) -> List<Star?> {
  already_drawn = @house.drawn_parts() + @footprints()
  Scene { weather: @weather, spills: @spills(), already_drawn }.propose(edit rng, grade)
}

pub fn Evening.find_route(self) -> List<Point>? {
  claim if result is some(path) { route.takes_in(path, @places(), markers_at(@places())) }

  obstacles = @house.barriers() + @footprints()
  route.through(@places(), obstacles, @house.steps, tracks.lay(@house, @places()))
}

pub fn Evening.place_arrowheads(self, legs: [Leg]) -> List<Arrow>? {
  arrows.along(legs, markers_at(@places()) + @house.drawn_parts())
}

// Returns places for the crickets that speak for no spill, clear of the star witnesses.
pub fn Evening.seat_bystanders(
  self,
  edit rng: Rng,
  rings: [Ring],
  witnesses: [Star?],
) -> List<Point> {
  reserved = seating.rooms(witnesses)
  crickets.seat_bystanders(edit rng, @weather, @spills(), rings, @house, @things, reserved)
}

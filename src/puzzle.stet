// Invents one evening's puzzle from a seed.
import random { Rng }
import ./contours { Ring }
import ./cooling { Breeze, Spill, Weather }
import ./geometry { Point }
import ./house { House }
import ./household { Household, pick }
import ./route
import ./things { Thing }
import ./trip { Stop }

pub data Puzzle {
  seed: u32,
  household: Household,
  weather: Weather,
  house: House,
  things: List<Thing>,
  // In the order that they happened.
  stops: List<Stop>,
  path: List<Point>,
  rings: List<Ring>,
}

pub fn Puzzle.spills(self) -> List<Spill> { trip.spills(@stops) }

// Drafts puzzles until one works out.
pub fn invent(seed: u32) -> Puzzle {
  claim result.weather.are_distinct(result.spills())
  claim route.never_touches(result.path, result.house.barriers())

  var rng = random.new(seed)
  loop {
    puzzle = draft(edit rng, seed) else continue
    if puzzle.is_fair() { return puzzle }
  }
}

fn Puzzle.is_fair(self) -> Bool {
  @weather.are_distinct(@spills())
    and contours.show_each_spill(@rings, @spills())
    and route.is_clear(@path, @house.barriers())
}

fn draft(edit rng: Rng, seed: u32) -> Puzzle? {
  family = household.choose(edit rng)
  weather = Weather { air_degrees: rng.between(52, 62), breeze: pick(edit rng, Breeze.all) }
  home = house.build(edit rng)
  objects = try things.furnish(edit rng, home)
  stops = try trip.plan(edit rng, weather, home, objects)
  obstacles = home.barriers() + objects.map(thing => thing.footprint())
  path = try route.through(stops.map(stop => stop.spill.at), obstacles)
  rings = contours.trace(weather, trip.spills(stops))
  Puzzle { seed, household: family, weather, house: home, things: objects, stops, path, rings }
}

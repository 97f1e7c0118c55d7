// Invents one evening's puzzle from a seed.
import random { Rng }
import ./cooling { Breeze, Spill, Weather }
import ./house { House }
import ./household { Household, pick }
import ./things { Thing }
import ./trip { Stop }

pub data Puzzle {
  seed: u32,
  household: Household,
  weather: Weather,
  house: House,
  things: List<Thing>,
  // In the order that they happened.
  stops: List<Stop>,
}

pub fn Puzzle.spills(self) -> List<Spill> { trip.spills(@stops) }

// Drafts puzzles until one works out.
pub fn invent(seed: u32) -> Puzzle {
  claim result.weather.are_distinct(result.spills())

  var rng = random.new(seed)
  loop {
    puzzle = draft(edit rng, seed) else continue
    if puzzle.weather.are_distinct(puzzle.spills()) { return puzzle }
  }
}

fn draft(edit rng: Rng, seed: u32) -> Puzzle? {
  family = household.choose(edit rng)
  weather = Weather { air_degrees: rng.between(52, 62), breeze: pick(edit rng, Breeze.all) }
  home = house.build(edit rng)
  objects = try things.furnish(edit rng, home)
  stops = try trip.plan(edit rng, weather, home, objects)
  Puzzle { seed, household: family, weather, house: home, things: objects, stops }
}

// Invents one evening's puzzle from a seed.
import random { Rng }
import ./cooling { Breeze, Weather }
import ./house { House }
import ./household { Household, pick }
import ./things { Thing }

pub data Puzzle {
  seed: u32,
  household: Household,
  weather: Weather,
  house: House,
  things: List<Thing>,
}

// Drafts puzzles until one works out.
pub fn invent(seed: u32) -> Puzzle {
  var rng = random.new(seed)
  loop {
    if draft(edit rng, seed) is some(puzzle) { return puzzle }
  }
}

fn draft(edit rng: Rng, seed: u32) -> Puzzle? {
  family = household.choose(edit rng)
  weather = Weather { air_degrees: rng.between(52, 62), breeze: pick(edit rng, Breeze.all) }
  home = house.build(edit rng)
  objects = try things.furnish(edit rng, home)
  Puzzle { seed, household: family, weather, house: home, things: objects }
}

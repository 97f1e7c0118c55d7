// Invents one evening's puzzle from a seed.
import random
import ./cooling { Breeze, Weather }
import ./house { House }
import ./household { Household, pick }

pub data Puzzle { seed: u32, household: Household, weather: Weather, house: House }

pub fn invent(seed: u32) -> Puzzle {
  var rng = random.new(seed)
  family = household.choose(edit rng)
  weather = Weather { air_degrees: rng.between(52, 62), breeze: pick(edit rng, Breeze.all) }
  Puzzle { seed, household: family, weather, house: house.build(edit rng) }
}

// Invents one evening's puzzle from a seed.
import random
import ./house { House }

pub data Puzzle { seed: u32, house: House }

pub fn invent(seed: u32) -> Puzzle {
  var rng = random.new(seed)
  Puzzle { seed, house: house.build(edit rng) }
}

// Makes a page's random generators, and picks with them. Other modules draw from a generator, but
// only this one may make one (see package.stet).
import random { Rng }
import ./grade { Grade }

// Each part of the page has a generator of its own.
pub type Part = evening | lesson | heading | key

// Each grade gets its own numbers, or an easier page would give away a harder one.
pub fn for_page(seed: u32, grade: Grade, part: Part) -> Rng {
  random.stream(Int(seed) + (Int(grade) << 32), Int(part))
}

pub fn pick<T: Copy>(edit rng: Rng, choices: [T]) -> T { choices[rng.below(choices.size)] }

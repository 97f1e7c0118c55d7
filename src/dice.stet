// All that's left to chance on a page. Only this module may make a generator (see package.stet).
import random { Rng }
import ./grade { Grade }

// Each part of the page has a generator of its own.
pub type Part = evening | lesson | heading | key

// Each grade gets its own numbers, or an easier page would give away a harder one.
pub fn for_page(seed: u32, grade: Grade, part: Part) -> Rng {
  random.stream(Int(seed) + (Int(grade) << 32), Int(part))
}

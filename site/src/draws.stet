// The random draws that a carol is made from. Stet promises that `below`, `float`, `sample` and
// `shuffle` give the same answers in later releases, and doesn't say so of `choice`, `between` or
// `chance`. A link has to outlast a release, so these stand in for those three.
import random { Rng }

pub fn pick<T: Copy>(edit rng: Rng, choices: [T]) -> T { choices[rng.below(choices.size)] }

// Either end may be drawn.
pub fn between(edit rng: Rng, low: Int, high: Int) -> Int { low + rng.below(high - low + 1) }

pub fn chance(edit rng: Rng, probability: F64) -> Bool { rng.float() < probability }

// Drawing by chance, as the language, the tablets and the fragments all do.
import random { Rng }

// A search by chance gives up after this many draws. Changing it changes no puzzle that's found.
pub const max_draws = 10_000

pub data NothingFits {}

pub fn pick<T: Copy>(edit rng: Rng, choices: [T]) -> T {
  rng.choice(choices) else panic("there's something to choose from")
}

// A game's seed has many streams of random numbers. Each of these uses takes a new one on each
// turn, from a hundred of its own, so that no two move in step. That's room enough, since there are
// only 66 pairs to ask. Changing a number here would change how saved games look.
import random

pub table Chance | first_stream: Int {
  pairs          | 0
  backdrops      | 100
  beads          | 200
}

pub fn Chance.stream(self, seed: u32, index: Int) -> random.Rng {
  random.stream(seed, @first_stream + index)
}

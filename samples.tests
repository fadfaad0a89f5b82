// Draws settings for the tests that take a seed.

import random
import ./release { Release }

// Returns a number whose power of ten is spread evenly between these two.
pub fn spread(edit rng: random.Rng, from: F64, to: F64) -> F64 {
  10.0.pow(from + (to - from) * rng.float())
}

pub fn some_releases(edit rng: random.Rng) -> List<Release> {
  var releases = List<Release>()
  for _ in 0..=rng.below(3) {
    rate = min(spread(edit rng, -7.0, 0.5), 1.0)
    steps = spread(edit rng, 0.0, 6.0).to_int() else panic("at most a million")
    releases.push(Release(rate, spread(edit rng, -0.7, 3.0), steps))
  }

  releases
}

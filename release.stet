// What a caller releases: a subsampled Gaussian mechanism, run for some number of steps.

// Each step takes every record with probability `rate` (Poisson sampling), and adds Gaussian noise
// whose standard deviation is `noise` times the L2 sensitivity.
pub type Release { pub readonly rate: F64, pub readonly noise: F64, pub readonly steps: Int }
  claim 0.0 < @rate <= 1.0
  claim @noise > 0.0 and @noise.is_finite()
  claim @steps >= 1

pub type InvalidRelease = bad_rate | bad_noise | bad_steps

pub InvalidRelease is Shown {
  fn text(self) -> Text {
    match self {
      :bad_rate => "the sampling rate must be above 0 and at most 1"
      :bad_noise => "the noise multiplier must be finite and above 0"
      :bad_steps => "a release must have at least one step"
    }
  }
}

pub fn Release.new(rate: F64, noise: F64, steps: Int) -> Release fails InvalidRelease {
  claim succeeds == (0.0 < rate <= 1.0 and 0.0 < noise < F64.infinity() and steps >= 1)
  claim if succeeds {
    result.rate == rate and result.noise == noise and result.steps == steps
  }

  // These are negated so that they refuse a NaN too.
  if not 0.0 < rate <= 1.0 { fail :bad_rate }
  if not 0.0 < noise < F64.infinity() { fail :bad_noise }
  if steps < 1 { fail :bad_steps }
  Release { rate, noise, steps }
}

internal fn Release.with_steps(self, steps: Int) -> Release {
  proved require steps >= 1

  Release { ..self, steps }
}

pub spec fn copies(releases: [Release], release: Release) -> Int {
  releases.count(each => each == release)
}

// Whether the two differ at most in their steps.
pub spec fn Release.is_like(self, other: Release) -> Bool {
  @rate == other.rate and @noise == other.noise
}

// Returns the steps that the releases take at `kind`'s rate and noise multiplier.
pub spec fn steps_in_releases(releases: [Release], kind: Release) -> Int {
  claim result >= 0

  releases.sum(each => if each.is_like(kind) { each.steps } else { 0 })
}

// Whether `whole` has at least as many steps as `part`, at each rate and noise multiplier. The
// curve doesn't depend on how those steps are divided among releases.
pub fn is_part_of(part: [Release], whole: [Release]) -> Bool {
  claim result == every kind: Release {
    steps_in_releases(part, kind) <= steps_in_releases(whole, kind)
  }

  (needed, available) = (tally(part), tally(whole))
  part.all(release => (needed.get(release.key()) else 0) <= (available.get(release.key()) else 0))
}

fn tally(releases: [Release]) -> Map<ReleaseKey, i128> {
  claim every kind: Release {
    (result.get(kind.key()) else 0) == steps_in_releases(releases, kind)
  }

  var steps = Map<ReleaseKey, i128>()
  for at, release in releases {
    invariant every kind: Release {
      (steps.get(kind.key()) else 0) == steps_in_releases(releases[..at], kind)
    }

    steps.get_or_insert(release.key(), 0) += release.steps
  }

  steps
}

internal type ReleaseKey = (u64, u64)

// Two releases have the same key exactly when they differ at most in their steps. It's made of bits
// because a float can't be a Map's key.
internal fn Release.key(self) -> ReleaseKey { (@rate.bits(), @noise.bits()) }

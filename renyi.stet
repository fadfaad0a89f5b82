// A privacy ledger for subsampled Gaussian releases.

pub module

import ./release

pub type Release = release.Release
pub type InvalidRelease = release.InvalidRelease

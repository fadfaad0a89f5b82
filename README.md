# renyi

A privacy ledger for subsampled Gaussian releases, as a Stet package. SPEC.md describes it.

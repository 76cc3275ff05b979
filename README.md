# tomo

A library for C that reconstructs a volume from tilted micrographs. SPEC.md says what it's for.

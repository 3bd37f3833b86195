# hashbag
Counted sets whose slots stay sorted by hash. SPEC.md says what's being built.

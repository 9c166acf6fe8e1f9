# permutations
Rearrangements as values, for Stet programs. SPEC.md says what the package is for.

# survey

A library for C programs that closes the loops of a village's field survey. SPEC.md describes it.

# coinbox
A driver for the coin mechanism of a library's print station. SPEC.md says what it's for.

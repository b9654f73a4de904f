# monitors

A Stet package that checks timed rules over event streams. SPEC.md says what it has to do.

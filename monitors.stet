// Checks timed rules over event streams.

pub module

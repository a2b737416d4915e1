// A register cache for chips on slow buses.

pub module

// Makes surrogates: random look-alikes of a time series that keep chosen properties, such as its
// values, rhythms or seasons, and scramble everything else.

pub module

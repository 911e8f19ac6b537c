// Makes surrogates: random look-alikes of a time series that keep chosen properties, such as its
// values, rhythms or seasons, and scramble everything else.

pub module

import ./core/series

pub type Place = series.Place

pub type Series = series.Series
pub type BadSeries = series.BadSeries

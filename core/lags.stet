// Finds the lag at which two channels are most strongly correlated.

import math
import ./scale { Scale }

// Figures that are equal on paper can differ by rounding, and that mustn't decide a lag or a p.
const tie_margin = 1e-9

// Both ends are included. Lag k pairs the first channel at t with the second at t + k, so at a
// positive lag, the second follows the first.
pub data Lags { lowest: Int, highest: Int }

// `score` is the largest absolute correlation at any lag, and `correlation` ties with it.
pub data Peak { score: F64, lag: Int, correlation: F64 }

// Returns a peak for each pair of channel numbers.
pub fn peaks(channels: [List<F64>], pairs: [(Int, Int)], lags: Lags) -> List<Peak> {
  standard = channels.map(values => standardized(values))
  pairs.map(((first, second)) => peak(standard[first], standard[second], lags))
}

pub fn beats_or_ties(figure: F64, score: F64) -> Bool { figure >= score - tie_margin }

fn standardized(values: [F64]) -> List<F64> { Scale.of(values).standardized(values) }

// Of the lags that tie, this picks the nearest to 0, and then the positive one.
fn peak(first: [F64], second: [F64], lags: Lags) -> Peak {
  require lags.lowest <= lags.highest

  var tried = List<(Int, F64)>(), score = 0.0
  for lag in lags.lowest..=lags.highest {
    figure = correlation_at(first, second, lag)
    tried.push((lag, figure))
    score = max(score, figure.abs())
  }

  tried.retain(((_, figure)) => beats_or_ties(figure.abs(), score))
  nearest = tried.min_by(((lag, _)) => (lag.abs(), -lag)) else panic("a score ties with itself")
  Peak { score, lag: nearest.0, correlation: nearest.1 }
}

// The channels are already standardized.
fn correlation_at(first: [F64], second: [F64], lag: Int) -> F64 {
  overlap = first.size - lag.abs()
  products = if lag >= 0 {
    math.dot(first[..overlap], second[lag..])
  } else {
    math.dot(first[-lag..], second[..overlap])
  }

  products / F64(first.size)
}

// Finds the lag at which two channels are most strongly correlated.

import math
import ./real_fourier { RealFourier }
import ./scale { Scale }

// Figures that are equal on paper can differ by rounding, and that mustn't decide a lag or a p.
const tie_margin = 1e-9

// Each lag costs a pass over the samples, so past this many a Fourier transform is quicker.
const most_direct_lags = 500

// Both ends are included. Lag k pairs the first channel at t with the second at t + k, so at a
// positive lag, the second follows the first.
pub data Lags { lowest: Int, highest: Int }

fn Lags.count(self) -> Size { @highest - @lowest + 1 }

// `score` is the largest absolute correlation at any lag, and `correlation` ties with it.
pub data Peak { score: F64, lag: Int, correlation: F64 }

// Scores any pair of some channels, whether they're the data's or a surrogate's. Each channel is
// standardized once, however many pairs it's in.
pub type Scorer { standard: List<List<F64>>, lags: Lags }

pub fn Scorer.new(channels: [List<F64>], lags: Lags) -> Scorer {
  Scorer { standard: channels.map(values => standardized(values)), lags }
}

pub fn Scorer.peak(self, pair: (Int, Int)) -> Peak {
  peak(correlations(@standard[pair.0], @standard[pair.1], @lags), @lags.lowest)
}

pub fn beats_or_ties(figure: F64, score: F64) -> Bool { figure >= score - tie_margin }

fn standardized(values: [F64]) -> List<F64> { Scale.of(values).standardized(values) }

// The correlations run upward from the lowest lag. Of the lags that tie, this picks the nearest to
// 0, and then the positive one.
fn peak(figures: [F64], lowest_lag: Int) -> Peak {
  score = figures.map(figure => figure.abs()).max() else panic("there's at least one lag")
  tied =
    List.filled_by(figures.size, at => at).filter(at => beats_or_ties(figures[at].abs(), score))
  best = tied.min_by(at => ((lowest_lag + at).abs(), -at)) else panic("a score ties with itself")
  Peak { score, lag: lowest_lag + best, correlation: figures[best] }
}

// The channels are already standardized.
fn correlations(first: [F64], second: [F64], lags: Lags) -> List<F64> {
  sums = if lags.count() <= most_direct_lags {
    direct_sums(first, second, lags)
  } else {
    transformed_sums(first, second, lags)
  }

  sums.map(sum => sum / F64(first.size))
}

// For each lag, adds up the products where both samples exist.
fn direct_sums(first: [F64], second: [F64], lags: Lags) -> List<F64> {
  List.filled_by(lags.count(), at => {
    lag = lags.lowest + at
    overlap = first.size - lag.abs()
    if lag >= 0 {
      math.dot(first[..overlap], second[lag..])
    } else {
      math.dot(first[-lag..], second[..overlap])
    }
  })
}

// The same in n log n time. The channels are padded with zeros, so that no product wraps round.
fn transformed_sums(first: [F64], second: [F64], lags: Lags) -> List<F64> {
  size = 1 << (first.size - 1 + max(-lags.lowest, lags.highest)).bit_width()
  transform = RealFourier.new(size)
  padding = List.filled(size - first.size, 0.0)
  (early, late) = (transform.spectrum(first + padding), transform.spectrum(second + padding))
  sums = transform.values(List.filled_by(late.size, k => late[k].times(early[k].conjugate())))

  // Adding 0 turns a constant channel's -0 into 0.
  List.filled_by(lags.count(), at => sums[(lags.lowest + at).floor_mod(size)] + 0.0)
}

// Only claims call this. It looks at just the pair's own two channels.
pub fn peak_of(channels: [List<F64>], pair: (Int, Int), lags: Lags) -> Peak {
  peak(
    correlations(standardized(channels[pair.0]), standardized(channels[pair.1]), lags),
    lags.lowest,
  )
}

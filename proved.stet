// Rules that compare two tests. Only the prover uses these functions.

import random { Rng }
import ./core/lags as lagging { Peak, peak_of }
import ./core/tally { stop_in_time }
import ./surrogates { Keep, Lags, Relation, Series, test_pairs }

// A pair's scores and its unadjusted p don't depend on which other pairs are listed, or where.
pub fn in_two_lists(
  series: Series,
  pairs: [(Int, Int)],
  at: Size,
  other_pairs: [(Int, Int)],
  other_at: Size,
  lags: Lags,
  keep: Keep,
  count: Int,
  start: Rng,
  enough: Int?,
) -> (Relation, Relation) {
  require at < pairs.size, other_at < other_pairs.size, pairs[at] == other_pairs[other_at]

  claim if succeeds {
    identical(result.0.surrogate_scores, result.1.surrogate_scores)
  }

  claim if succeeds { identical(result.0.p, result.1.p) }

  var rng = start, other_rng = start
  findings = test_pairs(series, pairs, lags, keep, count, edit rng, enough)
  others = test_pairs(series, other_pairs, lags, keep, count, edit other_rng, enough)
  (found, other) = (findings.relations[at], others.relations[other_at])
  prove found.surrogate_scores.size == other.surrogate_scores.size by {
    observed = peak_of(series.channels, pairs[at], lags)
    stop_together(
      found.surrogate_scores,
      other.surrogate_scores,
      observed,
      count,
      enough else count,
    )
  }

  (found, other)
}

spec fn agree_so_far(a: [F64], b: [F64]) -> Bool {
  every at in 0..min(a.size, b.size) { identical(a[at], b[at]) }
}

proof fn stop_together(a: [F64], b: [F64], observed: Peak, count: Int, enough: Int) {
  require agree_so_far(a, b)
  require stop_in_time(a, observed, count, enough), stop_in_time(b, observed, count, enough)

  claim a.size == b.size

  // If one list were shorter, it would have enough, so the other would have stopped there too.
  if a.size < b.size { prove identical(a, b[..a.size]) }

  // The same goes the other way round.
  if b.size < a.size { prove identical(b, a[..b.size]) }
}

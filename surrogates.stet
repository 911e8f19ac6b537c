// Makes surrogates: random look-alikes of a time series that keep chosen properties, such as its
// values, rhythms or seasons, and scramble everything else. Uses them to test whether two channels
// are related, or only look it.

pub module

part parts/making, parts/scoring, parts/specs

import random { Rng }
import ./core/draws { rng_after_scramblings, scramblings_add_up, skip_surrogates }
import ./core/ends
import ./core/group { Group, Scrambled, is_kept, is_measured, share_phase_shifts }
import ./core/iteration
import ./core/keep as keeping
import ./core/lags as lagging { peak_of }
import ./core/pairs as pairing { can_test, check_test, relations, reports }
import ./core/patterns
import ./core/quality
import ./core/real_fourier { RealFourier }
import ./core/series as checked
import ./core/tally as tallying { Tally, add_scores, start_tallies, stop_in_time }

pub type Series = checked.Series
pub type Place = checked.Place
pub type BadSeries = checked.BadSeries
pub type Pattern = patterns.Pattern
pub type BadRemoval = patterns.BadRemoval
pub type Keep = keeping.Keep
pub type BadKeep = keeping.BadKeep
pub type Change = group.Change
pub type Iteration = iteration.Iteration
pub type Ending = iteration.Ending
pub type BadJoin = ends.BadJoin
pub type Flaw = ends.Flaw
pub type Lags = lagging.Lags
pub type Relation = pairing.Relation
pub type BadTest = pairing.BadTest
pub type Quality = quality.Quality
pub type Iterations = quality.Iterations

// There's a warning for each channel whose two ends join badly.
pub data Batch { surrogates: List<Surrogate>, warnings: List<BadJoin> }

// Its channels are in the same order as the series' own.
pub data Surrogate { channels: List<Channel> }

pub data Channel {
  values: List<F64>,
  // How far these values are from the nearest series that has exactly the original's rhythms, as a
  // root mean square in the original's standard deviations. 0 is a perfect match. Linked channels
  // share one figure, which also counts any change in their timing against each other.
  mismatch: F64,
  change: Change,
}

pub data Findings {
  // There's one for each pair, in the same order.
  relations: List<Relation>,
  // There's one for each channel of the series, whether or not it's in a pair. Each covers the
  // surrogates that some pair used.
  qualities: List<Quality>,
  warnings: List<BadJoin>,
}

// Makes `count` surrogates. Calls that share an Rng give the same ones as a single larger call, so
// a batch that's too big for memory can be made in parts.
pub fn make(series: Series, keep: Keep, count: Size, edit rng: Rng) -> Batch fails BadKeep
    uses nothing {
  claim if keep is not :rhythms { succeeds == keep.fits(series.length) }
  claim if keep is :rhythms { succeeds or fails :values_too_large }
  claim if succeeds {
    result.surrogates.size == count
      and every surrogate in result.surrogates { surrogate.stands_in_for(series, keep) }
  }

  claim if succeeds {
    every surrogate in result.surrogates { surrogate.is_measured_against(series) }
  }

  claim if succeeds {
    every surrogate in result.surrogates { surrogate.keeps_links(series, keep) }
  }

  claim if succeeds { are_warnings_for(result.warnings, series.channels) }

  claim if succeeds {
    identical(rng, rng_after(series, keep, old rng, count))
      and every at, surrogate in result.surrogates {
        identical(surrogate, nth_surrogate(series, keep, old rng, at))
      }
  }

  // Fourier tables can be twenty times a channel's size, so all the groups share one set.
  claim RealFourier.new.calls.size <= 1
  claim if count == 0 { RealFourier.new never called }

  keep.check(series.length)
  if count == 0 { return Batch { surrogates: [], warnings: bad_joins(series) } }

  groups = groups_of(series)
  var surrogates = List<Surrogate>()
  for made in 0..count {
    invariant surrogates.size == made
    invariant identical(rng, rng_after(series, keep, old rng, made))
    invariant every at, surrogate in surrogates {
      identical(surrogate, nth_surrogate(series, keep, old rng, at))
    }

    surrogates.push(make_one(series, groups, keep, edit rng))
  }

  Batch { surrogates, warnings: bad_joins(series) }
}

// Tests whether each pair of channels is related, at any of the lags. It uses the surrogates that
// `make` would give, and each gets to pick its own best lag, as the data does. A pair stops early
// if `enough` of them beat or tie its score, and its p is then only rough.
pub fn test_pairs(
  series: Series,
  pairs: [(Int, Int)],
  lags: Lags,
  keep: Keep,
  count: Int,
  edit rng: Rng,
  enough: Int? = none,
) -> Findings fails BadTest | BadKeep uses nothing {
  spec is_allowed = can_test(series, pairs, lags, keep, count, enough)

  claim if is_allowed {
    succeeds or (keep is :rhythms and fails BadKeep.values_too_large)
  }

  claim if not is_allowed { fails and identical(rng, old rng) }
  claim if succeeds {
    every (first, second) in pairs { not series.are_linked(first, second) }
  }

  // A p from shifts is only fair if none is left out, so each is drawn from the whole circle.
  claim if succeeds and keep is :sequence(min_shift) { min_shift == 0 }
  claim before Rng.between(_, low, high) { low == 0 and high == series.length - 1 }

  claim if succeeds {
    every found in result.relations { 0.0 < found.p <= found.adjusted_p <= 1.0 }
  }

  // `make` claims the same of its surrogates and its random numbers.
  claim if succeeds {
    identical(rng, rng_after(series, keep, old rng, count))
      and result.relations.size == pairs.size
      and every at, found in result.relations {
        are_scores_of(found.surrogate_scores, pairs[at], lags, series, keep, old rng)
      }
  }

  claim if succeeds and enough is none {
    every found in result.relations { found.surrogate_scores.size == count }
  }

  claim if succeeds {
    every at, found in result.relations {
      observed = peak_of(series.channels, pairs[at], lags)
      stop_in_time(found.surrogate_scores, observed, count, enough else count)
    }
  }

  // No surrogate is made after the last pair has stopped.
  claim if succeeds {
    any found in result.relations { found.surrogate_scores.size == make_one.calls.size }
  }

  claim if succeeds { result.compares_with_data(series, pairs, lags) }
  claim if succeeds { are_warnings_for(result.warnings, series.channels) }

  check_test(series, pairs, lags, keep, count, enough)
  Scored { tallies, qualities, made } =
    score_surrogates(series, pairs, lags, keep, count, edit rng, enough)

  // What the caller draws next mustn't depend on when her pairs stopped.
  skip_surrogates(series, keep, count - made, edit rng)
  spec groups = series.groups.size
  proof scramblings_add_up(keep, series.length, old rng, made * groups, (count - made) * groups)

  Findings { relations: relations(tallies), qualities, warnings: bad_joins(series) }
}

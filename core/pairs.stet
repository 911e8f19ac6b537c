// What a test of pairs of channels may ask for, and what it finds.

import ./keep { BadKeep, Keep }
import ./lags { Lags, Peak }
import ./p_values { adjusted_p_values }
import ./series { Series }
import ./tally { Tally, count_as_good }

pub data Relation {
  // Where the correlation is strongest. At a positive lag, the second channel follows the first.
  lag: Int,
  correlation: F64,
  // The share of the pair's surrogates that beat or tie its score. The data counts as one of them.
  p: F64,
  // The same, allowing for how many pairs were tested.
  adjusted_p: F64,
  // The largest absolute correlation at any of the lags, for each surrogate that the pair used.
  surrogate_scores: List<F64>,
}

// Says why a test can't be made. The numbers are those of channels.
pub type BadTest =
  | no_pairs
  | no_such_channel(Int)
  | paired_with_itself(Int)
  | linked_pair(Int, Int)
  | count_below_one
  | enough_below_one
  | lags_out_of_order
  | lag_out_of_range
  | min_shift_above_zero

pub BadTest is Shown {
  fn text(self) -> Text {
    match self {
      :no_pairs => "a test needs at least one pair of channels"
      :no_such_channel(channel) => "a pair names channel {channel}, which doesn't exist"
      :paired_with_itself(channel) => "channel {channel} is paired with itself"
      :linked_pair(first, second) =>
        "channels {first} and {second} are linked, so their surrogates would keep their timing"
      :count_below_one => "a test needs at least one surrogate"
      :enough_below_one => "enough has to be at least one surrogate that does as well as the data"
      :lags_out_of_order => "the lowest lag is above the highest"
      :lag_out_of_range => "a lag can't be more than half the series' length, either way"
      :min_shift_above_zero => "a test needs every shift to be as likely, so use a least shift of 0"
    }
  }
}

// Refuses a test for the first of its faults. After this, only an overflow can refuse it.
pub fn check_test(
  series: Series,
  pairs: [(Int, Int)],
  lags: Lags,
  keep: Keep,
  count: Int,
  enough: Int?,
) fails BadTest | BadKeep {
  claim succeeds == can_test(series, pairs, lags, keep, count, enough)

  if pairs.is_empty() { fail :no_pairs }
  for (first, second) in pairs {
    first_place = series.places.get(first) else fail :no_such_channel(first)
    second_place = series.places.get(second) else fail :no_such_channel(second)
    if first == second { fail :paired_with_itself(first) }
    if first_place.group == second_place.group { fail :linked_pair(first, second) }
  }

  if count < 1 { fail :count_below_one }
  if (enough else count) < 1 { fail :enough_below_one }
  if lags.lowest > lags.highest { fail :lags_out_of_order }

  half = series.length / 2
  if lags.lowest < -half or lags.highest > half { fail :lag_out_of_range }

  keep.check(series.length)

  // With some shifts left out, the surrogates try too few timings, and noise can beat them all.
  if keep is :sequence(min_shift) and min_shift > 0 { fail :min_shift_above_zero }
}

pub spec fn can_test(
  series: Series,
  pairs: [(Int, Int)],
  lags: Lags,
  keep: Keep,
  count: Int,
  enough: Int?,
) -> Bool {
  pairs.size >= 1
    and count >= 1
    and (enough else count) >= 1
    and -series.length <= 2 * lags.lowest <= 2 * lags.highest <= series.length
    and keep.fits(series.length)
    and (if keep is :sequence(min_shift) { min_shift == 0 })
    and every (first, second) in pairs {
      0 <= first < series.channels.size
        and 0 <= second < series.channels.size
        and first != second
        and not series.are_linked(first, second)
    }
}

pub fn relations(take tallies: List<Tally>) -> List<Relation> {
  claim result.size == (old tallies).size and every at, tally in old tallies {
    identical(result[at].surrogate_scores, tally.scores) and reports(result[at], tally.observed)
  }

  claim every found in result { 0.0 < found.p <= found.adjusted_p <= 1.0 }

  unadjusted = tallies.map(tally => tally.p_value())
  adjusted = adjusted_p_values(unadjusted)

  var found = List<Relation>()
  for at, tally in take tallies {
    found.push(Relation {
      lag: tally.observed.lag,
      correlation: tally.observed.correlation,
      p: unadjusted[at].rounded(),
      adjusted_p: adjusted[at],
      surrogate_scores: tally.scores,
    })
  }

  found
}

// The lag and the correlation are the peak's, and p counts just the scores that beat or tie its
// score.
pub spec fn reports(found: Relation, peak: Peak) -> Bool {
  as_good = count_as_good(found.surrogate_scores, peak)
  found.lag == peak.lag
    and identical(found.correlation, peak.correlation)
    and identical(found.p, F64(1 + as_good) / F64(1 + found.surrogate_scores.size))
}

// Turns scores into p-values. Those are fractions, which are worked out in whole numbers and
// rounded once. In floats, 3 times 0.05 would be over 0.15.

import ./lags { beats_or_ties }

// The data's place among itself and its surrogates, counted from 1 for the best.
pub data Rank { place: Size, out_of: Size }

// The data loses any tie.
pub fn rank_among(score: F64, surrogate_scores: [F64]) -> Rank {
  claim 1 <= result.place <= result.out_of and result.out_of == 1 + surrogate_scores.size

  as_good = surrogate_scores.count(other => beats_or_ties(other, score))
  Rank { place: 1 + as_good, out_of: 1 + surrogate_scores.size }
}

pub fn Rank.p(self) -> F64 { F64(@place) / F64(@out_of) }

// Returns p times the factor, or 1 if that's less.
fn Rank.p_times(self, factor: Int) -> F64 { F64(min(@place * factor, @out_of)) / F64(@out_of) }

fn has_lower_p(a: Rank, b: Rank) -> Bool { i128(a.place) * b.out_of < i128(b.place) * a.out_of }

// Holm's rule, which allows for making several tests. The results are in the ranks' order.
pub fn adjusted_p_values(ranks: [Rank]) -> List<F64> {
  proved require every rank in ranks { 1 <= rank.place <= rank.out_of }

  claim result.size == ranks.size
  claim every at, rank in ranks { 0.0 < rank.p() <= result[at] <= 1.0 }

  var upward = List.filled_by(ranks.size, at => at)
  upward.sort_with((a, b) => has_lower_p(ranks[a], ranks[b]))

  prove every rank in ranks { 0.0 < rank.p() <= 1.0 } by { p_values_are_in_order(rank, 1) }

  // Rounding never swaps two fractions, so it can come before taking the largest.
  var adjusted = ranks.map(rank => rank.p()), largest = 0.0
  for done, at in upward {
    invariant 0.0 <= largest <= 1.0 and adjusted.size == ranks.size

    proof p_values_are_in_order(ranks[at], ranks.size - done)
    largest = max(largest, ranks[at].p_times(ranks.size - done))
    adjusted[at] = largest
  }

  adjusted
}

// Rounding can't make a p of 0 or over 1, or put it above a multiple of itself.
proof fn p_values_are_in_order(rank: Rank, factor: Int) {
  require 1 <= rank.place <= rank.out_of, factor >= 1

  claim 0.0 < rank.p() <= rank.p_times(factor) <= 1.0
}

// Turns scores into p-values. Those are fractions of 1 + count, and are worked out in whole
// numbers. In floats, 3 times 0.05 would be over 0.15.

import ./lags { beats_or_ties }

// The data's place among its surrogates, counted from 1 for the best. It loses any tie.
pub fn rank_among(score: F64, surrogate_scores: [F64]) -> Int {
  claim 1 <= result <= 1 + surrogate_scores.size

  1 + surrogate_scores.count(other => beats_or_ties(other, score))
}

pub fn p_value(rank: Int, count: Size) -> F64 { F64(rank) / F64(1 + count) }

// Holm's rule, which allows for making several tests. The ranks keep their order.
pub fn adjusted_ranks(ranks: [Int], count: Size) -> List<Int> {
  proved require every rank in ranks { 1 <= rank <= 1 + count }

  claim result.size == ranks.size and every at, rank in ranks { rank <= result[at] <= 1 + count }

  var upward = List.filled_by(ranks.size, at => at)
  upward.sort_by(at => ranks[at])

  var adjusted = copy ranks, largest = 0
  for done, at in upward {
    largest = max(largest, ranks[at] * (ranks.size - done))
    adjusted[at] = min(largest, 1 + count)
  }

  adjusted
}

// Rounding can't make a p of 0 or over 1, or put two in the wrong order.
pub proof fn p_values_are_in_order(rank: Int, adjusted: Int, count: Size) {
  require 1 <= rank <= adjusted <= 1 + count

  claim 0.0 < p_value(rank, count) <= p_value(adjusted, count) <= 1.0
}

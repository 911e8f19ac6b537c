// A p-value is a fraction, which is worked out in whole numbers and rounded once. In floats, 3
// times 0.05 would be over 0.15.

pub data PValue { numerator: Size, denominator: Size }

pub fn PValue.rounded(self) -> F64 { F64(@numerator) / F64(@denominator) }

// Returns p times the factor, or 1 if that's less.
fn PValue.times(self, factor: Int) -> F64 {
  F64(min(@numerator * factor, @denominator)) / F64(@denominator)
}

fn PValue.is_below(self, other: PValue) -> Bool {
  i128(@numerator) * other.denominator < i128(other.numerator) * @denominator
}

// Holm's rule, which allows for making several tests. The results are in the same order.
pub fn adjusted_p_values(p_values: [PValue]) -> List<F64> {
  proved require every p in p_values { 1 <= p.numerator <= p.denominator }

  claim result.size == p_values.size
  claim every at, p in p_values { 0.0 < p.rounded() <= result[at] <= 1.0 }

  var upward = List.filled_by(p_values.size, at => at)
  upward.sort_with((a, b) => p_values[a].is_below(p_values[b]))

  prove every p in p_values { 0.0 < p.rounded() <= 1.0 } by { p_values_are_in_order(p, 1) }

  // Rounding never swaps two fractions, so it can come before taking the largest.
  var adjusted = p_values.map(p => p.rounded()), largest = 0.0
  for done, at in upward {
    invariant 0.0 <= largest <= 1.0 and adjusted.size == p_values.size

    proof p_values_are_in_order(p_values[at], p_values.size - done)
    largest = max(largest, p_values[at].times(p_values.size - done))
    adjusted[at] = largest
  }

  adjusted
}

// Rounding can't make a p of 0 or over 1, or put it above a multiple of itself.
proof fn p_values_are_in_order(p: PValue, factor: Int) {
  require 1 <= p.numerator <= p.denominator, factor >= 1

  claim 0.0 < p.rounded() <= p.times(factor) <= 1.0
}

// Circular shifts, which move every sample later and wrap the last ones round to the start.

import random { Rng }

// Picks a shift that's at least `min_shift` in both directions around the circle.
pub fn random_shift(length: Size, min_shift: Size, edit rng: Rng) -> Int {
  require length >= 1 and 2 * min_shift <= length

  claim min_shift <= result <= length - min_shift and result < length

  // A shift by the whole length is a shift of 0, which mustn't get two chances.
  rng.between(min_shift, length - max(min_shift, 1))
}

pub fn shifted(values: [F64], shift: Int) -> List<F64> {
  require 0 <= shift <= values.size

  claim is_shifted(result, values, shift) and is_permutation(result, values)

  cut = values.size - shift
  values[cut..] + values[..cut]
}

pub spec fn is_shifted(after: [F64], before: [F64], shift: Int) -> Bool {
  after.size == before.size and 0 <= shift <= before.size and every at, x in before {
    identical(x, after[if at + shift < after.size { at + shift } else { at + shift - after.size }])
  }
}

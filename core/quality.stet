// Sums up how good one channel's surrogates were, for a test that doesn't keep them.

import ./group { Change }

pub data Quality {
  worst_mismatch: F64 = 0.0,
  // This is none unless the surrogates were iterated.
  iterations: Iterations? = none,
}

pub data Iterations {
  highest_likeness: F64 = 0.0,
  // How many of the surrogates ran out of steps.
  out_of_steps: Int = 0,
}

// Returns the quality with one more surrogate counted.
pub fn including(quality: Quality, mismatch: F64, change: Change) -> Quality {
  worst_mismatch = max(quality.worst_mismatch, mismatch)
  :iterated(steps) = change else return Quality { ..quality, worst_mismatch }

  so_far = quality.iterations else Iterations {}
  iterations = Iterations {
    highest_likeness: max(so_far.highest_likeness, steps.likeness),
    out_of_steps: so_far.out_of_steps + if steps.ending is :out_of_steps { 1 } else { 0 },
  }

  Quality { worst_mismatch, iterations }
}

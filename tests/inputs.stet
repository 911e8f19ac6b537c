// Inputs that the tests share with the scripts in test/, which can't import a .tests file.

import random { Rng }
import surrogates { Keep }

// Each sample keeps this much `memory` of the one before, and adds normal noise.
pub fn slow_signal(
  length: Size,
  memory: F64,
  edit rng: Rng,
  start: F64 = 0.0,
  noise_deviation: F64 = 1.0,
) -> List<F64> {
  var level = start
  List.filled_by(length, _ => {
    level = memory * level + noise_deviation * rng.normal()
    level
  })
}

pub fn skewed_signal(length: Size, edit rng: Rng) -> List<F64> {
  slow_signal(length, 0.9, edit rng).map(x => (x / 4.0).exp())
}

// One request for each method. The defaults suit a series of at least 30 samples, but a test of
// pairs needs a least shift of 0.
pub fn every_keep(
  min_shift: Int = 1,
  boundaries: [Int] = [0, 3, 7, 12, 18, 25, 30],
  period: Int = 3,
  max_steps: Int = 5,
) -> List<Keep> {
  [
    :sequence(min_shift),
    :cycles(boundaries),
    :seasons(period),
    :rhythms,
    :values_and_rhythms(max_steps),
  ]
}

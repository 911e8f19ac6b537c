// Checks that a test's memory doesn't grow with the count. Keeping all of these surrogates would
// take 64 MB, where their scores take 16 KB.

import random
import surrogates { Keep, Lags, Series }
import /tests/inputs { every_keep }
import ./usage { peak_bytes }

const allowed_growth = 4_000_000

data Grew { keep: Keep, bytes: Int }

fn main() {
  var rng = random.new(1)
  series = Series.new(List.filled_by(2, _ => List.filled_by(2048, _ => rng.normal())))
  lags = Lags { lowest: -5, highest: 5 }
  for keep in every_keep(min_shift: 0, boundaries: [0, 9, 99], period: 1, max_steps: 2) {
    _ = surrogates.test_pairs(series, [(0, 1)], lags, keep, 10, edit rng)
    before = peak_bytes()
    _ = surrogates.test_pairs(series, [(0, 1)], lags, keep, 2048, edit rng)
    bytes = peak_bytes() - before
    Console.print("{keep}: a peak of {before} bytes grew by {bytes}")
    if bytes > allowed_growth { fail Grew { keep, bytes } }
  }
}

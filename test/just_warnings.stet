// Checks that asking for just the warnings of an 80 MB channel takes under 1 GB. Its length is
// prime, since those need the largest Fourier tables.

import random
import surrogates { Keep, Series }
import /tests/inputs { every_keep }
import ./usage { peak_bytes }

const allowed_bytes = 1_000_000_000

data WrongAnswer { keep: Keep }
data TooLarge { keep: Keep, bytes: Int }

fn main() {
  values = List.filled_by(10_000_019, t => F64(if t % 2 == 0 { t + 20_000_000 } else { t }))
  series = Series.of(values)
  for keep in every_keep(min_shift: 0, boundaries: [0, 9, 99], period: 1, max_steps: 2) {
    var rng = random.new(1), fresh = random.new(1)
    batch = surrogates.make(series, keep, 0, edit rng)
    [warning] = batch.warnings else fail WrongAnswer { keep }
    is_drift = warning.flaw is :drift and warning.ratio.is_near(3161.6, 0.05)
    if not (is_drift and batch.surrogates.is_empty() and rng.next() == fresh.next()) {
      fail WrongAnswer { keep }
    }

    bytes = peak_bytes()
    Console.print("{keep}: a peak of {bytes} bytes")
    if bytes >= allowed_bytes { fail TooLarge { keep, bytes } }
  }
}

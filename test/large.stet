// Runs every method on long series, measures a drift in them, and tests them for a relation. One
// length factors well, and the other is prime.

import random
import surrogates { Keep, Lags, Series }
import /tests/inputs { skewed_signal }

data Wrong { length: Int, method: Int }
data WrongDrift { length: Int }
data WrongRelation { length: Int }

fn check(length: Size) {
  var rng = random.new(length)
  values = skewed_signal(length, edit rng)
  series = Series.of(values)
  ascending = values.sorted()

  // Shuffling many cycles draws the amplitudes afresh, for a mismatch near sqrt(2 - pi / 2) =
  // 0.655.
  worst_mismatches: List<(Keep, F64)> = [
    (:sequence(1000), 1e-13),
    (:cycles(List.filled_by(length.isqrt(), cycle => cycle * cycle + 1)), 0.7),
    (:seasons(365), 0.7),
    (:rhythms, 1e-13),
    (:values_and_rhythms(25), 0.02),
  ]

  for method, (keep, worst) in worst_mismatches {
    channel = surrogates.make(series, keep, 1, edit rng).surrogates[0].channels[0]
    Console.print("{length} samples, method {method}: mismatch {channel.mismatch}")
    has_values = keep is :rhythms or channel.values.sorted() == ascending
    if not (has_values and channel.mismatch < worst) { fail Wrong { length, method } }
  }
}

// A zigzag hides this line's jump, and cancels out of a stretch, whose width has to be even. The
// samples aren't whole numbers, so rounding has a chance to build up in a moving sum.
fn check_drift(length: Size, width: Size) {
  var rng = random.new(1)
  values = List.filled_by(length, t => 0.1 * F64(t + t % 2 * length))
  [warning] = surrogates.make(Series.of(values), :rhythms, 0, edit rng).warnings
    else fail WrongDrift { length }

  Console.print("{length} samples: {warning}")
  expected = F64(length - width) / F64(width)
  if not (warning.flaw is :drift and warning.ratio.is_near(expected, 1e-9)) {
    fail WrongDrift { length }
  }
}

// Three channels share a trend and seasons. Under those, the second echoes the first's noise, and
// the third has nothing, however much rounding a long fit could build up.
fn check_relation(length: Size, period: Size, furthest_lag: Size) {
  var rng = random.new(1)
  noise = List.filled_by(length + 7, _ => rng.normal())
  shared = List.filled_by(length, t => 0.1 * F64(t) + F64(t % period).sqrt())
  series = Series.new([
    List.filled_by(length, t => shared[t] + noise[t + 7]),
    List.filled_by(length, t => shared[t] - noise[t]),
    shared,
  ]).without(:trend_and_seasons(period))

  lags = Lags { lowest: -furthest_lag, highest: furthest_lag }
  [echo, nothing] = surrogates.test_pairs(
    series,
    [(0, 1), (0, 2)],
    lags,
    :rhythms,
    3,
    edit rng,
  ).relations else fail WrongRelation { length }

  Console.print("{length} samples: a correlation of {echo.correlation} at lag {echo.lag}")
  is_found = echo.lag == 7 and echo.correlation < -0.999 and echo.p == 0.25
  if not (is_found and nothing.correlation == 0.0 and nothing.p == 1.0) {
    fail WrongRelation { length }
  }
}

fn main() {
  check(1_000_000)
  check(100_003)
  check_drift(1_000_000, 1000)
  check_drift(100_003, 316)
  check_relation(1_000_000, 12, 500_000)
  check_relation(100_003, 365, 100)
}

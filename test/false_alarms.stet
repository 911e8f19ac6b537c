// Checks that a shared trend and yearly wave make unrelated records look related, and that once
// they're removed, about 1 pair in 20 does, though each picks the best of 13 lags. With a steep
// trend, that takes removing both together, as README.md says to.

import math { pi }
import random { Rng }
import surrogates { Lags, Series }
import /tests/inputs { slow_signal }

data WrongRate { raw: Int, cleaned: Int }
data WrongSteepRate { in_turn: Int, together: Int }

fn monthly_record(edit rng: Rng) -> List<F64> {
  x = slow_signal(240, 0.7, edit rng)
  List.filled_by(x.size, t => x[t] + 4.0 * (F64(t) * pi / 6.0).sin() + F64(t) / 40.0)
}

fn steep_record(edit rng: Rng) -> List<F64> {
  List.filled_by(240, t => rng.normal() + 0.2 * F64(t) + 4.0 * (F64(t) * pi / 6.0).sin())
}

fn looks_related(series: Series, edit rng: Rng, count: Int = 19) -> Bool {
  lags = Lags { lowest: -6, highest: 6 }
  surrogates.test_pairs(series, [(0, 1)], lags, :rhythms, count, edit rng).relations[0].p <= 0.05
}

fn check_gentle_trend() {
  var rng = random.new(1), raw = 0, cleaned = 0
  for _ in 0..1000 {
    series = Series.new([monthly_record(edit rng), monthly_record(edit rng)])
    if looks_related(series, edit rng) { raw += 1 }
    if looks_related(series.without(:trend_and_seasons(12)), edit rng) { cleaned += 1 }
  }

  Console.print("of 1,000 unrelated pairs, {raw} look related as they are, and {cleaned} cleaned")
  if not (raw > 900 and 30 <= cleaned <= 80) { fail WrongRate { raw, cleaned } }
}

fn check_steep_trend() {
  var rng = random.new(1), in_turn = 0, together = 0
  for _ in 0..1000 {
    series = Series.new([steep_record(edit rng), steep_record(edit rng)])
    if looks_related(series.without(:seasons(12)).without(:trend), edit rng, 99) { in_turn += 1 }
    if looks_related(series.without(:trend_and_seasons(12)), edit rng, 99) { together += 1 }
  }

  Console.print(
    "with a steep trend, {in_turn} do if it goes after the seasons, and else {together}"
  )
  if not (in_turn > 300 and together < 90) { fail WrongSteepRate { in_turn, together } }
}

fn main() {
  check_gentle_trend()
  check_steep_trend()
}

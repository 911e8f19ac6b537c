// Checks that a test of ten years of days costs little more than the surrogates that it uses.
// Iterating all 999 would take over 50 times as long.

import random { Rng }
import surrogates { Keep, Lags, Series }

const allowed_ratio = 10

data TooSlow { used: Int, stopping: Duration, just_those: Duration }

fn daily_record(edit rng: Rng) -> List<F64> {
  var level = 0.0
  List.filled_by(3653, _ => {
    level = 0.9 * level + rng.normal()
    (level / 4.0).exp()
  })
}

// Returns how many surrogates were used, and how long that took.
fn timed_test(count: Int, enough: Int?) -> (Int, Duration) {
  var rng = random.new(1)
  series = Series.new([daily_record(edit rng), daily_record(edit rng)])
  (lags, keep) = (Lags { lowest: -30, highest: 30 }, Keep.values_and_rhythms(1000))
  start = Clock.monotonic()
  findings = surrogates.test_pairs(series, [(0, 1)], lags, keep, count, edit rng, enough)
  (findings.relations[0].surrogate_scores.size, Clock.monotonic() - start)
}

fn main() {
  (used, stopping) = timed_test(999, 10)
  (_, just_those) = timed_test(used, none)
  Console.print(
    "stopping after {used} surrogates took {stopping}, and just those took {just_those}"
  )
  if used >= 20 or stopping > just_those * allowed_ratio {
    fail TooSlow { used, stopping, just_those }
  }
}

// Analysts copy README.md's first example, so this checks that its method seldom calls unrelated
// records related, whatever their shape, and whether they change quickly or slowly.

import random { Rng }
import surrogates { Keep, Lags, Series }
import /tests/inputs { slow_signal }

const readme: [u8] = embed "../README.md"

const methods: List<(Text, Keep)> = [
  (":sequence(0)", :sequence(0)),
  (":seasons(12)", :seasons(12)),
  (":rhythms", :rhythms),
  (":values_and_rhythms(1000)", :values_and_rhythms(1000)),
]

type Shape = bell | skewed | long_tailed | mostly_dry | yes_or_no | stormy_winters

// Each sample is shaped from a level that keeps this much `memory` of its last value.
data Kind { shape: Shape, memory: F64 }

data TooManyFalseAlarms { kinds: List<Kind> }

fn first_method() -> Keep {
  call = readme.split('\n').first_where(line => line.contains("test_pairs("))
    else panic("README.md has no test")

  (_, keep) = methods.first_where(((name, _)) => call.contains(name))
    else panic("the example's method isn't listed here")

  keep
}

fn monthly_record(kind: Kind, edit rng: Rng) -> List<F64> {
  // These keep every level standard normal.
  (start, noise_deviation) = (rng.normal(), (1.0 - kind.memory * kind.memory).sqrt())
  levels = slow_signal(240, kind.memory, edit rng, start, noise_deviation)
  List.filled_by(levels.size, t => {
    x = levels[t]
    match kind.shape {
      :bell => x
      :skewed => x.exp()
      :long_tailed => x.powi(3)
      :mostly_dry => max(x - 1.5, 0.0)
      :yes_or_no => if x > 0.0 { 1.0 } else { 0.0 }
      :stormy_winters => if t % 12 < 3 { 10.0 * x } else { x }
    }
  })
}

fn false_alarms(kind: Kind, keep: Keep) -> Int {
  lags = Lags { lowest: -6, highest: 6 }
  var rng = random.new(1), alarms = 0
  for _ in 0..1000 {
    raw = Series.new([monthly_record(kind, edit rng), monthly_record(kind, edit rng)])
    series = raw.without(:trend_and_seasons(12))
    findings = surrogates.test_pairs(series, [(0, 1)], lags, keep, 99, edit rng)
    if findings.relations[0].p <= 0.05 { alarms += 1 }
  }

  alarms
}

fn main() {
  var kinds = List<Kind>()
  for shape in Shape.all {
    for memory in [0.0, 0.95] {
      kind = Kind { shape, memory }
      alarms = false_alarms(kind, first_method())
      Console.print("{kind}: of 1,000 unrelated pairs, {alarms} look related")
      if alarms >= 90 { kinds.push(kind) }
    }
  }

  if not kinds.is_empty() { fail TooManyFalseAlarms { kinds } }
}

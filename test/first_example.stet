// Analysts copy README.md's first example, so this checks that its method seldom calls unrelated
// records related.

import random { Rng }
import surrogates { Keep, Lags, Series }

const readme: [u8] = embed "../README.md"

const methods: List<(Text, Keep)> = [
  (":sequence(0)", :sequence(0)),
  (":seasons(12)", :seasons(12)),
  (":rhythms", :rhythms),
  (":values_and_rhythms(1000)", :values_and_rhythms(1000)),
]

type Kind = mostly_dry | stormy_winters

data TooManyFalseAlarms { kinds: List<Kind> }

fn first_method() -> Keep {
  call = readme.split('\n').first_where(line => line.contains("test_pairs("))
    else panic("README.md has no test")

  (_, keep) = methods.first_where(((name, _)) => call.contains(name))
    else panic("the example's method isn't listed here")

  keep
}

fn monthly_record(kind: Kind, edit rng: Rng) -> List<F64> {
  List.filled_by(240, t => {
    x = rng.normal()
    match kind {
      :mostly_dry => max(x - 1.5, 0.0)
      :stormy_winters => if t % 12 < 3 { 10.0 * x } else { x }
    }
  })
}

fn false_alarms(kind: Kind, keep: Keep) -> Int {
  lags = Lags { lowest: -6, highest: 6 }
  var rng = random.new(1), alarms = 0
  for _ in 0..1000 {
    raw = Series.new([monthly_record(kind, edit rng), monthly_record(kind, edit rng)])
    series = raw.without(:trend_and_seasons(12))
    findings = surrogates.test_pairs(series, [(0, 1)], lags, keep, 99, edit rng)
    if findings.relations[0].p <= 0.05 { alarms += 1 }
  }

  alarms
}

fn main() {
  var kinds = List<Kind>()
  for kind in Kind.all {
    alarms = false_alarms(kind, first_method())
    Console.print("{kind.name}: of 1,000 unrelated pairs, {alarms} look related")
    if alarms >= 90 { kinds.push(kind) }
  }

  if not kinds.is_empty() { fail TooManyFalseAlarms { kinds } }
}

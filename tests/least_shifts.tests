// Backs README.md's advice on least shifts. That's about a test that an analyst builds herself from
// the surrogates of one signal, so these build one, and try each method in it.

import math
import random { Rng }
import surrogates { Keep, Series }
import /demo/main { choices }
import ./inputs { slow_signal }

const memory = 0.95

// A pair of `length` samples looks related if `count` surrogates give it a p of at most `level`.
table Trial | length: Size | count: Size | level: F64 {
  quick     | 128          | 19          | 0.05
  year      | 365          | 99          | 0.01
  short     | 20           | 99          | 0.01
}

fn centered(values: [F64]) -> List<F64> {
  mean = math.sum(values) / F64(values.size)
  values.map(x => x - mean)
}

fn correlation(first: [F64], second: [F64]) -> F64 {
  (a, b) = (centered(first), centered(second))
  math.dot(a, b) / (math.dot(a, a) * math.dot(b, b)).sqrt()
}

// Returns the share of the look-alikes that correlate with `other` as strongly as `signal` does.
// The signal counts as one of them.
fn p_value(signal: [F64], other: [F64], keep: Keep, count: Size, edit rng: Rng) -> F64 {
  made = surrogates.make(Series.of(signal), keep, count, edit rng).surrogates
  observed = correlation(signal, other).abs()
  as_strong = made.count(one => correlation(one.channels[0].values, other).abs() >= observed)
  F64(1 + as_strong) / F64(1 + count)
}

// Counts how many of these unrelated pairs look related.
fn false_alarms(trial: Trial, keep: Keep, pairs: Size) -> Int {
  var rng = random.new(1), alarms = 0
  for _ in 0..pairs {
    signal = slow_signal(trial.length, memory, edit rng)
    other = slow_signal(trial.length, memory, edit rng)
    if p_value(signal, other, keep, trial.count, edit rng) <= trial.level { alarms += 1 }
  }

  alarms
}

test "a plain shuffle makes unrelated signals look related" {
  expect false_alarms(:quick, :seasons(1), pairs: 60) > 20
}

test "look-alikes that keep the rhythms seldom make unrelated signals look related" {
  set_time_limit(120s)
  keep = each(Keep.sequence(1), Keep.rhythms, Keep.values_and_rhythms(5))
  expect false_alarms(:quick, keep, pairs: 60) <= 9
}

test "every choice that the demo runs, but the plain shuffle, seldom gives a false alarm" {
  set_time_limit(120s)
  (_, keep) = each(choices)
  if keep != :seasons(1) { expect false_alarms(:quick, keep, pairs: 200) <= 20 }
}

fn demo_shifts() -> Keep {
  (_, keep) = choices.first_where(choice => choice.1 is :sequence(_)) else panic("no shifts")
  keep
}

test "the demo's shifts give unrelated signals p <= 0.01 about 1 time in 100" {
  set_time_limit(120s)
  expect false_alarms(:year, demo_shifts(), pairs: 500) <= 13
}

test "the demo's shifts do no worse in a short record, where leaving out the original does" {
  set_time_limit(120s)
  expect false_alarms(:short, demo_shifts(), pairs: 1000) <= 10
  expect false_alarms(:short, :sequence(1), pairs: 1000) > 30
}

test "signals that are related are still found" {
  var rng = random.new(1)
  signal = slow_signal(365, memory, edit rng)
  echo = signal.map(x => x + rng.normal())
  keep = each(Keep.sequence(0), Keep.sequence(1), Keep.rhythms, Keep.values_and_rhythms(5))
  expect p_value(signal, echo, keep, 19, edit rng) == 0.05
}

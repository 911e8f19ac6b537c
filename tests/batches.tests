// A test has to find just what an analyst would work out by hand, from a batch with the same seed.

import random
import surrogates { Channel, Iterations, Keep, Lags, Quality, Series, make, test_pairs }
import ./inputs { every_keep }
import ./model
import ./samples { expect_near, ramp, skewed, steps_of, wandering }

const count = 7

fn quality_by_hand(made: [Channel], keep: Keep) -> Quality {
  worst_mismatch = made.map(channel => channel.mismatch).max() else panic("no surrogates")
  if keep is not :values_and_rhythms(_) { return Quality { worst_mismatch, iterations: none } }

  all_steps = made.map(channel => steps_of(channel))
  highest_likeness = all_steps.map(steps => steps.likeness).max() else panic("no surrogates")
  out_of_steps = all_steps.count(steps => steps.ending is :out_of_steps)
  Quality { worst_mismatch, iterations: Iterations { highest_likeness, out_of_steps } }
}

fn expect_as_by_hand(
  series: Series,
  pairs: [(Int, Int)],
  lags: Lags,
  keep: Keep,
  seed: Int,
  enough: Int? = none,
) {
  var testing = random.new(seed), making = random.new(seed)
  findings = test_pairs(series, pairs, lags, keep, count, edit testing, enough)
  batch = make(series, keep, count, edit making)
  expect testing.next() == making.next()
  expect findings.warnings == batch.warnings
  expect findings.relations.size == pairs.size

  most_used =
    findings.relations.map(found => found.surrogate_scores.size).max() else panic("no pairs")
  expect findings.qualities == List.filled_by(series.channels.size, at => {
    quality_by_hand(batch.surrogates[..most_used].map(made => made.channels[at]), keep)
  })

  all_p = findings.relations.map(found => found.p)
  for at, (a, b) in pairs {
    (found, first, second) = (findings.relations[at], series.channels[a], series.channels[b])
    expect found.lag == model.best_lag(first, second, lags.lowest, lags.highest)
    expect_near([found.correlation], [model.lagged_correlation(first, second, found.lag)])

    score = model.score(first, second, lags.lowest, lags.highest)
    all_scores = batch.surrogates.map(made => {
      model.score(made.channels[a].values, made.channels[b].values, lags.lowest, lags.highest)
    })

    scores = model.used_scores(all_scores, score, enough)
    expect_near(found.surrogate_scores, scores)
    expect found.p == F64(1 + scores.count(other => score - other <= 1e-9)) / F64(1 + scores.size)
    expect_near([found.adjusted_p], [model.adjusted_p(found.p, all_p)])
  }
}

test "a test of one pair scrambles the whole series, as a batch does" (seed: Int) {
  // The ramp is in no pair, and brings a warning.
  series = Series.new([ramp(30), wandering(30, 1), skewed(30, 2)], linked: [[0, 2]])
  keep = each(every_keep(min_shift: 0))
  expect_as_by_hand(series, [(2, 1)], Lags { lowest: -2, highest: 4 }, keep, seed)
}

test "a test that stops early uses the start of a batch, and draws all of it" (seed: Int) {
  series = Series.new([ramp(30), wandering(30, 1), skewed(30, 2)], linked: [[0, 2]])
  lags = Lags { lowest: -2, highest: 4 }
  expect_as_by_hand(series, [(2, 1)], lags, each(every_keep(min_shift: 0)), seed, enough: 2)
}

test "only the iterations that ran out of steps are counted" {
  series = Series.new([skewed(30, 1), skewed(30, 2)])
  lags = Lags { lowest: 0, highest: 0 }
  max_steps = each(1, 4, 6, 8, 1000)
  var testing = random.new(1), making = random.new(1)
  findings = test_pairs(series, [(0, 1)], lags, :values_and_rhythms(max_steps), 20, edit testing)
  settled = make(series, :values_and_rhythms(1000), 20, edit making).surrogates
  for at, quality in findings.qualities {
    need_more = settled.count(made => steps_of(made.channels[at]).mismatches.size > max_steps)
    expect quality.iterations?.out_of_steps == need_more
    if max_steps == 8 { expect 0 < need_more < 20 }
  }
}

// With so few levels, lags and scores often tie, and channels are often constant.
type Level = Int where 0 <= it <= 2
type Rows = List<[Level; 4]> where 2 <= it.size <= 12

test "a test of many pairs that are full of ties agrees with a batch" (rows: Rows, seed: Int) {
  channels = List.filled_by(4, at => rows.map(row => F64(row[at])))
  series = Series.new(channels, linked: [[3, 0], []])
  var rng = random.new(seed)
  lowest = rng.between(-(rows.size / 2), rows.size / 2)
  lags = Lags { lowest, highest: rng.between(lowest, rows.size / 2) }
  for keep in every_keep(min_shift: 0, boundaries: [0, 1, 2], period: 1, max_steps: 2) {
    pairs = [(0, 1), (2, 3), (1, 2), (1, 0), (0, 1)]
    expect_as_by_hand(series, pairs, lags, keep, seed)
    expect_as_by_hand(series, pairs, lags, keep, seed, enough: rng.between(1, count + 1))
  }
}

test "a test overflows where a batch does, even in a channel that's in no pair" {
  huge = wandering(30, 3).map(x => F64.max_value().copysign(x))
  series = Series.new([wandering(30, 1), wandering(30, 2), huge])
  lags = Lags { lowest: 0, highest: 0 }
  var testing = random.new(1), making = random.new(1)
  expect test_pairs(series, [(0, 1)], lags, :rhythms, count, edit testing) fails :values_too_large
  expect make(series, :rhythms, count, edit making) fails :values_too_large
  expect testing.next() == making.next()
}

// The pair (1, 2) always ties, so it uses just as many surrogates as are enough.
fn with_square_wave(height: F64) -> Series {
  wave = wandering(30, 3).map(x => height.copysign(x))
  Series.new([wave, wandering(30, 1), List.filled(30, 0.1)])
}

test "only an overflow in a surrogate that's used refuses a test" {
  series = with_square_wave(0.4 * F64.max_value())
  lags = Lags { lowest: 0, highest: 0 }
  pairs = [(1, 2)]
  var making = random.new(1), safe = 0
  while safe < 99 {
    _ = make(series, :rhythms, 1, edit making) catch :values_too_large { break }
    safe += 1
  }

  expect 1 <= safe < 99

  var refused = random.new(1)
  expect test_pairs(
    series,
    pairs,
    lags,
    :rhythms,
    99,
    edit refused,
    safe + 1,
  ) fails :values_too_large
  expect refused.next() == making.next()

  // A test that stops in time draws as much as if nothing could overflow.
  var testing = random.new(1), whole = random.new(1)
  findings = test_pairs(series, pairs, lags, :rhythms, 99, edit testing, safe)
  _ = make(with_square_wave(1.0), :rhythms, 99, edit whole)
  expect findings.relations[0].surrogate_scores.size == safe
  expect testing.next() == whole.next()
}

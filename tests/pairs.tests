// Testing whether pairs of channels are related.

import random
import surrogates { BadTest, Keep, Lags, Relation, Series, make, test_pairs }
import ./inputs { every_keep }
import ./samples { p_values, same_time, test_noise, wandering }

const rising: List<F64> = [0.1, 0.2, 0.4, 0.9]
const early: List<F64> = [1.0, -1.0, 0.0, 0.0, 0.0, 0.0]
const late: List<F64> = [0.0, 0.0, -1.0, 1.0, 0.0, 0.0]

fn relation(first: [F64], second: [F64], lags: Lags, keep: Keep, count: Int) -> Relation {
  var rng = random.new(1)
  test_pairs(Series.new([first, second]), [(0, 1)], lags, keep, count, edit rng).relations[0]
}

test "a pair gets its best lag and the signed correlation there" {
  (offset, unit) = each((0.0, 1.0), (1e12, 1e306))
  (a, b) = (early.map(x => x + offset), late.map(x => x * unit))
  forward = relation(a, b, Lags { lowest: -3, highest: 3 }, :rhythms, 9)
  swapped = relation(b, a, Lags { lowest: -3, highest: 3 }, :rhythms, 9)
  narrow = relation(a, b, Lags { lowest: 0, highest: 1 }, :rhythms, 9)
  expect forward.lag == 2 and forward.correlation.is_near(-1.0, 1e-12)
  expect swapped.lag == -2 and swapped.correlation.is_near(-1.0, 1e-12)
  expect narrow.lag == 1 and narrow.correlation.is_near(0.5, 1e-12)
}

test "a channel that was all trend and seasons is related to nothing" {
  fitted = List.filled_by(36, t => [0.1, 0.2, 0.7][t % 3] + 0.1 * F64(t))
  series = Series.new([fitted, wandering(36, 1)]).without(:trend_and_seasons(3))
  lags = Lags { lowest: -2, highest: 2 }
  var rng = random.new(1)
  found =
    test_pairs(series, [(0, 1)], lags, each(every_keep(min_shift: 0)), 19, edit rng).relations[0]
  expect found.lag == 0 and found.correlation == 0.0 and found.p == 1.0
}

test "copies tie every time that they move together, even if rounding lowers their score" {
  found = relation(rising, rising, same_time, :sequence(0), 99)
  var rng = random.new(1), together = List<F64>()
  for at, made in make(Series.new([rising, rising]), :sequence(0), 99, edit rng).surrogates {
    if made.channels[0].change == made.channels[1].change {
      together.push(found.surrogate_scores[at])
    }
  }

  expect together.any(score => score < found.correlation)
  expect found.p == F64(1 + together.size) / 100.0
}

test "copies of four samples line up again in a quarter of their shifts" {
  expect 0.23 < relation(rising, rising, same_time, :sequence(0), 3999).p < 0.27
}

test "each pair gets a p and an adjusted p, in the order asked" {
  expect p_values(test_noise(pairs: [(0, 3), (0, 1), (1, 2)]))
    == [(1.0, 1.0), (0.01, 0.03), (0.01, 0.03)]
}

test "a repeated or swapped pair counts as another" {
  expect p_values(test_noise(pairs: [(0, 1)])) == [(0.01, 0.01)]
  expect p_values(test_noise(pairs: [(0, 1), (1, 0), (0, 1)])) == List.filled(3, (0.01, 0.03))
}

test "a bad test is refused by name, before any random number is drawn" {
  raw = Series.new([early, late, late], linked: [[2, 0]])
  series = each(raw, raw.without(:trend))
  var rng = random.new(1), fresh = random.new(1)
  expect test_pairs(series, [], same_time, :rhythms, 9, edit rng) fails :no_pairs
  expect test_pairs(
    series,
    [(0, 1), (1, 3)],
    same_time,
    :rhythms,
    9,
    edit rng,
  ) fails :no_such_channel(3)
  expect test_pairs(series, [(-1, 1)], same_time, :rhythms, 9, edit rng) fails :no_such_channel(-1)
  expect test_pairs(series, [(1, 1)], same_time, :rhythms, 9, edit rng) fails :paired_with_itself(1)
  expect test_pairs(series, [(0, 1), (0, 2)], same_time, :rhythms, 9, edit rng) fails :linked_pair(
    0,
    2,
  )
  for count in [0, -1, Int.min_value()] {
    expect test_pairs(series, [(0, 1)], same_time, :rhythms, count, edit rng) fails :count_below_one
  }

  backward = Lags { lowest: 1, highest: 0 }
  expect test_pairs(series, [(0, 1)], backward, :rhythms, 9, edit rng) fails :lags_out_of_order
  for (lowest, highest) in [(0, 4), (-4, 0), (4, 4), (Int.min_value(), Int.max_value())] {
    lags = Lags { lowest, highest }
    expect test_pairs(series, [(0, 1)], lags, :rhythms, 9, edit rng) fails :lag_out_of_range
  }

  expect test_pairs(
    series,
    [(0, 1)],
    same_time,
    :sequence(4),
    9,
    edit rng,
  ) fails :min_shift_out_of_range
  expect test_pairs(series, [(0, 1)], same_time, :seasons(4), 9, edit rng) fails :too_few_cycles
  expect rng.next() == fresh.next()
}

test "linked copies are refused, even once their trend is removed" {
  raw = Series.new([rising, rising], linked: [[0, 1]])
  series = each(raw, raw.without(:trend))
  var rng = random.new(1), fresh = random.new(1)
  expect test_pairs(series, [(0, 1)], same_time, :sequence(0), 99, edit rng) fails :linked_pair(
    0,
    1,
  )
  expect rng.next() == fresh.next()
}

test "half of an odd length is rounded down" {
  values = wandering(7, 1)
  expect relation(values, values, Lags { lowest: -3, highest: 3 }, :rhythms, 1).lag == 0
  lags = each(Lags { lowest: -4, highest: 3 }, Lags { lowest: -3, highest: 4 })
  expect relation(values, values, lags, :rhythms, 1) fails :lag_out_of_range
}

test "a large least shift can't give noise the smallest p" {
  var rng = random.new(2)
  series = Series.new(List.filled_by(2, _ => List.filled_by(730, _ => rng.normal())))
  lags = Lags { lowest: -30, highest: 30 }
  for min_shift in [365, 182, 1] {
    keep = Keep.sequence(min_shift)
    expect test_pairs(series, [(0, 1)], lags, keep, 999, edit rng) fails :min_shift_above_zero
    expect test_pairs(series, [(0, 1)], lags, keep, 999, edit rng, 10) fails :min_shift_above_zero
  }

  // This p also needs the refusals to have left the random numbers alone.
  found = test_pairs(series, [(0, 1)], lags, :sequence(0), 999, edit rng).relations[0]
  expect found.lag == -30 and found.correlation.is_near(0.0729, 1e-4) and found.p == 0.92
}

// Against a single spike, each timing of the doubling channel has a score of its own.
test "a p from shifts rests on every timing of the pair, about equally" {
  length = each(3..=8)
  spike = List.filled_by(length, t => if t == 0 { 1.0 } else { 0.0 })
  doubling = List.filled_by(length, t => 2.0.powi(t))
  for min_shift in 0..=length / 2 {
    found = relation(spike, doubling, same_time, :sequence(min_shift), 400 * length) catch _ {
      expect min_shift > 0
      continue
    }

    timings = found.surrogate_scores.group_by(score => score.to_fixed(6))
    expect timings.size == length
    for _, scores in timings { expect 340 < scores.size < 460 }
  }
}

test "a least shift over 0 is refused after every other fault, and the refusal says to use 0" {
  expect relation(rising, rising, same_time, :sequence(2), 99) fails :min_shift_above_zero
  expect "{BadTest.min_shift_above_zero}"
    == "a test needs every shift to be as likely, so use a least shift of 0"

  for keep in [Keep.sequence(3), :sequence(-1)] {
    expect relation(rising, rising, same_time, keep, 99) fails :min_shift_out_of_range
  }

  (keep, backward) = (Keep.sequence(2), Lags { lowest: 1, highest: 0 })
  expect relation(rising, rising, same_time, keep, 0) fails :count_below_one
  expect relation(rising, rising, backward, keep, 99) fails :lags_out_of_order
  expect relation(rising, rising, Lags { lowest: 0, highest: 3 }, keep, 99) fails :lag_out_of_range

  series = Series.new([rising, rising])
  var rng = random.new(1)
  expect test_pairs(series, [], same_time, keep, 99, edit rng) fails :no_pairs
  expect test_pairs(series, [(0, 1)], same_time, keep, 99, edit rng, 0) fails :enough_below_one
}

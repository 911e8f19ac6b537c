// Stopping a pair once enough of its surrogates have done as well as the data.

import random
import surrogates { Findings, Keep, Lags, Series, make, test_pairs }
import ./inputs { every_keep }
import ./samples { p_values, same_time, test_noise, wandering }

const tenths: List<F64> = [0.1, 0.2, 0.4, 0.9, 0.3, 0.7, 0.5, 0.8]

fn used(findings: Findings) -> List<Int> {
  findings.relations.map(found => found.surrogate_scores.size)
}

test "one pair stops, and the others go on" {
  enough = each(10, 1)
  findings = test_noise(:rhythms, enough)
  expect used(findings) == [enough, 99, 99]
  expect p_values(findings) == [(1.0, 1.0), (0.01, 0.03), (0.01, 0.03)]
}

test "a pair that always ties loses its later scores, and nothing else changes" {
  keep = each(every_keep(min_shift: 0))
  var expected = test_noise(keep, none)
  expected.relations[0].surrogate_scores.truncate(50)
  expect test_noise(keep, 50) == expected
}

test "an enough of the count or more changes nothing" {
  keep = each(every_keep(min_shift: 0))
  expected = test_noise(keep, none)
  for enough in [99, 100, Int.max_value()] { expect test_noise(keep, enough) == expected }
}

test "an enough below 1 is refused, after the count and before the lags" {
  enough = each(0, -1, Int.min_value())
  expect test_noise(:rhythms, enough) fails :enough_below_one
  expect test_noise(:rhythms, enough, count: 0) fails :count_below_one
  expect test_noise(:rhythms, enough, lags: Lags { lowest: 1, highest: 0 }) fails :enough_below_one
}

fn short_series() -> Series {
  Series.new([
    tenths,
    tenths,
    [3.0, 1.0, 4.0, 1.0, 5.0, 9.0, 2.0, 6.0],
    [2.0, 7.0, 1.0, 8.0, 2.0, 8.0, 1.0, 8.0],
  ])
}

// Also expects each pair's scores to be the first of those that it gets with no enough.
fn test_short(pairs: [(Int, Int)], enough: Int) -> Findings {
  var stopping = random.new(2), going_on = random.new(2)
  findings = test_pairs(short_series(), pairs, same_time, :sequence(0), 19, edit stopping, enough)
  whole = test_pairs(short_series(), pairs, same_time, :sequence(0), 19, edit going_on)
  for at, size in used(findings) {
    expect findings.relations[at].surrogate_scores == whole.relations[at].surrogate_scores[..size]
  }

  findings
}

test "a pair stops at the surrogate that gives it enough, even by a tie" {
  findings = test_short([(0, 1), (0, 2), (0, 3)], 3)
  expect used(findings) == [19, 8, 7]
  expect p_values(findings) == [(0.15, 0.45), (4.0 / 9.0, 8.0 / 9.0), (0.5, 8.0 / 9.0)]
}

test "with a larger enough, it stops later" {
  findings = test_short([(0, 1), (0, 2), (0, 3)], 5)
  expect used(findings) == [19, 18, 12]
  expect p_values(findings) == [(0.15, 0.45), (6.0 / 19.0, 12.0 / 19.0), (6.0 / 13.0, 12.0 / 19.0)]
}

test "listing other pairs changes only a pair's adjusted p" {
  findings = test_short([(0, 3), (0, 1)], 3)
  expect used(findings) == [7, 19]
  expect p_values(findings) == [(0.5, 0.5), (0.15, 0.3)]
}

test "when every pair stops, the random numbers still end where a whole batch leaves them" {
  var testing = random.new(2), making = random.new(2)
  series = short_series()
  findings = test_pairs(series, [(0, 2), (0, 3)], same_time, :sequence(0), 19, edit testing, 3)
  _ = make(series, :sequence(0), 19, edit making)
  expect used(findings) == [8, 7]
  expect testing.next() == making.next()
}

// Each channel has less of the first than the one before, so p-values fall on both sides of 0.05.
fn test_echoes(count: Int, enough: Int?, seed: Int) -> Findings {
  var rng = random.new(seed)
  signal = wandering(16, 1)
  series = Series.new(List.filled_by(4, at => signal.map(x => x + 0.7 * F64(at) * rng.normal())))
  test_pairs(series, [(0, 1), (0, 2), (0, 3)], same_time, :seasons(1), count, edit rng, enough)
}

fn verdicts(findings: Findings) -> List<(Bool, Bool)> {
  findings.relations.map(found => (found.p <= 0.05, found.adjusted_p <= 0.05))
}

test "an enough of (1 + count) / 20 never changes which pairs reach 0.05" (seed: Int) {
  (count, enough) = each((19, 1), (59, 3), (70, 4))
  expect verdicts(test_echoes(count, enough, seed)) == verdicts(test_echoes(count, none, seed))
}

test "too small an enough can lose a relation" {
  (enough, size, p) = each<(Int?, Int, F64)>((none, 99, 0.05), (5, 99, 0.05), (1, 5, 1.0 / 3.0))
  series = Series.new([tenths, [2.0, 3.0, 1.0, 8.0, 4.0, 6.0, 5.0, 7.0]])
  var rng = random.new(12)
  found = test_pairs(series, [(0, 1)], same_time, :seasons(1), 99, edit rng, enough).relations[0]
  expect found.correlation.is_near(0.8748, 1e-4)
  expect found.surrogate_scores.size == size and found.p == p
  for at, score in found.surrogate_scores {
    expect (score >= found.correlation - 1e-9) == [5, 7, 32, 79].has(at + 1)
  }
}

test "with two samples, every surrogate ties, so p is 1 wherever the pair stops" {
  keep = each(every_keep(min_shift: 0, boundaries: [0, 1, 2], period: 1, max_steps: 5))
  (enough, size) = each<(Int?, Int)>((none, 9), (2, 2))
  series = Series.new([[0.0, 1.0], [1.0, 0.0]])
  lags = Lags { lowest: -1, highest: 1 }
  var rng = random.new(1)
  findings = test_pairs(series, [(0, 1)], lags, keep, 9, edit rng, enough)
  found = findings.relations[0]
  expect found.lag == 0 and found.correlation == -1.0 and found.p == 1.0
  expect found.surrogate_scores == List.filled(size, 1.0)
  expect findings.warnings.is_empty()
}

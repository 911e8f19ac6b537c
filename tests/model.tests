// Slow, plain definitions to check the package against. They call none of its code.

import math { tau }

pub fn mean(values: [F64]) -> F64 { math.sum(values) / F64(values.size) }

fn deviation(values: [F64]) -> F64 {
  center = mean(values)
  mean(values.map(x => (x - center) * (x - center))).sqrt()
}

// Returns the values in standard deviations of the original.
fn standardized(values: [F64], original: [F64]) -> List<F64> {
  (center, spread) = (mean(original), deviation(original))
  values.map(x => (x - center) / spread)
}

// Returns the amplitude and the phase of the wave that goes round k times.
pub fn wave(values: [F64], k: Int) -> (F64, F64) {
  var re = 0.0, im = 0.0
  for t, x in values {
    angle = tau * F64(k * t) / F64(values.size)
    re += x * angle.cos()
    im -= x * angle.sin()
  }

  (re.hypot(im) / F64(values.size), im.atan2(re))
}

// For one channel, the mismatch is the distance between the two lists of amplitudes.
pub fn mismatch(original: [F64], other: [F64]) -> F64 {
  var squares = 0.0
  for k in 1..original.size {
    squares += (
      wave(standardized(original, original), k).0 - wave(standardized(other, original), k).0
    ).powi(2)
  }

  squares.sqrt()
}

// For linked channels, each frequency's amplitudes only agree as far as their phases moved alike.
pub fn linked_mismatch(originals: [List<F64>], others: [List<F64>]) -> F64 {
  var squares = 0.0
  for k in 1..originals[0].size {
    var re = 0.0, im = 0.0
    for member, original in originals {
      (a, a_phase) = wave(standardized(original, original), k)
      (b, b_phase) = wave(standardized(others[member], original), k)
      squares += a * a + b * b
      re += a * b * (b_phase - a_phase).cos()
      im += a * b * (b_phase - a_phase).sin()
    }

    squares -= 2.0 * re.hypot(im)
  }

  (squares.abs() / F64(originals.size)).sqrt()
}

pub fn correlation(a: [F64], b: [F64]) -> F64 {
  math.dot(standardized(a, a), standardized(b, b)) / F64(a.size)
}

// Returns the series that keep every sample between its neighbors, either way up.
pub fn unscrambled(original: [F64]) -> List<List<F64>> {
  shifts = List.filled_by(original.size, shift => original[shift..] + original[..shift])
  upright = shifts + shifts.map(values => values.reversed())
  upright + upright.map(values => values.map(x => -x))
}

// Returns the highest correlation with any of those.
pub fn likeness(original: [F64], other: [F64]) -> F64 {
  unscrambled(original).map(values => correlation(values, other)).max() else panic("no samples")
}

// One step of IAAFT as Schreiber and Schmitz give it: the original's amplitudes on the current
// phases, and then the original's values by rank.
pub fn step(original: [F64], current: [F64]) -> List<F64> {
  var shape = List.filled(original.size, 0.0)
  for k in 1..original.size {
    (amplitude, phase) = (wave(original, k).0, wave(current, k).1)
    for t in 0..shape.size {
      shape[t] += amplitude * (tau * F64(k * t) / F64(shape.size) + phase).cos()
    }
  }

  ranked_like(original, shape)
}

// Their step for several channels. Each frequency of the originals is turned by one angle, the one
// that brings them closest to the current channels.
pub fn linked_step(originals: [List<F64>], currents: [List<F64>]) -> List<List<F64>> {
  length = originals[0].size
  var shapes = List.filled(originals.size, List.filled(length, 0.0))
  for k in 1..length {
    waves = originals.map(original => wave(standardized(original, original), k))
    var re = 0.0, im = 0.0
    for member, (a, a_phase) in waves {
      (b, b_phase) = wave(standardized(currents[member], originals[member]), k)
      re += a * b * (b_phase - a_phase).cos()
      im += a * b * (b_phase - a_phase).sin()
    }

    for member, (amplitude, phase) in waves {
      for t in 0..length {
        shapes[member][t] += amplitude
          * (tau * F64(k * t) / F64(length) + phase + im.atan2(re)).cos()
      }
    }
  }

  List.filled_by(originals.size, member => ranked_like(originals[member], shapes[member]))
}

// Returns the original's values, in the same order of size as the shape's.
pub fn ranked_like(original: [F64], shape: [F64]) -> List<F64> {
  ascending = original.sorted()
  shape.map(height => ascending[shape.count(other => other < height)])
}

// Returns the flaw where the ends join, if there is one, and its ratio. With whole numbers, the
// limit of three times the usual size is tested exactly.
pub fn bad_join(values: [Int]) -> (Text, F64)? {
  last = values.size - 1
  jumps = List.filled_by(last, t => values[t + 1] - values[t])
  if ratio_over_three(values[0] - values[last], jumps) is some(ratio) { return ("jump", ratio) }
  if values.size == 2 { return none }

  bends = List.filled_by(last - 1, t => values[t] - 2 * values[t + 1] + values[t + 2])
  at_first = values[last] - 2 * values[0] + values[1]
  at_last = values[last - 1] - 2 * values[last] + values[0]
  bend = max(at_first.abs(), at_last.abs())
  if ratio_over_three(bend, bends) is some(ratio) { return ("bend", ratio) }

  ("drift", try drift_over_three(values))
}

// Every stretch has the same width, so their sums have the same ratios as their means.
fn drift_over_three(values: [Int]) -> F64? {
  var width = 1
  while (width + 1) * (width + 1) <= values.size { width += 1 }

  sums = List.filled_by(values.size - width + 1, t => values[t..t + width].sum())
  drift = sums[values.size - width] - sums[0]
  if F64(drift.abs()) / F64(width) <= 1e-9 * deviation(values.map(x => F64(x))) { return none }

  usual = List.filled_by(values.size - 2 * width + 1, t => sums[t + width] - sums[t])
  ratio_over_three(drift, usual)
}

fn ratio_over_three(flaw: Int, usual: [Int]) -> F64? {
  squares = usual.sum(x => x * x)
  if flaw * flaw * usual.size <= 9 * squares { return none }
  F64(flaw.abs()) / (F64(squares) / F64(usual.size)).sqrt()
}

// What least squares leaves of the values, by Gram-Schmidt. There's a column for each season, and
// one for the time if there's a slope.
pub fn remainder(values: [F64], period: Size, has_slope: Bool) -> List<F64> {
  var columns = List<List<F64>>()
  if has_slope { columns.push(List.filled_by(values.size, t => F64(t))) }
  for season in 0..period {
    columns.push(List.filled_by(values.size, t => if t % period == season { 1.0 } else { 0.0 }))
  }

  var axes = List<List<F64>>()
  for column in columns { axes.push(perpendicular_part(column, axes)) }
  perpendicular_part(values, axes)
}

fn perpendicular_part(values: [F64], axes: [List<F64>]) -> List<F64> {
  var rest = copy values
  for axis in axes {
    share = math.dot(rest, axis) / math.dot(axis, axis)
    for t, x in axis { rest[t] -= share * x }
  }

  rest
}

pub fn lagged_correlation(first: [F64], second: [F64], lag: Int) -> F64 {
  if first.all(x => x == first[0]) or second.all(x => x == second[0]) { return 0.0 }

  later = standardized(second, second)
  var products = 0.0
  for t, x in standardized(first, first) {
    if later.get(t + lag) is some(y) { products += x * y }
  }

  products / F64(first.size)
}

pub fn score(first: [F64], second: [F64], lowest: Int, highest: Int) -> F64 {
  var largest = 0.0
  for lag in lowest..=highest {
    largest = max(largest, lagged_correlation(first, second, lag).abs())
  }

  largest
}

// Tries 0, 1, -1, 2, -2 and so on, until one ties with the score.
pub fn best_lag(first: [F64], second: [F64], lowest: Int, highest: Int) -> Int {
  best = score(first, second, lowest, highest)
  for distance in 0..first.size {
    for lag in [distance, -distance] {
      ties = best - lagged_correlation(first, second, lag).abs() <= 1e-9
      if lowest <= lag <= highest and ties { return lag }
    }
  }

  panic("no lag ties with the score")
}

// The shortest start of the scores in which enough beat or tie the data's, or else all of them.
pub fn used_scores(scores: [F64], observed: F64, enough: Int?) -> List<F64> {
  for size in 1..=scores.size {
    if enough == scores[..size].count(other => observed - other <= 1e-9) { return scores[..size] }
  }

  scores
}

// Holm's rule with no sorting. Each p that's no larger is multiplied by how many are no smaller.
pub fn adjusted_p(p: F64, all: [F64]) -> F64 {
  var largest = 0.0
  for other in all.filter(x => x <= p) {
    largest = max(largest, other * F64(all.count(x => x >= other)))
  }

  min(largest, 1.0)
}

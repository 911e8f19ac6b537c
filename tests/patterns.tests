// Removing a trend and seasons.

import random
import surrogates { Pattern, Series }
import ./model
import ./samples { expect_near, ramp, six_channels }

const four: List<F64> = [1.0, 3.0, 2.0, 6.0]
const five: List<F64> = [1.0, 3.0, 2.0, 6.0, 6.0]
const patterns: List<Pattern> = [:trend, :seasons(2), :trend_and_seasons(2)]

fn without(values: [F64], pattern: Pattern) -> List<F64> {
  Series.of(values).without(pattern).channels[0]
}

test "a channel loses its trend, its seasons or both" {
  expect_near(without(four, :trend), [0.1, 0.7, -1.7, 0.9])
  expect_near(without(four, :seasons(2)), [-0.5, -1.5, 0.5, 1.5])
  expect_near(without(four, :trend_and_seasons(2)), [0.5, -0.5, -0.5, 0.5])
}

test "a line leaves a sawtooth if its seasons go before its trend, and nothing if both go together" {
  stairs = without(ramp(4), :seasons(2))
  expect_near(stairs, [-1.0, -1.0, 1.0, 1.0])
  expect_near(without(stairs, :trend), [0.2, -0.6, 0.6, -0.2])
  expect without(ramp(4), :trend_and_seasons(2)) == List.filled(4, 0.0)
}

test "an unfinished last period counts in the fit" {
  expect_near(without(five, :seasons(2)), [-2.0, -1.5, -1.0, 1.5, 3.0])
  expect_near(without(five, :trend_and_seasons(2)), [0.6, -0.2, -1.0, 0.2, 0.4])
}

test "a period below 1 or over half the length can't be removed" {
  period = each(0, 3, -1, Int.min_value(), Int.max_value())
  pattern = each(Pattern.seasons(period), Pattern.trend_and_seasons(period))
  expect without(each(four, five), pattern) fails :period_out_of_range
}

type Whole = List<i8> where 2 <= it.size <= 30

test "what's left is what least squares leaves, for every period" (whole: Whole) {
  values = whole.map(x => F64(x))
  expect_near(without(values, :trend), model.remainder(values, 1, true))
  for period in 1..=values.size / 2 {
    expect_near(without(values, :seasons(period)), model.remainder(values, period, false))
    expect_near(without(values, :trend_and_seasons(period)), model.remainder(values, period, true))
  }
}

test "each channel loses its own fit, and the links stay" {
  pattern = each(patterns)
  series = Series.new(six_channels(21), linked: [[5, 0, 3], [], [4, 1]])
  rest = series.without(pattern)
  expect rest.channels == series.channels.map(values => without(values, pattern))
  expect rest.groups == series.groups
}

test "a perfect fit leaves exact zeros, and no warning" {
  values = List.filled_by(36, t => [0.1, 0.2, 0.7][t % 3] + 0.1 * F64(t))
  rest = Series.of(values).without(:trend_and_seasons(3))
  expect rest.channels[0] == List.filled(36, 0.0)

  var rng = random.new(1)
  expect surrogates.make(rest, :rhythms, 0, edit rng).warnings.is_empty()
}

test "nothing is left of a constant channel" {
  level = each(0.0, 0.1, 5e-324, -F64.max_value())
  expect without(List.filled(7, level), each(patterns)) == List.filled(7, 0.0)
}

test "a remainder vanishes up to a billionth of the channel's deviation, and no further" {
  // This wobble has no trend and a deviation of 1. The ramp's is the square root of 1.25.
  wobble = [1.0, -1.0, -1.0, 1.0]
  unit = each(1.0, 1e-200, 1e200)
  (share, vanishes) = each((0.99e-9, true), (1.01e-9, false))
  values = List.filled_by(4, t => unit * (ramp(4)[t] + share * 1.25.sqrt() * wobble[t]))
  expect without(values, :trend).all(x => (x == 0.0) == vanishes)
}

test "a large offset or an extreme unit costs a remainder no digits" {
  pattern = each(patterns)
  (offset, unit) = each((1e15, 1.0), (0.0, 2.9e307), (0.0, 1e-307))
  rest = without(five.map(x => offset + unit * x), pattern)
  expect_near(rest.map(x => x / unit), without(five, pattern))
}

test "a remainder that would overflow is refused" {
  series = Series.new([[1.0, 2.0, 4.0], [1.7e308, -1.7e308, 1.7e308]])
  expect series.without(:trend) fails :remainder_too_large(1)
}

test "a fit may overflow, if its remainder doesn't" {
  rest = without([-1.7e308, -1.7e308, 1.7e308, 1.7e308], :trend)
  expect_near(rest.map(x => x / 1.7e308), [0.2, -0.6, 0.6, -0.2])
}

// Which fault a request is refused for, and in what words.

import random
import surrogates { Keep, Lags, Series, make, test_pairs }

const channels: List<List<F64>> = [[1.0, 3.0, 2.0, 6.0], [2.0, 7.0, 1.0, 8.0]]

fn refusal(
  pairs: [(Int, Int)] = [(0, 1)],
  linked: [List<Int>] = [],
  highest_lag: Int = 0,
  keep: Keep = :sequence(0),
  count: Int = 9,
) -> Text {
  series = Series.new(channels, linked)
  lags = Lags { lowest: 0, highest: highest_lag }
  var rng = random.new(1)
  _ = test_pairs(series, pairs, lags, keep, count, edit rng) catch e { return "{e}" }
  panic("the test wasn't refused")
}

test "pairs are checked one by one, before the count" {
  missing = "a pair names channel 5, which doesn't exist"
  expect refusal([(1, 1), (0, 5)], count: 0) == "channel 1 is paired with itself"
  expect refusal([(0, 5), (1, 1)], count: 0) == missing
  expect refusal([(5, 5)], count: 0) == missing
}

test "lags are checked before what to keep" {
  expect refusal(highest_lag: 3, keep: :seasons(0))
    == "a lag can't be more than half the series' length, either way"
  expect refusal(keep: :seasons(0)) == "a period has to be at least one sample"
}

test "a linked pair is named in the order that it was given" {
  expect refusal([(1, 0)], linked: [[0, 1]])
    == "channels 1 and 0 are linked, so their surrogates would keep their timing"
}

test "what to keep is checked even for a count of 0" {
  (keep, words) = each(
    (Keep.cycles([0, 4]), "a shuffle needs at least two whole cycles"),
    (Keep.seasons(3), "a shuffle needs at least two whole cycles"),
    (Keep.cycles([2, 2]), "boundary 1 is outside the series, or isn't after the one before it"),
    (Keep.values_and_rhythms(0), "an iteration needs at least one step"),
  )

  series = Series.of(channels[0])
  var rng = random.new(1)
  expect make(series, keep, 0, edit rng) fails e and "{e}" == words
}

test "a removal is refused for the first channel that overflows" {
  huge: List<F64> = [1.7e308, -1.7e308, 1.7e308]
  series = Series.new([[1.0, 2.0, 4.0], huge, huge])
  expect series.without(:trend) fails e
    and "{e}" == "what's left of channel 1 is too large for an F64"
}

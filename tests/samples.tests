// Series and shortcuts that the tests share.

import random
import surrogates { Channel, Findings, Iteration, Keep, Lags, Series }
import ./inputs { skewed_signal, slow_signal }

pub const same_time = Lags { lowest: 0, highest: 0 }

// Each value is its own position, so it shows where it came from.
pub fn ramp(length: Size) -> List<F64> { List.filled_by(length, at => F64(at)) }

// Returns `count` surrogates of a single channel.
pub fn stand_ins(values: [F64], keep: Keep, count: Size, seed: Int = 1) -> List<Channel> {
  var rng = random.new(seed)
  batch = surrogates.make(Series.of(values), keep, count, edit rng)
  batch.surrogates.map(surrogate => surrogate.channels[0])
}

// Returns one surrogate of some channels that are all linked.
pub fn linked_stand_in(channels: [List<F64>], keep: Keep, seed: Int = 1) -> List<Channel> {
  var rng = random.new(seed)
  series = Series.new(channels, linked: [List.filled_by(channels.size, channel => channel)])
  surrogates.make(series, keep, 1, edit rng).surrogates[0].channels
}

pub fn steps_of(channel: Channel) -> Iteration {
  :iterated(steps) = channel.change else panic("the channel wasn't iterated")
  steps
}

pub fn wandering(length: Size, seed: Int) -> List<F64> {
  var rng = random.new(seed)
  slow_signal(length, 0.9, edit rng)
}

pub fn skewed(length: Size, seed: Int) -> List<F64> {
  var rng = random.new(seed)
  skewed_signal(length, edit rng)
}

// Unrelated channels, each in units of its own.
pub fn six_channels(length: Size) -> List<List<F64>> {
  List.filled_by(6, channel => skewed(length, channel).map(x => 10.0.powi(channel) * x))
}

// Channels 0, 1 and 2 are copies of the same noise, and channel 3 is constant.
pub fn test_noise(
  keep: Keep = :rhythms,
  enough: Int? = none,
  pairs: [(Int, Int)] = [(0, 3), (0, 1), (1, 2)],
  count: Int = 99,
  lags: Lags = Lags { lowest: -5, highest: 5 },
) -> Findings {
  var rng = random.new(1)
  noise = List.filled_by(200, _ => rng.normal())
  series = Series.new([noise, noise, noise, List.filled(200, 0.1)])
  surrogates.test_pairs(series, pairs, lags, keep, count, edit rng, enough)
}

// Returns each pair's p and adjusted p.
pub fn p_values(findings: Findings) -> List<(F64, F64)> {
  findings.relations.map(found => (found.p, found.adjusted_p))
}

pub fn expect_near(found: [F64], expected: [F64]) {
  expect found.size == expected.size
  for at, x in found { expect (x - expected[at]).abs() <= 1e-11 }
}

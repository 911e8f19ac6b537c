// Series and shortcuts that the tests share.

import random
import surrogates { Channel, Iteration, Keep, Series }
import ./inputs { skewed_signal, slow_signal }

// Each value is its own position, so it shows where it came from.
pub fn ramp(length: Size) -> List<F64> { List.filled_by(length, at => F64(at)) }

// Returns `count` surrogates of a single channel.
pub fn stand_ins(values: [F64], keep: Keep, count: Size, seed: Int = 1) -> List<Channel> {
  var rng = random.new(seed)
  batch = surrogates.make(Series.of(values), keep, count, edit rng)
  batch.surrogates.map(surrogate => surrogate.channels[0])
}

// Returns one surrogate of some channels that are all linked.
pub fn linked_stand_in(channels: [List<F64>], keep: Keep, seed: Int = 1) -> List<Channel> {
  var rng = random.new(seed)
  series = Series.new(channels, linked: [List.filled_by(channels.size, channel => channel)])
  surrogates.make(series, keep, 1, edit rng).surrogates[0].channels
}

pub fn steps_of(channel: Channel) -> Iteration {
  :iterated(steps) = channel.change else panic("the channel wasn't iterated")
  steps
}

pub fn wandering(length: Size, seed: Int) -> List<F64> {
  var rng = random.new(seed)
  slow_signal(length, 0.9, edit rng)
}

pub fn skewed(length: Size, seed: Int) -> List<F64> {
  var rng = random.new(seed)
  skewed_signal(length, edit rng)
}

// Unrelated channels, each in units of its own.
pub fn six_channels(length: Size) -> List<List<F64>> {
  List.filled_by(6, channel => skewed(length, channel).map(x => 10.0.powi(channel) * x))
}

pub fn expect_near(found: [F64], expected: [F64]) {
  expect found.size == expected.size
  for at, x in found { expect (x - expected[at]).abs() <= 1e-11 }
}

// Series and shortcuts that the tests share.

import random
import surrogates { Channel, Iteration, Keep, Series }

// Each value is its own position, so it shows where it came from.
pub fn ramp(length: Size) -> List<F64> { List.filled_by(length, at => F64(at)) }

// Returns `count` surrogates of a single channel.
pub fn stand_ins(values: [F64], keep: Keep, count: Size, seed: Int = 1) -> List<Channel> {
  var rng = random.new(seed)
  batch = surrogates.make(Series.of(values), keep, count, edit rng)
  batch.surrogates.map(surrogate => surrogate.channels[0])
}

// Returns one surrogate of some channels that are all linked.
pub fn linked_stand_in(channels: [List<F64>], keep: Keep, seed: Int = 1) -> List<Channel> {
  var rng = random.new(seed)
  series = Series.new(channels, linked: [List.filled_by(channels.size, channel => channel)])
  surrogates.make(series, keep, 1, edit rng).surrogates[0].channels
}

pub fn steps_of(channel: Channel) -> Iteration {
  :iterated(steps) = channel.change else panic("the channel wasn't iterated")
  steps
}

// One request of each kind, for a series of at least 30 samples. A test of pairs needs a least
// shift of 0.
pub fn every_keep(min_shift: Int = 1) -> List<Keep> {
  [
    :sequence(min_shift),
    :cycles([0, 3, 7, 12, 18, 25, 30]),
    :seasons(3),
    :rhythms,
    :values_and_rhythms(5),
  ]
}

// A signal that changes slowly, since each sample keeps most of the one before.
pub fn wandering(length: Size, seed: Int) -> List<F64> {
  var rng = random.new(seed), level = 0.0
  List.filled_by(length, _ => {
    level = 0.9 * level + rng.normal()
    level
  })
}

pub fn skewed(length: Size, seed: Int) -> List<F64> {
  wandering(length, seed).map(x => (x / 4.0).exp())
}

// Unrelated channels, each in units of its own.
pub fn six_channels(length: Size) -> List<List<F64>> {
  List.filled_by(6, channel => skewed(length, channel).map(x => 10.0.powi(channel) * x))
}

pub fn expect_near(found: [F64], expected: [F64]) {
  expect found.size == expected.size
  for at, x in found { expect (x - expected[at]).abs() <= 1e-11 }
}

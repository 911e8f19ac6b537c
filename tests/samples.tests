// Series and shortcuts that the tests share.

import random
import surrogates { Channel, Keep, Series }

// Each value is its own position, so it shows where it came from.
pub fn ramp(length: Size) -> List<F64> { List.filled_by(length, at => F64(at)) }

// Returns `count` surrogates of a single channel.
pub fn stand_ins(values: [F64], keep: Keep, count: Size, seed: Int = 1) -> List<Channel> {
  var rng = random.new(seed)
  batch = surrogates.make(Series.of(values), keep, count, edit rng)
  batch.surrogates.map(surrogate => surrogate.channels[0])
}

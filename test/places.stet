// Checks that a surrogate's values fall anywhere alike, whatever their places in the original.
// Short series of whole numbers are the hardest, since they're full of ties.

import math
import random { Rng }
import surrogates { Keep, Series }

const count = 3000

// In standard errors. By chance, about one place in two million is further from the mean.
const furthest = 5.0

data Favored { keep: Keep, channels: List<List<F64>>, place: Int }

// Over many surrogates, each place should average the channel's mean.
fn check(channels: [List<F64>], edit rng: Rng) {
  series = Series.new(channels, linked: [List.filled_by(channels.size, channel => channel)])
  for keep in [Keep.seasons(1), Keep.rhythms, Keep.values_and_rhythms(100)] {
    made = surrogates.make(series, keep, count, edit rng).surrogates
    for channel, values in channels {
      mean = math.sum(values) / F64(values.size)
      variance = math.sum_of(values, x => (x - mean) * (x - mean)) / F64(values.size)
      for place in 0..values.size {
        excess = math.sum_of(made, surrogate => surrogate.channels[channel].values[place] - mean)
        is_even = excess.abs() <= furthest * (variance * F64(count)).sqrt()
        if not is_even { fail Favored { keep, channels, place } }
      }
    }
  }
}

fn main() {
  var rng = random.new(1)
  for (length, levels) in [(4, 4), (5, 4), (6, 4), (8, 3), (12, 2), (16, 2)] {
    for linked in 1..=2 {
      for _ in 0..50 {
        channels = List.filled_by(linked, _ => List.filled_by(length, _ => F64(rng.below(levels))))
        check(channels, edit rng)
      }
    }
  }
}

// A series' groups share their Fourier tables, so more of them take little more memory.

import random
import sim
import surrogates { Series }
import ./samples { wandering }

// The length is prime, since those need the largest Fourier tables.
fn bytes_to_shift(channel_count: Size, linked: [List<Int>]) -> Int {
  series = Series.new(List.filled_by(channel_count, seed => wandering(257, seed)), linked)
  var rng = random.new(1)
  sim.bytes_allocated(() => { _ = surrogates.make(series, :sequence(1), 1, edit rng) })
}

test "channels take about as much memory apart as they do linked" {
  together = bytes_to_shift(16, [List.filled_by(16, channel => channel)])
  expect bytes_to_shift(16, []) < together + together / 10
}

test "links with no channels take little memory" {
  expect bytes_to_shift(1, List.filled(8, List<Int>())) < 2 * bytes_to_shift(1, [])
}

// Rules that hold whatever is kept.

import random
import sim
import ./tests/inputs { every_keep }

// These suit even a series of two samples.
const keeps: List<Keep> =
  [Keep.sequence(0)] + every_keep(boundaries: [0, 1, 2], period: 1, max_steps: 20)

fn sorted_bits(values: [F64]) -> List<u64> { values.map(x => x.bits()).sorted() }

fn expect_sound_surrogate(channels: [List<F64>], keep: Keep, seed: Int) {
  var rng = random.new(seed)
  batch = make(Series.new(channels, linked: [[2, 0], []]), keep, 1, edit rng) catch e {
    expect keep is :rhythms and e is :values_too_large
    expect channels.any(values => values.any(x => x.abs() > 1e300))
    return
  }

  for at, channel in batch.surrogates[0].channels {
    expect channel.values.size == channels[at].size and channel.values.all(x => x.is_finite())
    expect 0.0 <= channel.mismatch < 2.0
    if keep is not :rhythms {
      expect sorted_bits(channel.values) == sorted_bits(channels[at])
    }
  }

  expect batch.warnings.all(warning => warning.ratio > 3.0)
}

type Finite = F64 where it.is_finite()
type Rows = List<[Finite; 3]> where 2 <= it.size <= 50

test "any finite samples give a sound surrogate" (rows: Rows, seed: Int) {
  channels = List.filled_by(3, at => rows.map(row => F64(row[at])))
  for keep in keeps { expect_sound_surrogate(channels, keep, seed) }
}

test "the most extreme samples give a sound surrogate" {
  (huge, tiny) = (F64.max_value(), 5e-324)
  channels: List<List<F64>> = [
    [huge, -huge, tiny, huge, -0.0],
    [0.0, -0.0, 0.0, tiny, -0.0],
    [1.0, 1e-200, -1.0, 0.0, 1e-160],
  ]

  for keep in keeps { expect_sound_surrogate(channels, keep, each(1..=5)) }
}

test "the same random numbers give the same surrogates, at once or in parts" (seed: Int) {
  values = List.filled_by(12, t => F64(t * t % 7))
  series = Series.new([values, values.reversed(), values], linked: [[0, 1]])
  for keep in keeps {
    var whole = random.new(seed), parts = random.new(seed)
    first = make(series, keep, 1, edit parts).surrogates
    rest = make(series, keep, 2, edit parts).surrogates
    expect make(series, keep, 3, edit whole).surrogates == first + rest
  }
}

test "skipping surrogates draws the same random numbers as making them" (seed: Int) {
  count = each(0, 1, 3)
  values = List.filled_by(each(11, 12), t => F64(t * t % 7))
  series = Series.new([values, values.reversed(), values], linked: [[2, 0], []])
  for keep in keeps + [Keep.seasons(3), :cycles([1, 2, 5, 9]), :sequence(values.size / 2)] {
    var making = random.new(seed), skipping = random.new(seed)
    _ = make(series, keep, count, edit making)
    skip_surrogates(series, keep, count, edit skipping)
    expect skipping.next() == making.next()
  }
}

test "a count of 0 takes only the memory that finding the warnings does" (rows: Rows) {
  series = Series.new(List.filled_by(3, at => rows.map(row => F64(row[at]))), linked: [[2, 0], []])
  needed = sim.bytes_allocated(() => { _ = bad_joins(series) })
  var rng = random.new(1)
  for keep in keeps {
    expect sim.bytes_allocated(() => { _ = make(series, keep, 0, edit rng) }) <= needed
  }
}

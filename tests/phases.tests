import math { tau }
import random
import surrogates { BadKeep, Series }
import ./model
import ./samples { linked_stand_in, stand_ins, wandering }

test "scrambled phases keep the mean and every amplitude" {
  values = wandering(each(2, 3, 4, 30, 47, 94), 1).map(x => 20.0 + 3.0 * x)
  for channel in stand_ins(values, :rhythms, 3) {
    expect channel.values.size == values.size and channel.mismatch < 1e-13
    expect model.mean(channel.values).is_near(model.mean(values), 1e-12)
    for k in 1..values.size {
      expect model.wave(channel.values, k).0.is_near(model.wave(values, k).0, 1e-12)
    }
  }
}

test "each frequency's phase is spread round the circle, whatever the others are" {
  channels = stand_ins(wandering(6, 1), :rhythms, 1600)
  var seen = Map<(Int, Int, Bool), Int>()
  for channel in channels {
    quarters = [1, 2].map(k => {
      (4.0 * model.wave(channel.values, k).1 / tau).floor().to_int() else panic("no phase")
    })

    seen.increment((quarters[0], quarters[1], model.wave(channel.values, 3).1.cos() > 0.0))
  }

  expect seen.size == 32 and seen.all((_, times) => 25 < times < 75)
}

test "no frequency of a long series keeps its phase" {
  values = wandering(each(256, 257), 1)
  channels = stand_ins(values, :rhythms, 25)
  for k in 1..=128 {
    phase = model.wave(values, k).1
    turned_away = channels.count(channel => (model.wave(channel.values, k).1 - phase).cos() < 0.0)
    expect 0 < turned_away < 25
  }
}

test "linked channels get the same phase shifts" {
  length = each(20, 21)
  originals = [wandering(length, 1), wandering(length, 2)]
  channels = linked_stand_in(originals, :rhythms)
  for k in 1..length {
    shifts = [0, 1].map(c => model.wave(channels[c].values, k).1 - model.wave(originals[c], k).1)
    expect (shifts[0] - shifts[1]).cos() > 1.0 - 1e-12
  }
}

test "channels that aren't linked get their own phase shifts" {
  var rng = random.new(1)
  series = Series.new(List.filled(2, wandering(20, 1)))
  channels = surrogates.make(series, :rhythms, 1, edit rng).surrogates[0].channels
  expect channels[0].values != channels[1].values
}

test "a constant channel stays as it is" {
  values = List.filled(7, each(0.0, 0.1, -F64.max_value(), 5e-324))
  expect stand_ins(values, :rhythms, 1)[0].values == values
}

test "rounding to the caller's units shows in the mismatch" {
  values = wandering(30, 1).map(x => x.round())
  channel = stand_ins(values.map(x => x + 8e15), :rhythms, 1)[0]
  expect channel.mismatch > 0.01
  expect channel.mismatch.is_near(model.mismatch(values, channel.values.map(x => x - 8e15)), 1e-12)
}

test "a value that overflows is refused" {
  values = wandering(50, 1).map(x => F64.max_value().copysign(x))
  expect stand_ins(values, :rhythms, 1) fails BadKeep.values_too_large
}

import random
import surrogates { Series }
import ./inputs { every_keep }
import ./model
import ./samples { linked_stand_in, six_channels, stand_ins, wandering }

test "a circular shift has the original's rhythms" {
  channels = [wandering(47, 1), wandering(47, 2)]
  expect linked_stand_in(channels, :sequence(1))[0].mismatch < 1e-14
}

test "the mismatch is the distance between the amplitudes" (seed: Int) {
  values = wandering(each(12, 25), seed)
  channel = stand_ins(values, :seasons(each(1, 4)), 1, seed)[0]
  expect channel.mismatch.is_near(model.mismatch(values, channel.values), 1e-12)
}

test "the mismatch of linked channels counts their timing" {
  length = each(30, 31)
  originals = [wandering(length, 1), wandering(length, 2).map(x => 1000.0 * x)]
  channels = linked_stand_in(originals, :seasons(3))
  expected = model.linked_mismatch(originals, channels.map(channel => channel.values))
  for channel in channels { expect channel.mismatch.is_near(expected, 1e-12) }
}

test "the mismatch doesn't depend on the units" {
  values = wandering(40, 1).map(x => (8.0 * x).round())
  expected = stand_ins(values, :seasons(1), 1)[0].mismatch
  (factor, offset) = each((1e306, 0.0), (5e-324, 0.0), (-1.0, 4e15))
  converted = values.map(x => factor * x + offset)
  expect stand_ins(converted, :seasons(1), 1)[0].mismatch.is_near(expected, 1e-12)
}

test "a constant channel matches, and doesn't hide its partner's mismatch" {
  constant = List.filled(30, each(0.0, 0.1))
  expect stand_ins(constant, :seasons(1), 1)[0].mismatch == 0.0

  values = wandering(30, 1)
  alone = stand_ins(values, :seasons(1), 1)[0].mismatch
  expect linked_stand_in([constant, values], :seasons(1))[1].mismatch == alone
}

test "each link and each lone channel gets the model's mismatch, whatever is kept" (seed: Int) {
  length = each(30, 31)
  originals = six_channels(length)
  series = Series.new(originals, linked: [[5, 0, 3], [4, 1]])
  groups: List<List<Int>> = [[0, 3, 5], [1, 4], [2]]
  var rng = random.new(seed)

  // Five steps run out, and a thousand settle.
  for keep in every_keep() + [:values_and_rhythms(1000)] {
    channels = surrogates.make(series, keep, 2, edit rng).surrogates[1].channels
    for members in groups {
      expected = model.linked_mismatch(
        members.map(at => originals[at]),
        members.map(at => channels[at].values),
      )

      // The model subtracts squares, so near 0 only its square is accurate.
      for at in members {
        expect channels[at].mismatch.powi(2).is_near(expected.powi(2), 1e-13)
      }
    }
  }
}

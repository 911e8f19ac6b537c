// Which channels move together, and which don't.

import random
import surrogates { Channel, Keep, Series }
import ./inputs { every_keep }
import ./model
import ./samples { ramp, six_channels, steps_of, wandering }

test "copies of a channel stay alike just where they're linked, whatever is kept" {
  keep = each(every_keep())
  series = Series.new(List.filled(8, wandering(30, 1)), linked: [[5, 0, 3], [], [6, 1], [7]])
  link_of = ["a", "b", "c", "a", "d", "a", "b", "e"]
  var rng = random.new(1)
  made = surrogates.make(series, keep, 10, edit rng).surrogates
  for a in 0..8 {
    for b in 0..8 {
      alike = made.count(surrogate => surrogate.channels[a].values == surrogate.channels[b].values)

      // Two shifts are the same by chance 1 time in 29.
      expect if link_of[a] == link_of[b] { alike == 10 } else { alike <= 3 }
    }
  }
}

test "the shifts of two links and a lone channel come in every combination, about as often" {
  series = Series.new(List.filled(5, ramp(4)), linked: [[4, 0], [1, 3]])
  var rng = random.new(1), seen = Map<Text, Int>()
  for surrogate in surrogates.make(series, :sequence(1), 2700, edit rng).surrogates {
    seen.increment("{surrogate.channels.map(channel => channel.values[0])}")
  }

  expect seen.size == 27 and seen.all((_, times) => 65 < times < 135)
}

const links: List<List<Int>> = [[5, 0, 3], [4, 1]]

fn stand_in(originals: [List<F64>], keep: Keep, seed: Int) -> List<Channel> {
  var rng = random.new(seed)
  surrogates.make(Series.new(originals, linked: links), keep, 1, edit rng).surrogates[0].channels
}

test "every channel of each link keeps its amplitudes, and gets that link's phase shifts" (
  seed: Int,
) {
  originals = six_channels(each(20, 21))
  channels = stand_in(originals, :rhythms, seed)
  for link in links {
    for k in 1..originals[0].size {
      before = link.map(at => model.wave(originals[at], k))
      after = link.map(at => model.wave(channels[at].values, k))
      shift = after[0].1 - before[0].1
      for member in 0..link.size {
        expect (after[member].0 / before[member].0).is_near(1.0, 1e-10)
        expect (after[member].1 - before[member].1 - shift).cos() > 1.0 - 1e-12
      }
    }
  }
}

test "each link's steps are the textbook's, from its scrambled phases until it settles" {
  originals = six_channels(each(24, 25))
  (link, seed) = (each(links), each(1..=3))
  linked = link.map(at => originals[at])
  scrambled = stand_in(originals, :rhythms, seed)
  settled = stand_in(originals, :values_and_rhythms(1000), seed)
  steps = steps_of(settled[link[0]])

  var expected = link.map(at => model.ranked_like(originals[at], scrambled[at].values))
  for done, mismatch in steps.mismatches {
    channels = stand_in(originals, :values_and_rhythms(done + 1), seed)
    expect link.map(at => channels[at].values) == expected
    expect mismatch.is_near(model.linked_mismatch(linked, expected), 1e-12)
    expected = model.linked_step(linked, expected)
  }

  expect steps.ending == :settled and link.map(at => settled[at].values) == expected
}

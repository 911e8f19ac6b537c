// Which channels move together, and which don't.

import random
import surrogates { Series }
import ./samples { every_keep, ramp, wandering }

test "copies of a channel stay alike just where they're linked, whatever is kept" {
  keep = each(every_keep())
  series = Series.new(List.filled(8, wandering(30, 1)), linked: [[5, 0, 3], [], [6, 1], [7]])
  link_of = ["a", "b", "c", "a", "d", "a", "b", "e"]
  var rng = random.new(1)
  made = surrogates.make(series, keep, 10, edit rng).surrogates
  for a in 0..8 {
    for b in 0..8 {
      alike = made.count(surrogate => surrogate.channels[a].values == surrogate.channels[b].values)

      // Two shifts are the same by chance 1 time in 29.
      expect if link_of[a] == link_of[b] { alike == 10 } else { alike <= 3 }
    }
  }
}

test "the shifts of two links and a lone channel come in every combination, about as often" {
  series = Series.new(List.filled(5, ramp(4)), linked: [[4, 0], [1, 3]])
  var rng = random.new(1), seen = Map<Text, Int>()
  for surrogate in surrogates.make(series, :sequence(1), 2700, edit rng).surrogates {
    seen.increment("{surrogate.channels.map(channel => channel.values[0])}")
  }

  expect seen.size == 27 and seen.all((_, times) => 65 < times < 135)
}

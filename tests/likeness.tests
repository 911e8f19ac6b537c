// Whether an iteration scrambles, and whether it says so when it doesn't.

import random
import surrogates { Channel }
import ./model
import ./samples { linked_stand_in, six_channels, stand_ins, steps_of, wandering }

test "the likeness is the highest of the linked channels' own" (seed: Int) {
  originals = six_channels(each(24, 25)).first_items(each(1, 3))
  channels = linked_stand_in(originals, :values_and_rhythms(each(1, 3, 1000)), seed)
  own = List.filled_by(originals.size, at => model.likeness(originals[at], channels[at].values))
  expected = own.max() else panic("no channels")
  for channel in channels { expect steps_of(channel).likeness.is_near(expected, 1e-12) }
}

test "a lone spike can only be shifted, and a constant channel doesn't count" {
  (constant, values) = (List.filled(30, 0.1), wandering(30, 1))
  spike = List.filled_by(30, t => if t == 4 { 1.0 } else { 0.0 })
  expect usual([spike], 10).likeness.is_near(1.0, 1e-12)
  expect usual([constant], 10).likeness == 0.0
  expect usual([constant, values], 10) == usual([values], 10)
}

data Medians { likeness: F64, mismatch: F64 }

// Returns the medians over five surrogates of channels that are all linked.
fn usual(originals: [List<F64>], max_steps: Int) -> Medians {
  made =
    List.filled_by(5, seed => linked_stand_in(originals, :values_and_rhythms(max_steps), seed)[0])
  Medians {
    likeness: made.map(channel => steps_of(channel).likeness).sorted()[2],
    mismatch: made.map(channel => channel.mismatch).sorted()[2],
  }
}

// The first step comes straight from random phases, so its likeness is what chance gives.
test "linked channels that aren't skewed stay as scrambled as they start" {
  originals = List.filled_by(each(1, 2, 4), seed => wandering(256, seed))
  (first, last) = (usual(originals, 1), usual(originals, 1000))
  expect first.likeness < 0.7 and last.likeness < first.likeness + 0.05
  expect last.mismatch < first.mismatch / 3.0
}

// Returns 64 samples that are all 0 but for these, which fall at random.
fn events(heights: [F64], seed: Int) -> List<F64> {
  var rng = random.new(seed), values = heights + List.filled(64 - heights.size, 0.0)
  rng.shuffle(edit values)
  values
}

// Some of these channels are circular shifts of `values`, and each of those has a likeness of 1.
fn expect_copies_reported(channels: [Channel], values: [F64]) {
  shifts = List.filled_by(values.size, shift => values[shift..] + values[..shift])
  copies = channels.filter(channel => shifts.has(channel.values))
  expect not copies.is_empty()
  for channel in copies { expect steps_of(channel).likeness.is_near(1.0, 1e-12) }
}

test "the original upside down isn't reported as scrambled" {
  originals = List.filled_by(8, seed => events([1.0, -1.0, 1.0, -1.0], seed))
  made = List.filled_by(20, seed => linked_stand_in(originals, :values_and_rhythms(1000), seed)[0])
  expect_copies_reported(made, originals[0].map(x => -x))
}

test "the original backward isn't reported as scrambled" {
  values = events([1.0, 1.5, 2.0, 4.0], 1)
  expect_copies_reported(stand_ins(values, :values_and_rhythms(1000), 20), values.reversed())
}

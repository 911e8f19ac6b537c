import surrogates { BadKeep, Channel }
import ./model
import ./samples { linked_stand_in, skewed, stand_ins, steps_of, wandering }

fn iterated(values: [F64], max_steps: Int, seed: Int = 1) -> Channel {
  stand_ins(values, :values_and_rhythms(max_steps), 1, seed)[0]
}

test "a look-alike has the same values and nearly the same rhythms, but isn't the original" {
  values = skewed(256, 1)
  channel = iterated(values, 1000)
  steps = steps_of(channel)
  expect channel.values.sorted() == values.sorted()
  expect steps.ending == :settled and model.step(values, channel.values) == channel.values
  expect channel.mismatch < steps.mismatches[0] / 2.0
  for shift in 0..256 {
    expect model.correlation(values[shift..] + values[..shift], channel.values) < 0.9
  }
}

// Runs settle in different places. Another implementation gave 0.01 to 0.07 for this series.
test "the usual mismatch is small" {
  channels = stand_ins(skewed(256, 1), :values_and_rhythms(1000), 15)
  expect channels.map(channel => channel.mismatch).sorted()[7] < 0.05
}

test "each step is the textbook's, and the best of them is returned" {
  values = skewed(each(24, 25), 1)
  seed = each(1..=3)
  settled = iterated(values, 1000, seed)
  mismatches = steps_of(settled).mismatches

  var expected = iterated(values, 1, seed).values
  for max_steps in 1..mismatches.size {
    channel = iterated(values, max_steps, seed)
    expect channel.values == expected
    expect channel.mismatch.is_near(model.mismatch(values, expected), 1e-12)
    expect steps_of(channel).ending == :out_of_steps
    expect steps_of(channel).mismatches == mismatches[..max_steps]
    expected = model.step(values, expected)
  }

  expect settled.values == expected and model.step(values, expected) == expected
  expect settled.mismatch == mismatches.min()

  // Settling on the last step that's allowed still counts.
  expect iterated(values, mismatches.size, seed) == settled
}

test "linked channels keep their timing against each other" {
  leader = skewed(256, 1)
  noise = wandering(256, 2)
  follower = List.filled_by(256, t => 1e6 * (leader[(t + 251) % 256] + 0.1 * noise[t]))
  channels = linked_stand_in([leader, follower], :values_and_rhythms(1000))
  (first, second) = (channels[0].values, channels[1].values)

  before = model.correlation(leader, follower[5..] + follower[..5])
  expect before > 0.8 and model.correlation(first, second[5..] + second[..5]).is_near(before, 0.02)
  expect first.sorted() == leader.sorted() and second.sorted() == follower.sorted()
  expect channels[0].mismatch < 0.1
}

test "series that are full of ties still settle" {
  period = each(1, 2, 3, 4, 12, 24)
  values = List.filled_by(24, t => if t % period == 0 { 1.0 } else { 0.0 })
  channel = iterated(values, 100, each(1..=5))
  expect steps_of(channel).ending == :settled and channel.values.sorted() == values.sorted()
}

test "two events on odd days land on even days as often" {
  values = List.filled_by(12, day => if day is 9 | 11 { 1.0 } else { 0.0 })
  var on_odd_days = 0.0
  for channel in stand_ins(values, :values_and_rhythms(100), 2000) {
    for day in 1..12 by 2 { on_odd_days += channel.values[day] }
  }

  expect (on_odd_days / 4000.0).is_near(0.5, 0.04)
}

test "an iteration needs a step" {
  expect iterated([1.0, 2.0], each(0, -1)) fails BadKeep.no_steps
}

import random
import surrogates { BadKeep, Series }
import ./samples { ramp, stand_ins }

test "a shift moves each sample later, and wraps the last ones round" {
  for channel in stand_ins(ramp(7), :sequence(1), 30) {
    :shifted(shift) = channel.change else panic("the series wasn't shifted")
    for at in 0..7 { expect channel.values[(at + shift) % 7] == F64(at) }
  }
}

test "every shift that's far enough from both ends is about as likely" {
  firsts = stand_ins(ramp(10), :sequence(3), 1000).map(channel => channel.values[0])
  for first in 0..10 {
    times = firsts.count(x => x == F64(first))
    expect if 3 <= first <= 7 { 150 < times < 250 } else { times == 0 }
  }
}

test "a least shift that can't be met is refused" {
  min_shift = each(Int.min_value(), -1, 4, Int.max_value())
  expect stand_ins(ramp(7), :sequence(min_shift), 1) fails BadKeep.min_shift_out_of_range
  expect stand_ins(ramp(2), :sequence(1), 1)[0].values == [1.0, 0.0]
}

test "linked channels move together, and the others don't" {
  series = Series.new(List.filled(4, ramp(1000)), linked: [[3, 0]])
  var rng = random.new(1)
  for surrogate in surrogates.make(series, :sequence(1), 5, edit rng).surrogates {
    firsts = surrogate.channels.map(channel => channel.values[0])
    expect firsts[0] == firsts[3]
    expect firsts[0] != firsts[1] and firsts[0] != firsts[2] and firsts[1] != firsts[2]
  }
}

test "a long series is shifted into each tenth of the circle about as often" {
  firsts = stand_ins(ramp(1000), :sequence(1), 400).map(channel => channel.values[0])
  for tenth in 0..10 {
    expect 20 < firsts.count(x => (x / 100.0).floor() == F64(tenth)) < 60
  }
}

const four: List<F64> = [1.0, 2.0, 3.0, 4.0]

test "with a least shift of 0, every shift is about as likely, and 0 gives the original" {
  channels = stand_ins(four, :sequence(0), 4000)
  times = List.filled_by(4, shift => channels.count(channel => channel.change == :shifted(shift)))
  expect times.sum() == 4000 and times.all(count => 900 < count < 1100)
  for channel in channels {
    expect (channel.change is :shifted(0)) == (channel.values == four)
  }
}

test "linked channels share their shift when it may be 0" {
  series = Series.new([four, four.map(x => 10.0 * x)], linked: [[0, 1]])
  var rng = random.new(1)
  for surrogate in surrogates.make(series, :sequence(0), 4000, edit rng).surrogates {
    [first, second] = surrogate.channels else panic("not two channels")
    expect second.change == first.change and second.values == first.values.map(x => 10.0 * x)
  }
}

test "the least shift runs from 0 to half the length, and a refusal says so" {
  expect stand_ins(four, :sequence(each(-1, 3)), each(0, 1)) fails BadKeep.min_shift_out_of_range
  expect "{BadKeep.min_shift_out_of_range}"
    == "the least shift has to be from 0 to half the series' length"
}

test "a least shift over 0 leaves out the original" {
  expect stand_ins(four, :sequence(1), 400).all(channel => channel.change is :shifted(1..=3))
  expect stand_ins(four, :sequence(2), 400).all(channel => channel.values == [3.0, 4.0, 1.0, 2.0])
}

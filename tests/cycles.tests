import random
import surrogates { BadKeep, Keep, Series }
import ./samples { ramp, stand_ins }

test "uneven cycles come in every order, between ends that stay put" {
  var seen = Map<List<Int>, Int>()
  for channel in stand_ins(ramp(8), :cycles([1, 2, 4, 7]), 600) {
    :reordered(order) = channel.change else panic("cycles weren't reordered")
    cycles: List<List<F64>> = [[1.0], [2.0, 3.0], [4.0, 5.0, 6.0]]
    expect channel.values[1..7] == order.flat_map(cycle => cycles[cycle])
    expect channel.values[0] == 0.0 and channel.values[7] == 7.0
    seen.increment(order)
  }

  expect seen.size == 6 and seen.all((_, times) => 65 < times < 135)
}

test "a sample stays behind its neighbor unless a boundary parts them" (
  cuts: [Bool; 16],
  seed: Int,
) {
  var boundaries = List<Int>()
  for at in 0..=15 {
    if cuts[at] { boundaries.push(at) }
  }

  if boundaries.size < 3 {
    expect stand_ins(ramp(15), :cycles(boundaries), 1) fails BadKeep.too_few_cycles
    return
  }

  values = stand_ins(ramp(15), :cycles(boundaries), 1, seed)[0].values
  expect values.sorted() == ramp(15)
  for at in 1..15 {
    if not cuts[at] {
      expect values.find(F64(at)) == values.find(F64(at - 1)).map(before => before + 1)
    }
  }
}

test "boundaries have to rise, inside the series" {
  expect stand_ins(ramp(6), :cycles([-1, 2, 4]), 1) fails BadKeep.bad_boundary(0)
  expect stand_ins(ramp(6), :cycles([0, 2, 2, 4]), 1) fails BadKeep.bad_boundary(2)
  expect stand_ins(ramp(6), :cycles([0, 4, 2]), 1) fails BadKeep.bad_boundary(2)
  expect stand_ins(ramp(6), :cycles([0, 3, 7]), 1) fails BadKeep.bad_boundary(2)
}

test "linked channels have their cycles put in the same order" {
  series = Series.new(List.filled(3, ramp(40)), linked: [[0, 2]])
  boundaries = List.filled_by(21, cycle => 2 * cycle)
  var rng = random.new(1)
  channels = surrogates.make(series, :cycles(boundaries), 1, edit rng).surrogates[0].channels
  expect channels[0] == channels[2] and channels[0].values != channels[1].values
}

type Length = Int where 2 <= it <= 60
type Period = Int where -1 <= it <= 31

test "no value leaves its season" (length: Length, period: Period, seed: Int) {
  if period < 1 {
    expect stand_ins(ramp(length), :seasons(period), 1) fails BadKeep.period_below_one
  } else if length / period < 2 {
    expect stand_ins(ramp(length), :seasons(period), 1) fails BadKeep.too_few_cycles
  } else {
    values = stand_ins(ramp(length), :seasons(period), 1, seed)[0].values
    expect values.sorted() == ramp(length)
    for at, origin in values { expect origin.floor_mod(F64(period)) == F64(at % period) }
  }
}

test "whole years trade places, and the unfinished one stays last" {
  seen = Set.of(stand_ins(ramp(5), :seasons(2), 20).map(channel => "{channel.values}"))
  expect seen == Set<Text>.of(["[0, 1, 2, 3, 4]", "[2, 3, 0, 1, 4]"])
}

// On average, a shuffle leaves one cycle where it was and one behind its old neighbor.
test "hardly any of many cycles stay in place, or together" {
  keep = each(Keep.seasons(2), Keep.cycles(List.filled_by(1001, cycle => 2 * cycle)))
  for channel in stand_ins(ramp(2000), keep, 5) {
    :reordered(order) = channel.change else panic("cycles weren't reordered")
    expect order.count(at => order[at] == at) < 8
    expect order.count(at => at > 0 and order[at] == order[at - 1] + 1) < 8
  }
}

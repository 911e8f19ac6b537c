import math { tau }
import random
import surrogates { BadJoin, Keep, Series }
import ./model
import ./samples { ramp, wandering }

fn warnings(channels: [List<F64>], keep: Keep = :rhythms) -> List<BadJoin> {
  var rng = random.new(1)
  surrogates.make(Series.new(channels), keep, 0, edit rng).warnings
}

fn sine(turns: F64) -> List<F64> {
  List.filled_by(100, t => (tau * turns * F64(t) / 100.0).sin())
}

test "a trend ends in a jump, whatever is kept" {
  keep = each(Keep.sequence(1), Keep.seasons(10), Keep.rhythms, Keep.values_and_rhythms(5))
  found = warnings([sine(2.0), ramp(100)], keep)
  expect found.map(warning => "{warning}")
    == ["the ends of channel 1 join with a jump 99.0 times its usual size"]
}

test "half a wave ends level, but with a bend" {
  expect warnings([sine(0.5)]) is [BadJoin { channel: 0, flaw: :bend, .. }]
}

test "a bend is found on either side of the join" {
  arch = List.filled_by(41, t => F64(t * (41 - t)))
  expect warnings([arch, arch.reversed()]).map(warning => warning.flaw) == [:bend, :bend]
}

test "whole waves, constants and the shortest series join well" {
  expect warnings([sine(1.0), sine(7.0), List.filled(100, 0.1)]).is_empty()
  expect warnings([[1.0, 5.0]]).is_empty()
}

test "the limit is three usual steps, in any units" {
  unit = each(1.0, -1e307, 5e-324)
  zigzag: List<F64> = [0.0, 1.0, 0.0, 1.0, 2.0, 1.0, 2.0]
  expect warnings([(zigzag + [1.0, 2.0]).map(x => unit * x)]).is_empty()
  [warning] = warnings([(zigzag + [3.0, 4.0]).map(x => unit * x)]) else panic("no warning")
  expect warning.flaw == :jump and warning.ratio.is_near(4.0, 1e-12)
}

test "white noise seldom gets a warning" {
  var rng = random.new(1)
  channels = List.filled_by(1000, _ => List.filled_by(100, _ => rng.normal()))
  expect warnings(channels).size < 25
}

test "a line that's too short for a jump still bends" {
  expect warnings([ramp(3)]).map(warning => "{warning}")
    == ["the ends of channel 0 join with a bend Infinity times its usual size"]
}

test "the limit for a bend is three usual bends" {
  // Every bend inside these is 1, up or down. Those at the joins are 3 and 4.
  expect warnings([[0.0, 2.0, 3.0, 3.0, 2.0, 2.0, 1.0, 1.0]]).is_empty()
  [warning] =
    warnings([[0.0, 3.0, 5.0, 6.0, 6.0, 5.0, 3.0, 2.0, 2.0, 1.0]]) else panic("no warning")
  expect warning.flaw == :bend and warning.ratio.is_near(4.0, 1e-12)
}

test "a jump of just three usual steps is within the limit" {
  expect warnings([[0.0, 1.0, 0.0, 1.0, 2.0, 3.0, 4.0, 3.0]]).is_empty()
  expect warnings([ramp(4)]) == [BadJoin { channel: 0, flaw: :bend, ratio: F64.infinity() }]
}

test "rounding doesn't push a bend that's at the limit over it" {
  expect warnings([[2.0, 2.0, 2.0, 3.0, 2.0, 1.0, 0.0]]).is_empty()
}

fn expect_model_warnings(channels: [List<Int>], unit: F64 = 1.0, offset: F64 = 0.0) {
  found = warnings(channels.map(values => values.map(x => unit * F64(x) + offset)))
  var next = 0
  for channel, values in channels {
    (flaw, ratio) = model.bad_join(values) else continue
    warning = found[next]
    expect (warning.channel, warning.flaw.name) == (channel, flaw)
    expect warning.ratio == ratio or warning.ratio.is_near(ratio, 1e-12)
    next += 1
  }

  expect found.size == next
}

test "every short series of four levels gets the model's warning" {
  length = each(2..=7)
  expect_model_warnings(List.filled_by(4.pow(length), digits => {
    List.filled_by(length, t => digits / 4.pow(t) % 4)
  }))
}

test "rough and smooth series get the model's warnings, in any units" (seed: u32) {
  var channels = List<List<Int>>()
  for channel in 0..4 {
    rough = wandering(40, Int(seed) + channel)
      .map(x => (8.0 * x).round().to_int() else panic("not finite"))
    channels.push(rough)
    channels.push(List.filled_by(40, t => rough[..t].sum()))

    // This one ends where it starts, so it can only bend.
    channels.push(List.filled_by(40, t => 39 * rough[..t].sum() - t * rough[..39].sum()))
  }

  (unit, offset) = each((1.0, 0.0), (1.0.ldexp(1000), 0.0), (5e-324, 0.0), (-1.0, 4e15))
  expect_model_warnings(channels, unit, offset)
}

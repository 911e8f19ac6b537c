import math { tau }
import random
import surrogates { BadJoin, Keep, Series }
import ./samples { ramp }

fn warnings(channels: [List<F64>], keep: Keep = :rhythms) -> List<BadJoin> {
  var rng = random.new(1)
  surrogates.make(Series.new(channels), keep, 0, edit rng).warnings
}

fn sine(turns: F64) -> List<F64> {
  List.filled_by(100, t => (tau * turns * F64(t) / 100.0).sin())
}

test "a trend ends in a jump, whatever is kept" {
  keep = each(Keep.sequence(1), Keep.seasons(10), Keep.rhythms, Keep.values_and_rhythms(5))
  found = warnings([sine(2.0), ramp(100)], keep)
  expect found.map(warning => "{warning}")
    == ["the ends of channel 1 join with a jump 99.0 times its usual size"]
}

test "half a wave ends level, but with a bend" {
  expect warnings([sine(0.5)]) is [BadJoin { channel: 0, flaw: :bend, .. }]
}

test "a bend is found on either side of the join" {
  arch = List.filled_by(41, t => F64(t * (41 - t)))
  expect warnings([arch, arch.reversed()]).map(warning => warning.flaw) == [:bend, :bend]
}

test "whole waves, constants and the shortest series join well" {
  expect warnings([sine(1.0), sine(7.0), List.filled(100, 0.1)]).is_empty()
  expect warnings([[1.0, 5.0]]).is_empty()
}

test "the limit is three usual steps, in any units" {
  unit = each(1.0, -1e307, 5e-324)
  zigzag: List<F64> = [0.0, 1.0, 0.0, 1.0, 2.0, 1.0, 2.0]
  expect warnings([(zigzag + [1.0, 2.0]).map(x => unit * x)]).is_empty()
  [warning] = warnings([(zigzag + [3.0, 4.0]).map(x => unit * x)]) else panic("no warning")
  expect warning.flaw == :jump and warning.ratio.is_near(4.0, 1e-12)
}

test "white noise seldom gets a warning" {
  var rng = random.new(1)
  channels = List.filled_by(1000, _ => List.filled_by(100, _ => rng.normal()))
  expect warnings(channels).size < 25
}

test "a line that's too short for a jump still bends" {
  expect warnings([ramp(3)]).map(warning => "{warning}")
    == ["the ends of channel 0 join with a bend Infinity times its usual size"]
}

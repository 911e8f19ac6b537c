import math { pi, tau }
import random
import surrogates { BadJoin, Keep, Series }
import ./inputs { every_keep }
import ./model
import ./samples { ramp, wandering }

fn warnings(channels: [List<F64>], keep: Keep = :rhythms) -> List<BadJoin> {
  var rng = random.new(1)
  surrogates.make(Series.new(channels), keep, 0, edit rng).warnings
}

fn sine(turns: F64) -> List<F64> {
  List.filled_by(100, t => (tau * turns * F64(t) / 100.0).sin())
}

test "a trend ends in a jump, whatever is kept" {
  keep = each(Keep.sequence(1), Keep.seasons(10), Keep.rhythms, Keep.values_and_rhythms(5))
  found = warnings([sine(2.0), ramp(100)], keep)
  expect found.map(warning => "{warning}")
    == ["the ends of channel 1 join with a jump 99.0 times its usual size"]
}

test "half a wave ends level, but with a bend" {
  expect warnings([sine(0.5)]) is [BadJoin { channel: 0, flaw: :bend, .. }]
}

test "a bend is found on either side of the join" {
  arch = List.filled_by(41, t => F64(t * (41 - t)))
  expect warnings([arch, arch.reversed()]).map(warning => warning.flaw) == [:bend, :bend]
}

test "whole waves, constants and the shortest series join well" {
  expect warnings([sine(1.0), sine(7.0), List.filled(100, 0.1)]).is_empty()
  expect warnings([[1.0, 5.0]]).is_empty()
}

test "the limit is three usual steps, in any units" {
  unit = each(1.0, -1e307, 5e-324)
  zigzag: List<F64> = [0.0, 1.0, 0.0, 1.0, 2.0, 1.0, 2.0]
  expect warnings([(zigzag + [1.0, 2.0]).map(x => unit * x)]).is_empty()
  [warning] = warnings([(zigzag + [3.0, 4.0]).map(x => unit * x)]) else panic("no warning")
  expect warning.flaw == :jump and warning.ratio.is_near(4.0, 1e-12)
}

test "white noise seldom gets a warning" {
  var rng = random.new(1)
  channels = List.filled_by(1000, _ => List.filled_by(100, _ => rng.normal()))
  expect warnings(channels).size < 25
}

test "a line that's too short for a jump still bends" {
  expect warnings([ramp(3)]).map(warning => "{warning}")
    == ["the ends of channel 0 join with a bend Infinity times its usual size"]
}

test "the limit for a bend is three usual bends" {
  // Every bend inside these is 1, up or down. Those at the joins are 3 and 4.
  expect warnings([[0.0, 2.0, 3.0, 3.0, 2.0, 2.0, 1.0, 1.0]]).is_empty()
  [warning] =
    warnings([[0.0, 3.0, 5.0, 6.0, 6.0, 5.0, 3.0, 2.0, 2.0, 1.0]]) else panic("no warning")
  expect warning.flaw == :bend and warning.ratio.is_near(4.0, 1e-12)
}

test "a jump of just three usual steps is within the limit" {
  expect warnings([[0.0, 1.0, 0.0, 1.0, 2.0, 3.0, 4.0, 3.0]]).is_empty()
  expect warnings([ramp(4)]) == [BadJoin { channel: 0, flaw: :bend, ratio: F64.infinity() }]
}

test "rounding doesn't push a bend that's at the limit over it" {
  expect warnings([[2.0, 2.0, 2.0, 3.0, 2.0, 1.0, 0.0]]).is_empty()
}

fn expect_model_warnings(channels: [List<Int>], unit: F64 = 1.0, offset: F64 = 0.0) {
  found = warnings(channels.map(values => values.map(x => unit * F64(x) + offset)))
  var next = 0
  for channel, values in channels {
    (flaw, ratio) = model.bad_join(values) else continue
    warning = found[next]
    expect (warning.channel, warning.flaw.name) == (channel, flaw)
    expect warning.ratio == ratio or warning.ratio.is_near(ratio, 1e-12)
    next += 1
  }

  expect found.size == next
}

test "every short series of four levels gets the model's warning" {
  length = each(2..=7)
  expect_model_warnings(List.filled_by(4.pow(length), digits => {
    List.filled_by(length, t => digits / 4.pow(t) % 4)
  }))
}

test "rough and smooth series get the model's warnings, in any units" (seed: u32) {
  var channels = List<List<Int>>()
  for channel in 0..4 {
    rough = wandering(40, Int(seed) + channel)
      .map(x => (8.0 * x).round().to_int() else panic("not finite"))
    channels.push(rough)
    channels.push(List.filled_by(40, t => rough[..t].sum()))

    // This one ends where it starts, so it can only bend.
    channels.push(List.filled_by(40, t => 39 * rough[..t].sum() - t * rough[..39].sum()))
  }

  (unit, offset) = each((1.0, 0.0), (1.0.ldexp(1000), 0.0), (5e-324, 0.0), (-1.0, 4e15))
  expect_model_warnings(channels, unit, offset)
}

// Its steps are large enough to hide its trend from a jump or a bend.
fn rising_zigzag(length: Size) -> List<F64> {
  List.filled_by(length, t => F64(if t % 2 == 0 { t + 20 } else { t }))
}

fn expect_drift(values: [F64], ratio: F64, tolerance: F64 = 1e-12) {
  found = warnings([values])
  expect found is [BadJoin { channel: 0, flaw: :drift, .. }]
  expect found[0].ratio.is_near(ratio, tolerance)
}

test "a trend under a zigzag is a drift, in either direction and in any units" {
  (unit, offset) = each((1.0, 0.0), (-1.0, 0.0), (1.0, 1e12), (1e306, 0.0), (5e-324, 0.0))
  values = rising_zigzag(36).map(x => unit * x + offset)
  expect_drift(values, 5.0)
  expect_drift(values.reversed(), 5.0)
}

test "a drift's text says that there may be a trend" {
  [warning] = warnings([List.filled(36, 0.1), rising_zigzag(36)]) else panic("no warning")
  expect "{warning}"
    == "the ends of channel 1 join with a drift 5.0 times its usual size, "
      + "so the channel may have a trend"
}

test "a drift of just three usual ones is within the limit, even in large whole numbers" {
  (unit, offset) = (each(1, 123_456_789, 1_000_000_000_001) + each(0..10), each(0.0, 4e15))
  expect warnings([rising_zigzag(16).map(x => F64(unit) * x + offset)]).is_empty()
}

test "a stretch is the square root of the length, rounded down" {
  expect_drift(rising_zigzag(17), 3.25)
  expect_drift(rising_zigzag(24), 5.0)
}

test "a jump or a bend comes ahead of a drift, whatever the method, the links or the count" {
  channels = [ramp(36), ramp(35) + [0.0], List.filled(36, 0.1), rising_zigzag(36)]
  linked: List<List<Int>> = if each(false, true) { [[0, 1, 2, 3]] } else { [] }
  (keep, count) = (each(every_keep() + [Keep.sequence(0)]), each(0, 2))
  var rng = random.new(1)
  found = surrogates.make(Series.new(channels, linked), keep, count, edit rng).warnings
  expect found.map(warning => (warning.channel, warning.flaw))
    == [(0, :jump), (1, :bend), (3, :drift)]
  expect found[0].ratio.is_near(35.0, 1e-12)
  expect found[1].ratio.is_near(5.664, 1e-3)
  expect found[2].ratio.is_near(5.0, 1e-12)
}

test "rounding alone is no drift" {
  expect warnings([List.filled_by(36, t => [0.1, 0.2, 0.7][t % 3])]).is_empty()
  expect warnings([List.filled_by(144, t => (F64(t) * pi / 6.0).sin())]).is_empty()
}

// Its standard deviation is about one unit, and its drift is 30 times the slope.
fn tilted(slope: F64, unit: F64) -> List<F64> {
  List.filled_by(36, t => unit * ((-1.0).powi(t) + F64(t) * slope))
}

test "a drift counts only if it's over a billionth of the standard deviation" {
  unit = each(1.0, 3e200, -7e-200)
  expect warnings([tilted(1e-12, unit)]).is_empty()
  expect_drift(tilted(1e-6, unit), 5.0, 1e-9)

  // An offset makes the samples larger, but not their deviation. It also rounds their slope.
  offset = unit * each(0.0, 100.0)
  expect warnings([tilted(0.99e-9 / 30.0, unit).map(x => x + offset)]).is_empty()
  expect_drift(tilted(1.01e-9 / 30.0, unit).map(x => x + offset), 5.0, 1e-3)
}

test "a drift is infinite where stretches that lie end to end never differ" {
  widening = List.filled_by(17, t => F64(t) * (-1.0).powi(t))
  expect warnings([widening]) == [BadJoin { channel: 0, flaw: :drift, ratio: F64.infinity() }]
}

test "a trend in white noise nearly always gets a warning, and the noise alone seldom does" {
  set_time_limit(120s)
  var rng = random.new(1)
  noise = List.filled_by(1000, _ => List.filled_by(365, _ => rng.normal()))
  rising = noise.map(values => List.filled_by(365, t => values[t] + 3.0 * F64(t) / 364.0))
  expect warnings(noise).size < 30
  expect warnings(rising).size > 980
}

type Length = Int where 2 <= it <= 150

test "noisy trends of any length get the model's warnings, in any units" (
  length: Length,
  seed: Int,
) {
  var rng = random.new(seed)
  channels = List.filled_by(12, rise => {
    List.filled_by(length, t => rng.below(20) + 3 * rise * t / length)
  })

  (unit, offset) = each((1.0, 0.0), (1.0.ldexp(1000), 0.0), (5e-324, 0.0), (-1.0, 4e15))
  expect_model_warnings(channels, unit, offset)
}

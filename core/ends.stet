// Circular shifts and Fourier transforms treat a series as a loop. If its last sample doesn't lead
// smoothly into its first, the surrogates have that break inside them, or extra fast rhythms.

import math
import ./scale { Scale }

// By chance, white noise passes this a few times in 1,000 on each measure.
const worst_good_ratio = 3.0

// In standard deviations. Where all stretches have the same mean, as with whole cycles, the usual
// drift is about 0, and without this rounding alone could bring a warning.
const negligible_drift = 1e-9

pub type Flaw =
  // The ends are at different levels.
  | jump
  // There's no such jump, but the slope changes sharply.
  | bend
  // There's no such jump or bend, but the first and last stretches have different means. Noise can
  // hide a trend from single samples.
  | drift

// `ratio` is how many times larger the flaw is than the channel's usual (root mean square) one.
// It can be infinite, since a straight line has no bend of its own.
pub data BadJoin { channel: Size, flaw: Flaw, ratio: F64 }

pub BadJoin is Shown {
  fn text(self) -> Text {
    flaw = "a {@flaw.name} {@ratio.to_fixed(1)} times its usual size"
    cause = if @flaw is :drift { ", so the channel may have a trend" } else { "" }
    "the ends of channel {@channel} join with {flaw}{cause}"
  }
}

pub fn bad_join(channel: Size, values: [F64]) -> BadJoin? {
  require values.size >= 2

  claim (result is not none) == joins_badly(values)
  claim if result is some(warning) { warning.channel == channel and warning.describes(values) }

  steps = steps_of(values)
  jump = jump_ratio(steps)
  if jump > worst_good_ratio { return BadJoin { channel, flaw: :jump, ratio: jump } }

  bend = bend_ratio(steps)
  if bend > worst_good_ratio { return BadJoin { channel, flaw: :bend, ratio: bend } }

  drift = drift_ratio(values)
  if drift > worst_good_ratio { return BadJoin { channel, flaw: :drift, ratio: drift } }
  none
}

// The last step is the one that crosses the join.
fn steps_of(values: [F64]) -> List<F64> { differences(Scale.of(values).reduced(values)) }

fn jump_ratio(steps: [F64]) -> F64 { ratio_at_join(steps, 1) }

// The last two bends are beside the join, so two samples leave none to compare them with.
fn bend_ratio(steps: [F64]) -> F64 {
  if steps.size < 3 { 0.0 } else { ratio_at_join(differences(steps), 2) }
}

// Stretches are compared by their sums, which are exact for whole numbers where means wouldn't be.
// Samples are subtracted before they're added up, so that a large offset costs no digits.
fn drift_ratio(values: [F64]) -> F64 {
  scale = Scale.of(values)
  samples = scale.reduced(values)
  width = samples.size.isqrt()
  (first, last) = (samples[..width], samples[samples.size - width..])
  drift = math.sum_of_pairs(first, last, (early, late) => late - early)
  if drift.abs() <= negligible_drift * scale.reduced_deviation() * F64(width) { return 0.0 }

  rises = List.filled_by(samples.size - width, at => samples[at + width] - samples[at])
  ratio_to_usual(drift, moving_sums(rises, width))
}

// Compares a drift with the root mean square of those inside. At the limit, these two sums are
// equal, and each is rounded only once, so even squares that an F64 can't hold give exactly three.
fn ratio_to_usual(drift: F64, inside: [F64]) -> F64 {
  drifts = List.filled(inside.size, drift)
  limits = inside.map(usual => worst_good_ratio * usual)
  worst_good_ratio * (math.exact_dot(drifts, drifts) / math.exact_dot(limits, limits)).sqrt()
}

// Returns the sum of `width` items in a row, for each place where they fit.
fn moving_sums(values: [F64], width: Size) -> List<F64> {
  require width <= values.size

  claim result.size == values.size - width + 1

  var sum = math.sum(values[..width])
  var sums: List<F64> = [sum]
  for at in width..values.size {
    sum += values[at] - values[at - width]
    sums.push(sum)
  }

  sums
}

// Returns the change from each item to the next, all the way round the loop.
fn differences(values: [F64]) -> List<F64> {
  List.filled_by(values.size, at => values[(at + 1) % values.size] - values[at])
}

// Compares the largest of the last few changes with the root mean square of the others.
fn ratio_at_join(changes: [F64], at_join: Size) -> F64 {
  require at_join < changes.size

  inside = changes[..changes.size - at_join]
  var largest = 0.0
  for change in changes[inside.size..] { largest = max(largest, change.abs()) }

  // Without this, a constant channel would give 0 / 0.
  if largest == 0.0 { return 0.0 }

  // There's only one division, so rounding can't push small whole numbers over the limit.
  (largest * largest * F64(inside.size) / math.dot(inside, inside)).sqrt()
}

// The limit is written out here, so that a change to the code's constant breaks the proof.
spec fn is_bad(ratio: F64) -> Bool { ratio > 3.0 }

pub spec fn joins_badly(values: [F64]) -> Bool {
  is_bad(jump_ratio(steps_of(values)))
    or is_bad(bend_ratio(steps_of(values)))
    or is_bad(drift_ratio(values))
}

// The flaw is there, it's as large as the warning says, and it's the first of jump, bend and drift.
pub spec fn BadJoin.describes(self, values: [F64]) -> Bool {
  jump = jump_ratio(steps_of(values))
  bend = bend_ratio(steps_of(values))
  is_bad(@ratio) and match @flaw {
    :jump => identical(@ratio, jump)
    :bend => not is_bad(jump) and identical(@ratio, bend)
    :drift => not is_bad(jump) and not is_bad(bend) and identical(@ratio, drift_ratio(values))
  }
}

// An analysis that was run with a seed has to come out the same again. These answers were recorded
// before `:sequence(0)` and `:drift` were added.

import random
import surrogates { Change, Keep, Lags, Series }
import ./samples { stand_ins }

const values: List<F64> = [3.0, 1.0, 4.0, 7.0, 5.0, 9.0, 2.0, 6.0]

// The last channel of the last surrogate also depends on how many numbers were drawn before it.
fn last_channel(keep: Keep) -> List<F64> {
  var rng = random.new(2027)
  series = Series.new([values, values.reversed(), values], linked: [[0, 1]])
  surrogates.make(series, keep, 5, edit rng).surrogates[4].channels[2].values
}

test "a seed gives the shifts that it always has" {
  (min_shift, shifts) = each(
    (1, [4, 1, 7, 6, 5, 5, 6, 4, 1, 5, 3, 5]),
    (2, [4, 2, 6, 5, 5, 5, 5, 4, 2, 5, 3, 4]),
    (3, [4, 3, 5, 5, 4, 5, 5, 4, 3, 5, 3, 4]),
  )

  changes = stand_ins(values, :sequence(min_shift), 12, 2027).map(channel => channel.change)
  expect changes == shifts.map(shift => Change.shifted(shift))
}

test "a seed gives the arrangements that it always has" {
  expect last_channel(:sequence(1)) == [7.0, 5.0, 9.0, 2.0, 6.0, 3.0, 1.0, 4.0]
  expect last_channel(:cycles([0, 1, 3, 6, 8])) == [7.0, 5.0, 9.0, 1.0, 4.0, 3.0, 2.0, 6.0]
  expect last_channel(:seasons(2)) == [5.0, 9.0, 4.0, 7.0, 3.0, 1.0, 2.0, 6.0]
  expect last_channel(:values_and_rhythms(20)) == [3.0, 2.0, 6.0, 9.0, 4.0, 7.0, 1.0, 5.0]
}

test "a seed gives the phases that it always has" {
  recorded = [
    3.800185707, 1.773570508, 3.92899486, 8.599739464, 4.598707057, 8.589284366, 1.672112377,
    4.037405662,
  ]
  for at, x in last_channel(:rhythms) { expect x.is_near(recorded[at], 1e-9) }
}

// These were recorded later, from the first version that could stop early.
test "a stopped test gives the p that it always has, and leaves the same random numbers" {
  (keep, p, next) = each(
    (Keep.sequence(0), 6.0 / 7.0, 608_424),
    (Keep.cycles([0, 1, 3, 6, 8]), 6.0 / 7.0, 821_937),
    (Keep.seasons(1), 1.0, 684_518),
    (Keep.rhythms, 1.0, 553_116),
    (Keep.values_and_rhythms(20), 1.0, 553_116),
  )

  var rng = random.new(2027)
  series = Series.new([values, values.reversed(), values], linked: [[0, 1]])
  lags = Lags { lowest: -1, highest: 1 }
  findings = surrogates.test_pairs(series, [(1, 2)], lags, keep, 99, edit rng, enough: 5)
  expect findings.relations[0].p == p and rng.below(1_000_000) == next
}

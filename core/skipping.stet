// Draws the random numbers that scrambling would, and does none of its other work. They depend only
// on the method and the length, so all of a series' groups draw alike.

import random { Rng }
import ./cycles
import ./keep { Keep }
import ./rhythms
import ./shifts

pub fn skip_groups(keep: Keep, length: Size, count: Int, edit rng: Rng) {
  proved require length >= 1 and keep.fits(length)

  claim identical(rng, rng_after_groups(keep, length, old rng, count))
  claim never allocates

  // Each method has its own loop, since choosing one can cost more than a group's draws.
  match keep {
    :sequence(min_shift) => for _ in 0..count {
      _ = shifts.random_shift(length, min_shift, edit rng)
    }
    :cycles(boundaries) => for _ in 0..count { cycles.skip_order(boundaries.size - 1, edit rng) }
    :seasons(period) => for _ in 0..count { cycles.skip_order(length / period, edit rng) }
    :rhythms | :values_and_rhythms(_) => for _ in 0..count {
      rhythms.skip_phase_shifts(length, edit rng)
    }
  }
}

// Only claims call this. It returns the random numbers that are left once one group is skipped.
pub fn rng_after_group(keep: Keep, length: Size, before: Rng) -> Rng {
  var rng = before
  match keep {
    :sequence(min_shift) => _ = shifts.random_shift(length, min_shift, edit rng)
    :cycles(boundaries) => cycles.skip_order(boundaries.size - 1, edit rng)
    :seasons(period) => cycles.skip_order(length / period, edit rng)
    :rhythms | :values_and_rhythms(_) => rhythms.skip_phase_shifts(length, edit rng)
  }

  rng
}

pub spec fn rng_after_groups(keep: Keep, length: Size, start: Rng, count: Int) -> Rng {
  if count <= 0 { return start }
  rng_after_group(keep, length, rng_after_groups(keep, length, start, count - 1))
}

pub proof fn groups_add_up(keep: Keep, length: Size, start: Rng, first: Int, more: Int) {
  require first >= 0, more >= 0

  claim identical(
    rng_after_groups(keep, length, rng_after_groups(keep, length, start, first), more),
    rng_after_groups(keep, length, start, first + more),
  )

  if more > 0 { groups_add_up(keep, length, start, first, more - 1) }
}

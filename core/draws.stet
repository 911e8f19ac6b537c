// Keeps account of the random numbers that surrogates draw, so that a test which stops early can
// skip the rest of them and still leave the caller's numbers where `make` would.
//
// Draws are counted in scramblings. A surrogate takes one scrambling for each group of linked
// channels, and every scrambling draws alike, since only the method and the length matter.
//
// The `skip_` functions draw the numbers, and do none of the other work. The `rng_after_` functions
// are only for claims, and return the random numbers that are left after some draws:
// - `surrogates.rng_after` is for some whole surrogates, and counts their scramblings.
// - `rng_after_scramblings` repeats `rng_after_scrambling`, which skips one. `Group.scrambled`
//   claims to draw just what that does, and the next two are how that's proved.
// - `rng_after_shuffle` is what both `cycles.random_order` and `skip_order` leave.
// - `rng_after_frequencies` is what both `rhythms.random_phase_shifts` and `skip_phase_shifts`
//   leave. It repeats `rng_after_frequency`.

import random { Rng }
import ./keep { Keep }
import ./series { Series }
import ./shifts

// Leaves the random numbers where making `count` surrogates would, if none overflowed.
pub fn skip_surrogates(series: Series, keep: Keep, count: Int, edit rng: Rng) {
  proved require count >= 0 and keep.fits(series.length)

  claim identical(
    rng,
    rng_after_scramblings(keep, series.length, old rng, count * series.groups.size),
  )

  claim never allocates

  // Each group would be scrambled `count` times. They go one by one, since the total may overflow.
  for done in 0..series.groups.size {
    // Only how many scramblings have been skipped matters, and not whose they were.
    invariant identical(rng, rng_after_scramblings(keep, series.length, old rng, count * done))

    skip_scramblings(keep, series.length, count, edit rng)
    proof scramblings_add_up(keep, series.length, old rng, count * done, count)
  }
}

fn skip_scramblings(keep: Keep, length: Size, scramblings: Int, edit rng: Rng) {
  proved require length >= 1 and keep.fits(length)

  claim identical(rng, rng_after_scramblings(keep, length, old rng, scramblings))
  claim never allocates

  // Each method has its own loop, since choosing one can cost more than a scrambling's draws.
  match keep {
    :sequence(min_shift) => for _ in 0..scramblings {
      _ = shifts.random_shift(length, min_shift, edit rng)
    }
    :cycles(boundaries) => for _ in 0..scramblings { skip_order(boundaries.size - 1, edit rng) }
    :seasons(period) => for _ in 0..scramblings { skip_order(length / period, edit rng) }
    :rhythms | :values_and_rhythms(_) => for _ in 0..scramblings {
      skip_phase_shifts(length, edit rng)
    }
  }
}

// Draws what `cycles.random_order` would. A shuffle keeps picking from the cycles that are left.
inline fn skip_order(cycle_count: Size, edit rng: Rng) {
  spec fits_in_a_list = cycle_count <= 1 << 48

  claim if fits_in_a_list { identical(rng, rng_after_shuffle(cycle_count, old rng)) }

  var left = cycle_count
  while left > 1 {
    invariant if fits_in_a_list {
      identical(rng_after_shuffle(left, rng), rng_after_shuffle(cycle_count, old rng))
    }

    decreases left

    _ = rng.below(left)
    left -= 1
  }
}

// Draws what `rhythms.random_phase_shifts` would.
inline fn skip_phase_shifts(length: Size, edit rng: Rng) {
  claim identical(rng, rng_after_frequencies(length, length / 2, old rng))

  for k in 1..=length / 2 {
    if 2 * k == length { _ = rng.below(2) } else { _ = rng.float() }
  }
}

// The rest is only for claims.

pub spec fn rng_after_scramblings(keep: Keep, length: Size, start: Rng, scramblings: Int) -> Rng {
  if scramblings <= 0 { return start }
  rng_after_scrambling(keep, length, rng_after_scramblings(keep, length, start, scramblings - 1))
}

pub fn rng_after_scrambling(keep: Keep, length: Size, before: Rng) -> Rng {
  var rng = before
  match keep {
    :sequence(min_shift) => _ = shifts.random_shift(length, min_shift, edit rng)
    :cycles(boundaries) => skip_order(boundaries.size - 1, edit rng)
    :seasons(period) => skip_order(length / period, edit rng)
    :rhythms | :values_and_rhythms(_) => skip_phase_shifts(length, edit rng)
  }

  rng
}

fn rng_after_shuffle(size: Size, before: Rng) -> Rng {
  var rng = before, items = List.filled(size, 0)
  rng.shuffle(edit items)
  rng
}

fn rng_after_frequency(length: Size, k: Int, before: Rng) -> Rng {
  var rng = before
  if 2 * k == length { _ = rng.below(2) } else { _ = rng.float() }
  rng
}

// The random numbers that are left once the frequencies up to `k` have their phase shifts.
pub spec fn rng_after_frequencies(length: Size, k: Int, start: Rng) -> Rng {
  if not (1 <= k <= length / 2) { return start }
  rng_after_frequency(length, k, rng_after_frequencies(length, k - 1, start))
}

pub proof fn scramblings_add_up(keep: Keep, length: Size, start: Rng, first: Int, more: Int) {
  require first >= 0, more >= 0

  claim identical(
    rng_after_scramblings(keep, length, rng_after_scramblings(keep, length, start, first), more),
    rng_after_scramblings(keep, length, start, first + more),
  )

  if more > 0 { scramblings_add_up(keep, length, start, first, more - 1) }
}

// Scrambles one group of linked channels. Each random choice is made once, for the whole group.

import random { Rng }
import ./complex { Complex }
import ./cycles
import ./draws { rng_after_scrambling }
import ./iteration { Iteration, best_match }
import ./keep { BadKeep, Keep }
import ./real_fourier { RealFourier }
import ./rhythms { Rhythms, is_rephased, random_phase_shifts }
import ./shifts

// What was done to a channel.
pub type Change =
  // Each sample moved this many places later, in a circle.
  | shifted(Int)
  // The cycles, counted from 0, now come in this order.
  | reordered(List<Int>)
  // Each frequency's phase was shifted at random.
  | rephased
  // The phases were shifted at random, and then the values and the rhythms were restored in turn.
  | iterated(Iteration)

pub type Group {
  pub readonly channels: List<List<F64>>,
  pub readonly length: Size,
  rhythms: Rhythms,
}
  claim every values in @channels { values.size == @length }
  // A transform's length, which `Rhythms.of` asks about, is only known if making it returns.
  claim RealFourier.new(@length) returns _
  claim identical(@rhythms, Rhythms.of(@channels, RealFourier.new(@length)))
  claim @rhythms.is_of(@channels)

pub data Scrambled { channels: List<List<F64>>, mismatch: F64, change: Change }

pub fn Group.new(take channels: List<List<F64>>, transform: RealFourier) -> Group {
  proved require transform.is_for(transform.length)
  proved require every values in channels { values.size == transform.length }

  claim identical(result.channels, old channels) and result.length == transform.length

  rhythms = Rhythms.of(channels, transform)
  Group { channels, length: transform.length, rhythms }
}

pub fn Group.scrambled(self, keep: Keep, edit rng: Rng) -> Scrambled {
  proved require keep.fits(@length)

  claim succeeds or (keep is :rhythms and fails BadKeep.values_too_large)
  claim identical(rng, rng_after_scrambling(keep, @length, old rng))
  claim if succeeds { result.is_made_from(@channels, keep) }
  claim if succeeds { share_phase_shifts(keep, @channels, result.channels) }
  claim if succeeds {
    is_measured(@channels, result.channels, @length, result.mismatch, result.change)
  }

  match keep {
    :sequence(min_shift) => @shifted(shifts.random_shift(@length, min_shift, edit rng))
    :cycles(boundaries) => @shuffled(boundaries, edit rng)
    :seasons(period) => @shuffled_by_period(period, edit rng)
    :rhythms => @rephased(edit rng)
    :values_and_rhythms(max_steps) => @iterated(max_steps, edit rng)
  }
}

fn Group.shifted(self, shift: Int) -> Scrambled {
  @measured(@channels.map(values => shifts.shifted(values, shift)), :shifted(shift))
}

fn Group.shuffled(self, boundaries: [Int], edit rng: Rng) -> Scrambled {
  proved require cycles.are_boundaries(boundaries, @length)

  order = cycles.random_order(boundaries.size - 1, edit rng)
  @measured(@channels.map(values => cycles.reordered(values, boundaries, order)), :reordered(order))
}

fn Group.shuffled_by_period(self, period: Size, edit rng: Rng) -> Scrambled {
  proved require period >= 1

  claim result.is_made_from(@channels, :seasons(period))

  boundaries = cycles.even_boundaries(@length, period)
  shuffled = @shuffled(boundaries, edit rng)
  prove every member, values in shuffled.channels {
    is_kept(:seasons(period), @channels[member], values, shuffled.mismatch, shuffled.change)
  } by {
    if shuffled.change is :reordered(order) {
      cycles.even_cycles_keep_seasons(values, @channels[member], boundaries, period, order)
    }
  }

  shuffled
}

fn Group.rephased(self, edit rng: Rng) -> Scrambled fails BadKeep {
  claim if succeeds { result.is_made_from(@channels, :rhythms) }
  claim if succeeds { share_phase_shifts(:rhythms, @channels, result.channels) }

  phase_shifts = random_phase_shifts(@length, edit rng)
  channels = List.filled_by(@channels.size, member => @rhythms.rephased(member, phase_shifts))

  // Each member is what the common phase shifts would make of it alone.
  prove every member, values in channels {
    values.size == @length and is_rephased(values, @channels[member], phase_shifts)
  }

  if not channels.all(values => values.all(x => x.is_finite())) { fail :values_too_large }
  @measured(channels, :rephased)
}

fn Group.iterated(self, max_steps: Int, edit rng: Rng) -> Scrambled {
  phase_shifts = random_phase_shifts(@length, edit rng)
  (best, steps) = best_match(@channels, @rhythms, phase_shifts, max_steps)
  Scrambled {
    channels: best.channels,
    mismatch: best.comparison.mismatch,
    change: :iterated(steps),
  }
}

fn Group.measured(self, take channels: List<List<F64>>, take change: Change) -> Scrambled {
  mismatch = @rhythms.compare(channels).mismatch
  Scrambled { channels, mismatch, change }
}

pub spec fn Scrambled.is_made_from(self, originals: [List<F64>], keep: Keep) -> Bool {
  @channels.size == originals.size and every member, values in @channels {
    is_kept(keep, originals[member], values, @mismatch, @change)
  }
}

// Whether `after` keeps what was asked of `before`, and `change` says truly how it was made.
pub spec fn is_kept(
  keep: Keep,
  before: [F64],
  after: [F64],
  mismatch: F64,
  change: Change,
) -> Bool {
  (keep is :rhythms or is_permutation(after, before)) and match keep {
    :sequence(min_shift) => change is :shifted(shift)
      and min_shift <= shift <= before.size - min_shift
      and shift < before.size
      and shifts.is_shifted(after, before, shift)
    :cycles(boundaries) =>
      change is :reordered(order) and cycles.is_reordered(after, before, boundaries, order)
    :seasons(period) =>
      change is :reordered(order) and cycles.keeps_seasons(after, before, period, order)
    :rhythms => change is :rephased
      and after.size == before.size
      and every x in after { x.is_finite() }
    :values_and_rhythms(max_steps) =>
      change is :iterated(steps) and steps.accounts_for(mismatch, max_steps)
  }
}

// The mismatch, and an iteration's likeness, are those of `after` against `before`.
pub spec fn is_measured(
  before: [List<F64>],
  after: [List<F64>],
  length: Size,
  mismatch: F64,
  change: Change,
) -> Bool {
  original = Rhythms.of(before, RealFourier.new(length))
  identical(mismatch, original.compare(after).mismatch)
    and if change is :iterated(steps) { identical(steps.likeness, original.likeness(after)) }
}

// One list of phase shifts accounts for all of the channels.
pub spec fn share_phase_shifts(keep: Keep, before: [List<F64>], after: [List<F64>]) -> Bool {
  opaque

  match keep {
    :rhythms => any phase_shifts: List<Complex> { are_rephased(after, before, phase_shifts) }
    :values_and_rhythms(_) => any phase_shifts: List<Complex> {
      iteration.is_step(after, before, phase_shifts)
    }

    // These have no phase shifts, and their `Change` says all that was done.
    :sequence(_) | :cycles(_) | :seasons(_) => true
  }
}

spec fn are_rephased(after: [List<F64>], before: [List<F64>], phase_shifts: [Complex]) -> Bool {
  after.size == before.size
    and every member, values in before { is_rephased(after[member], values, phase_shifts) }
}

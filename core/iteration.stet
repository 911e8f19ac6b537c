// Keeps values and rhythms together, by Schreiber and Schmitz's iterated amplitude-adjusted Fourier
// transform (IAAFT). Each step takes the nearest series that has exactly the original's rhythms,
// and restores the original's values in its shape.

import ./complex { Complex }
import ./ranks
import ./rhythms { Comparison, Rhythms, standard_rephased_alone }

pub type Ending =
  // The last step didn't improve the match.
  | settled
  // Every step that was allowed improved the match.
  | out_of_steps

pub data Iteration {
  ending: Ending,
  // The mismatch after each step.
  mismatches: List<F64>,
  // The result's highest correlation with any circular shift of the original, forward or backward
  // and either way up. Those all have its rhythms, so the steps can lead back to one, and then this
  // is near 1 and little is scrambled. Linked channels share the highest of their figures.
  likeness: F64,
}

pub data Attempt { channels: List<List<F64>>, comparison: Comparison }

// Starts from the originals with these random phase shifts, which also break any later ties, and
// returns the best attempt.
pub fn best_match(
  originals: [List<F64>],
  rhythms: Rhythms,
  phase_shifts: [Complex],
  max_steps: Int,
) -> (Attempt, Iteration) {
  require max_steps >= 1
  proved require rhythms.is_of(originals)

  claim result.0.is_of(originals, rhythms)
  claim result.1.accounts_for(result.0.comparison.mismatch, max_steps)
  claim identical(result.1.likeness, rhythms.likeness(result.0.channels))
  claim lists_steps(result.1.mismatches)
  claim any common: List<Complex> { is_step(result.0.channels, originals, common) }

  ascending = originals.map(values => values.sorted())

  // This step isn't needed, but it makes the proof quick.
  prove every member, values in originals { is_permutation(ascending[member], values) }

  var best = step(ascending, rhythms, phase_shifts)
  spec var used = copy phase_shifts
  var mismatches: List<F64> = [best.comparison.mismatch]
  while mismatches.size < max_steps {
    // The list has fallen at every step so far, so its last item is the best.
    invariant 1 <= mismatches.size <= max_steps and keep_falling(mismatches)
    invariant identical(best.comparison.mismatch, mismatches[mismatches.size - 1])
    invariant every seen in mismatches { not (seen < best.comparison.mismatch) }

    // `used` has the phase shifts that made the best attempt.
    invariant best.is_of(originals, rhythms) and is_step(best.channels, originals, used)
    invariant lists_steps(mismatches)
    decreases max_steps - mismatches.size

    nearest = rhythms.nearest_phase_shifts(best.comparison, phase_shifts)
    next = step(ascending, rhythms, nearest)
    mismatches.push(next.comparison.mismatch)

    // Both halves of a step move to the nearest point, so one can only be worse by a trace.
    // Waiting for the arrangement to repeat instead could go on for ever, among those that tie.
    if not (next.comparison.mismatch < best.comparison.mismatch) {
      return reported(best, rhythms, :settled, mismatches)
    }

    spec used = nearest
    best = next
  }

  reported(best, rhythms, :out_of_steps, mismatches)
}

fn reported(
  take best: Attempt,
  rhythms: Rhythms,
  ending: Ending,
  take mismatches: List<F64>,
) -> (Attempt, Iteration) {
  likeness = rhythms.likeness(best.channels)
  (best, Iteration { ending, mismatches, likeness })
}

fn step(ascending: [List<F64>], rhythms: Rhythms, phase_shifts: [Complex]) -> Attempt {
  claim result.is_of(ascending, rhythms)

  // Every step gives all of the channels the same phase shifts, and not just the one that's
  // returned.
  claim every originals: List<List<F64>> {
    if rhythms.is_of(originals) and identical(ascending, originals.map(values => values.sorted())) {
      is_step(result.channels, originals, phase_shifts)
    }
  }

  channels = List.filled_by(ascending.size, member => {
    ranks.arranged_like(ascending[member], rhythms.standard_rephased(member, phase_shifts))
  })

  comparison = rhythms.compare(channels)
  Attempt { channels, comparison }
}

// The attempt rearranges each of the originals, and it's what was measured.
pub spec fn Attempt.is_of(self, originals: [List<F64>], rhythms: Rhythms) -> Bool {
  @channels.size == originals.size
    and (every member, values in @channels { is_permutation(values, originals[member]) })
    and identical(@comparison, rhythms.compare(@channels))
}

// Each channel has its own values, ranked like its original with these same phase shifts.
pub spec fn is_step(after: [List<F64>], before: [List<F64>], phase_shifts: [Complex]) -> Bool {
  opaque

  after.size == before.size and every member, values in before {
    step_alone(values, phase_shifts) returns _
      and identical(after[member], step_alone(values, phase_shifts))
  }
}

// Only claims call this.
fn step_alone(values: [F64], phase_shifts: [Complex]) -> List<F64> {
  ranks.arranged_like(values.sorted(), standard_rephased_alone(values, phase_shifts))
}

// `mismatch` is the best that was seen, and the ending is what the steps show.
pub spec fn Iteration.accounts_for(self, mismatch: F64, max_steps: Int) -> Bool {
  steps = @mismatches.size
  1 <= steps <= max_steps
    and (any seen in @mismatches { identical(seen, mismatch) })
    and (every seen in @mismatches { not (seen < mismatch) })
    and match @ending {
      :settled => steps >= 2
        and keep_falling(@mismatches[..steps - 1])
        and not (@mismatches[steps - 1] < @mismatches[steps - 2])
      :out_of_steps => steps == max_steps and keep_falling(@mismatches)
    }
}

// Each step that was taken is listed, in order, with its own mismatch.
spec fn lists_steps(mismatches: [F64]) -> Bool {
  step.calls.size == mismatches.size and every at, call in step.calls {
    call.result is some(attempt) and identical(mismatches[at], attempt.comparison.mismatch)
  }
}

spec fn keep_falling(mismatches: [F64]) -> Bool {
  every at in 1..mismatches.size { mismatches[at] < mismatches[at - 1] }
}

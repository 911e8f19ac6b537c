// The properties that a surrogate can keep.

import ./cycles { are_boundaries }

pub type Keep =
  // Keeps the values and their sequence, and scrambles only when they happen. The series is shifted
  // in a circle, by at least this many samples in both directions. With 0, every shift is as
  // likely, including the one that gives the original, and a test of pairs takes only that.
  | sequence(Int)
  // Keeps the values and the shape of each cycle, and shuffles the cycles. Each runs from one of
  // these positions up to the next. What lies before the first or from the last on stays in place.
  | cycles(List<Int>)
  // Keeps the values and their seasons, by shuffling cycles of this many samples. An unfinished
  // last cycle stays in place. A period of 1 keeps nothing but the values.
  | seasons(Int)
  // Keeps the mean and the strength of every frequency, and scrambles the phases. The values are
  // new.
  | rhythms
  // Keeps the values, and the rhythms as nearly as it can in at most this many steps.
  | values_and_rhythms(Int)

// Says why some properties can't be kept for a series.
pub type BadKeep =
  | min_shift_out_of_range
  | period_below_one
  | too_few_cycles
  | bad_boundary(Int)
  | values_too_large
  | no_steps

pub BadKeep is Shown {
  fn text(self) -> Text {
    match self {
      :min_shift_out_of_range => "the least shift has to be from 0 to half the series' length"
      :period_below_one => "a period has to be at least one sample"
      :too_few_cycles => "a shuffle needs at least two whole cycles"
      :bad_boundary(at) => "boundary {at} is outside the series, or isn't after the one before it"
      :values_too_large => "scrambling the phases made a value too large for an F64"
      :no_steps => "an iteration needs at least one step"
    }
  }
}

pub fn Keep.check(self, length: Size) fails BadKeep {
  claim succeeds == @fits(length)

  match self {
    :sequence(min_shift) => if not (0 <= min_shift <= length / 2) { fail :min_shift_out_of_range }
    :cycles(boundaries) => check_boundaries(boundaries, length)
    :seasons(period) => {
      if period < 1 { fail :period_below_one }
      if period > length / 2 { fail :too_few_cycles }
    }
    :rhythms => {}
    :values_and_rhythms(max_steps) => if max_steps < 1 { fail :no_steps }
  }
}

fn check_boundaries(boundaries: [Int], length: Size) fails BadKeep {
  claim succeeds == (boundaries.size >= 3 and are_boundaries(boundaries, length))

  for at, boundary in boundaries {
    if not (0 <= boundary <= length) { fail :bad_boundary(at) }
    if at > 0 and boundary <= boundaries[at - 1] { fail :bad_boundary(at) }
  }

  if boundaries.size < 3 { fail :too_few_cycles }
}

// Whether a series of this length leaves something to scramble.
pub spec fn Keep.fits(self, length: Int) -> Bool {
  match self {
    :sequence(min_shift) => min_shift >= 0 and 2 * min_shift <= length
    :cycles(boundaries) => boundaries.size >= 3 and are_boundaries(boundaries, length)
    :seasons(period) => period >= 1 and 2 * period <= length
    :rhythms => true
    :values_and_rhythms(max_steps) => max_steps >= 1
  }
}

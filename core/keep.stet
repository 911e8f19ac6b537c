// The properties that a surrogate can keep.

pub type Keep =
  // Keeps the values and their sequence, and scrambles only when they happen. The series is shifted
  // in a circle, by at least this many samples in both directions.
  | sequence(Int)

// Says why some properties can't be kept for a series.
pub type BadKeep = min_shift_out_of_range

pub BadKeep is Shown {
  fn text(self) -> Text {
    match self {
      :min_shift_out_of_range => "the least shift has to be from 1 to half the series' length"
    }
  }
}

pub fn Keep.check(self, length: Size) fails BadKeep {
  claim succeeds == @fits(length)

  match self {
    :sequence(min_shift) => if not (1 <= min_shift <= length / 2) { fail :min_shift_out_of_range }
  }
}

// Whether a series of this length leaves something to scramble.
pub spec fn Keep.fits(self, length: Int) -> Bool {
  match self {
    :sequence(min_shift) => min_shift >= 1 and 2 * min_shift <= length
  }
}

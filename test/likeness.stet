// Checks what README.md says of how well an iteration scrambles linked channels, at full size.

import random
import surrogates { Series }
import /tests/inputs { slow_signal }

type Values = plain | skewed | cubed | mostly_zero

fn Values.at_level(self, x: F64) -> F64 {
  match self {
    :plain => x
    :skewed => (x / 3.0).exp()
    :cubed => x.powi(3)
    :mostly_zero => max(x - 2.0, 0.0)
  }
}

table Case   | linked: Size | values: Values | max_steps: Int | likeness: F64 | mismatch: F64 {
  unskewed   | 8            | :plain         | 1000           | 0.48          | 0.013
  alone      | 1            | :skewed        | 1000           | 0.42          | 0.018
  pair       | 2            | :skewed        | 1000           | 0.48          | 0.06
  many       | 8            | :skewed        | 1000           | 0.96          | 0.036
  cut_short  | 8            | :skewed        | 10             | 0.59          | 0.32
  long_tails | 4            | :cubed         | 1000           | 0.95          | 0.08
  rain       | 4            | :mostly_zero   | 1000           | 1.0           | 0.0
}

data Wrong { case: Case }

fn median(values: [F64]) -> F64 { values.sorted()[values.size / 2] }

// Returns the median likeness and mismatch for this many unrelated channels, which are all linked.
fn medians(linked: Size, values: Values, max_steps: Int) -> (F64, F64) {
  var rng = random.new(5)
  channels = List.filled_by(linked, _ => {
    slow_signal(1024, 0.9, edit rng).map(level => values.at_level(level))
  })

  series = Series.new(channels, linked: [List.filled_by(linked, channel => channel)])
  batch = surrogates.make(series, :values_and_rhythms(max_steps), 15, edit rng)
  made = batch.surrogates.map(surrogate => surrogate.channels[0])
  likenesses = made.map(channel => {
    :iterated(steps) = channel.change else panic("the channel wasn't iterated")
    steps.likeness
  })

  (median(likenesses), median(made.map(channel => channel.mismatch)))
}

fn main() {
  for case in Case.all {
    (likeness, mismatch) = medians(case.linked, case.values, case.max_steps)
    Console.print("{case.name}: likeness {likeness.to_fixed(3)}, mismatch {mismatch.to_fixed(3)}")

    // A mismatch of 0 still has its rounding.
    leeway = max(0.25 * case.mismatch, 1e-13)
    is_as_stated =
      likeness.is_near(case.likeness, 0.05) and (mismatch - case.mismatch).abs() <= leeway
    if not is_as_stated { fail Wrong { case } }
  }
}

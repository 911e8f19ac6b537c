// Checks what README.md says of how well an iteration scrambles linked channels, at full size.

import random
import surrogates { Series }

table Case  | linked: Size | is_skewed: Bool | max_steps: Int | likeness: F64 | mismatch: F64 {
  unskewed  | 8            | false           | 1000           | 0.48          | 0.013
  alone     | 1            | true            | 1000           | 0.42          | 0.018
  pair      | 2            | true            | 1000           | 0.48          | 0.06
  many      | 8            | true            | 1000           | 0.96          | 0.036
  cut_short | 8            | true            | 10             | 0.59          | 0.32
}

data Wrong { case: Case }

fn median(values: [F64]) -> F64 { values.sorted()[values.size / 2] }

// Returns the median likeness and mismatch for this many unrelated channels, which are all linked.
fn medians(linked: Size, is_skewed: Bool, max_steps: Int) -> (F64, F64) {
  var rng = random.new(5)
  channels = List.filled_by(linked, _ => {
    var level = 0.0
    List.filled_by(1024, _ => {
      level = 0.9 * level + rng.normal()
      if is_skewed { (level / 3.0).exp() } else { level }
    })
  })

  series = Series.new(channels, linked: [List.filled_by(linked, channel => channel)])
  batch = surrogates.make(series, :values_and_rhythms(max_steps), 15, edit rng)
  made = batch.surrogates.map(surrogate => surrogate.channels[0])
  likenesses = made.map(channel => {
    :iterated(steps) = channel.change else panic("the channel wasn't iterated")
    steps.likeness
  })

  (median(likenesses), median(made.map(channel => channel.mismatch)))
}

fn main() {
  for case in Case.all {
    (likeness, mismatch) = medians(case.linked, case.is_skewed, case.max_steps)
    Console.print("{case.name}: likeness {likeness.to_fixed(3)}, mismatch {mismatch.to_fixed(3)}")
    is_as_stated =
      likeness.is_near(case.likeness, 0.05) and (mismatch / case.mismatch).is_near(1.0, 0.25)
    if not is_as_stated { fail Wrong { case } }
  }
}

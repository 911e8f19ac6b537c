// Slow, plain definitions to check the package against. They call none of its code.

import math { tau }

pub fn mean(values: [F64]) -> F64 { math.sum(values) / F64(values.size) }

// Returns the values in standard deviations of the original.
fn standardized(values: [F64], original: [F64]) -> List<F64> {
  center = mean(original)
  deviation = mean(original.map(x => (x - center) * (x - center))).sqrt()
  values.map(x => (x - center) / deviation)
}

// Returns the amplitude and the phase of the wave that goes round k times.
pub fn wave(values: [F64], k: Int) -> (F64, F64) {
  var re = 0.0, im = 0.0
  for t, x in values {
    angle = tau * F64(k * t) / F64(values.size)
    re += x * angle.cos()
    im -= x * angle.sin()
  }

  (re.hypot(im) / F64(values.size), im.atan2(re))
}

// For one channel, the mismatch is the distance between the two lists of amplitudes.
pub fn mismatch(original: [F64], other: [F64]) -> F64 {
  var squares = 0.0
  for k in 1..original.size {
    squares += (
      wave(standardized(original, original), k).0 - wave(standardized(other, original), k).0
    ).powi(2)
  }

  squares.sqrt()
}

// For linked channels, each frequency's amplitudes only agree as far as their phases moved alike.
pub fn linked_mismatch(originals: [List<F64>], others: [List<F64>]) -> F64 {
  var squares = 0.0
  for k in 1..originals[0].size {
    var re = 0.0, im = 0.0
    for member, original in originals {
      (a, a_phase) = wave(standardized(original, original), k)
      (b, b_phase) = wave(standardized(others[member], original), k)
      squares += a * a + b * b
      re += a * b * (b_phase - a_phase).cos()
      im += a * b * (b_phase - a_phase).sin()
    }

    squares -= 2.0 * re.hypot(im)
  }

  (squares.abs() / F64(originals.size)).sqrt()
}

pub fn correlation(a: [F64], b: [F64]) -> F64 {
  math.dot(standardized(a, a), standardized(b, b)) / F64(a.size)
}

// One step of IAAFT as Schreiber and Schmitz give it: the original's amplitudes on the current
// phases, and then the original's values by rank.
pub fn step(original: [F64], current: [F64]) -> List<F64> {
  var shape = List.filled(original.size, 0.0)
  for k in 1..original.size {
    (amplitude, phase) = (wave(original, k).0, wave(current, k).1)
    for t in 0..shape.size {
      shape[t] += amplitude * (tau * F64(k * t) / F64(shape.size) + phase).cos()
    }
  }

  ascending = original.sorted()
  shape.map(height => ascending[shape.count(other => other < height)])
}

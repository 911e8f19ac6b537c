// Takes a channel's units out of the arithmetic, so that no square overflows or vanishes, a large
// offset costs no digits, and linked channels count equally.

import math

// A value x is scaled to (x / 2^exponent - origin - mean) / spread. Taking off `origin`, which is
// one of the samples, leaves a constant channel with exact zeros where a rounded mean wouldn't.
pub type Scale { exponent: Int, origin: F64, mean: F64, spread: F64 }

pub fn Scale.of(values: [F64]) -> Scale {
  require values.size >= 1

  var largest = 0.0
  for x in values { largest = max(largest, x.abs()) }
  (_, exponent) = largest.frexp()
  origin = values[0].ldexp(-exponent)
  offsets = values.map(x => x.ldexp(-exponent) - origin)
  mean = math.sum(offsets) / F64(values.size)
  variance = math.sum_of(offsets, x => (x - mean) * (x - mean)) / F64(values.size)
  Scale { exponent, origin, mean, spread: variance.sqrt() }
}

pub fn Scale.is_constant(self) -> Bool { @spread == 0.0 }

// Brings the values between -1 and 1. That's done by a power of two, so equal steps stay equal.
pub fn Scale.reduced(self, values: [F64]) -> List<F64> { values.map(x => x.ldexp(-@exponent)) }

// Undoes `reduced`. A value that an F64 can't hold comes out infinite.
pub fn Scale.unreduced(self, reduced: [F64]) -> List<F64> { reduced.map(x => x.ldexp(@exponent)) }

// The standard deviation of the reduced values.
pub fn Scale.reduced_deviation(self) -> F64 { @spread }

// Gives the channel a mean of 0 and a standard deviation of 1, or all zeros if it's constant.
pub fn Scale.standardized(self, values: [F64]) -> List<F64> {
  if @is_constant() { return List.filled(values.size, 0.0) }
  values.map(x => (x.ldexp(-@exponent) - @origin - @mean) / @spread)
}

// Undoes `standardized`. A value that an F64 can't hold comes out infinite.
pub fn Scale.in_units(self, standard: [F64]) -> List<F64> {
  standard.map(x => (x * @spread + @mean + @origin).ldexp(@exponent))
}

// Just enough complex arithmetic for Fourier transforms.

import math { tau }

pub data Complex { re: F64 = 0.0, im: F64 = 0.0 }

// Returns the point that's this fraction of a turn around the unit circle.
pub fn Complex.of_turns(turns: F64) -> Complex {
  Complex { re: (tau * turns).cos(), im: (tau * turns).sin() }
}

pub fn Complex.plus(self, other: Complex) -> Complex {
  Complex { re: @re + other.re, im: @im + other.im }
}

pub fn Complex.minus(self, other: Complex) -> Complex {
  Complex { re: @re - other.re, im: @im - other.im }
}

pub fn Complex.times(self, other: Complex) -> Complex {
  Complex { re: @re * other.re - @im * other.im, im: @re * other.im + @im * other.re }
}

pub fn Complex.times_i(self) -> Complex { Complex { re: -@im, im: @re } }

pub fn Complex.scaled(self, factor: F64) -> Complex {
  Complex { re: @re * factor, im: @im * factor }
}

pub fn Complex.conjugate(self) -> Complex { Complex { re: @re, im: -@im } }

// Returns the square of the magnitude.
pub fn Complex.power(self) -> F64 { @re * @re + @im * @im }

// Returns the point on the unit circle at the same angle, or 1 if this is too small to have one.
pub fn Complex.direction(self) -> Complex {
  power = @power()
  if power < F64.smallest_normal() { Complex { re: 1.0 } } else { @scaled(1.0 / power.sqrt()) }
}

// The discrete Fourier transform, in n log n time for every length. Padding a series to a handy
// length isn't an option here, since that would change its rhythms.

import ./complex { Complex }

// A pass costs as many products per sample as its radix, so past this a convolution is quicker.
const largest_radix = 43

// What can be worked out ahead for one length.
pub type Fourier = factored(Passes) | convolved(Chirp)

// Stockham's algorithm, which makes one pass for each factor of the length.
pub type Passes { radixes: List<Int>, roots: List<Complex> }

// Bluestein's algorithm, which turns any transform into a convolution of a length that factors
// well.
pub type Chirp { padded: Passes, chirp: List<Complex>, filter: List<Complex> }

pub fn Fourier.new(length: Size) -> Fourier {
  require length >= 1

  if small_factors(length) is some(radixes) { return :factored(Passes.new(length, radixes)) }
  :convolved(Chirp.new(length))
}

// Item k of the result is the sum of samples[t] * e^(-2 pi i k t / n).
pub fn Fourier.forward(self, take samples: List<Complex>) -> List<Complex> {
  claim result.size == (old samples).size

  match self {
    :factored(passes) => passes.forward(samples)
    :convolved(chirp) => chirp.forward(samples)
  }
}

// Returns factors whose product is `length`, or none if one would be too large for a pass.
fn small_factors(length: Size) -> List<Int>? {
  var radixes = List<Int>(), rest: Int = length
  while rest > 1 {
    decreases rest

    radix = if rest % 4 == 0 { 4 } else { try smallest_radix(rest) }
    radixes.push(radix)
    rest /= radix
  }

  radixes
}

fn smallest_radix(length: Int) -> Int? {
  claim if result is some(radix) { radix >= 2 }

  for radix in 2..=largest_radix {
    if length % radix == 0 { return radix }
  }

  none
}

fn Passes.new(length: Size, take radixes: List<Int>) -> Passes {
  Passes { radixes, roots: List.filled_by(length, k => Complex.of_turns(-F64(k) / F64(length))) }
}

fn Passes.forward(self, take samples: List<Complex>) -> List<Complex> {
  require samples.size == @roots.size

  var from = samples, to = List.filled(@roots.size, Complex {}), stride = 1
  for radix in @radixes {
    if radix == 4 {
      pass_of_four(from, edit to, @roots, stride)
    } else {
      pass_of_any(from, edit to, @roots, stride, radix)
    }

    swap(edit from, edit to)
    stride *= radix
  }

  from
}

// Splits each of `stride` interleaved transforms into `radix` shorter ones.
fn pass_of_any(from: [Complex], edit to: [Complex], roots: [Complex], stride: Int, radix: Int) {
  gap = from.size / radix
  weights = List.filled_by(radix * radix, at => roots[at / radix * (at % radix) % radix * gap])
  for start in 0..gap by stride {
    for k in 0..radix {
      twiddle = roots[start * k]
      row = weights[k * radix..(k + 1) * radix]
      for lane in 0..stride {
        var sum = from[start + lane]
        for j in 1..radix { sum = sum.plus(from[start + lane + j * gap].times(row[j])) }
        to[radix * start + k * stride + lane] = sum.times(twiddle)
      }
    }
  }
}

// The same for a radix of 4, whose weights need no products.
fn pass_of_four(from: [Complex], edit to: [Complex], roots: [Complex], stride: Int) {
  gap = from.size / 4
  for start in 0..gap by stride {
    (first, second, third) = (roots[start], roots[2 * start], roots[3 * start])
    for lane in 0..stride {
      at = start + lane
      (a, b, c, d) = (from[at], from[at + gap], from[at + 2 * gap], from[at + 3 * gap])
      (even_sum, even_difference) = (a.plus(c), a.minus(c))
      (odd_sum, odd_difference) = (b.plus(d), b.minus(d).times_i())

      out = 4 * start + lane
      to[out] = even_sum.plus(odd_sum)
      to[out + stride] = even_difference.minus(odd_difference).times(first)
      to[out + 2 * stride] = even_sum.minus(odd_sum).times(second)
      to[out + 3 * stride] = even_difference.plus(odd_difference).times(third)
    }
  }
}

fn Chirp.new(length: Size) -> Chirp {
  var size = 1
  while size < 2 * length - 1 {
    decreases 2 * length - size

    size *= 2
  }

  padded = Passes.new(size, small_factors(size) else panic("a power of two has small factors"))

  // Whole turns are dropped while they're still integers, since a large angle would lose digits.
  chirp = List.filled_by(length, k => {
    Complex.of_turns(-F64(Int(i128(k) * k % (2 * length))) / F64(2 * length))
  })

  var kernel = List.filled(size, Complex {})
  for k, point in chirp {
    kernel[k] = point.conjugate().scaled(1.0 / F64(size))
    kernel[(size - k) % size] = kernel[k]
  }

  filter = padded.forward(kernel)
  Chirp { padded, chirp, filter }
}

fn Chirp.forward(self, samples: [Complex]) -> List<Complex> {
  require samples.size == @chirp.size

  var weighted = List.filled(@filter.size, Complex {})
  for t, sample in samples { weighted[t] = sample.times(@chirp[t]) }

  // A forward transform between two conjugations is an inverse one.
  var spectrum = @padded.forward(weighted)
  for k, gain in @filter { spectrum[k] = spectrum[k].times(gain).conjugate() }
  convolved = @padded.forward(spectrum)
  List.filled_by(samples.size, k => convolved[k].conjugate().times(@chirp[k]))
}

// The Fourier transform of real samples. Its upper half mirrors its lower half, so a spectrum here
// has only the bins from 0 to length / 2.

import ./complex { Complex }
import ./fourier { Fourier }

// An even length is transformed in half the time, by packing each two samples into one number.
// `twiddles` is for unpacking them. Copies share their tables.
pub type RealFourier {
  pub readonly length: Size,
  inner: Frozen<Fourier>,
  twiddles: Frozen<List<Complex>>,
}

pub fn RealFourier.new(length: Size) -> RealFourier {
  require length >= 1

  claim result.length == length

  if length % 2 == 1 {
    return RealFourier { length, inner: Frozen.of(Fourier.new(length)), twiddles: Frozen.of([]) }
  }

  twiddles = List.filled_by(length / 2 + 1, k => Complex.of_turns(-F64(k) / F64(length)))
  RealFourier { length, inner: Frozen.of(Fourier.new(length / 2)), twiddles: Frozen.of(twiddles) }
}

pub fn RealFourier.spectrum(self, values: [F64]) -> List<Complex> {
  require values.size == @length

  half = @length / 2
  if @length % 2 == 1 {
    var bins = @inner.value.forward(values.map(x => Complex { re: x }))
    bins.truncate(half + 1)
    return bins
  }

  packed = @inner.value.forward(List.filled_by(half, t => Complex {
    re: values[2 * t],
    im: values[2 * t + 1],
  }))

  List.filled_by(half + 1, k => {
    bin = packed[if k == half { 0 } else { k }]
    mirror = packed[if k == 0 { 0 } else { half - k }].conjugate()
    bin.plus(mirror).minus(bin.minus(mirror).times_i().times(@twiddles.value[k])).scaled(0.5)
  })
}

// Undoes `spectrum`. A forward transform between two conjugations is an inverse one.
pub fn RealFourier.values(self, spectrum: [Complex]) -> List<F64> {
  require spectrum.size == @length / 2 + 1

  claim result.size == @length

  half = @length / 2
  factor = 1.0 / F64(@length)
  if @length % 2 == 1 {
    bins = List.filled_by(@length, k => if k <= half {
      spectrum[k].conjugate()
    } else {
      spectrum[@length - k]
    })

    return @inner.value.forward(bins).map(sample => sample.re * factor)
  }

  packed = @inner.value.forward(List.filled_by(half, k => {
    (bin, mirror) = (spectrum[k].conjugate(), spectrum[half - k])
    bin.plus(mirror).minus(bin.minus(mirror).times_i().times(@twiddles.value[k]))
  }))

  List.filled_by(
    @length,
    t => factor * if t % 2 == 0 { packed[t / 2].re } else { -packed[t / 2].im },
  )
}

pub spec fn RealFourier.is_for(self, length: Size) -> Bool {
  length >= 1 and RealFourier.new(length) returns _ and identical(self, RealFourier.new(length))
}

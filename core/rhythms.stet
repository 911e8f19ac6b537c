// The rhythms of a group of linked channels: how strong each frequency is in each channel, and how
// the channels are timed against each other. Shifting a frequency's phase by the same angle in
// every channel leaves both as they were.

import random { Rng }
import ./complex { Complex }
import ./real_fourier { RealFourier }
import ./scale { Scale }

pub type Rhythms {
  length: Size,
  transform: RealFourier,
  scales: List<Scale>,
  spectra: List<List<Complex>>,
}

// `phase_shifts` has a point on the unit circle for each frequency, which brings the original as
// close as it can come to the compared channels. `mismatch` is the root mean square of the
// difference that's left, in standard deviations.
pub data Comparison { mismatch: F64, phase_shifts: List<Complex> }

pub fn Rhythms.of(channels: [List<F64>], length: Size) -> Rhythms {
  transform = RealFourier.new(length)
  scales = channels.map(values => Scale.of(values))
  spectra = spectra_of(channels, scales, transform)
  Rhythms { length, transform, scales, spectra }
}

pub fn Rhythms.compare(self, channels: [List<F64>]) -> Comparison {
  spectra = spectra_of(channels, @scales, @transform)

  // Bin 0 holds the mean, which isn't a rhythm and has no phase.
  var phase_shifts: List<Complex> = [Complex { re: 1.0 }], squares = 0.0
  for k in 1..=@length / 2 {
    var agreement = Complex {}
    for member, original in @spectra {
      agreement = agreement.plus(spectra[member][k].times(original[k].conjugate()))
    }

    phase_shift = agreement.direction()
    phase_shifts.push(phase_shift)

    // Each bin also stands for its mirror image, unless it's its own.
    weight = if 2 * k == @length { 1.0 } else { 2.0 }
    for member, original in @spectra {
      squares += weight * spectra[member][k].minus(original[k].times(phase_shift)).power()
    }
  }

  // A constant channel always matches, so counting it would flatter the others.
  varying = @scales.count(scale => not scale.is_constant())
  mismatch = if varying == 0 { 0.0 } else { (squares / F64(varying)).sqrt() / F64(@length) }
  Comparison { mismatch, phase_shifts }
}

pub fn Rhythms.random_phase_shifts(self, edit rng: Rng) -> List<Complex> {
  var phase_shifts: List<Complex> = [Complex { re: 1.0 }]
  for k in 1..=@length / 2 {
    if 2 * k == @length {
      // A wave that turns at every sample can only be flipped.
      phase_shifts.push(Complex { re: if rng.below(2) == 0 { 1.0 } else { -1.0 } })
    } else {
      phase_shifts.push(Complex.of_turns(rng.float()))
    }
  }

  phase_shifts
}

// Returns one channel with its phases shifted, in its own units.
pub fn Rhythms.rephased(self, member: Size, phase_shifts: [Complex]) -> List<F64> {
  @scales[member].in_units(@standard_rephased(member, phase_shifts))
}

// The same in standard deviations, which can't overflow.
pub fn Rhythms.standard_rephased(self, member: Size, phase_shifts: [Complex]) -> List<F64> {
  original = @spectra[member]
  @transform.values(List.filled_by(original.size, k => original[k].times(phase_shifts[k])))
}

fn spectra_of(
  channels: [List<F64>],
  scales: [Scale],
  transform: RealFourier,
) -> List<List<Complex>> {
  require channels.size == scales.size

  List.filled_by(
    scales.size,
    member => transform.spectrum(scales[member].standardized(channels[member])),
  )
}

pub spec fn mismatch_between(originals: [List<F64>], others: [List<F64>], length: Size) -> F64 {
  Rhythms.of(originals, length).compare(others).mismatch
}

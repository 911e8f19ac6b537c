// The rhythms of a group of linked channels: how strong each frequency is in each channel, and how
// the channels are timed against each other. Shifting a frequency's phase by the same angle in
// every channel leaves both as they were.

import random { Rng }
import ./complex { Complex }
import ./draws { rng_after_frequencies }
import ./real_fourier { RealFourier }
import ./scale { Scale }

// How hard a tie between phase shifts is pushed, as a share of the frequency's power. That's far
// more than rounding can do, and far too little to show in a mismatch.
const tie_breaking = 1e-9

pub type Rhythms {
  length: Size,
  transform: RealFourier,
  scales: List<Scale>,
  spectra: List<List<Complex>>,
}

// `agreements` has a number for each frequency, whose angle is the phase shift that brings the
// original as close as it can come to the compared channels. `mismatch` is the root mean square of
// the difference that's left, in standard deviations.
pub data Comparison { mismatch: F64, agreements: List<Complex> }

pub fn Rhythms.of(channels: [List<F64>], transform: RealFourier) -> Rhythms {
  proved require every values in channels { values.size == transform.length }

  claim if transform.is_for(transform.length) { result.is_of(channels) }

  scales = channels.map(values => Scale.of(values))
  spectra = spectra_of(channels, scales, transform)
  Rhythms { length: transform.length, transform, scales, spectra }
}

pub fn Rhythms.compare(self, channels: [List<F64>]) -> Comparison {
  spectra = spectra_of(channels, @scales, @transform)

  // Bin 0 holds the mean, which isn't a rhythm and has no phase.
  var agreements: List<Complex> = [Complex { re: 1.0 }], squares = 0.0
  for k in 1..=@length / 2 {
    var agreement = Complex {}
    for member, original in @spectra {
      agreement = agreement.plus(spectra[member][k].times(original[k].conjugate()))
    }

    agreements.push(agreement)
    phase_shift = agreement.direction()

    // Each bin also stands for its mirror image, unless it's its own.
    weight = if 2 * k == @length { 1.0 } else { 2.0 }
    for member, original in @spectra {
      squares += weight * spectra[member][k].minus(original[k].times(phase_shift)).power()
    }
  }

  // A constant channel always matches, so counting it would flatter the others.
  varying = @scales.count(scale => not scale.is_constant())
  mismatch = if varying == 0 { 0.0 } else { (squares / F64(varying)).sqrt() / F64(@length) }
  Comparison { mismatch, agreements }
}

// Returns the phase shifts that bring the original closest to the compared channels, each nudged
// toward the `preferred` one. With whole numbers, a frequency can vanish, so that any shift would
// do, and two samples can tie for a rank. The nudge decides both, where a fixed rule or rounding
// would favor the same places every time.
pub fn Rhythms.nearest_phase_shifts(
  self,
  comparison: Comparison,
  preferred: [Complex],
) -> List<Complex> {
  List.filled_by(preferred.size, k => {
    var power = 0.0
    for original in @spectra { power += original[k].power() }
    comparison.agreements[k].plus(preferred[k].scaled(tie_breaking * power)).direction()
  })
}

// Returns the highest correlation of any of these channels with any circular shift of its original,
// forward or backward and either way up. A constant channel has none, and counts as 0.
pub fn Rhythms.likeness(self, channels: [List<F64>]) -> F64 {
  var highest = 0.0
  for member, original in @spectra {
    spectrum = @transform.spectrum(@scales[member].standardized(channels[member]))

    // Transformed back, these have a sum of products for each shift.
    forward = List.filled_by(original.size, k => spectrum[k].times(original[k].conjugate()))
    backward = List.filled_by(original.size, k => spectrum[k].times(original[k]))
    for cross in [forward, backward] {
      for sum in @transform.values(cross) { highest = max(highest, sum.abs() / F64(@length)) }
    }
  }

  highest
}

pub fn random_phase_shifts(length: Size, edit rng: Rng) -> List<Complex> {
  claim identical(rng, rng_after_frequencies(length, length / 2, old rng))

  var phase_shifts: List<Complex> = [Complex { re: 1.0 }]
  for k in 1..=length / 2 {
    if 2 * k == length {
      // A wave that turns at every sample can only be flipped.
      phase_shifts.push(Complex { re: if rng.below(2) == 0 { 1.0 } else { -1.0 } })
    } else {
      phase_shifts.push(Complex.of_turns(rng.float()))
    }
  }

  phase_shifts
}

// Returns one channel with its phases shifted, in its own units.
pub fn Rhythms.rephased(self, member: Size, phase_shifts: [Complex]) -> List<F64> {
  @scales[member].in_units(@standard_rephased(member, phase_shifts))
}

// The same in standard deviations, which can't overflow.
pub fn Rhythms.standard_rephased(self, member: Size, phase_shifts: [Complex]) -> List<F64> {
  @transform.values(turned(@spectra[member], phase_shifts))
}

fn turned(spectrum: [Complex], phase_shifts: [Complex]) -> List<Complex> {
  List.filled_by(spectrum.size, k => spectrum[k].times(phase_shifts[k]))
}

fn spectra_of(
  channels: [List<F64>],
  scales: [Scale],
  transform: RealFourier,
) -> List<List<Complex>> {
  require channels.size == scales.size

  List.filled_by(
    scales.size,
    member => transform.spectrum(scales[member].standardized(channels[member])),
  )
}

// `after` is what these phase shifts make of `before`, whatever it's linked to.
pub spec fn is_rephased(after: [F64], before: [F64], phase_shifts: [Complex]) -> Bool {
  opaque

  rephased_alone(before, phase_shifts) returns _
    and identical(after, rephased_alone(before, phase_shifts))
}

// Only claims call these three. They see one channel, so they can't treat a link's members unalike.
fn rephased_alone(values: [F64], phase_shifts: [Complex]) -> List<F64> {
  Scale.of(values).in_units(standard_rephased_alone(values, phase_shifts))
}

pub fn standard_rephased_alone(values: [F64], phase_shifts: [Complex]) -> List<F64> {
  RealFourier.new(values.size).values(turned(spectrum_alone(values), phase_shifts))
}

fn spectrum_alone(values: [F64]) -> List<Complex> {
  RealFourier.new(values.size).spectrum(Scale.of(values).standardized(values))
}

// What's stored for each channel comes from that channel alone.
pub spec fn Rhythms.is_of(self, channels: [List<F64>]) -> Bool {
  @scales.size == channels.size
    and @spectra.size == channels.size
    and every member, values in channels {
      @transform.is_for(values.size)
        and Scale.of(values) returns _
        and identical(@scales[member], Scale.of(values))
        and spectrum_alone(values) returns _
        and identical(@spectra[member], spectrum_alone(values))
    }
}

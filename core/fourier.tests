import random

fn by_definition(samples: [Complex], k: Int) -> Complex {
  var re = 0.0, im = 0.0
  for t, sample in samples {
    angle = -6.283185307179586 * F64(k * t % samples.size) / F64(samples.size)
    re += sample.re * angle.cos() - sample.im * angle.sin()
    im += sample.re * angle.sin() + sample.im * angle.cos()
  }

  Complex { re, im }
}

fn noise(length: Size) -> List<Complex> {
  var rng = random.new(length)
  List.filled_by(length, _ => Complex { re: rng.normal(), im: rng.normal() })
}

test "every short length agrees with the definition" {
  samples = noise(each(1..=100))
  spectrum = Fourier.new(samples.size).forward(samples)
  expect spectrum.size == samples.size
  for k, bin in spectrum {
    expect bin.minus(by_definition(samples, k)).power().sqrt() < 1e-12
  }
}

test "long lengths stay accurate, whatever their factors" {
  samples = noise(each(4096, 3 * 5 * 7 * 43, 47 * 64, 10_007))
  spectrum = Fourier.new(samples.size).forward(samples)
  for k in 0..samples.size by 499 {
    expect spectrum[k].minus(by_definition(samples, k)).power().sqrt() < 1e-11
  }
}

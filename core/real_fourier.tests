import random

test "a real spectrum is the lower half of the full one, and can be undone" {
  length = each(1..=100)
  var rng = random.new(length)
  values = List.filled_by(length, _ => rng.normal())
  transform = RealFourier.new(length)

  spectrum = transform.spectrum(values)
  full = Fourier.new(length).forward(values.map(x => Complex { re: x }))
  expect spectrum.size == length / 2 + 1
  for k, bin in spectrum { expect bin.minus(full[k]).power().sqrt() < 1e-12 }

  restored = transform.values(spectrum)
  expect restored.size == length
  for t, x in restored { expect (x - values[t]).abs() < 1e-13 }
}

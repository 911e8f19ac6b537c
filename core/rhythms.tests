import /tests/model

type Samples = List<i8> where 2 <= it.size <= 20

test "whatever leaves a channel unscrambled has no mismatch, and a likeness of 1" (
  samples: Samples,
) {
  original = samples.map(x => F64(x))
  rhythms = Rhythms.of([original], RealFourier.new(original.size))
  expected = if original.min() == original.max() { 0.0 } else { 1.0 }
  for values in model.unscrambled(original) {
    expect rhythms.compare([values]).mismatch < 1e-11
    expect rhythms.likeness([values]).is_near(expected, 1e-11)
  }
}

fn adjusted(numerators: [Int], count: Size) -> List<F64> {
  adjusted_p_values(numerators.map(numerator => PValue { numerator, denominator: 1 + count }))
}

test "Holm's rule multiplies each p, raises it to the largest so far and caps it at 1" {
  expect adjusted([4, 1, 3], 99) == [0.06, 0.03, 0.06]
  expect adjusted([100, 1, 1], 99) == [1.0, 0.03, 0.03]
  expect adjusted([70, 60, 2], 99) == [1.0, 1.0, 0.06]
  expect adjusted([7], 99) == [0.07]
}

test "an adjusted p is rounded only once" { expect adjusted([5, 5, 5], 99) == [0.15, 0.15, 0.15] }

test "with 20 m - 1 surrogates, the best of m pairs reaches exactly 0.05" {
  for m in 1..=200 {
    expect adjusted(List.filled(m, 1), 20 * m - 1) == List.filled(m, 0.05)
  }
}

fn adjusted_fractions(fractions: [(Int, Int)]) -> List<F64> {
  adjusted_p_values(fractions.map(((numerator, denominator)) => PValue { numerator, denominator }))
}

test "p-values from different numbers of surrogates go in order of size, and not of numerator" {
  expect adjusted_fractions([(2, 5), (10, 100)]) == [0.4, 0.2]
  expect adjusted_fractions([(4, 8), (3, 20), (4, 9)]) == [8.0 / 9.0, 0.45, 8.0 / 9.0]
  expect adjusted_fractions([(1, 20), (5, 100), (3, 60)]) == [0.15, 0.15, 0.15]
}

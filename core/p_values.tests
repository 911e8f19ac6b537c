test "a surrogate counts against the data if it's better, or within 1e-9" {
  expect rank_among(0.5, [0.1, 0.5 - 1.01e-9]) == 1
  expect rank_among(0.5, [0.5 - 0.99e-9, 0.4, 0.5, 0.9]) == 4
  expect rank_among(0.0, [0.0, 0.0]) == 3
}

fn adjusted_p_values(ranks: [Int], count: Size) -> List<F64> {
  adjusted_ranks(ranks, count).map(rank => p_value(rank, count))
}

test "Holm's rule multiplies each p, raises it to the largest so far and caps it at 1" {
  expect adjusted_p_values([4, 1, 3], 99) == [0.06, 0.03, 0.06]
  expect adjusted_p_values([100, 1, 1], 99) == [1.0, 0.03, 0.03]
  expect adjusted_p_values([70, 60, 2], 99) == [1.0, 1.0, 0.06]
  expect adjusted_p_values([7], 99) == [0.07]
}

test "an adjusted p is rounded only once" {
  expect adjusted_p_values([5, 5, 5], 99) == [0.15, 0.15, 0.15]
}

test "with 20 m - 1 surrogates, the best of m pairs reaches exactly 0.05" {
  for m in 1..=200 {
    expect adjusted_p_values(List.filled(m, 1), 20 * m - 1) == List.filled(m, 0.05)
  }
}
